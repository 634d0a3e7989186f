// Every line, laid out as the sum that has to hold for it.
import browser
import json
import extra/data_table { DataTable, column }
import ../reports { line_row, spreadsheet }
import ../session
import ./amounts { units }
import ./tags { Difference, DownloadButton, Item, Shelf }

pub view AllLines() {
  live rows = session.ledger.balances.values().map(line_row)
  live columns = [
    column("code", "Item", cell_class: "wrap", also_shows: ["name"]),
    column("shelf", "Shelf", cell_class: "card-top"),
    column("book", "Books"),
    column("corrected", "+ Corrections"),
    column("unexplained", "+ Unexplained"),
    column("counted", "= Count"),
    column("status", "Status", filter: true, also_shows: ["note"]),
  ]
  live table = data_table.table(@rows, row => json.encode(row.place()), @columns)

  <section class="report">
    <hgroup>
      <h2>"All lines"</h2>
      <p>
        "On every line, the books plus the corrections plus what's unexplained equal the count."
      </p>
    </hgroup>
    <DataTable table={@table} label="All lines">
      view buttons() {
        <DownloadButton on.click={Files.download(File([spreadsheet(@rows)], "all-lines.csv"))}/>
      }
      view cell(row, field) {
        match field {
          "code" => <Item code={row.code} name={row.name}/>
          "shelf" => <Shelf name={row.shelf}/>
          "book" => "{units(row.book)}"
          "corrected" => <Difference count={row.corrected}/>
          "unexplained" => <Difference count={row.unexplained}/>
          "counted" => "{units(row.counted)}"
          else => {
            <span
              class="status"
              class.success={row.unexplained == 0}
              class.warning={row.unexplained != 0}
            >
              {row.status}
            </span>
            " "<small class="aside">{row.note}</small>
          }
        }
      }
    </DataTable>
  </section>
}
