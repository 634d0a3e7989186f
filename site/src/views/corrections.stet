// The explanations that have been confirmed, and what to change for each.
import browser
import fields
import icons { Icon }
import extra/data_table { DataTable, column }
import ../adjustments { adjustments_for, plain_csv }
import ../reports { posting_rows, spreadsheet }
import ../rules/postings { postings_for, record_to_fix }
import ../rules/stock { Money }
import ../rules/worth
import ../session
import ./tags { Difference, DownloadButton, Outcome, Shelf }
import ./taken_back { tell_taken_back }
import ./wording

// `position` is the explanation's place among those that are confirmed.
data Row { position: Int, title: Text, sentence: Text, record: Text, gain: Money }
pub Row is fields.Fields

fn row_at(position: Int) -> Row {
  explanation = session.ledger.confirmed[position]
  Row {
    position,
    title: wording.title(explanation.cause),
    sentence: wording.sentence(explanation),
    record: record_to_fix(explanation).label,
    gain: worth.gain(session.ledger, explanation),
  }
}

fn take_back(position: Int) {
  others = session.withdraw(position)
  tell_taken_back(others, "acceptance", it => "Also took back {it} that rested on that correction.")
}

fn download() {
  Files.download(File([spreadsheet(posting_rows(session.ledger))], "corrections.csv"))
}

fn download_adjustments() {
  Files.download(File([plain_csv(adjustments_for(session.ledger))], "adjustments.csv"))
}

pub view Corrections() {
  live rows = List.filled_by(session.ledger.confirmed.size, position => row_at(position))
  live columns = [
    column("title", "What happened", cell_class: "wrap", also_shows: ["sentence"]),
    column("record", "Fix in", filter: true),
    column("changes", "Changes", has_data: false),
    column("gain", "Gain or loss"),
    data_table.actions_column("Actions", width: 110),
  ]
  live table = data_table.table(@rows, row => "{row.position} {row.sentence}", @columns)

  <section class="report">
    <hgroup>
      <h2>"Corrections"</h2>
      <p>
        "Moves, mix-ups and accepted differences go in the books. A miscount is fixed on the count sheet, since the books were right."
      </p>
    </hgroup>
    <AdjustmentsFile/>
    <DataTable
      table={@table}
      label="Corrections"
      empty="Confirm a card, and its correction appears here."
    >
      view buttons() {
        <DownloadButton disabled={@rows.is_empty()} on.click={download()}/>
      }
      view cell(row, field) { <Cell row={row} field={field}/> }
    </DataTable>
  </section>
}

view AdjustmentsFile() {
  open = session.to_recount.size

  <div class="adjustments">
    <p>
      <b>
        "{open.with_noun("line is", "lines are")} still open."
        if session.unreadable > 0 {
          " {session.unreadable.with_noun("pasted line", "pasted lines")} couldn't be read."
        }
      </b>
      " The adjustments file is for the stock system, and isn't for a spreadsheet."
      " It has all the changes so far, so load only one."
    </p>
    <button
      class="outlined"
      disabled={session.ledger.confirmed.all(it => it.cause.is_miscount())}
      on.click={download_adjustments()}
    >
      <Icon name={icons.download}/>"Download adjustments"
    </button>
  </div>
}

view Cell(row: Row, field: Str) {
  explanation = session.ledger.confirmed.get(row.position) else return

  match field {
    "title" => <span><b>{row.title}</b>" "<small class="aside">{row.sentence}</small></span>
    "record" => <span class="badge">{row.record}</span>
    "changes" => <div class="changes">
      for posting in postings_for(explanation) {
        <Shelf name={posting.place.shelf}/>" "
        <Difference count={posting.change}/>" "
        <span class="code">{posting.place.code}</span>" "
      }
    </div>
    "gain" => <Outcome explanation={explanation}/>
    else => <button class="ghost small" on.click={take_back(row.position)}>"Take back"</button>
  }
}
