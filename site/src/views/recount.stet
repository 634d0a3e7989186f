// The lines to count again, and a field on each for what was found.
import browser
import icons { Icon }
import json
import extra/data_table { column }
import widgets/toasts
import ../reports { LineRow, line_row, spreadsheet }
import ../rules/stock { Place }
import ../session
import ../work { Recount }
import ./accept { AcceptAll, AcceptLine, ToleranceField }
import ./amounts { money, signed, units }
import ./in_cartons { CartonsButton, CartonsDialog }
import ./tags { Difference, DownloadButton, Item, Shelf }
import ./taken_back { tell_taken_back }

// The row may move or go, so a toast says what came of it.
fn enter(place: Place, counted: Recount?) {
  taken_back = session.recount(place, counted)
    else return toasts.show("That many would be worth too much to add up.", kind: :error)

  left = session.ledger.unexplained(place)
  verdict = if left == 0 { "is settled" } else { "has {signed(left)} unexplained" }
  toasts.show("{place.code} on {place.shelf} {verdict}.")
  tell_taken_back(taken_back, "correction", it => "That count rules out {it}, now taken back.")
}

pub view RecountList() {
  var in_cartons: Place? = none
  live rows = session.to_recount.map(line_row)
  live columns = [
    column("code", "Item", width: 220, cell_class: "wrap", also_shows: ["name"]),
    column("shelf", "Shelf", cell_class: "card-top"),
    column("at_stake", "Money"),
    column("unexplained", "Unexplained"),
    column("book", "Books"),
    column("counted", "Count", width: 100),
    column("note", "Note", sortable: false, width: 150, cell_class: "wrap"),
    column("again", "Recount", width: 220, has_data: false),
  ]
  live table = data_table.table(@rows, row => json.encode(row.place()), @columns, is_paged: false)

  if @in_cartons is some(place) {
    <CartonsDialog place={place} on.close={@in_cartons = none}/>
  }
  <section class="report">
    <hgroup>
      <h2>"Recount list"</h2>
      <p>
        "The most money that's still unexplained comes first. A recount takes the place of the first count."
        <span class="screen-only">" Accepting a line writes its difference off, or in."</span>
      </p>
    </hgroup>
    <div class="row screen-only">
      <data_table.Search table={@table}/>
      <ToleranceField/>
      <AcceptAll/>
      <button class="end" disabled={@rows.is_empty()} on.click={Window.print()}>
        <Icon name={icons.printer}/>"Print"
      </button>
      <DownloadButton
        disabled={@rows.is_empty()}
        on.click={Files.download(File([spreadsheet(@rows)], "recount.csv"))}
      />
    </div>
    <data_table.Table
      table={@table}
      label="Recount list"
      class="long"
      empty="There's nothing to recount. Every line agrees, is explained or was accepted."
    >
      view cell(row, field) {
        <Cell row={row} field={field} on.cartons={@in_cartons = row.place()}/>
      }
    </data_table.Table>
    <Settled/>
  </section>
}

view Cell(row: LineRow, field: Str, on.cartons) {
  match field {
    "code" => <Item code={row.code} name={row.name}/>
    "shelf" => <Shelf name={row.shelf}/>
    "at_stake" => <b>
      {row.at_stake.map(amount => money(amount, session.currency)) else "No cost"}
    </b>
    "unexplained" => <Difference count={row.unexplained}/>
    "book" => {
      "{units(row.book)} "
      if row.corrected != 0 {
        <small class="aside">"{signed(row.corrected)} corrected"</small>
      }
    }
    "counted" => "{units(row.counted)}"
    "note" => {
      if session.proposal.if_confirmed.unexplained(row.place()) != row.unexplained {
        <span class="badge warning">"Card waiting"</span>" "
      }
      <small class="aside">{row.note}</small>
    }
    else => <div class="answers">
      <input
        aria-label="Recount {row.code} on {row.shelf}"
        inputmode="numeric"
        value={session.recounts.get(row.place())}
        on.change={enter(row.place(), value)}
      />
      <AcceptLine place={row.place()}/>
      <CartonsButton place={row.place()} on.open={on.cartons()}/>
    </div>
  }
}

// These have left the list above, but a mistyped recount still has to be within reach.
view Settled() {
  live settled = session.ledger.balances.values()
    .filter(it => it.unexplained == 0 and it.line.source is :recount(_))

  if @settled.is_empty() { return }
  <div class="screen-only">
    <h3>"Settled by a recount"</h3>
    <ul class="list settled">
      for balance in @settled key balance.line.place {
        row = line_row(balance)
        <li>
          <Shelf name={row.shelf}/>" "
          <div>
            <Item code={row.code} name="{row.note} and now {units(row.counted)}"/>
            if balance.accepted != 0 { <span class="badge">{row.status}</span> }
          </div>
          <button class="ghost small" on.click={enter(row.place(), none)}>"Take back"</button>
        </li>
      }
    </ul>
  </div>
}
