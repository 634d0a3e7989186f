// For a pair that the supervisor knows about, and that the page had no reason to suspect.
import text_search
import widgets/combobox { Combobox }
import widgets/dialog { Dialog }
import ../matching/by_hand { paired_by_hand }
import ../rules/stock { Line, Place }
import ../session
import ./card { Card }
import ./tags { Difference, Item, Shelf }

const most_options = 50

pub view PairByHand(on.close) {
  var short: Place? = none
  var over: Place? = none

  <Dialog aria-label="Pair two lines" on.close={on.close()}>
    <div class="stack">
      <hgroup>
        <h2>"Pair two lines"</h2><p>"Choose a shortage, and the surplus that explains it."</p>
      </hgroup>
      <Picker label="Shortage" is_short={true} picked={edit @short}/>
      <Picker label="Surplus" is_short={false} picked={edit @over}/>
      if @short is some(short) and @over is some(over) {
        if paired_by_hand(session.ledger, short, over) is some(offer) {
          <Card key={offer.explanation} offer={offer} is_suggested={false} on.confirm={on.close()}/>
        } else if session.ledger.line(over)?.cost is none {
          <p class="alert warning">
            "{over.code} has no cost, so there's no telling the gain or loss. Add it to the books with a quantity of 0."
          </p>
        }
      }
      <button on.click={on.close()}>"Cancel"</button>
    </div>
  </Dialog>
}

fn is_match(line: Line, typed: Str) -> Bool {
  typed.words()
    .all(word => text_search.contains("{line.place.code} on {line.place.shelf} {line.name}", word))
}

view Picker(label: Str, is_short: Bool, edit picked: Place?) {
  var typed = ""
  live matches =
    session.to_recount.filter(it => (it.unexplained < 0) == is_short and is_match(it.line, @typed))

  <label>
    {label}
    <Combobox
      aria-label={label}
      placeholder="Type a code, a name or a shelf"
      mode={:auto_highlight}
      text={@typed}
      options={@matches[..min(@matches.size, most_options)]}
      on.input={(@typed, @picked) = (value, none)}
      on.pick={
        @picked = value.line.place
        @typed = "{value.line.place.code} on {value.line.place.shelf}"
      }
    >
      view row(balance) {
        <Shelf name={balance.line.place.shelf}/>
        <Item code={balance.line.place.code} name={balance.line.name}/>
        <span class="end"><Difference count={balance.unexplained}/></span>
      }
    </Combobox>
  </label>
}
