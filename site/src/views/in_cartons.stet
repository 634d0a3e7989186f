// For a line on which the counter wrote down cartons, whether or not the gap is whole cartons.
import widgets/dialog { Dialog }
import ../matching/by_hand { counted_in_cartons }
import ../rules/stock { Place }
import ../session
import ./card { Card }

pub view CartonsButton(place: Place, on.open) {
  if counted_in_cartons(session.ledger, place) is none { return }
  <button
    class="outlined small screen-only"
    aria-label="Counted in cartons: {place.code} on {place.shelf}"
    on.click={on.open()}
  >
    "Counted in cartons"
  </button>
}

// Undo or another tab can change the line while this is open, so the card follows the ledger.
pub view CartonsDialog(place: Place, on.close) {
  <Dialog aria-label="Counted in cartons" on.close={on.close()}>
    <div class="stack">
      <h2>"Counted in cartons"</h2>
      if counted_in_cartons(session.ledger, place) is some(offer) {
        <Card key={offer.explanation} offer={offer} is_suggested={false} on.confirm={on.close()}/>
      } else {
        <p class="alert warning">
          "{place.code} on {place.shelf} has changed, and cartons no longer fit it."
        </p>
      }
      <button on.click={on.close()}>"Cancel"</button>
    </div>
  </Dialog>
}
