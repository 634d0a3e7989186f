// The cards that are waiting for an answer.
import icons { Icon }
import ../matching/in_bulk { likely_among }
import ../matching/offers { Offer }
import ../rules/explanation { Cause }
import ../rules/ledger { Ledger }
import ../rules/worth
import ../session
import ./ask_first
import ./by_hand { PairByHand }
import ./card { Card }
import ./shelf_map { ShelfMap }
import ./wording { Kind, kind_of }

const cards_at_a_time = 30

// The surest come first, and among those, the ones that explain the most money.
fn in_order(waiting: [Offer], ledger: Ledger) -> List<Offer> {
  waiting.sorted_by(it => (Int(it.likelihood()), -worth.explained_by(ledger, it.explanation).units))
}

fn is_on(offer: Offer, shelf: Text?) -> Bool {
  shelf is none or offer.explanation.cause.places().any(place => place.shelf == shelf)
}

pub view Cards(on.finish) {
  var kind: Kind? = none
  var shelf: Text? = none
  var pointed_at: Cause? = none
  var is_pairing = false
  var limit = cards_at_a_time
  live waiting = in_order(session.proposal.offers, session.ledger).filter(it => is_on(it, @shelf))
  live listed = @waiting.filter(it => @kind is none or @kind == kind_of(it.explanation.cause))
  live drawn: List<Offer> = @listed[..min(@limit, @listed.size)]
  live likely = likely_among(@listed)

  if @is_pairing { <PairByHand on.close={@is_pairing = false}/> }
  <div class="beside-map">
    <section class="stack" tabindex="-1" aria-label="Cards">
      <div class="row">
        <Filters waiting={@waiting} kind={edit @kind} shelf={edit @shelf}/>
        <button class="ghost small end" on.click={@is_pairing = true}>
          <Icon name={icons.link}/>"Pair by hand"
        </button>
        if @likely.size > 1 {
          <button class="outlined small" on.click={ask_first.confirm(:likely_cards, @likely)}>
            <Icon name={icons.check_check}/>"Confirm {@likely.size} likely"
          </button>
        }
      </div>
      if @listed.is_empty() { <NoCards on.finish={on.finish()}/> }
      <div class="cards">
        for offer in @drawn key offer.explanation {
          <Card
            offer={offer}
            on.pointerenter={@pointed_at = offer.explanation.cause}
            on.pointerleave={@pointed_at = none}
          />
        }
      </div>
      if @listed.size > @limit {
        <button class="outlined" on.click={@limit += cards_at_a_time}>"Show more cards"</button>
      }
      if not session.dismissed.is_empty() {
        <button class="ghost" on.click={session.restore_dismissed()}>
          "Bring back {session.dismissed.size.with_noun("dismissed card", "dismissed cards")}"
        </button>
      }
    </section>
    <ShelfMap
      causes={@drawn.map(it => it.explanation.cause)}
      pointed_at={@pointed_at}
      chosen={edit @shelf}
    />
  </div>
}

view Filters(waiting: List<Offer>, edit kind: Kind?, edit shelf: Text?) {
  <div class="kinds" role="group" aria-label="Which cards to show">
    <button class="small" aria-pressed={@kind is none} on.click={@kind = none}>
      "All {waiting.size}"
    </button>
    for each in Kind.all {
      <button class="small" aria-pressed={@kind == each} on.click={@kind = each}>
        "{each.label} {waiting.count(it => kind_of(it.explanation.cause) == each)}"
      </button>
    }
    if @shelf is some(name) {
      <button class="small picked" aria-label="Show every shelf" on.click={@shelf = none}>
        "Only {name}"<Icon name={icons.x}/>
      </button>
    }
  </div>
}

view NoCards(on.finish) {
  <div class="empty">
    if not session.proposal.offers.is_empty() {
      <p>"No cards match that choice."</p>
    } else if session.to_recount.is_empty() {
      <Icon name={icons.party_popper}/>
      <h2>"Nothing is left to explain"</h2>
    } else {
      <Icon name={icons.clipboard_list}/>
      <h2>"No cards are waiting"</h2>
      <p>"What's still unexplained needs another look at the shelves."</p>
      <button class="primary" on.click={on.finish()}>"Go to the recount list"</button>
    }
  </div>
}
