// The cards that are waiting for an answer.
import ../matching/offers { Offer }
import ../rules/ledger { Ledger }
import ../rules/worth
import ../session
import ./card { Card }
import ./wording { Kind, kind_of }

const cards_at_a_time = 30

// The surest come first, and among those, the ones that explain the most money.
fn in_order(waiting: [Offer], books: Ledger) -> List<Offer> {
  waiting.sorted_by(
    it => (Int(it.lead.likelihood()), -worth.explained_by(books, it.explanation).units)
  )
}

pub view Cards() {
  var kind: Kind? = none
  var limit = cards_at_a_time
  live waiting = in_order(session.proposal.offers, session.ledger)
  live listed = @waiting.filter(it => @kind is none or @kind == kind_of(it.explanation.cause))

  <section class="stack" tabindex="-1" aria-label="Cards">
    <div class="row">
      <div class="kinds" role="group" aria-label="Kinds of card">
        <button class="small" aria-pressed={@kind is none} on.click={@kind = none}>
          "All {@waiting.size}"
        </button>
        for each in Kind.all {
          <button class="small" aria-pressed={@kind == each} on.click={@kind = each}>
            "{each.label} {@waiting.count(it => kind_of(it.explanation.cause) == each)}"
          </button>
        }
      </div>
    </div>
    if @listed.is_empty() {
      <p class="empty">"No cards are waiting here."</p>
    }
    <div class="cards">
      for offer in @listed[..min(@limit, @listed.size)] key offer.explanation {
        <Card offer={offer}/>
      }
    </div>
    if @listed.size > @limit {
      <button on.click={@limit += cards_at_a_time}>"Show more cards"</button>
    }
  </section>
}
