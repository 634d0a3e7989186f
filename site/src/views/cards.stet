// The cards that are waiting for an answer.
import widgets/dialog
import ../matching/offers { Offer }
import ../rules/explanation { Explanation }
import ../rules/ledger { Ledger }
import ../rules/worth
import ../session
import ./amounts { money }
import ./card { Card }
import ./wording { Kind, kind_of }

const cards_at_a_time = 30

// The surest come first, and among those, the ones that explain the most money.
fn in_order(waiting: [Offer], books: Ledger) -> List<Offer> {
  waiting.sorted_by(
    it => (Int(it.lead.likelihood()), -worth.explained_by(books, it.explanation).units)
  )
}

action confirm_all(explanations: List<Explanation>) {
  skip if running

  (gains, losses) = worth.gains_and_losses(session.ledger, explanations)
  question = "Confirm {explanations.size} likely cards in full?"
  detail = "Together they bring gains of {money(gains, session.currency)} and losses of {money(losses, session.currency)}."
  if await dialog.confirm(question, detail: detail, accept: "Confirm them") {
    session.confirm(explanations)
  }
}

pub view Cards() {
  var kind: Kind? = none
  var limit = cards_at_a_time
  live waiting = in_order(session.proposal.offers, session.ledger)
  live listed = @waiting.filter(it => @kind is none or @kind == kind_of(it.explanation.cause))
  live likely = @listed.filter(it => it.lead.likelihood() == :likely).map(it => it.explanation)

  <section class="stack" tabindex="-1" aria-label="Cards">
    <div class="row">
      <div class="kinds" role="group" aria-label="Kinds of card">
        <button class="small" aria-pressed={@kind is none} on.click={@kind = none}>
          "All {@waiting.size}"
        </button>
        for each in Kind.all {
          <button class="small" aria-pressed={@kind == each} on.click={@kind = each}>
            "{each.label} {@waiting.count(it => kind_of(it.explanation.cause) == each)}"
          </button>
        }
      </div>
      if @likely.size > 1 {
        <button class="outlined small end" on.click={confirm_all(@likely)}>
          "Confirm {@likely.size} likely"
        </button>
      }
    </div>
    if @listed.is_empty() {
      <p class="empty">"No cards are waiting here."</p>
    }
    <div class="cards">
      for offer in @listed[..min(@limit, @listed.size)] key offer.explanation {
        <Card offer={offer}/>
      }
    </div>
    if @listed.size > @limit {
      <button class="outlined" on.click={@limit += cards_at_a_time}>"Show more cards"</button>
    }
    if not session.dismissed.is_empty() {
      <button class="ghost" on.click={session.restore_dismissed()}>
        "Bring back {session.dismissed.size.with_noun("dismissed card", "dismissed cards")}"
      </button>
    }
  </section>
}
