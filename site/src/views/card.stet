// One explanation, with its evidence and its gain or loss.
import icons { Icon }
import ../matching/offers { Offer }
import ../rules/explanation { Explanation, Quantity }
import ../rules/worth
import ../session
import ./amounts { money, units }
import ./diagram { Diagram }
import ./tags { Outcome }
import ./wording

pub view Card(offer: Offer, is_suggested: Bool = true, on.confirm, ...article) {
  var quantity: Quantity? = offer.explanation.quantity
  live most = offer.explanation.quantity
  live chosen: Explanation? = if @quantity is some(quantity) and quantity <= @most {
    Explanation { ..offer.explanation, quantity }
  } else {
    none
  }

  live shown = @chosen else offer.explanation
  live likelihood = offer.likelihood()

  fn confirm() {
    session.confirm([@shown])
    on.confirm()
  }

  <article class="offer" aria-label={wording.sentence(offer.explanation)} ...>
    <header>
      <h3>{wording.title(@shown.cause)}</h3>
      if is_suggested {
        <span
          class="badge"
          class.success={@likelihood == :likely}
          class.warning={@likelihood == :possible}
        >
          {@likelihood.label}
        </span>
      }
    </header>
    <p class="sentence">
      "{wording.sentence(@shown)} That explains "
      <b>{money(worth.explained_by(session.ledger, @shown), session.currency)}</b>"."
    </p>
    <Diagram explanation={@shown}/>
    <ul class="clues">
      for clue in offer.lead.clues {
        <Evidence text={clue.text} is_against={clue.is_against()}/>
      }
      if offer.doubt is some(doubt) { <Evidence text={doubt.text} is_against={true}/> }
    </ul>
    <Outcome explanation={@shown}/>
    if wording.advice(@shown.cause) is some(advice) { <p class="advice">{advice}</p> }
    <footer>
      <button class="primary" disabled={@chosen is none} on.click={confirm()}>
        <Icon name={icons.check}/>"Confirm"
      </button>
      if @most > 1 {
        <input
          aria-label="How many"
          inputmode="numeric"
          aria-invalid={@chosen is none}
          value={edit @quantity}
        />
        <small class.danger={@chosen is none}>"of {units(@most)}"</small>
      }
      if is_suggested {
        <button class="ghost" on.click={session.dismiss(@shown.cause)}>"Dismiss"</button>
      }
    </footer>
  </article>
}

view Evidence(text: Str, is_against: Bool) {
  <li class.against={is_against}>
    <Icon name={if is_against { icons.circle_alert } else { icons.check }}/>
    {text}
  </li>
}
