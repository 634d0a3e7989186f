// One explanation, with its evidence and its gain or loss.
import icons { Icon }
import ../matching/offers { Offer }
import ../rules/worth
import ../session
import ./amounts { money }
import ./diagram { Diagram }
import ./tags { Outcome }
import ./wording

pub view Card(offer: Offer) {
  live shown = offer.explanation
  live likelihood = offer.lead.likelihood()

  <article class="offer" aria-label={wording.sentence(offer.explanation)}>
    <header>
      <h3>{wording.title(@shown.cause)}</h3>
      <span
        class="badge"
        class.success={@likelihood == :likely}
        class.warning={@likelihood == :possible}
      >
        {@likelihood.label}
      </span>
    </header>
    <p class="sentence">
      "{wording.sentence(@shown)} That explains "
      <b>{money(worth.explained_by(session.ledger, @shown), session.currency)}</b>"."
    </p>
    <Diagram explanation={@shown}/>
    <ul class="clues">
      for clue in offer.lead.clues {
        <li class.against={clue.weight < 0}>
          <Icon name={if clue.weight < 0 { icons.circle_alert } else { icons.check }}/>
          {clue.text}
        </li>
      }
    </ul>
    <Outcome explanation={@shown}/>
  </article>
}
