// Small pieces that several screens draw.
import icons { Icon }
import ../matching/lookalikes { shared_ends }
import ../rules/explanation { Explanation }
import ../rules/worth
import ../session
import ./amounts { exact_money, gain_or_loss, signed, units }

pub view Shelf(name: Str) { <span class="shelf">{name}</span> }

pub view Item(code: Str, name: Str) {
  <span><span class="code">{code}</span>" "<small class="aside">{name}</small></span>
}

pub view DownloadButton(...button) {
  <button ...><Icon name={icons.download}/>"Download CSV"</button>
}

pub view StrayWarning() {
  " But where a line has no known code, its goods may show as short or over."
}

pub view OlderSaveWarning() {
  lost = [
    (session.update.recounts_lost, "recount"),
    (session.update.corrections_lost, "correction"),
  ]
    .filter(it => it.0 > 0)
    .map(((many, noun)) => many.with_noun(noun, "{noun}s"))

  if lost.is_empty() { return }
  <p class="alert warning">
    "The saved count is now read by new rules. Took back {lost.join(" and ")} that no longer fit its lines."
  </p>
}

pub view Difference(count: Int) {
  <b class="difference" class.short={count < 0} class.over={count > 0}>{signed(count)}</b>
}

// Draws a code, and marks where it differs from `other`.
pub view Code(code: Str, other: Str) {
  (own, others) = (code.chars.list(), other.chars.list())
  (start, end) = shared_ends(own, others)

  <span class="code">
    for i, char in own key i {
      is_kept = own.size == others.size and others[i] == char
      if start <= i < own.size - end and not is_kept { <mark>"{char}"</mark> } else { "{char}" }
    }
  </span>
}

// The gain or loss from an explanation, with the sum that gives it.
pub view Outcome(explanation: Explanation) {
  live gain = worth.gain(session.ledger, explanation)
  live costs = explanation.cause.places()
    .map(place => exact_money(worth.cost_at(session.ledger, place), session.currency))

  <p class="outcome" class.short={@gain < 0} class.over={@gain > 0}>
    <b>{gain_or_loss(@gain, session.currency)}</b>" "
    <small>
      if explanation.cause.swaps_items() and @costs is [lost, found] {
        "{units(explanation.missing())} × {lost} out, {units(explanation.extra())} × {found} in"
      } else if explanation.cause.is_acceptance() and @costs is [cost] {
        "{units(explanation.quantity)} × {cost}"
      } else if explanation.cause.is_miscount() {
        "Only the count sheet changes"
      } else {
        "Only the shelf changes"
      }
    </small>
  </p>
}
