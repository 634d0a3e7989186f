// The recount list's controls for accepting differences.
import widgets/toasts
import ../reading/numbers { read_cost, write_cost }
import ../rules/stock { Place }
import ../session

fn set_tolerance(typed: Str) {
  tolerance = read_cost(typed, session.number_style) else {
    example = write_cost(12.50, session.number_style)
    return toasts.show("Enter a tolerance of 0 or more, such as {example}.", kind: :error)
  }

  confirmed_before = session.ledger.confirmed.size
  session.set_tolerance(tolerance)
  dropped = confirmed_before - session.ledger.confirmed.size
  if dropped > 0 {
    toasts.show(
      "Took back {dropped.with_noun("acceptance", "acceptances")} that the tolerance no longer covers.",
      kind: :warning,
    )
  }
}

pub view ToleranceField() {
  <label class="tolerance" data-tip="Up to this much on a line can be accepted without a recount.">
    "Tolerance"
    <input
      aria-label="Tolerance"
      inputmode="decimal"
      value={write_cost(session.ledger.tolerance, session.number_style)}
      on.change={set_tolerance(value)}
    />
    <small class="muted">"{session.currency} a line"</small>
  </label>
}

// A line's button, or else what the line needs first.
pub view AcceptLine(place: Place) {
  if session.ledger.acceptance(place) is some(acceptance) {
    <button
      class="outlined small screen-only"
      aria-label="Accept {place.code} on {place.shelf}"
      on.click={session.confirm([acceptance])}
    >
      "Accept"
    </button>
  } else if session.ledger.need(place) is some(need) {
    <small class="need muted screen-only">{need.label}</small>
  }
}
