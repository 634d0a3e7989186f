// The recount list's controls for accepting differences.
import icons { Icon }
import widgets/toasts
import ../reading/numbers { read_cost, write_cost }
import ../rules/stock { Place }
import ../session
import ./ask_first
import ./taken_back { tell_taken_back }

fn set_tolerance(typed: Str) {
  tolerance = read_cost(typed, session.number_style) else {
    example = write_cost(12.50, session.number_style)
    return toasts.show("Enter a tolerance of 0 or more, such as {example}.", kind: :error)
  }

  taken_back = session.set_tolerance(tolerance)
  tell_taken_back(
    taken_back,
    "acceptance",
    it => "Took back {it} that the tolerance no longer covers.",
  )
}

pub view ToleranceField() {
  <label class="tolerance" data-tip="Up to this much on a line can be accepted without a recount.">
    "Tolerance"
    <input
      aria-label="Tolerance"
      inputmode="decimal"
      value={write_cost(session.ledger.tolerance, session.number_style)}
      on.change={set_tolerance(value)}
    />
    <small class="muted">"{session.currency} a line"</small>
  </label>
}

fn accept_all() {
  if session.to_accept.is_empty() {
    return toasts.show(
      "There's nothing to accept. Each line needs something first, or has a card waiting."
    )
  }

  ask_first.confirm(:acceptances, session.to_accept)
}

// This stays enabled while any line is open, since the click may be what enters a new tolerance.
pub view AcceptAll() {
  <button disabled={session.to_recount.is_empty()} on.click={accept_all()}>
    <Icon name={icons.check_check}/>"Accept all"
  </button>
}

// A line's button, or else what the line needs first.
pub view AcceptLine(place: Place) {
  if session.ledger.acceptance(place) is some(acceptance) {
    <button
      class="outlined small screen-only"
      aria-label="Accept {place.code} on {place.shelf}"
      on.click={session.confirm([acceptance])}
    >
      "Accept"
    </button>
  } else if session.ledger.need(place) is some(need) {
    <small class="need muted screen-only">{need.label}</small>
  }
}
