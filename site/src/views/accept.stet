// The recount list's controls for accepting differences.
import ../rules/stock { Place }
import ../session

// A line's button, or else what the line needs first.
pub view AcceptLine(place: Place) {
  if session.ledger.acceptance(place) is some(acceptance) {
    <button
      class="outlined small screen-only"
      aria-label="Accept {place.code} on {place.shelf}"
      on.click={session.confirm([acceptance])}
    >
      "Accept"
    </button>
  } else if session.ledger.need(place) is some(need) {
    <small class="need muted screen-only">{need.label}</small>
  }
}
