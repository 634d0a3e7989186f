// The page's state: the saved work, and all that follows from it.
import storage
import extra/undo { History }
import ./matching/in_bulk { acceptable_without_card }
import ./matching/offers { propose, ranked_leads }
import ./older_saves { up_to_date }
import ./reading/pastes { Pastes }
import ./rules/acceptance { Tolerance }
import ./rules/explanation { Cause, Explanation }
import ./rules/stock { Place, can_be_added_up }
import ./rules/worth
import ./work { Recount, Work, new_count, recounted, replay, withdrawn }

live saved = storage.slot("work", new_count(), area: :unsent, on.outside_change: @history.clear())
pub live is_save_unreadable = @saved.is_unreadable
var history = History<Work>.new(max_steps: 100)

// Each of these is a value of its own, so that a decision doesn't make the sheets be read again.
pub live pasted = @saved.value.pastes
live reading = @pasted.read()

// An older save is left as it is until the next change, so the page goes on saying what it lost.
pub live update = up_to_date(@saved.value, @reading)
live current = @update.work
pub live currency = @current.currency
pub live dismissed = @current.dismissed
pub live recounts = @current.recounts
pub live number_style = @reading.style
pub live unreadable = @reading.problem_count()
pub live has_stray_problem = @reading.has_stray_problem()
pub live lines = recounted(@reading.lines, @recounts)
live leads = ranked_leads(@lines)

// No change can bring this about, but a count may have been saved when it was costed another way.
pub live is_worth_too_much = not can_be_added_up(@lines)
pub live has_figures = not @lines.is_empty() and not @is_worth_too_much

pub live ledger = replay(@lines, @current.confirmed, @current.tolerance)
pub live proposal = propose(@ledger, @leads, @dismissed)
pub live to_recount = worth.recount_list(@ledger)
pub live to_accept = acceptable_without_card(@ledger, @proposal.offers)

pub live can_undo = @history.can_undo()
pub live can_redo = @history.can_redo()

// Saves a change as one step that can be undone.
fn change(make_change: fn(edit Work)) {
  var changed = copy @current
  make_change(edit changed)
  if changed == @current { return }
  @history.record(@current)
  @saved.set(changed)
}

// How many decisions of each kind there are, or how many fewer a change has left.
data Tally { corrections: Int, dismissals: Int, recounts: Int }

fn tally() -> Tally {
  Tally {
    corrections: @ledger.confirmed.size,
    dismissals: @dismissed.size,
    recounts: @recounts.size,
  }
}

// Saves a change as `change` does, and returns what it took back.
fn change_and_tally(make_change: fn(edit Work)) -> Tally {
  before = tally()
  change(make_change)
  after = tally()
  Tally {
    corrections: before.corrections - after.corrections,
    dismissals: before.dismissals - after.dismissals,
    recounts: before.recounts - after.recounts,
  }
}

pub fn undo() {
  var earlier = copy @current
  if @history.undo(edit earlier) { @saved.set(earlier) }
}

pub fn redo() {
  var later = copy @current
  if @history.redo(edit later) { @saved.set(later) }
}

// Returns how many decisions of any kind were taken back. It returns none, and changes nothing, if
// the recounts would be worth too much at the new costs.
pub fn compare(sheets: Pastes, currency_code: Str) -> Int? {
  var changed = Work { ..@current, currency: currency_code }
  changed.repaste(sheets)
  if not changed.recounts.is_empty()
      and not can_be_added_up(recounted(sheets.read().lines, changed.recounts)) {
    return none
  }

  taken_back = change_and_tally(it => it = copy changed)
  taken_back.corrections + taken_back.dismissals + taken_back.recounts
}

pub fn start_over() {
  change(it => it = Work { ..new_count(), currency: it.currency })
}

pub fn confirm(explanations: [Explanation]) {
  var after = copy @ledger
  after.confirm_each(explanations)
  change(it => it.confirmed = copy after.confirmed)
}

// Two corrections can be equal, so one is known by its position in the ledger. Returns how many
// acceptances went with it.
pub fn withdraw(position: Int) -> Int {
  kept = withdrawn(@ledger.confirmed, position)
  change_and_tally(it => it.confirmed = copy kept).corrections - 1
}

// Returns how many acceptances were taken back.
pub fn set_tolerance(tolerance: Tolerance) -> Int {
  change_and_tally(it => it.set_tolerance(@lines, tolerance)).corrections
}

pub fn dismiss(cause: Cause) { change(it => it.dismissed.push(cause)) }

pub fn restore_dismissed() { change(it => it.dismissed.clear()) }

// Returns how many corrections were taken back. It returns none, and changes nothing, if the stock
// would be worth too much to add up.
pub fn recount(place: Place, counted: Recount?) -> Int? {
  var changed = copy @current
  changed.recount(@reading.lines, place, counted)
  if not can_be_added_up(recounted(@reading.lines, changed.recounts)) { return none }
  change_and_tally(it => it = copy changed).corrections
}
