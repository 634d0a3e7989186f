// The page's state: the saved work, and all that follows from it.
import storage
import ./matching/offers { propose, ranked_leads }
import ./reading/pastes { Pastes }
import ./work { Work, recounted, replay }

live saved = storage.slot("work", Work {}, area: :unsent)

// Each of these is a value of its own, so that a decision doesn't make the sheets be read again.
pub live pasted = @saved.value.pastes
pub live currency = @saved.value.currency
pub live dismissed = @saved.value.dismissed
live recounts = @saved.value.recounts
live first_lines = @pasted.read().lines
pub live lines = recounted(@first_lines, @recounts)
live leads = ranked_leads(@lines)

pub live ledger = replay(@lines, @saved.value.confirmed)
pub live proposal = propose(@ledger, @leads, @dismissed)

pub fn compare(sheets: Pastes, currency_code: Str) {
  @saved.change(it => {
    it.repaste(sheets)
    it.currency = currency_code
  })
}
