// The page's state: the saved work, and all that follows from it.
import storage
import ./reading/pastes { Pastes }
import ./work { Work, recounted }

live saved = storage.slot("work", Work {}, area: :unsent)

// Each of these is a value of its own, so that a decision doesn't make the sheets be read again.
pub live pasted = @saved.value.pastes
pub live currency = @saved.value.currency
live recounts = @saved.value.recounts
live first_lines = @pasted.read().lines
pub live lines = recounted(@first_lines, @recounts)

pub fn compare(sheets: Pastes, currency_code: Str) {
  @saved.change(it => {
    it.repaste(sheets)
    it.currency = currency_code
  })
}
