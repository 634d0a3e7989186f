// The rule for suggesting a miscount on a recounted line. A miscount says that a count was wrong,
// which is harder to believe of one that was checked. So its card is either ruled out, or says that
// there was a recount and isn't Likely. Cards that are made by hand are left alone.
import ../rules/explanation { Cause }
import ../rules/ledger { Ledger }
import ../rules/stock { Place }
import ./clues { Lead, Likelihood }

// A recount of the right code has found whatever was first written under the wrong one. So the same
// goods may be on both lines, until that one is recounted too.
pub fn is_ruled_out(ledger: Ledger, cause: Cause) -> Bool {
  cause is :mistyped(booked, unknown)
    and ledger.is_recounted(booked)
    and not ledger.is_recounted(unknown)
}

pub table Doubt          | text: Str {
  line_recounted         | "The line was recounted"
  unknown_code_recounted | "The unknown code's line was recounted"
  both_recounted         | "Its lines were recounted"
}

// What a card that isn't ruled out has to say against itself.
pub fn doubt_about(ledger: Ledger, cause: Cause) -> Doubt? {
  match cause {
    :cartons_as_singles(line, _) | :singles_as_cartons(line, _) if ledger.is_recounted(line) =>
      :line_recounted
    :mistyped(booked, unknown) if ledger.is_recounted(unknown) => {
      if ledger.is_recounted(booked) { :both_recounted } else { :unknown_code_recounted }
    }
    else => none
  }
}

// A doubt makes a Likely card Possible, and leaves any other grade as it is.
pub fn graded(lead: Lead, doubt: Doubt?) -> Likelihood {
  by_clues = lead.likelihood_by_clues()
  if by_clues == :likely and doubt is not none { :possible } else { by_clues }
}

pub spec fn was_recounted(ledger: Ledger, place: Place?) -> Bool {
  place is some(here) and ledger.line(here)?.source is some(:recount(_))
}

// No Likely card says that a recount was a miscount. And no card adds a first count under an
// unknown code to a recount under the right one. `propose` claims this of every card.
pub spec fn heeds_recounts(ledger: Ledger, cause: Cause, likelihood: Likelihood) -> Bool {
  (short, over) = (was_recounted(ledger, cause.short()), was_recounted(ledger, cause.over()))
  (if cause.is_miscount() and (short or over) { likelihood != :likely })
    and (if cause is :mistyped(_, _) and short { over })
}
