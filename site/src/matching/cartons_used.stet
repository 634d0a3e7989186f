// How much of a line's count its carton miscounts have used, so that none is used twice.
import ../rules/explanation { Explanation }
import ../rules/ledger { Ledger }
import ../rules/stock { Place }

// How much of a line's count this says was really cartons, or was multiplied up from singles.
pub fn miscounted_at(explanation: Explanation, place: Place) -> Int {
  match explanation.cause {
    :cartons_as_singles(line, _) if line == place => explanation.quantity
    :singles_as_cartons(line, pack) if line == place => explanation.quantity * pack
    else => 0
  }
}

pub spec fn miscounted(ledger: Ledger, place: Place) -> Int {
  ledger.confirmed.sum(it => miscounted_at(it, place))
}

// How much of a line's count no carton miscount has used yet.
pub fn count_left(ledger: Ledger, place: Place) -> Int {
  earlier = ledger.confirmed.sum(it => miscounted_at(it, place))
  (ledger.balances.get(place)?.line.counted else 0) - earlier
}

// Taking back a move can leave a gap of whole cartons on a line whose count is already used up.
pub fn is_within_count(ledger: Ledger, explanation: Explanation) -> Bool {
  claim if result {
    every place: Place {
      miscounted_at(explanation, place) == 0
        or miscounted(ledger, place) + miscounted_at(explanation, place)
          <= (ledger.line(place)?.counted else 0)
    }
  }

  place = match explanation.cause {
    :cartons_as_singles(line, _) | :singles_as_cartons(line, _) => line
    else => return true
  }

  miscounted_at(explanation, place) <= count_left(ledger, place)
}
