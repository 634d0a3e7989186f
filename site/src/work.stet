// All that the supervisor has pasted and decided. Only this is saved, and the ledger is rebuilt
// from it, so even a damaged save can't break the ledger's rules.
import json { Json }
import ./reading/pastes { Pastes }
import ./rules/explanation { Cause, Explanation }
import ./rules/ledger { Ledger }
import ./rules/stock { Line, Place, are_joined, most_units }

pub type Recount = Int where 0 <= it <= most_units, "Enter a whole number, from 0 to 9,999,999."

pub data Work is Json {
  pastes: Pastes = Pastes {},
  currency: Text = "USD",
  confirmed: List<Explanation> = [],
  dismissed: List<Cause> = [],
  recounts: Map<Place, Recount> = Map(),
}

// A recount takes the place of the first count.
pub fn recounted(pasted: [Line], recounts: Map<Place, Recount>) -> List<Line> {
  claim result.size == pasted.size
  claim every i, line in pasted {
    result[i] == Line {
      ..line,
      counted: recounts.get(line.place) else line.counted,
      source: result[i].source,
    }
  }

  claim if are_joined(pasted) { are_joined(result) }

  pasted.map(line => match recounts.get(line.place) {
    some(counted) => Line { ..line, counted, source: :recount(line.counted) }
    none => line
  })
}

// Returns a ledger with just these lines, and those of the explanations that fit them.
pub fn replay(lines: [Line], explanations: [Explanation]) -> Ledger {
  proved require are_joined(lines)
  claim every line in lines { result.line(line.place) == line }
  claim every _, it in result.balances { lines.has(it.line) }
  claim every one: Explanation {
    result.confirmed.count(it => it == one) <= explanations.count(it => it == one)
  }

  claim every it in explanations {
    if result.is_uncontested(it.cause, explanations) { result.confirmed.has(it) }
  }

  claim if every it in explanations { result.is_uncontested(it.cause, explanations) } {
    result.confirmed == explanations
  }

  var rebuilt = Ledger(lines)
  rebuilt.confirm_each(explanations)
  rebuilt
}

// A ledger that's rebuilt from its lines and its explanations, as on a reload, loses none of them.
pub proof fn replays_in_full(earlier: Ledger, lines: [Line]) {
  require are_joined(lines)
  require every _, it in earlier.balances { lines.has(it.line) }

  claim if replay(lines, earlier.confirmed) returns rebuilt {
    rebuilt.confirmed == earlier.confirmed
  }
}

// Records a recount, or takes one back if `counted` is none. `pasted` has the first counts.
pub fn Work.recount(edit self, pasted: [Line], place: Place, counted: Recount?) {
  proved require are_joined(pasted)

  first = (pasted.first_where(line => line.place == place) else return).counted
  has_changed = (counted else first) != (@recounts.get(place) else first)
  if counted is some(again) { @recounts[place] = again } else { _ = @recounts.swap_remove(place) }

  // A miscount explained the figure that has just been replaced, even if it would fit the new one.
  if has_changed {
    @confirmed.retain(it => not (it.cause.is_miscount() and it.cause.places().has(place)))
  }

  @confirmed = replay(recounted(pasted, @recounts), @confirmed).confirmed
}

// Replaces the sheets. A decision stands only if the figures that it was made on are unchanged.
pub fn Work.repaste(edit self, take pastes: Pastes) {
  before = Map.of(@pastes.read().lines, line => (line.place, line))
  var unchanged = Set<Place>()
  for line in pastes.read().lines {
    was = before.get(line.place) else continue
    if line == Line { ..was, name: line.name } { _ = unchanged.add(line.place) }
  }

  @pastes = pastes
  @confirmed.retain(it => it.cause.places().all(place => unchanged.has(place)))
  @dismissed.retain(cause => cause.places().all(place => unchanged.has(place)))
  @recounts.retain((place, _) => unchanged.has(place))
}
