// All that the supervisor has pasted and decided. Only this is saved, and the ledger is rebuilt
// from it, so even a damaged save can't break the ledger's rules.
import json { Json }
import ./reading/pastes { Pastes }
import ./rules/acceptance { Tolerance }
import ./rules/explanation { Cause, Explanation }
import ./rules/ledger { Ledger, extra_explained, is_due, missing_explained }
import ./rules/stock { Line, Place, are_joined, most_units }

pub type Recount = Int where 0 <= it <= most_units, "Enter a whole number, from 0 to 9,999,999."

pub data Work is Json {
  pastes: Pastes = Pastes {},
  currency: Text = "USD",
  confirmed: List<Explanation> = [],
  dismissed: List<Cause> = [],
  recounts: Map<Place, Recount> = Map(),
  tolerance: Tolerance = 0,
  // Which rules for reading the sheets these decisions were made under. The default has to stay 0,
  // since that's how older_saves.stet knows a save from before there was such a field.
  edition: Int = 0,
}

pub const present_edition = 1

// A count that's begun today has nothing to be brought up to date.
pub fn new_count() -> Work { Work { edition: present_edition } }

// A recount takes the place of the first count.
pub fn recounted(pasted: [Line], recounts: Map<Place, Recount>) -> List<Line> {
  claim result.size == pasted.size
  claim every i, line in pasted {
    result[i] == Line {
      ..line,
      counted: recounts.get(line.place) else line.counted,
      source: result[i].source,
    }
  }

  claim if are_joined(pasted) { are_joined(result) }

  pasted.map(line => match recounts.get(line.place) {
    some(counted) => Line { ..line, counted, source: :recount(line.counted) }
    none => line
  })
}

// Returns a ledger with just these lines, and those of the explanations that fit them.
pub fn replay(lines: [Line], explanations: [Explanation], tolerance: Tolerance) -> Ledger {
  proved require are_joined(lines)
  claim result.tolerance == tolerance
  claim every line in lines { result.line(line.place) == line }
  claim every _, it in result.balances { lines.has(it.line) }
  claim every one: Explanation {
    result.confirmed.count(it => it == one) <= explanations.count(it => it == one)
  }

  claim every it in explanations {
    if result.is_uncontested(it.cause, explanations) and not it.cause.is_acceptance() {
      result.confirmed.has(it)
    }
  }

  claim if every i, it in explanations {
    result.is_uncontested(it.cause, explanations)
      and is_due(result.balances, tolerance, it, explanations[..i])
  } {
    result.confirmed == explanations
  }

  var rebuilt = Ledger(lines, tolerance: tolerance)
  rebuilt.confirm_each(explanations)
  rebuilt
}

// A ledger that's rebuilt from its lines and its explanations, as on a reload, loses none of them.
// Nor does one whose tolerance is raised.
pub proof fn replays_in_full(earlier: Ledger, lines: [Line], tolerance: Tolerance) {
  require are_joined(lines) and tolerance >= earlier.tolerance
  require every _, it in earlier.balances { lines.has(it.line) }

  claim if replay(lines, earlier.confirmed, tolerance) returns rebuilt {
    rebuilt.confirmed == earlier.confirmed
  }
}

// A miscount or an acceptance is a verdict on one particular count of its line.
spec fn rests_on_count(cause: Cause, place: Place) -> Bool {
  match cause {
    :mistyped(short, over) => short == place or over == place
    :cartons_as_singles(line, _) | :singles_as_cartons(line, _) => line == place
    :written_off(line) | :written_in(line) => line == place
    else => false
  }
}

// Records a recount, or takes one back if `counted` is none. `pasted` has the first counts.
pub fn Work.recount(edit self, pasted: [Line], place: Place, counted: Recount?) {
  proved require are_joined(pasted)
  claim identical(self, Work { ..old self, recounts: @recounts, confirmed: @confirmed })
  claim if pasted.any(line => line.place == place) {
    @recounts.get(place) == counted
  } else {
    identical(self, old self)
  }

  claim every other: Place {
    other == place or @recounts.get(other) == (old @recounts).get(other)
  }

  // It confirms nothing new.
  claim every one: Explanation {
    @confirmed.count(it => it == one) <= (old @confirmed).count(it => it == one)
  }

  // A count is never overruled by a miscount or an acceptance that was confirmed for another count.
  claim if @recounts.get(place) != (old @recounts).get(place) {
    every it in @confirmed { not rests_on_count(it.cause, place) }
  }

  // Any other correction but an acceptance stays, if its lines still have room for all that was
  // confirmed on them.
  claim if Ledger(recounted(pasted, @recounts)) returns after {
    every it in old @confirmed {
      if after.is_uncontested(it.cause, old @confirmed)
          and not rests_on_count(it.cause, place)
          and not it.cause.is_acceptance() {
        @confirmed.has(it)
      }
    }
  }

  if not pasted.any(line => line.place == place) { return }
  has_changed = counted != @recounts.get(place)
  if counted is some(again) { @recounts[place] = again } else { _ = @recounts.swap_remove(place) }

  // These were about the count that has just been replaced, even if they would fit the new one.
  if has_changed { @confirmed = without_those_on_count(@confirmed, place) }
  lines = recounted(pasted, @recounts)
  rebuilt = replay(lines, @confirmed, @tolerance)
  prove every it in rebuilt.confirmed { @confirmed.has(it) }
  prove if Ledger(lines) returns after {
    every here: Place { after.line(here) == rebuilt.line(here) }
  }

  prove if Ledger(lines) returns after {
    every it in @confirmed {
      if after.is_uncontested(it.cause, old @confirmed) {
        rebuilt.is_uncontested(it.cause, @confirmed)
      }
    }
  }

  @confirmed = rebuilt.confirmed
}

pub fn without_those_on_count(explanations: [Explanation], place: Place) -> List<Explanation> {
  claim every it: Explanation {
    result.has(it) == (explanations.has(it) and not rests_on_count(it.cause, place))
  }

  claim every one: Explanation {
    result.count(it => it == one) <= explanations.count(it => it == one)
  }

  claim every here: Place {
    missing_explained(result, here) <= missing_explained(explanations, here)
      and extra_explained(result, here) <= extra_explained(explanations, here)
  }

  explanations.filter(
    it => not ((it.cause.is_miscount() or it.cause.is_acceptance()) and it.cause.is_at(place))
  )
}

// Takes back the acceptances that the new tolerance doesn't allow. `lines` has the recounts.
pub fn Work.set_tolerance(edit self, lines: [Line], tolerance: Tolerance) {
  proved require are_joined(lines)
  claim identical(self, Work { ..old self, tolerance, confirmed: @confirmed })
  claim every one: Explanation {
    @confirmed.count(it => it == one) <= (old @confirmed).count(it => it == one)
  }

  @tolerance = tolerance
  @confirmed = replay(lines, @confirmed, tolerance).confirmed
}

// Whether this is an acceptance on a line that one of the others is about.
spec fn falls_with(explanation: Explanation, others: [Explanation]) -> Bool {
  match explanation.cause {
    :written_off(line) | :written_in(line) =>
      others.any(it => it.cause.short() == line or it.cause.over() == line)
    else => false
  }
}

// An acceptance took what its line's other corrections had left, so it goes when one of them does.
fn without_stale(kept: [Explanation], taken_back: [Explanation]) -> List<Explanation> {
  claim result == kept.filter(it => not falls_with(it, taken_back))

  reopened = Set.of(taken_back.flat_map(it => it.cause.places()))

  prove every place: Place {
    reopened.has(place)
      == taken_back.any(it => it.cause.short() == place or it.cause.over() == place)
  }

  kept.filter(it => match it.cause {
    :written_off(place) | :written_in(place) => not reopened.has(place)
    else => true
  })
}

// The corrections that are left once the one at this position is taken back.
pub fn withdrawn(explanations: [Explanation], position: Int) -> List<Explanation> {
  require 0 <= position < explanations.size
  claim result
    == (explanations[..position] + explanations[position + 1..]).filter(it => not falls_with(it, [
      explanations[position],
    ]))

  without_stale(explanations[..position] + explanations[position + 1..], [explanations[position]])
}

// The places that are on both sets of sheets, and whose two lines are alike in this way.
fn places_alike(before: [Line], after: [Line], are_alike: fn(Line, Line) -> Bool) -> Set<Place> {
  by_place = Map.of(before, line => (line.place, line))
  var alike = Set<Place>()
  for now in after {
    was = by_place.get(now.place) else continue
    if are_alike(was, now) { _ = alike.add(now.place) }
  }

  alike
}

// Whether this place is on both sets of sheets, and at most its description differs.
spec fn is_unchanged(before: [Line], after: [Line], place: Place) -> Bool {
  any now in after {
    now.place == place and any was in before { now == Line { ..was, name: now.name } }
  }
}

fn unchanged_places(before: [Line], after: [Line]) -> Set<Place> {
  proved require are_joined(before)
  claim every place: Place { result.has(place) == is_unchanged(before, after, place) }

  places_alike(before, after, (was, now) => now == Line { ..was, name: now.name })
}

// Whether this place is on both sets of sheets, with the same first count.
spec fn has_same_count(before: [Line], after: [Line], place: Place) -> Bool {
  any now in after {
    now.place == place and any was in before { was.place == place and was.counted == now.counted }
  }
}

fn places_with_same_count(before: [Line], after: [Line]) -> Set<Place> {
  proved require are_joined(before)
  claim every place: Place { result.has(place) == has_same_count(before, after, place) }

  places_alike(before, after, (was, now) => now.counted == was.counted)
}

spec fn stands(before: [Line], after: [Line], cause: Cause) -> Bool {
  (if cause.short() is some(short) { is_unchanged(before, after, short) })
    and (if cause.over() is some(over) { is_unchanged(before, after, over) })
}

fn is_within(cause: Cause, places: Set<Place>) -> Bool {
  if cause.short() is some(short) and not places.has(short) { return false }
  over = cause.over() else return true
  places.has(over)
}

// Replaces the sheets. A decision stands only if the figures that it was made on are unchanged. A
// recount says what's on the shelf, so it stands whatever happens to the books.
pub fn Work.repaste(edit self, take pastes: Pastes) {
  claim @pastes == old pastes and @currency == old @currency and @tolerance == old @tolerance
  claim if (old @pastes).read() returns before and @pastes.read() returns after {
    kept = (old @confirmed).filter(it => stands(before.lines, after.lines, it.cause))
    taken_back = (old @confirmed).filter(it => not stands(before.lines, after.lines, it.cause))
    @confirmed == kept.filter(it => not falls_with(it, taken_back))
      and @dismissed == (old @dismissed).filter(cause => stands(before.lines, after.lines, cause))
  }

  // No edit brings back a first count that a recount had replaced, and no recount hides a new one.
  claim if (old @pastes).read() returns before and @pastes.read() returns after {
    every place: Place {
      if has_same_count(before.lines, after.lines, place) {
        @recounts.get(place) == (old @recounts).get(place)
      } else {
        @recounts.get(place) is none
      }
    }
  }

  (earlier, later) = (@pastes.read(), pastes.read())
  unchanged = unchanged_places(earlier.lines, later.lines)
  same_count = places_with_same_count(earlier.lines, later.lines)
  @pastes = pastes
  kept = @confirmed.filter(it => is_within(it.cause, unchanged))
  taken_back = @confirmed.filter(it => not is_within(it.cause, unchanged))
  prove identical(kept, @confirmed.filter(it => stands(earlier.lines, later.lines, it.cause)))
  prove identical(
    taken_back,
    @confirmed.filter(it => not stands(earlier.lines, later.lines, it.cause)),
  )
  @confirmed = without_stale(kept, taken_back)
  @dismissed.retain(cause => is_within(cause, unchanged))
  @recounts.retain((place, _) => same_count.has(place))
}
