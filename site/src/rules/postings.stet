// What has to be changed, and where, to carry out an explanation.
import ./explanation { Explanation, difference_made }
import ./stock { Place }

pub table Record | label: Str {
  books          | "Books"
  count_sheet    | "Count sheet"
}

pub data Posting { record: Record, key place: Place, change: Int }

pub fn record_to_fix(explanation: Explanation) -> Record {
  if explanation.cause.is_miscount() { :count_sheet } else { :books }
}

spec fn change_to(entries: [Posting], record: Record, place: Place) -> Int {
  entries.sum(it => if it.record == record and it.place == place { it.change } else { 0 })
}

pub fn postings_for(explanation: Explanation) -> List<Posting> {
  // Posting these brings the books and the count together by just what the ledger has corrected.
  claim every place: Place {
    change_to(result, :books, place) - change_to(result, :count_sheet, place)
      == explanation.extra_at(place) - explanation.missing_at(place)
  }

  // Goods that were only miscounted are never written off, or written in. Nothing else is made to
  // go away by changing the count.
  claim if explanation.cause is :mistyped(_, _)
      | :cartons_as_singles(_, _)
      | :singles_as_cartons(_, _) {
    every it in result { it.record != :books }
  } else {
    every it in result { it.record == :books }
  }

  // A move or a mix-up neither makes nor destroys a unit.
  claim if explanation.cause is :wrong_shelf(_, _) | :mix_up(_, _) {
    result.sum(it => it.change) == 0
  }

  record = record_to_fix(explanation)

  // A shortage is mended by lowering the books, or else by raising the count.
  sign = if record == :books { 1 } else { -1 }
  var entries = List<Posting>()
  if explanation.cause.short() is some(place) {
    entries.push(Posting { record, place, change: -sign * explanation.missing() })
  }

  if explanation.cause.over() is some(place) {
    entries.push(Posting { record, place, change: sign * explanation.extra() })
  }

  entries
}

// How far these corrections raise a line's quantity in the books.
pub spec fn book_change_at(explanations: [Explanation], place: Place) -> Int {
  explanations.sum(it => if it.cause.is_miscount() { 0 } else { difference_made(it, place) })
}

// How far fixing the miscounts among them raises its count.
pub spec fn count_change_at(explanations: [Explanation], place: Place) -> Int {
  explanations.sum(it => if it.cause.is_miscount() { -difference_made(it, place) } else { 0 })
}

// Nets what these corrections post to the books. A line that they leave alone has no entry.
pub fn book_changes(explanations: [Explanation]) -> Map<Place, Int> {
  claim every place: Place {
    (result.get(place) else 0) == book_change_at(explanations, place)
  }

  var changes = Map<Place, Int>()
  for it in explanations {
    if record_to_fix(it) != :books { continue }
    if it.cause.short() is some(place) { changes.get_or_insert(place, 0) -= it.missing() }
    if it.cause.over() is some(place) { changes.get_or_insert(place, 0) += it.extra() }
  }

  changes
}
