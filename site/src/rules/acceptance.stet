// Which differences may be written off, or written in.
import ./stock { Line, Money }

pub type Tolerance = Money where it >= 0, "Enter an amount of 0 or more."

pub table Need       | label: Str {
  recount            | "Needs a recount"
  booking            | "Needs adding to the books"
  recount_or_booking | "Recount it or add it to the books"
}

// `units` is what the line's other corrections leave of its difference, so it's the whole
// difference only if there are none.
pub spec fn is_acceptable(line: Line, units: Int, tolerance: Tolerance) -> Bool {
  cost = line.cost else return false
  is_covered = cost.units > 0
    and cost.units * max(units, -units) <= tolerance.units
    and (line.source != :absent or units != line.counted - line.book)
  line.source is :recount(_) or is_covered
}

// What a line needs before its unexplained units can be accepted, if anything.
pub fn need_of(line: Line, unexplained: Int, tolerance: Tolerance) -> Need? {
  claim (result is none) == is_acceptable(line, unexplained, tolerance)

  // An unknown code may be a slip of the pen, which a recount would clear. If it's still there
  // after one, only the books can help.
  claim (result == :recount_or_booking) == (line.cost is none and line.source is not :recount(_))
  claim (result == :booking) == (line.cost is none and line.source is :recount(_))

  // Until a tolerance is set, no unit is accepted on one count alone.
  claim if result is none and tolerance == 0 and unexplained != 0 { line.source is :recount(_) }

  if line.source is :recount(_) {
    return if line.cost is none { :booking } else { none }
  }

  cost: Money = line.cost else return :recount_or_booking
  may_have_been_missed = line.source == :absent and unexplained == line.difference()
  if cost == 0 or may_have_been_missed or cost * unexplained.abs() > tolerance { return :recount }
  none
}
