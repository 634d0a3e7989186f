// The lines of a count, and the explanations that have been confirmed for them. Every figure that
// the page shows comes from a Ledger, and only this file can change one.
import ./acceptance { Need, Tolerance, is_acceptable, need_of }
import ./explanation { Cause, Explanation, Quantity, difference_made }
import ./stock { Line, Place, are_joined }

// `accepted` is the part of `corrected` that was written off or written in.
pub data Balance { line: Line, corrected: Int, unexplained: Int, accepted: Int = 0 }

pub spec fn missing_explained(explanations: [Explanation], place: Place) -> Int {
  explanations.sum(each => each.missing_at(place))
}

pub spec fn extra_explained(explanations: [Explanation], place: Place) -> Int {
  explanations.sum(each => each.extra_at(place))
}

pub spec fn accepted_at(explanations: [Explanation], place: Place) -> Int {
  explanations.sum(it => if it.cause.is_acceptance() { difference_made(it, place) } else { 0 })
}

spec fn has_cost(balances: Map<Place, Balance>, place: Place) -> Bool {
  balances.get(place) is some(it) and it.line.cost is not none
}

// A move stays within one item, and a swap of two items needs both their costs. Only a code that
// the books don't have can be a slip of the pen.
spec fn is_allowed(balances: Map<Place, Balance>, cause: Cause) -> Bool {
  if cause is :cartons_as_singles(line, _) { return not line.has_carton_code() }
  short = cause.short() else return true
  over = cause.over() else return true
  if cause is :wrong_shelf(_, _) { return short.code == over.code }
  if cause is :mistyped(_, _) {
    return short.shelf == over.shelf and not has_cost(balances, over)
  }

  short.code != over.code and has_cost(balances, short) and has_cost(balances, over)
}

// An acceptance takes just what the corrections before it have left, on a line that allows it.
pub spec fn is_due(
  balances: Map<Place, Balance>,
  tolerance: Tolerance,
  next: Explanation,
  earlier: [Explanation],
) -> Bool {
  match next.cause {
    :written_off(place) | :written_in(place) => {
      units = next.extra_at(place) - next.missing_at(place)
      corrected = extra_explained(earlier, place) - missing_explained(earlier, place)
      balances.get(place) is some(it)
        and it.line.book + corrected + units == it.line.counted
        and is_acceptable(it.line, units, tolerance)
    }
    else => true
  }
}

pub type Ledger {
  pub readonly balances: Map<Place, Balance>,
  pub readonly confirmed: List<Explanation>,
  pub readonly tolerance: Tolerance,
}
  // The book quantity plus confirmed corrections plus the unexplained remainder equals the count.
  claim every _, it in @balances {
    it.line.book + it.corrected + it.unexplained == it.line.counted
  }
  claim every place, it in @balances {
    it.corrected == extra_explained(@confirmed, place) - missing_explained(@confirmed, place)
  }
  claim every place, it in @balances {
    it.corrected == @confirmed.sum(each => difference_made(each, place))
  }
  // No missing unit is explained twice, and nor is an extra one.
  claim every place, it in @balances {
    0 <= missing_explained(@confirmed, place) <= max(it.line.book - it.line.counted, 0)
  }
  claim every place, it in @balances {
    0 <= extra_explained(@confirmed, place) <= max(it.line.counted - it.line.book, 0)
  }
  claim every place, it in @balances { it.line.place == place }
  // An item costs the same on every shelf, so moving it can't hide a gain or a loss.
  claim every here, a in @balances {
    every there, b in @balances { here.code != there.code or a.line.cost == b.line.cost }
  }
  // Each explanation is about lines that exist, and that are of the right kinds for it.
  claim every it in @confirmed { is_allowed(@balances, it.cause) }
  claim every it in @confirmed {
    (if it.cause.short() is some(short) { @balances.has(short) })
      and (if it.cause.over() is some(over) { @balances.has(over) })
  }
  // A line with a carton's code is already in cartons, so no carton on it stands for a whole pack.
  claim every it in @confirmed {
    if it.cause is :cartons_as_singles(line, _) { not line.has_carton_code() }
  }
  // Every acceptance is on a line that was recounted or that the tolerance covers, and leaves
  // nothing unexplained there.
  claim every place, it in @balances { it.accepted == accepted_at(@confirmed, place) }
  claim every it in @confirmed {
    (if it.cause is :written_off(short) { @balances.get(short)?.accepted == -it.quantity })
      and (if it.cause is :written_in(over) { @balances.get(over)?.accepted == it.quantity })
  }
  claim every _, it in @balances {
    if it.accepted != 0 {
      it.unexplained == 0 and is_acceptable(it.line, it.accepted, @tolerance)
    }
  }
  claim every _, it in @balances {
    0 <= it.accepted <= it.corrected or it.corrected <= it.accepted <= 0
  }
  // This is why the corrections can be confirmed again, in their order, after a reload.
  claim every i, it in @confirmed { is_due(@balances, @tolerance, it, @confirmed[..i]) }

// Starts with nothing explained.
pub fn Ledger.new(lines: [Line], tolerance: Tolerance = 0) -> Ledger {
  proved require are_joined(lines)
  claim result.confirmed.is_empty()
  claim result.tolerance == tolerance
  claim every line in lines { result.line(line.place) == line }
  claim every _, balance in result.balances { lines.has(balance.line) }

  var balances = Map<Place, Balance>()
  for line in lines {
    balances[line.place] = Balance { line, corrected: 0, unexplained: line.difference() }
  }

  Ledger { balances, confirmed: [], tolerance }
}

pub fn Ledger.line(self, place: Place) -> Line? { (try @balances.get(place)).line }

pub fn Ledger.unexplained(self, place: Place) -> Int { @balances.get(place)?.unexplained else 0 }

pub fn Ledger.is_recounted(self, place: Place) -> Bool {
  @balances.get(place)?.line.source is some(:recount(_))
}

fn Ledger.is_priced(self, place: Place) -> Bool { @balances.get(place)?.line.cost is not none }

// Whether these are the right kinds of line for the cause, whatever their quantities.
pub fn Ledger.suits(self, cause: Cause) -> Bool {
  claim result == is_allowed(@balances, cause)

  // Two different items that both have a cost can only be paired in a way that has a gain or loss.
  claim if result and cause.short() is some(short) and cause.over() is some(over) {
    short.code == over.code
      or @line(over)?.cost is none
      or cause is :mix_up(_, _) | :unpacked(_, _, _) | :packed(_, _, _)
  }

  match cause {
    :wrong_shelf(short, over) => short.code == over.code
    :mistyped(short, over) => short.shelf == over.shelf and not @is_priced(over)
    :cartons_as_singles(line, _) => not line.has_carton_code()
    :singles_as_cartons(_, _) | :written_off(_) | :written_in(_) => true
    // Without both costs, there would be no way to show the gain or loss.
    :mix_up(short, over) | :unpacked(short, over, _) | :packed(short, over, _) =>
      short.code != over.code and @is_priced(short) and @is_priced(over)
  }
}

// Whether all the units that this would explain are still unexplained.
pub fn Ledger.has_room_for(self, explanation: Explanation) -> Bool {
  // Nothing is refused unless some line would have too much explained.
  claim result == every place: Place {
    explanation.missing_at(place) <= max(-@unexplained(place), 0)
      and explanation.extra_at(place) <= max(@unexplained(place), 0)
  }

  if explanation.cause.short() is some(short) and @unexplained(short) > -explanation.missing() {
    return false
  }

  over = explanation.cause.over() else return true
  @unexplained(over) >= explanation.extra()
}

// What a line needs before it can be accepted, if anything.
pub fn Ledger.need(self, place: Place) -> Need? {
  balance = try @balances.get(place)
  need_of(balance.line, balance.unexplained, @tolerance)
}

// The correction that accepts all that's unexplained on a line, if that's allowed.
pub fn Ledger.acceptance(self, place: Place) -> Explanation? {
  spec units = @unexplained(place)
  claim (result is not none)
    == (units != 0 and @line(place) is some(line) and is_acceptable(line, units, @tolerance))
  claim if result is some(it) {
    (it.cause == :written_off(place) and it.quantity == -units)
      or (it.cause == :written_in(place) and it.quantity == units)
  }

  quantity = try Quantity.of(@unexplained(place).abs())
  if @need(place) is not none { return none }
  cause: Cause = if @unexplained(place) < 0 { :written_off(place) } else { :written_in(place) }
  Explanation { cause, quantity }
}

// An acceptance has to be just the one that its line allows now.
pub fn Ledger.permits(self, explanation: Explanation) -> Bool {
  match explanation.cause {
    :written_off(place) | :written_in(place) => @acceptance(place) == explanation
    else => true
  }
}

// Returns false, and changes nothing, if the explanation doesn't fit.
pub fn Ledger.confirm(edit self, explanation: Explanation) -> Bool {
  claim result
    == (old @suits(explanation.cause)
      and old @has_room_for(explanation)
      and old @permits(explanation))
  claim @tolerance == old @tolerance
  claim if result {
    @confirmed == old @confirmed + [explanation]
  } else {
    identical(self, old self)
  }

  // The sum is never made to come out by changing what was booked or counted.
  claim every place: Place { @line(place) == (old self).line(place) }

  // Explaining never makes a difference larger, or turns a shortage into a surplus.
  claim every place: Place {
    0 <= @unexplained(place) <= (old self).unexplained(place)
      or (old self).unexplained(place) <= @unexplained(place) <= 0
  }

  if not @suits(explanation.cause) or not @has_room_for(explanation) { return false }
  if not @permits(explanation) { return false }
  if explanation.cause.short() is some(short) and edit @balances.get(short) is some(balance) {
    balance.correct(-explanation.missing(), explanation.cause)
  }

  if explanation.cause.over() is some(over) and edit @balances.get(over) is some(balance) {
    balance.correct(explanation.extra(), explanation.cause)
  }

  @confirmed.push(explanation)
  true
}

// Whether this line is short, or over, by enough for all these explanations at once.
spec fn Ledger.could_hold(self, explanations: [Explanation], place: Place?) -> Bool {
  here = place else return true
  line = @line(here) else return false
  missing_explained(explanations, here) <= max(line.book - line.counted, 0)
    and extra_explained(explanations, here) <= max(line.counted - line.book, 0)
}

// Whether a cause suits its lines, and these explanations don't compete for those lines' units.
pub spec fn Ledger.is_uncontested(self, cause: Cause, explanations: [Explanation]) -> Bool {
  is_allowed(@balances, cause)
    and @could_hold(explanations, cause.short())
    and @could_hold(explanations, cause.over())
}

// Confirms each explanation in turn, and passes over any that doesn't fit.
pub fn Ledger.confirm_each(edit self, explanations: [Explanation]) {
  spec wanted = old @confirmed + explanations
  claim @confirmed.size >= old @confirmed.size
    and @confirmed[..old @confirmed.size] == old @confirmed
  claim every place: Place { @line(place) == (old self).line(place) }
  claim @tolerance == old @tolerance

  // Nothing is confirmed that wasn't asked for, or more often than it was.
  claim every one: Explanation {
    @confirmed.count(it => it == one) <= wanted.count(it => it == one)
  }

  // Nothing is passed over without a reason.
  claim every it in explanations {
    if (old self).is_uncontested(it.cause, wanted) and not it.cause.is_acceptance() {
      @confirmed.has(it)
    }
  }

  claim if every i, it in explanations {
    (old self).is_uncontested(it.cause, wanted)
      and is_due(old @balances, @tolerance, it, old @confirmed + explanations[..i])
  } {
    @confirmed == wanted
  }

  for at, each in explanations {
    spec done = explanations[..at]

    invariant every place: Place { @line(place) == (old self).line(place) }
    invariant every one: Explanation {
      @confirmed.count(it => it == one) <= (old @confirmed + done).count(it => it == one)
    }

    invariant every place: Place {
      missing_explained(@confirmed, place) + missing_explained(explanations[at..], place)
        <= missing_explained(wanted, place)
    }

    invariant every place: Place {
      extra_explained(@confirmed, place) + extra_explained(explanations[at..], place)
        <= extra_explained(wanted, place)
    }

    invariant every it in done {
      if (old self).is_uncontested(it.cause, wanted) and not it.cause.is_acceptance() {
        @confirmed.has(it)
      }
    }

    // For as long as each explanation fits and is due, none has been passed over.
    invariant if every i, it in done {
      (old self).is_uncontested(it.cause, wanted)
        and is_due(old @balances, @tolerance, it, old @confirmed + explanations[..i])
    } {
      @confirmed == old @confirmed + done
    }

    prove every place: Place {
      each.missing_at(place) <= missing_explained(explanations[at..], place)
    }

    prove every place: Place {
      each.extra_at(place) <= extra_explained(explanations[at..], place)
    }

    spec was_due = is_due(old @balances, @tolerance, each, @confirmed)
    is_confirmed = @confirm(each)
    prove if (old self).is_uncontested(each.cause, wanted) and was_due { is_confirmed }
  }
}

fn Balance.correct(edit self, units: Int, cause: Cause) {
  @corrected += units
  @unexplained -= units
  if cause.is_acceptance() { @accepted += units }
}
