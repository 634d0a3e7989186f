// What the differences, and their explanations, come to in money.
import ./explanation { Cause, Explanation }
import ./ledger { Balance, Ledger }
import ./postings { book_change_at }
import ./stock { Money, Place }

// The claims count money in its units, as Ints that can't overflow.
pub spec fn unit_cost(ledger: Ledger, place: Place) -> Int {
  if ledger.balances.get(place) is some(it) and it.line.cost is some(cost) { cost.units } else { 0 }
}

// What the goods that were found are worth, less those that they were booked as.
pub spec fn true_gain(ledger: Ledger, explanation: Explanation) -> Int {
  gain_each = match explanation.cause {
    :mix_up(booked, found) => unit_cost(ledger, found) - unit_cost(ledger, booked)
    :unpacked(carton, single, pack) => pack * unit_cost(ledger, single) - unit_cost(ledger, carton)
    :packed(single, carton, pack) => unit_cost(ledger, carton) - pack * unit_cost(ledger, single)
    :written_off(line) => -unit_cost(ledger, line)
    :written_in(line) => unit_cost(ledger, line)
    :wrong_shelf(_, _) | :mistyped(_, _) | :cartons_as_singles(_, _) | :singles_as_cartons(_, _) =>
      0
  }

  gain_each * explanation.quantity
}

// A code that the books don't have counts for nothing in the totals.
pub fn cost_at(ledger: Ledger, place: Place) -> Money {
  claim result.units == unit_cost(ledger, place)

  ledger.balances.get(place)?.line.cost else 0
}

// Whether this turns one item into another in the books, which can change what the stock is worth.
pub fn swaps_items(cause: Cause) -> Bool {
  cause is :mix_up(_, _) | :unpacked(_, _, _) | :packed(_, _, _)
}

pub fn missing_worth(ledger: Ledger, explanation: Explanation) -> Money {
  short = explanation.cause.short() else return 0
  cost_at(ledger, short) * explanation.missing()
}

pub fn extra_worth(ledger: Ledger, explanation: Explanation) -> Money {
  over = explanation.cause.over() else return 0
  cost_at(ledger, over) * explanation.extra()
}

// How much this takes off the money that's unexplained.
pub fn explained_by(ledger: Ledger, explanation: Explanation) -> Money {
  missing_worth(ledger, explanation) + extra_worth(ledger, explanation)
}

// What the books gain by this explanation. A loss is negative.
pub fn gain(ledger: Ledger, explanation: Explanation) -> Money {
  claim if explanation.cause is :mix_up(short, over) and ledger.suits(explanation.cause) {
    ledger.line(short)?.cost is some(lost)
      and ledger.line(over)?.cost is some(found)
      and result.units == (found.units - lost.units) * explanation.quantity
      // A difference in cost, however small, never comes out even.
      and (result < 0) == (found < lost)
      and (result > 0) == (found > lost)
  }

  claim if explanation.cause is :unpacked(carton, single, pack) {
    result.units
      == (pack * cost_at(ledger, single).units - cost_at(ledger, carton).units)
        * explanation.quantity
  }

  claim if explanation.cause is :packed(single, carton, pack) {
    result.units
      == (cost_at(ledger, carton).units - pack * cost_at(ledger, single).units)
        * explanation.quantity
  }

  claim if explanation.cause is :wrong_shelf(_, _) { result == 0 }
  claim result.units == true_gain(ledger, explanation)

  if not swaps_items(explanation.cause) and not explanation.cause.is_acceptance() { return 0 }
  extra_worth(ledger, explanation) - missing_worth(ledger, explanation)
}

// These are kept apart, so that a gain can't hide a loss. Neither is negative.
pub fn gains_and_losses(ledger: Ledger, explanations: [Explanation]) -> (Money, Money) {
  claim result.0.units == explanations.sum(it => max(true_gain(ledger, it), 0))
  claim result.1.units == explanations.sum(it => max(-true_gain(ledger, it), 0))

  amounts = explanations.map(it => gain(ledger, it))
  prove every i, it in explanations { amounts[i].units == true_gain(ledger, it) }
  (amounts.filter(it => it > 0).sum(), amounts.filter(it => it < 0).sum().abs())
}

// Shortages and surpluses both count, so that one can't hide the other.
pub fn at_stake(balance: Balance) -> Money {
  claim result >= 0
  claim if balance.line.cost is some(cost) {
    result.units == cost.units * max(balance.unexplained, -balance.unexplained)
  }

  cost: Money = balance.line.cost else 0
  cost * balance.unexplained.abs()
}

// The lines that still disagree, with the most money first.
pub fn recount_list(ledger: Ledger) -> List<Balance> {
  claim is_permutation(result, ledger.balances.values().filter(it => it.unexplained != 0))
  claim every i in 1..result.size { at_stake(result[i - 1]) >= at_stake(result[i]) }

  ledger.balances.values().filter(it => it.unexplained != 0).sorted_by(it => -at_stake(it).units)
}

// It goes by units, since a line that's worth nothing can still be open.
pub fn is_closed(ledger: Ledger, unreadable_lines: Int) -> Bool {
  claim result
    == (unreadable_lines == 0
      and every _, it in ledger.balances { it.line.book + it.corrected == it.line.counted })

  unreadable_lines == 0 and ledger.balances.all((_, it) => it.unexplained == 0)
}

pub data Totals {
  // What was at stake before anything was explained.
  at_first: Money = 0,
  missing: Money = 0,
  extra: Money = 0,
  // These two are from mix-ups and repackings.
  gains: Money = 0,
  losses: Money = 0,
  written_off: Money = 0,
  written_in: Money = 0,
}

pub fn Totals.unexplained(self) -> Money { @missing + @extra }
pub fn Totals.accepted(self) -> Money { @written_off + @written_in }
pub fn Totals.explained(self) -> Money { @at_first - @unexplained() - @accepted() }
pub fn Totals.net(self) -> Money { @gains - @losses }
pub fn Totals.book_change(self) -> Money { @net() + @written_in - @written_off }

// What this many of a line's units are worth, whether they're short or over.
spec fn worth_of(balance: Balance, units: Int) -> Int {
  if balance.line.cost is some(cost) { cost.units * max(units, -units) } else { 0 }
}

pub fn totals(ledger: Ledger) -> Totals {
  spec lines = ledger.balances.values()
  spec explanations = ledger.confirmed.filter(it => not it.cause.is_acceptance())
  claim result.at_first.units == lines.sum(it => worth_of(it, it.line.counted - it.line.book))
  claim result.missing.units == lines.sum(it => worth_of(it, min(it.unexplained, 0)))
  claim result.extra.units == lines.sum(it => worth_of(it, max(it.unexplained, 0)))
  claim result.unexplained().units == lines.sum(it => worth_of(it, it.unexplained))
  claim result.explained().units == lines.sum(it => worth_of(it, it.corrected - it.accepted))
  claim result.written_off.units == lines.sum(it => worth_of(it, min(it.accepted, 0)))
  claim result.written_in.units == lines.sum(it => worth_of(it, max(it.accepted, 0)))
  claim result.gains.units == explanations.sum(it => max(true_gain(ledger, it), 0))
  claim result.losses.units == explanations.sum(it => max(-true_gain(ledger, it), 0))
  claim result.net().units == explanations.sum(it => true_gain(ledger, it))

  prove every it in lines {
    worth_of(it, it.corrected) + worth_of(it, it.unexplained)
      == worth_of(it, it.line.counted - it.line.book)
  }

  prove lines.sum(it => worth_of(it, it.corrected)) + lines.sum(it => worth_of(it, it.unexplained))
    == lines.sum(it => worth_of(it, it.line.counted - it.line.book))
  (gains, losses) =
    gains_and_losses(ledger, ledger.confirmed.filter(it => not it.cause.is_acceptance()))
  var sums = Totals { gains, losses }
  for place, balance in ledger.balances {
    sums.at_first += cost_at(ledger, place) * balance.line.difference().abs()
    if balance.unexplained < 0 { sums.missing += at_stake(balance) }
    if balance.unexplained > 0 { sums.extra += at_stake(balance) }
    if balance.accepted < 0 {
      sums.written_off += cost_at(ledger, place) * -balance.accepted
    }

    if balance.accepted > 0 { sums.written_in += cost_at(ledger, place) * balance.accepted }
  }

  sums
}

// What these corrections do to the book value of these lines.
pub spec fn worth_posted(ledger: Ledger, lines: [Balance], explanations: [Explanation]) -> Int {
  lines.sum(it => unit_cost(ledger, it.line.place) * book_change_at(explanations, it.line.place))
}

spec fn worth_among(ledger: Ledger, lines: [Balance], place: Place?, units: Int) -> Int {
  here = place else return 0
  if lines.any(it => it.line.place == here) { unit_cost(ledger, here) * units } else { 0 }
}

// What one correction posts to the books on each of its sides that's among these lines.
spec fn worth_of_sides(ledger: Ledger, lines: [Balance], explanation: Explanation) -> Int {
  (cause, many) = (explanation.cause, explanation.quantity)
  if cause.is_miscount() { return 0 }
  worth_among(ledger, lines, cause.over(), many * cause.extra_each())
    - worth_among(ledger, lines, cause.short(), many * cause.missing_each())
}

// The last correction adds what it posts to its own one or two lines, and nothing on the others.
proof fn posts_to_its_lines(ledger: Ledger, lines: [Balance], explanations: [Explanation]) {
  require lines.all_distinct(it => it.line.place) and explanations.size > 0

  spec last = explanations[explanations.size - 1]
  claim worth_posted(ledger, lines, explanations)
      - worth_posted(ledger, lines, explanations[..explanations.size - 1])
    == worth_of_sides(ledger, lines, last)

  if lines.size > 0 {
    posts_to_its_lines(ledger, lines[..lines.size - 1], explanations)
  }
}

// Adding up line by line comes to the same as adding up correction by correction.
pub proof fn lines_add_up(ledger: Ledger, explanations: [Explanation]) {
  require every it in explanations { ledger.confirmed.has(it) }

  claim worth_posted(ledger, ledger.balances.values(), explanations)
    == explanations.sum(it => true_gain(ledger, it))

  if explanations.size > 0 {
    lines_add_up(ledger, explanations[..explanations.size - 1])
    lines = ledger.balances.values()
    posts_to_its_lines(ledger, lines, explanations)
    last = explanations[explanations.size - 1]
    prove ledger.confirmed.has(last)
    prove every place, _ in ledger.balances { lines.any(it => it.line.place == place) }
    prove if last.cause.short() is some(short) { lines.any(it => it.line.place == short) }
    prove if last.cause.over() is some(over) { lines.any(it => it.line.place == over) }
    prove if last.cause is :wrong_shelf(from, to) {
      unit_cost(ledger, from) == unit_cost(ledger, to)
    }

    prove worth_of_sides(ledger, lines, last) == true_gain(ledger, last)
  }
}

// The net change in book value is the sum of every correction's gain or loss.
pub proof fn book_change_adds_up(ledger: Ledger) {
  claim if totals(ledger) returns sums {
    sums.book_change().units == ledger.confirmed.sum(it => true_gain(ledger, it))
  }

  spec lines = ledger.balances.values()
  spec explanations = ledger.confirmed.filter(it => not it.cause.is_acceptance())
  spec acceptances = ledger.confirmed.filter(it => it.cause.is_acceptance())
  proof lines_add_up(ledger, acceptances)
  prove every it in lines { book_change_at(acceptances, it.line.place) == it.accepted }
  prove every it in lines {
    unit_cost(ledger, it.line.place) * book_change_at(acceptances, it.line.place)
      == worth_of(it, max(it.accepted, 0)) - worth_of(it, min(it.accepted, 0))
  }

  prove worth_posted(ledger, lines, acceptances)
    == lines.sum(it => worth_of(it, max(it.accepted, 0)))
      - lines.sum(it => worth_of(it, min(it.accepted, 0)))
  prove ledger.confirmed.sum(it => true_gain(ledger, it))
    == explanations.sum(it => true_gain(ledger, it)) + acceptances.sum(it => true_gain(ledger, it))
}
