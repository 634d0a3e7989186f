// What the differences, and their explanations, come to in money.
import ./explanation { Explanation }
import ./ledger { Balance, Ledger }
import ./stock { Money, Place }

// The claims count money in its units, as Ints that can't overflow.
pub spec fn unit_cost(ledger: Ledger, place: Place) -> Int {
  if ledger.balances.get(place) is some(it) and it.line.cost is some(cost) { cost.units } else { 0 }
}

// What the goods that were found are worth, less those that they were booked as.
pub spec fn true_gain(ledger: Ledger, explanation: Explanation) -> Int {
  gain_each = match explanation.cause {
    :mix_up(booked, found) => unit_cost(ledger, found) - unit_cost(ledger, booked)
    :unpacked(carton, single, pack) => pack * unit_cost(ledger, single) - unit_cost(ledger, carton)
    :packed(single, carton, pack) => unit_cost(ledger, carton) - pack * unit_cost(ledger, single)
    :written_off(line) => -unit_cost(ledger, line)
    :written_in(line) => unit_cost(ledger, line)
    :wrong_shelf(_, _) | :mistyped(_, _) | :cartons_as_singles(_, _) | :singles_as_cartons(_, _) =>
      0
  }

  gain_each * explanation.quantity
}

// A code that the books don't have counts for nothing in the totals.
pub fn cost_at(ledger: Ledger, place: Place) -> Money {
  claim result.units == unit_cost(ledger, place)

  ledger.balances.get(place)?.line.cost else 0
}

pub fn missing_worth(ledger: Ledger, explanation: Explanation) -> Money {
  short = explanation.cause.short() else return 0
  cost_at(ledger, short) * explanation.missing()
}

pub fn extra_worth(ledger: Ledger, explanation: Explanation) -> Money {
  over = explanation.cause.over() else return 0
  cost_at(ledger, over) * explanation.extra()
}

// How much this takes off the money that's unexplained.
pub fn explained_by(ledger: Ledger, explanation: Explanation) -> Money {
  missing_worth(ledger, explanation) + extra_worth(ledger, explanation)
}

// What the books gain by this explanation. A loss is negative.
pub fn gain(ledger: Ledger, explanation: Explanation) -> Money {
  claim if explanation.cause is :mix_up(short, over) and ledger.suits(explanation.cause) {
    ledger.line(short)?.cost is some(lost)
      and ledger.line(over)?.cost is some(found)
      and result.units == (found.units - lost.units) * explanation.quantity
      // A difference in cost, however small, never comes out even.
      and (result < 0) == (found < lost)
      and (result > 0) == (found > lost)
  }

  claim result.units == true_gain(ledger, explanation)

  if not explanation.cause.swaps_items() and not explanation.cause.is_acceptance() { return 0 }
  extra_worth(ledger, explanation) - missing_worth(ledger, explanation)
}

// These are kept apart, so that a gain can't hide a loss. Neither is negative.
pub fn gains_and_losses(ledger: Ledger, explanations: [Explanation]) -> (Money, Money) {
  claim result.0.units == explanations.sum(it => max(true_gain(ledger, it), 0))
  claim result.1.units == explanations.sum(it => max(-true_gain(ledger, it), 0))

  amounts = explanations.map(it => gain(ledger, it))
  prove every i, it in explanations { amounts[i].units == true_gain(ledger, it) }
  (amounts.filter(it => it > 0).sum(), amounts.filter(it => it < 0).sum().abs())
}

// Shortages and surpluses both count, so that one can't hide the other.
pub fn at_stake(balance: Balance) -> Money {
  claim result >= 0
  claim if balance.line.cost is some(cost) {
    result.units == cost.units * max(balance.unexplained, -balance.unexplained)
  }

  cost: Money = balance.line.cost else 0
  cost * balance.unexplained.abs()
}

// The lines that still disagree, with the most money first.
pub fn recount_list(ledger: Ledger) -> List<Balance> {
  claim is_permutation(result, ledger.balances.values().filter(it => it.unexplained != 0))
  claim every i in 1..result.size { at_stake(result[i - 1]) >= at_stake(result[i]) }

  ledger.balances.values().filter(it => it.unexplained != 0).sorted_by(it => -at_stake(it).units)
}

// It goes by units, since a line that's worth nothing can still be open.
pub fn is_closed(ledger: Ledger, unreadable_lines: Int) -> Bool {
  claim result
    == (unreadable_lines == 0
      and every _, it in ledger.balances { it.line.book + it.corrected == it.line.counted })

  unreadable_lines == 0 and ledger.balances.all((_, it) => it.unexplained == 0)
}

pub data Totals {
  // What was at stake before anything was explained.
  at_first: Money = 0,
  missing: Money = 0,
  extra: Money = 0,
  // These two are from mix-ups and repackings.
  gains: Money = 0,
  losses: Money = 0,
  written_off: Money = 0,
  written_in: Money = 0,
}

pub fn Totals.unexplained(self) -> Money { @missing + @extra }
pub fn Totals.accepted(self) -> Money { @written_off + @written_in }
pub fn Totals.explained(self) -> Money { @at_first - @unexplained() - @accepted() }
pub fn Totals.net(self) -> Money { @gains - @losses }
pub fn Totals.book_change(self) -> Money { @net() + @written_in - @written_off }

// What this many of a line's units are worth, whether they're short or over.
pub spec fn worth_of(balance: Balance, units: Int) -> Int {
  if balance.line.cost is some(cost) { cost.units * max(units, -units) } else { 0 }
}

pub fn totals(ledger: Ledger) -> Totals {
  spec lines = ledger.balances.values()
  spec explanations = ledger.confirmed.filter(it => not it.cause.is_acceptance())
  claim result.at_first.units == lines.sum(it => worth_of(it, it.line.counted - it.line.book))
  claim result.missing.units == lines.sum(it => worth_of(it, min(it.unexplained, 0)))
  claim result.extra.units == lines.sum(it => worth_of(it, max(it.unexplained, 0)))
  claim result.unexplained().units == lines.sum(it => worth_of(it, it.unexplained))
  claim result.explained().units == lines.sum(it => worth_of(it, it.corrected - it.accepted))
  claim result.written_off.units == lines.sum(it => worth_of(it, min(it.accepted, 0)))
  claim result.written_in.units == lines.sum(it => worth_of(it, max(it.accepted, 0)))
  claim result.gains.units == explanations.sum(it => max(true_gain(ledger, it), 0))
  claim result.losses.units == explanations.sum(it => max(-true_gain(ledger, it), 0))
  claim result.net().units == explanations.sum(it => true_gain(ledger, it))

  prove every it in lines {
    worth_of(it, it.corrected) + worth_of(it, it.unexplained)
      == worth_of(it, it.line.counted - it.line.book)
  }

  prove lines.sum(it => worth_of(it, it.corrected)) + lines.sum(it => worth_of(it, it.unexplained))
    == lines.sum(it => worth_of(it, it.line.counted - it.line.book))
  (gains, losses) =
    gains_and_losses(ledger, ledger.confirmed.filter(it => not it.cause.is_acceptance()))
  var sums = Totals { gains, losses }
  for place, balance in ledger.balances {
    sums.at_first += cost_at(ledger, place) * balance.line.difference().abs()
    if balance.unexplained < 0 { sums.missing += at_stake(balance) }
    if balance.unexplained > 0 { sums.extra += at_stake(balance) }
    if balance.accepted < 0 {
      sums.written_off += cost_at(ledger, place) * -balance.accepted
    }

    if balance.accepted > 0 { sums.written_in += cost_at(ledger, place) * balance.accepted }
  }

  sums
}
