// Proofs that the book value changes by the same amount, whether it's added up by line, by
// correction or from the totals. The claims in adjustments.stet rest on these. Nothing here runs.
import ./explanation { Explanation }
import ./ledger { Balance, Ledger }
import ./postings { book_change_at }
import ./stock { Place }
import ./worth { totals, true_gain, unit_cost, worth_of }

// What these corrections do to the book value of these lines.
pub spec fn worth_posted(ledger: Ledger, lines: [Balance], explanations: [Explanation]) -> Int {
  lines.sum(it => unit_cost(ledger, it.line.place) * book_change_at(explanations, it.line.place))
}

spec fn worth_among(ledger: Ledger, lines: [Balance], place: Place?, units: Int) -> Int {
  here = place else return 0
  if lines.any(it => it.line.place == here) { unit_cost(ledger, here) * units } else { 0 }
}

// What one correction posts to the books on each of its sides that's among these lines.
spec fn worth_of_sides(ledger: Ledger, lines: [Balance], explanation: Explanation) -> Int {
  (cause, many) = (explanation.cause, explanation.quantity)
  if cause.is_miscount() { return 0 }
  worth_among(ledger, lines, cause.over(), many * cause.extra_each())
    - worth_among(ledger, lines, cause.short(), many * cause.missing_each())
}

// The last correction adds what it posts to its own one or two lines, and nothing on the others.
proof fn posts_to_its_lines(ledger: Ledger, lines: [Balance], explanations: [Explanation]) {
  require lines.all_distinct(it => it.line.place) and explanations.size > 0

  spec last = explanations[explanations.size - 1]
  claim worth_posted(ledger, lines, explanations)
      - worth_posted(ledger, lines, explanations[..explanations.size - 1])
    == worth_of_sides(ledger, lines, last)

  if lines.size > 0 {
    posts_to_its_lines(ledger, lines[..lines.size - 1], explanations)
  }
}

// Adding up line by line comes to the same as adding up correction by correction.
pub proof fn lines_add_up(ledger: Ledger, explanations: [Explanation]) {
  require every it in explanations { ledger.confirmed.has(it) }

  claim worth_posted(ledger, ledger.balances.values(), explanations)
    == explanations.sum(it => true_gain(ledger, it))

  if explanations.size > 0 {
    lines_add_up(ledger, explanations[..explanations.size - 1])
    lines = ledger.balances.values()
    posts_to_its_lines(ledger, lines, explanations)
    last = explanations[explanations.size - 1]
    prove ledger.confirmed.has(last)
    prove every place, _ in ledger.balances { lines.any(it => it.line.place == place) }
    prove if last.cause.short() is some(short) { lines.any(it => it.line.place == short) }
    prove if last.cause.over() is some(over) { lines.any(it => it.line.place == over) }
    prove if last.cause is :wrong_shelf(from, to) {
      unit_cost(ledger, from) == unit_cost(ledger, to)
    }

    prove worth_of_sides(ledger, lines, last) == true_gain(ledger, last)
  }
}

// The net change in book value is the sum of every correction's gain or loss.
pub proof fn book_change_adds_up(ledger: Ledger) {
  claim if totals(ledger) returns sums {
    sums.book_change().units == ledger.confirmed.sum(it => true_gain(ledger, it))
  }

  spec lines = ledger.balances.values()
  spec explanations = ledger.confirmed.filter(it => not it.cause.is_acceptance())
  spec acceptances = ledger.confirmed.filter(it => it.cause.is_acceptance())
  proof lines_add_up(ledger, acceptances)
  prove every it in lines { book_change_at(acceptances, it.line.place) == it.accepted }
  prove every it in lines {
    unit_cost(ledger, it.line.place) * book_change_at(acceptances, it.line.place)
      == worth_of(it, max(it.accepted, 0)) - worth_of(it, min(it.accepted, 0))
  }

  prove worth_posted(ledger, lines, acceptances)
    == lines.sum(it => worth_of(it, max(it.accepted, 0)))
      - lines.sum(it => worth_of(it, min(it.accepted, 0)))
  prove ledger.confirmed.sum(it => true_gain(ledger, it))
    == explanations.sum(it => true_gain(ledger, it)) + acceptances.sum(it => true_gain(ledger, it))
}
