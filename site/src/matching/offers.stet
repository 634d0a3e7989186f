// Turns leads into cards. The strongest lead takes its units first, so no two cards overlap.
import ../rules/explanation { Cause, Explanation, Quantity }
import ../rules/ledger { Ledger }
import ../rules/postings { book_change_at, count_change_at }
import ../rules/stock { Line, Place, are_joined }
import ./cartons { carton_leads }
import ./clues { Clue, Lead }
import ./lookalikes { read_the_same }
import ./pairs { as_cartons, one_for_one, pair_leads }

pub type Offer { pub readonly explanation: Explanation, pub readonly lead: Lead }
  claim @explanation.cause == @lead.cause

// `if_confirmed` is the ledger as it would be if every offer were confirmed.
pub data Proposal { offers: List<Offer>, if_confirmed: Ledger }

// These depend only on the first differences, so confirming one card doesn't reshuffle the others.
pub fn ranked_leads(lines: [Line]) -> List<Lead> {
  proved require are_joined(lines)

  (ledger, pairs) = (Ledger(lines), pair_leads(lines))

  // A miscount of one line would hide a carton mix-up of two, so it waits for what's left over.
  mixed_up = Set.of(pairs.filter(it => it.is_carton_mix_up()).flat_map(it => it.cause.places()))
  miscounts =
    carton_leads(ledger).filter(it => not it.cause.places().any(place => mixed_up.has(place)))
  (pairs + miscounts).sorted_by(
    lead => (Int(noting_recounts(ledger, lead).likelihood()), -lead.score())
  )
}

// A miscount says that a count was wrong, which is harder to believe of one that was checked.
fn noting_recounts(ledger: Ledger, lead: Lead) -> Lead {
  clue: Clue = match lead.cause {
    :cartons_as_singles(line, _) | :singles_as_cartons(line, _) if ledger.is_recounted(line) =>
      :recounted
    :mistyped(short, over) if ledger.is_recounted(over) => if ledger.is_recounted(short) {
      :both_recounted
    } else {
      :over_recounted
    }
    else => return lead
  }

  Lead { ..lead, clues: lead.clues + [clue] }
}

// The most that this cause could explain of what's still unexplained.
fn fullest(ledger: Ledger, cause: Cause) -> Explanation? {
  var most = Int.max_value()
  if cause.short() is some(short) { most = -ledger.unexplained(short) / cause.missing_each() }
  if cause.over() is some(over) {
    most = min(most, ledger.unexplained(over) / cause.extra_each())
  }

  Explanation { cause, quantity: try Quantity.of(most) }
}

fn is_still_plausible(ledger: Ledger, cause: Cause) -> Bool {
  match cause {
    // The only evidence for these is that the gap is a whole number of cartons.
    :cartons_as_singles(place, pack) | :singles_as_cartons(place, pack) =>
      ledger.unexplained(place) % (pack - 1) == 0
    // A recount of the right code has found whatever was first written under the wrong one.
    :mistyped(short, over) => not ledger.is_recounted(short) or ledger.is_recounted(over)
    else => true
  }
}

// How much of a line's count this says was really cartons, or was multiplied up from singles.
fn miscounted_at(explanation: Explanation, place: Place) -> Int {
  match explanation.cause {
    :cartons_as_singles(line, _) if line == place => explanation.quantity
    :singles_as_cartons(line, pack) if line == place => explanation.quantity * pack
    else => 0
  }
}

spec fn miscounted(ledger: Ledger, place: Place) -> Int {
  ledger.confirmed.sum(it => miscounted_at(it, place))
}

// How much of a line's count no carton miscount has used yet.
fn count_left(ledger: Ledger, place: Place) -> Int {
  earlier = ledger.confirmed.sum(it => miscounted_at(it, place))
  (ledger.balances.get(place)?.line.counted else 0) - earlier
}

// Taking back a move can leave a gap of whole cartons on a line whose count is already used up.
fn is_within_count(ledger: Ledger, explanation: Explanation) -> Bool {
  claim if result {
    every place: Place {
      miscounted_at(explanation, place) == 0
        or miscounted(ledger, place) + miscounted_at(explanation, place)
          <= (ledger.line(place)?.counted else 0)
    }
  }

  place = match explanation.cause {
    :cartons_as_singles(line, _) | :singles_as_cartons(line, _) => line
    else => return true
  }

  miscounted_at(explanation, place) <= count_left(ledger, place)
}

spec fn was_recounted(ledger: Ledger, place: Place?) -> Bool {
  place is some(here) and ledger.line(here)?.source is some(:recount(_))
}

// No Likely card says that a recount was a miscount. And no card adds a first count under an
// unknown code to a recount under the right one.
spec fn heeds_recounts(ledger: Ledger, offer: Offer) -> Bool {
  cause = offer.explanation.cause
  (short, over) = (was_recounted(ledger, cause.short()), was_recounted(ledger, cause.over()))
  (if cause.is_miscount() and (short or over) { offer.lead.likelihood() != :likely })
    and (if cause is :mistyped(_, _) and short { over })
}

fn Proposal.consider(edit self, leads: [Lead], dismissed: Set<Cause>) {
  claim @offers.size >= old @offers.size and @offers[..old @offers.size] == old @offers
  claim @if_confirmed.confirmed
    == old @if_confirmed.confirmed + @offers[old @offers.size..].map(it => it.explanation)
  claim every place: Place { @if_confirmed.line(place) == (old @if_confirmed).line(place) }
  claim every place: Place {
    miscounted(@if_confirmed, place)
      <= max(miscounted(old @if_confirmed, place), @if_confirmed.line(place)?.counted else 0)
  }

  claim every it in @offers[old @offers.size..] { heeds_recounts(old @if_confirmed, it) }

  for lead in leads {
    if dismissed.has(lead.cause) or not is_still_plausible(@if_confirmed, lead.cause) { continue }
    explanation = fullest(@if_confirmed, lead.cause) else continue
    if not is_within_count(@if_confirmed, explanation) { continue }
    offer = Offer { explanation, lead: noting_recounts(@if_confirmed, lead) }
    if @if_confirmed.confirm(explanation) { @offers.push(offer) }
  }
}

pub fn propose(ledger: Ledger, leads: [Lead], dismissed: [Cause]) -> Proposal {
  // One ledger, with the same lines, holds all the cards at once. So its claims cover them too.
  claim result.if_confirmed.confirmed == ledger.confirmed + result.offers.map(it => it.explanation)
  claim every place: Place { result.if_confirmed.line(place) == ledger.line(place) }

  // No card brings a line's carton miscounts to more than was counted there.
  claim every place: Place {
    miscounted(result.if_confirmed, place)
      <= max(miscounted(ledger, place), ledger.line(place)?.counted else 0)
  }

  claim every it in result.offers { heeds_recounts(ledger, it) }

  turned_down = Set.of(dismissed)
  var proposal = Proposal { offers: [], if_confirmed: ledger }
  proposal.consider(leads, turned_down)

  // Some lines only come to whole cartons once their other differences are explained.
  proposal.consider(carton_leads(proposal.if_confirmed), turned_down)
  proposal
}

// What confirming all the likely cards takes.
pub fn likely_among(offers: [Offer]) -> List<Explanation> {
  claim every it in offers {
    if it.lead.likelihood() == :likely { result.has(it.explanation) }
  }

  // No ledger can then take an unknown code for a booked one, unless the two read the same.
  claim every ledger: Ledger {
    every it in result {
      if ledger.suits(it.cause)
          and it.cause.short() is some(short)
          and it.cause.over() is some(over) {
        short.code == over.code
          or (ledger.line(short)?.cost is not none and ledger.line(over)?.cost is not none)
          or read_the_same(short.code, over.code)
      }
    }
  }

  offers.filter(it => it.lead.likelihood() == :likely).map(it => it.explanation)
}

// Confirming all the likely cards, or those that a filter leaves, never corrects a recount.
pub proof fn likely_cards_leave_recounts(
  ledger: Ledger,
  leads: [Lead],
  dismissed: [Cause],
  listed: [Offer],
  place: Place,
) {
  require propose(ledger, leads, dismissed) returns _
  require every it in listed { propose(ledger, leads, dismissed).offers.has(it) }
  require was_recounted(ledger, place)

  claim if likely_among(listed) returns likely { count_change_at(likely, place) == 0 }

  prove every it in listed { heeds_recounts(ledger, it) }
  prove if likely_among(listed) returns likely {
    every it in likely { not (it.cause.is_miscount() and it.cause.is_at(place)) }
  }
}

// What accepting all takes: every line that may be accepted and is on none of these cards.
pub fn acceptable_without_card(ledger: Ledger, offers: [Offer]) -> List<Explanation> {
  claim every place, _ in ledger.balances {
    if ledger.acceptance(place) is some(it)
        and not offers.any(card => card.explanation.cause.is_at(place)) {
      result.has(it)
    }
  }

  claim every it in result { it.cause.is_acceptance() and ledger.permits(it) }

  // Goods that a card could explain are never swept up.
  claim every it in result {
    every card in offers {
      every place: Place {
        not (it.cause.is_at(place) and card.explanation.cause.is_at(place))
      }
    }
  }

  on_cards = Set.of(offers.flat_map(it => it.explanation.cause.places()))
  var acceptances = List<Explanation>()
  for place, _ in ledger.balances {
    if not on_cards.has(place) and ledger.acceptance(place) is some(it) { acceptances.push(it) }
  }

  acceptances
}

pub fn by_hand(ledger: Ledger, short: Place, over: Place) -> Offer? {
  (from, to) = (try ledger.line(short), try ledger.line(over))
  cancels_one_for_one = ledger.unexplained(short) + ledger.unexplained(over) == 0
  if not cancels_one_for_one
      and as_cartons(from, to) is some(lead)
      and fullest(ledger, lead.cause) is some(explanation) {
    return Offer { explanation, lead: Lead { ..lead, clues: [Clue.by_hand] + lead.clues } }
  }

  cause = try one_for_one(from, to)
  Offer { explanation: try fullest(ledger, cause), lead: Lead { cause, clues: [:by_hand] } }
}

// The card for a line that the supervisor says was counted in cartons. Pieces may be gone as well,
// so the gap needn't be whole cartons.
pub fn counted_in_cartons(ledger: Ledger, place: Place) -> Offer? {
  spec shortage = -ledger.unexplained(place)
  claim if ledger.line(place) is some(line)
      and line.pack is some(pack)
      and not place.is_in_cartons() {
    cartons = min(shortage / (pack - 1), line.counted - miscounted(ledger, place))
    match result {
      some(it) => it.explanation.cause == :cartons_as_singles(place, pack)
        and it.explanation.quantity == cartons
      none => cartons < 1
    }
  } else {
    result is none
  }

  // The card explains no unit that isn't missing, and no carton that wasn't counted.
  claim if result is some(it) {
    ledger.has_room_for(it.explanation)
      and miscounted(ledger, place) + it.explanation.quantity
        <= (ledger.line(place)?.counted else 0)
  }

  cause = Cause.cartons_as_singles(place, try ledger.balances.get(place)?.line.pack)
  if not ledger.suits(cause) { return none }
  most = (try fullest(ledger, cause)).quantity
  quantity = try Quantity.of(min(most, count_left(ledger, place)))
  Offer {
    explanation: Explanation { cause, quantity },
    lead: Lead { cause, clues: [:said_in_cartons] },
  }
}

// Only the claims below use this, but a spec function can't assume that `confirm` returns.
fn after_confirming(ledger: Ledger, explanation: Explanation) -> Ledger {
  var after = ledger
  _ = after.confirm(explanation)
  after
}

// What comes of confirming a line's card for cartons, for any number that it allows.
pub proof fn cartons_fix_only_the_count(ledger: Ledger, place: Place, chosen: Explanation) {
  require counted_in_cartons(ledger, place) returns _
  require counted_in_cartons(ledger, place) is some(card)
    and chosen.cause == card.explanation.cause
    and chosen.quantity <= card.explanation.quantity

  // It's never refused, and the rest of the shortage stays.
  claim if after_confirming(ledger, chosen) returns after {
    after.confirmed == ledger.confirmed + [chosen]
      and after.unexplained(place) == ledger.unexplained(place) + chosen.missing()
  }

  // The books never change, and no line comes to be marked as recounted.
  claim if after_confirming(ledger, chosen) returns after {
    every here: Place {
      after.line(here) == ledger.line(here)
        and book_change_at(after.confirmed, here) == book_change_at(ledger.confirmed, here)
    }
  }

  // The rest can be accepted only after a real recount, or within the tolerance.
  claim if after_confirming(ledger, chosen) returns after
      and after.acceptance(place) returns offered
      and offered is some(rest) {
    ledger.line(place)?.source is some(:recount(_))
      or (ledger.line(place)?.cost is some(cost)
        and cost.units * rest.quantity <= ledger.tolerance.units)
  }
}
