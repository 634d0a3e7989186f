// The ways in which a shortage or a surplus can come about without any goods being lost, and the
// two in which it's accepted as real.
import json { Json }
import ./stock { Pack, Place }

// `short` is the line that was counted under the books, and `over` the one counted over them.
pub type Cause =
  | wrong_shelf(short: Place, over: Place)
  | mix_up(short: Place, over: Place)
  // The count sheet has a code that doesn't exist, in place of one that does.
  | mistyped(short: Place, over: Place)
  | cartons_as_singles(short: Place, pack: Pack)
  | singles_as_cartons(over: Place, pack: Pack)
  // These two are for goods that have one code for the carton and another for the single.
  | unpacked(short: Place, over: Place, pack: Pack)
  | packed(short: Place, over: Place, pack: Pack)
  | written_off(short: Place)
  | written_in(over: Place)

pub Cause is Json

// Whether it's the count sheet that was wrong, and not the books.
pub fn Cause.is_miscount(self) -> Bool {
  self is :mistyped(_, _) | :cartons_as_singles(_, _) | :singles_as_cartons(_, _)
}

pub fn Cause.is_acceptance(self) -> Bool { self is :written_off(_) | :written_in(_) }

// Whether this turns one item into another in the books, which can change what the stock is worth.
pub fn Cause.swaps_items(self) -> Bool {
  self is :mix_up(_, _) | :unpacked(_, _, _) | :packed(_, _, _)
}

pub fn Cause.short(self) -> Place? {
  match self {
    :wrong_shelf(short, _) | :mix_up(short, _) | :mistyped(short, _) => short
    :cartons_as_singles(short, _) | :unpacked(short, _, _) | :packed(short, _, _) => short
    :written_off(short) => short
    :singles_as_cartons(_, _) | :written_in(_) => none
  }
}

pub fn Cause.over(self) -> Place? {
  match self {
    :wrong_shelf(_, over) | :mix_up(_, over) | :mistyped(_, over) => over
    :singles_as_cartons(over, _) | :unpacked(_, over, _) | :packed(_, over, _) => over
    :written_in(over) => over
    :cartons_as_singles(_, _) | :written_off(_) => none
  }
}

pub fn Cause.is_at(self, place: Place) -> Bool { @short() == place or @over() == place }

pub fn Cause.places(self) -> List<Place> {
  claim every place: Place { result.has(place) == (@short() == place or @over() == place) }

  [@short(), @over()].filter_map(place => place)
}

pub type Quantity = Int where it >= 1

// How many units go missing each time that this happens. A carton of 12 that's counted as one
// single leaves 11 missing.
pub fn Cause.missing_each(self) -> Quantity {
  match self {
    :cartons_as_singles(_, pack) => pack - 1
    :packed(_, _, pack) => pack
    else => 1
  }
}

// How many extra units turn up each time that this happens.
pub fn Cause.extra_each(self) -> Quantity {
  match self {
    :singles_as_cartons(_, pack) => pack - 1
    :unpacked(_, _, pack) => pack
    else => 1
  }
}

// `quantity` is in cartons if the cause has a pack size, and otherwise in units.
pub data Explanation is Json { cause: Cause, quantity: Quantity }

pub fn Explanation.missing(self) -> Quantity { @quantity * @cause.missing_each() }
pub fn Explanation.extra(self) -> Quantity { @quantity * @cause.extra_each() }

pub fn Explanation.missing_at(self, place: Place) -> Int {
  if @cause.short() == place { @missing() } else { 0 }
}

pub fn Explanation.extra_at(self, place: Place) -> Int {
  if @cause.over() == place { @extra() } else { 0 }
}

// What the count sheet would show on a line, less what the books would, if nothing else had
// happened. This is worked out from what each cause means, and not from the functions above.
pub spec fn difference_made(explanation: Explanation, place: Place) -> Int {
  many = explanation.quantity
  match explanation.cause {
    :wrong_shelf(booked, found) | :mix_up(booked, found) | :mistyped(booked, found) =>
      units_if(place == found, many) - units_if(place == booked, many)
    :cartons_as_singles(line, pack) => units_if(place == line, many - many * pack)
    :singles_as_cartons(line, pack) => units_if(place == line, many * pack - many)
    :unpacked(cartons, singles, pack) =>
      units_if(place == singles, many * pack) - units_if(place == cartons, many)
    :packed(singles, cartons, pack) =>
      units_if(place == cartons, many) - units_if(place == singles, many * pack)
    :written_off(line) => units_if(place == line, -many)
    :written_in(line) => units_if(place == line, many)
  }
}

spec fn units_if(applies: Bool, units: Int) -> Int {
  if applies { units } else { 0 }
}

// An explanation takes just the units that its mistake would have made go missing, or turn up. The
// ledger's claims rest on this. No ledger has room for a cause that names one line twice.
pub proof fn takes_what_it_would_cause(explanation: Explanation, place: Place) {
  require explanation.cause.short() != explanation.cause.over()

  claim explanation.missing_at(place) == max(-difference_made(explanation, place), 0)
  claim explanation.extra_at(place) == max(difference_made(explanation, place), 0)
}
