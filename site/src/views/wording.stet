// Each explanation in a supervisor's words.
import ../matching/clues { may_hide_an_item }
import ../rules/explanation { Cause, Explanation }
import ./amounts { units }

pub table Kind | label: Str {
  shelves      | "Wrong shelf"
  lookalikes   | "Lookalikes"
  cartons      | "Cartons"
}

// An acceptance is never on a card, so it has no kind.
pub fn kind_of(cause: Cause) -> Kind? {
  match cause {
    :wrong_shelf(_, _) => :shelves
    :mix_up(_, _) | :mistyped(_, _) => :lookalikes
    :cartons_as_singles(_, _) | :singles_as_cartons(_, _) => :cartons
    :unpacked(_, _, _) | :packed(_, _, _) => :cartons
    :written_off(_) | :written_in(_) => none
  }
}

pub fn title(cause: Cause) -> Text {
  match cause {
    :wrong_shelf(_, _) => "On the wrong shelf"
    :mix_up(_, _) => "Items mixed up"
    :mistyped(_, _) => "Code written wrong"
    :cartons_as_singles(_, _) => "Cartons counted as singles"
    :singles_as_cartons(_, _) => "Singles counted as cartons"
    :unpacked(_, _, _) => "Cartons found as singles"
    :packed(_, _, _) => "Singles found as cartons"
    :written_off(_) => "Written off"
    :written_in(_) => "Written in"
  }
}

pub fn sentence(explanation: Explanation) -> Text {
  many = units(explanation.quantity)
  (cartons, were) = if explanation.quantity == 1 { ("carton", "was") } else { ("cartons", "were") }
  match explanation.cause {
    :wrong_shelf(short, over) =>
      "{many} of {short.code} {were} on {over.shelf} instead of {short.shelf}."
    :mix_up(short, over) => "{many} booked as {short.code} {were} really {over.code}."
    :mistyped(short, over) => "{many} of {short.code} {were} written down as {over.code}."
    :cartons_as_singles(short, pack) => "{many} {cartons} of {short.code} {were} counted as {many} instead of {units(explanation.quantity * pack)}."
    :singles_as_cartons(over, pack) => "{many} of {over.code} {were} counted as {units(explanation.quantity * pack)}, a whole pack for each."
    :unpacked(short, over, _) =>
      "{many} {cartons} of {short.code} turned up as {units(explanation.extra())} of {over.code}."
    :packed(short, over, _) =>
      "{units(explanation.missing())} of {short.code} turned up as {many} {cartons} of {over.code}."
    :written_off(short) => "{many} of {short.code} {were} missing from {short.shelf}."
    :written_in(over) => "{many} extra of {over.code} {were} found on {over.shelf}."
  }
}

// What to do if a card's guess may be wrong.
pub fn advice(cause: Cause) -> Text? {
  match cause {
    :mix_up(_, _) => "If the counter may have written the wrong code, recount both lines instead."
    :mistyped(_, over) if may_hide_an_item(cause) => "If {over.code} is really another item, add it to the books with a quantity of 0 and its cost, to see the gain or loss."
    else => none
  }
}
