// The evidence for and against an explanation. The weights are a matter of judgment. Their sum
// decides whether a lookalike or a carton miscount gets a card, which card takes its units first,
// and how it's graded. So it decides which cards are Likely, and can all be confirmed by one yes.
import ../rules/explanation { Cause }
import ./lookalikes { read_the_same }

pub table Clue    | weight: Int | text: Str {
  by_hand         | 7           | "You paired these yourself"
  said_in_cartons | 7           | "You said it was counted in cartons"
  same_item       | 6           | "It's the same item"
  item_adds_up    | 3           | "Its total over all shelves is right"
  same_shapes     | 3           | "The codes look the same when written"
  lost_zeros      | 3           | "One code lacks the zeros at the start"
  transposed      | 3           | "Two characters are swapped"
  one_apart       | 2           | "The codes are one character apart"
  names_alike     | 2           | "The names are nearly the same"
  unknown_code    | 1           | "The books have no such code"
  carton_code     | 4           | "One code is the other's carton"
  cancels         | 3           | "The differences cancel exactly"
  // Differences of one are so common that two of them often cancel by chance.
  cancels_by_one  | 1           | "Each is off by just one"
  cancels_in_part | -1          | "The differences only partly cancel"
  same_shelf      | 2           | "They share a shelf"
  next_shelf      | 2           | "The shelves are neighbors"
  far_apart       | -1          | "The shelves aren't neighbors"
  listed_pack     | 5           | "It fits the pack size in the books"
  small_pack      | -2          | "Packs this small often fit by chance"
  usual_pack      | 3           | "It fits a common pack size"
  guessed_pack    | -1          | "The books give no pack size"
  whole_line      | 3           | "It accounts for the whole line"
}

pub fn Clue.is_against(self) -> Bool { @weight < 0 }

pub table Likelihood | label: Str {
  likely             | "Likely"
  possible           | "Possible"
  long_shot          | "Long shot"
}

// A cause that may be worth offering. Several leads can want the same units.
pub data Lead { cause: Cause, clues: List<Clue> }

pub fn Lead.score(self) -> Int { @clues.sum(clue => clue.weight) }

pub fn Lead.is_worth_offering(self) -> Bool { @score() >= 4 }

// Whether this takes a code for a slip of the pen, though it could be an item that the books lack.
pub fn may_hide_an_item(cause: Cause) -> Bool {
  cause is :mistyped(booked, unknown) and not read_the_same(booked.code, unknown.code)
}

// Whether this takes each carton for one of its singles, or each single for a carton.
pub fn Lead.is_carton_mix_up(self) -> Bool { @cause is :mix_up(_, _) and @clues.has(:carton_code) }

// A recount can lower this, by the rule in recounts.stet.
pub fn Lead.likelihood_by_clues(self) -> Likelihood {
  // It's as likely that the counter took one for the other, which only a recount can show.
  if @is_carton_mix_up() { return :possible }
  if @score() >= 7 and not may_hide_an_item(@cause) { return :likely }
  if @score() >= 5 { :possible } else { :long_shot }
}
