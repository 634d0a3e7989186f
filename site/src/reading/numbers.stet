// Reads numbers as spreadsheets show them. Only their style is guessed at.
import json { Json }
import unicode
import ../rules/stock { Cost, Money }

pub table NumberStyle | decimal_mark: u8 | group_mark: Str | example: Str {
  point               | '.'              | ","             | "1,234.50"
  comma               | ','              | "."             | "1.234,50"
}

pub NumberStyle is Json

fn is_digits(text: Str) -> Bool { text.bytes.all(byte => byte.is_digit()) }

// Thousands have to be in threes, so that "12,5" is never read as 125.
fn without_groups(whole: Str, style: NumberStyle) -> Text? {
  var spaced = whole.replace(style.group_mark, " ")
  for mark in ["'", "\u{2019}", "\u{a0}", "\u{202f}"] { spaced = spaced.replace(mark, " ") }
  groups = spaced.split(' ').list()
  if not groups.all(group => is_digits(group)) { return none }
  if groups.size > 1 {
    if groups[0].size is not 1..=3 or groups[0].starts_with("0") { return none }
    if groups[1..].any(group => group.size != 3) { return none }
  }

  spaced.replace(" ", "")
}

fn read_unsigned(text: Str, style: NumberStyle) -> Money? {
  (whole, after) = text.cut(style.decimal_mark)
  digits = try without_groups(whole, style)
  var fraction = after else ""
  if not is_digits(fraction) or (digits.is_empty() and fraction.is_empty()) { return none }
  while fraction.strip_suffix("0") is some(shorter) { fraction = shorter }
  Money.read(if fraction.is_empty() { "0{digits}" } else { "0{digits}.{fraction}" })
}

// Stock systems write a negative number as -5, 5- or (5).
fn without_minus(text: Str) -> Str? {
  text.strip_prefix("-")
    else text.strip_prefix("−")
    else text.strip_suffix("-")
    else text.strip_prefix("(")?.strip_suffix(")")
}

pub fn is_number(text: Str) -> Bool {
  NumberStyle.all.any(style => read_unsigned(without_minus(text) else text, style) is not none)
}

pub fn read_quantity(text: Str, style: NumberStyle) -> Int? {
  negated = without_minus(text)
  number = try read_unsigned(negated else text, style)
  whole = number.to_int(:down)
  if whole != number.to_int(:up) { return none }
  if negated is none { whole } else { -whole }
}

pub fn read_cost(text: Str, style: NumberStyle) -> Cost? {
  bare = unicode.trim_where(text, char => char is '$' | '€' | '£' | '¥' | '₹' | ' ' | '\u{a0}')
  Cost.of(try read_unsigned(bare, style))
}

// Writes a cost so that `read_cost` reads it back, in cents unless it has more decimals.
pub fn write_cost(cost: Cost, style: NumberStyle) -> Text {
  written = "{cost}".replace(".", "{Char(style.decimal_mark)}")
  written.strip_suffix("00") else written
}

// Whether this is a number in both styles, but not the same one, as 1.250 is.
pub fn is_ambiguous(text: Str) -> Bool {
  if not text.contains(",") and not text.contains(".") { return false }
  bare = without_minus(text) else text
  read_cost(bare, :comma) is some(one) and read_cost(bare, :point) is some(other) and one != other
}

// Returns the style in which more of these cells can be read.
pub fn guess_style(quantities: [Text], costs: [Text]) -> NumberStyle {
  if readable(quantities, costs, :comma) > readable(quantities, costs, :point) {
    :comma
  } else {
    :point
  }
}

fn readable(quantities: [Text], costs: [Text], style: NumberStyle) -> Int {
  quantities.count(cell => read_quantity(cell, style) is not none)
    + costs.count(cell => read_cost(cell, style) is not none)
}
