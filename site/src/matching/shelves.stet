// The page has no floor plan, so it tells which shelves are neighbors from their names.
import unicode

pub type Part = number(Int) | letter(Int) | word(Text)

// "A-03" and "A3" are both the letter A and then the number 3.
pub type Position = List<Part>

// An accent, or a numeral such as ٣ or ½, tells shelves apart as a letter does.
fn is_significant(char: Char) -> Bool {
  unicode.is_word_char(char) or unicode.category(char) == :other_number
}

// Splits a name into its runs of digits and its runs of letters.
pub fn runs(name: Str) -> List<Text> {
  var spaced = "", was_digit = false
  for char in name.chars {
    if char.is_digit() != was_digit { spaced.push(' ') }
    was_digit = char.is_digit()
    spaced.push_char(if was_digit or is_significant(char) { char } else { ' ' })
  }

  spaced.words().list().map(run => Text(run))
}

fn part_of(run: Str) -> Part {
  if run.size < 10 and run.to_int() is some(number) { return :number(number) }
  if run.size == 1 { :letter(run[0]) } else { :word(run) }
}

pub fn position_of(name: Str) -> Position { runs(name).map(run => part_of(run)) }

// The positions that are one step away in just one number or single letter.
pub fn neighbors(position: Position) -> List<Position> {
  var found = List<Position>()
  for i, part in position {
    for step in [-1, 1] {
      var next = position
      next[i] = match part {
        :number(number) => :number(number + step)
        :letter(letter) => :letter(letter + step)
        :word(_) => continue
      }

      found.push(next)
    }
  }

  found
}
