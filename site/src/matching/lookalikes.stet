// Whether two codes, or two names, are easy to take for each other.
import unicode

pub type Likeness = same_shapes | transposed | one_apart

// Shorter codes than this all look like each other.
const shortest_code = 3

fn is_punctuation(char: Char) -> Bool {
  unicode.is_punctuation_or_symbol(char) or char.is_space() or unicode.is_default_ignorable(char)
}

// A code without its punctuation. That leaves more than letters and digits, such as ½.
pub fn characters(code: Str) -> List<Char> {
  code.chars.list().filter(char => not is_punctuation(char))
}

table shape(char: Char) -> Char {
  'O' or 'Q' => '0'
  'I' or 'L' => '1'
  'Z'        => '2'
  'S'        => '5'
  'B'        => '8'
  else       => char
}

// How many items two lists share at their start, and then how many more at their end.
pub fn shared_ends(a: [Char], b: [Char]) -> (Int, Int) {
  shorter = min(a.size, b.size)
  var start = 0, end = 0
  while start < shorter and a[start] == b[start] { start += 1 }
  while start + end < shorter and a[a.size - 1 - end] == b[b.size - 1 - end] { end += 1 }
  (start, end)
}

pub fn likeness(a: [Char], b: [Char]) -> Likeness? {
  if min(a.size, b.size) < shortest_code { return none }
  if a.size == b.size and a.map(shape) == b.map(shape) { return :same_shapes }
  (start, end) = shared_ends(a, b)
  (only_a, only_b) = (a[start..a.size - end], b[start..b.size - end])
  if only_a.size <= 1 and only_b.size <= 1 { return :one_apart }
  if only_a.size == 2 and only_a.reversed() == only_b { :transposed } else { none }
}

// Whether `long` is some zeros, or none, and then what looks like `short`.
fn is_padded(long: [Char], short: [Char]) -> Bool {
  zeros = long.size - short.size
  zeros >= 0
    and long[..zeros].all(char => char == '0')
    and long[zeros..].map(shape) == short.map(shape)
}

// Whether two codes differ only by lookalike characters, punctuation, or zeros at the start.
pub fn read_the_same(a: Str, b: Str) -> Bool {
  (first, second) = (characters(a), characters(b))
  is_padded(first, second) or is_padded(second, first)
}

// Spreadsheets drop the zeros at the start of a code, however short that leaves it.
pub fn has_lost_zeros(a: [Char], b: [Char]) -> Bool {
  (0 < b.size < a.size and is_padded(a, b)) or (0 < a.size < b.size and is_padded(b, a))
}

// Codes that are alike share at least one of these keys, which saves comparing every pair.
pub fn search_keys(code: [Char]) -> List<Text> {
  var keys = List<Text>()
  for left_out in 0..=code.size {
    var key = ""
    for i, char in code {
      if i != left_out { key.push_char(shape(char)) }
    }

    keys.push(key)
  }

  keys
}

pub fn words_of(name: Str) -> List<Text> {
  unicode.lower(name).replace(",", " ").words().list().map(word => Text(word))
}

// Names are alike if they're the same, or if just one word of three or more differs.
pub fn are_names_alike(a: [Text], b: [Text]) -> Bool {
  if a.is_empty() or a.size != b.size { return false }
  var differing = 0
  for i, word in a {
    if word != b[i] { differing += 1 }
  }

  differing == 0 or (differing == 1 and a.size >= 3)
}
