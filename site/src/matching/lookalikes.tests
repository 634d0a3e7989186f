fn compare(a: Str, b: Str) -> Likeness? { likeness(characters(a), characters(b)) }

expect compare("OR-105", "0R-1O5") == :same_shapes
expect compare("OR-105", "OR105") == :same_shapes
expect compare("BRG-6203", "BRG-6302") is none
expect compare("BRG-6203", "BRG-6230") == :transposed
expect compare("GLV-M", "GLV-S") == :one_apart
expect compare("GLV-L", "GLV-XL") == :one_apart
expect compare("GLV-M", "GLV-XL") is none
expect compare("A1", "A2") is none

test read_the_same {
  "BRG-6204", "8RG 62O4" => true
  "OR-105", "0R105"      => true
  "000123", "123"        => true
  "7", "007"             => true
  "000125", "O12S"       => true
  "PRX-12N", "PRX-12P"   => false
  "BRG-6203", "BRG-6230" => false
  "123", "1230"          => false
  "P-0123", "P-123"      => false
  "Q200", "200"          => false
  "PIPE-½", "PIPE-¾"     => false
}

test "no two letters or digits read the same, but for the lookalikes that README.md lists" {
  groups: List<Text> = ["OQ0", "IL1", "Z2", "S5", "B8"]
  alphabet = "0123456789ABCDEFGHIJKLMNOPQRSTUVWXYZÖЖ½²٣"
  for a in alphabet.chars {
    for b in alphabet.chars {
      look_alike = groups.any(group => group.contains("{a}") and group.contains("{b}"))
      expect read_the_same("P{a}", "P{b}") == (a == b or look_alike)
    }

    expect read_the_same("{a}7", "7") == (a == '0')
  }
}

expect are_names_alike(words_of("Nitrile gloves, M"), words_of("nitrile gloves L"))
expect not are_names_alike(words_of("Safety vest"), words_of("Safety glasses"))
expect not are_names_alike(words_of("Hex bolt M8 zinc"), words_of("Hex nut M8 brass"))
expect not are_names_alike(words_of(""), words_of(""))

type Choice = Int where 0 <= it <= 3

test "the search keys never miss a pair that's alike" (
  start: [Choice; 2],
  a: List<Choice>,
  b: List<Choice>,
  end: Choice,
) {
  alphabet: List<Char> = ['0', 'O', '7', 'X']
  first = (start[..] + a[..min(a.size, 2)] + [end]).map(i => alphabet[i])
  second = (start[..] + b[..min(b.size, 2)] + [end]).map(i => alphabet[i])
  expect likeness(first, second) == likeness(second, first)
  if likeness(first, second) is not none {
    expect search_keys(first).any(key => search_keys(second).has(key))
  }
}
