fn compare(a: Str, b: Str) -> Likeness? { likeness(characters(a), characters(b)) }

expect compare("OR-105", "0R-1O5") == :same_shapes
expect compare("OR-105", "OR105") == :same_shapes
expect compare("BRG-6203", "BRG-6302") is none
expect compare("BRG-6203", "BRG-6230") == :transposed
expect compare("GLV-M", "GLV-S") == :one_apart
expect compare("GLV-L", "GLV-XL") == :one_apart
expect compare("GLV-M", "GLV-XL") is none
expect compare("A1", "A2") is none

expect are_names_alike(words_of("Nitrile gloves, M"), words_of("nitrile gloves L"))
expect not are_names_alike(words_of("Safety vest"), words_of("Safety glasses"))
expect not are_names_alike(words_of("Hex bolt M8 zinc"), words_of("Hex nut M8 brass"))
expect not are_names_alike(words_of(""), words_of(""))

expect single_code("FUSE-10A-BX") == "FUSE-10A"
expect single_code("TAPE-DUCT") is none

type Choice = Int where 0 <= it <= 3

test "the search keys never miss a pair that's alike" (
  start: [Choice; 2],
  a: List<Choice>,
  b: List<Choice>,
  end: Choice,
) {
  alphabet: List<Char> = ['0', 'O', '7', 'X']
  first = (start[..] + a[..min(a.size, 2)] + [end]).map(i => alphabet[i])
  second = (start[..] + b[..min(b.size, 2)] + [end]).map(i => alphabet[i])
  expect likeness(first, second) == likeness(second, first)
  if likeness(first, second) is not none {
    expect search_keys(first).any(key => search_keys(second).has(key))
  }
}
