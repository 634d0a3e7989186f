import ../fixtures { stocked }

test "the tolerance covers a shortage or a surplus up to its own amount, before rounding" {
  units = each(-20, 20)
  expect need_of(stocked("CLIP@A1", 50, 50 + units, cost: 0.50), units, 10) is none
  expect need_of(stocked("CLIP@A1", 50, 50 + units, cost: 0.5001), units, 10) == :recount
}

test "only a recount lets an item that costs nothing be accepted" {
  free = stocked("SIGN@A1", 5, 2, cost: 0)
  expect need_of(free, -3, 10) == :recount
  expect need_of(Line { ..free, source: :recount(2) }, -3, 0) is none
}

test "the tolerance covers a line that's not on the count sheet once it has another correction" {
  missed = Line { ..stocked("GLUE@A1", 2, 0), source: :absent }
  expect need_of(missed, -2, 10) == :recount
  expect need_of(missed, -1, 10) is none
  expect need_of(Line { ..missed, source: :sheet }, -2, 10) is none
}

test "not even a recount lets a code that isn't in the books be accepted" {
  unknown = stocked("ROPE@A1", 0, 4, cost: none)
  expect need_of(Line { ..unknown, source: :recount(4) }, 4, 10) == :booking
}
