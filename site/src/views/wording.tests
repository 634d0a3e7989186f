import messages
import ../fixtures { at, mixed, moved, times }

with Intl = messages.English {}

test "each cause has its sentence" {
  (single, carton) = (at("FUSE@A1"), at("FUSE-BX@A2"))
  expect sentence(moved(1, "NUT@A1", "NUT@A2")) == "1 of NUT was on A2 instead of A1."
  expect sentence(mixed(2, "NUT@A1", "BOLT@A2")) == "2 booked as NUT were really BOLT."
  expect sentence(times(2, :mistyped(single, at("FU5E@A1"))))
    == "2 of FUSE were written down as FU5E."
  expect sentence(times(1, :cartons_as_singles(single, 12)))
    == "1 carton of FUSE was counted as 1 instead of 12."
  expect sentence(times(3, :singles_as_cartons(single, 12)))
    == "3 of FUSE were counted as 36, a whole pack for each."
  expect sentence(times(3, :unpacked(carton, single, 10)))
    == "3 cartons of FUSE-BX turned up as 30 of FUSE."
  expect sentence(times(3, :packed(single, carton, 10)))
    == "30 of FUSE turned up as 3 cartons of FUSE-BX."
}
