import ../fixtures { at, mixed, moved, times }
import ../matching/offers { propose, ranked_leads }
import ../rules/ledger { Ledger }

test "every planted mistake is found, and no real loss is explained away" {
  lines = storeroom().read().lines
  found = propose(Ledger(lines), ranked_leads(lines), []).offers.map(it => it.explanation)
  planted = [
    moved(24, "BRG-6205@B-02", "BRG-6205@B-03"),
    moved(6, "FLT-H20@E-01", "FLT-H20@E-02"),
    moved(4, "FLT-H20@E-01", "FLT-H20@D-03"),
    moved(5, "DSC-125@E-07", "DSC-125@A-07"),
    mixed(80, "BLT-1050S@A-02", "BLT-1050Z@A-03"),
    mixed(6, "VB-A54@B-05", "VB-A45@B-04"),
    mixed(4, "PRX-12N@C-04", "PRX-12P@C-05"),
    mixed(15, "GLV-M@D-01", "GLV-L@D-02"),
    times(150, :mistyped(at("OR-105@B-06"), at("0R-1O5@B-06"))),
    times(3, :unpacked(at("FUSE-10A-BX@C-01"), at("FUSE-10A@C-02"), 10)),
    times(12, :cartons_as_singles(at("NUT-M10@A-04"), 100)),
    times(3, :cartons_as_singles(at("TAPE-DUCT@D-06"), 24)),
    times(3, :cartons_as_singles(at("BAT-AA@D-08"), 48)),
    times(8, :singles_as_cartons(at("MSK-P2@D-04"), 20)),
  ]
  expect found.size == planted.size
  for mistake in planted { expect found.has(mistake) }
}
