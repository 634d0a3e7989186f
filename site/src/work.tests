import ./fixtures { at, moved, sheets, times }

const books = "BOLT,A1,30,1\nTAPE,B1,120,2"
const count = "BOLT,A1,20\nBOLT,A2,8\nTAPE,B1,10"

fn move() -> Explanation { moved(8, "BOLT@A1", "BOLT@A2") }
fn miscount() -> Explanation { times(10, :cartons_as_singles(at("TAPE@B1"), 12)) }

fn decided() -> Work {
  Work { pastes: sheets(books, count), confirmed: [move(), miscount()] }
}

fn after_recount(place: Str, counted: Recount) -> Work {
  var work = decided()
  work.recount(sheets(books, count).read().lines, at(place), counted)
  work
}

test "a move outlasts a recount for as long as its units are still missing" {
  expect after_recount("BOLT@A1", 22).confirmed == [move(), miscount()]
  expect after_recount("BOLT@A1", 23).confirmed == [miscount()]
}

test "a miscount goes with the count that it explained" {
  expect after_recount("TAPE@B1", 10).confirmed == [move()]
  expect after_recount("TAPE@B1", 9).confirmed == [move()]
}

test "editing the sheets keeps the decisions about lines that didn't change" {
  var work = after_recount("BOLT@A1", 22)
  work.repaste(sheets("NUT,A0,1,1\nBOLT,A1,30,1,Hex bolt\nTAPE,B1,121,2", count))
  expect work.confirmed == [move()] and work.recounts.size == 1
  work.repaste(sheets(books.replace("30,1", "30,5"), count))
  expect work.confirmed.is_empty() and work.recounts.size == 1
  work.repaste(sheets(books, count.replace("A1,20", "A1,21")))
  expect work.recounts.size == 0
}

test "a save that lists an explanation twice counts it once" {
  expect replay(sheets(books, count).read().lines, [move(), move()], 0).confirmed == [move()]
}

test "work reads back as it was saved" {
  work = Work {
    ..after_recount("BOLT@A1", 22),
    confirmed: [move(), miscount(), write_off()],
    tolerance: 2.0001,
  }

  expect json.try_decode<Work>(json.encode(work)) == work
}

fn write_off() -> Explanation { times(2, :written_off(at("BOLT@A1"))) }

test "taking back a correction takes the acceptances on its lines, and nothing else" {
  all: List<Explanation> = [move(), miscount(), write_off()]
  expect withdrawn(all, 0) == [miscount()]
  expect withdrawn(all, 1) == [move(), write_off()]
  expect withdrawn(all, 2) == [move(), miscount()]
}

test "a write-off goes when its line's recount is cleared, even if the tolerance would cover it" {
  var work = Work { ..after_recount("BOLT@A1", 20), tolerance: 10 }
  work.confirmed.push(write_off())
  lines = work.pastes.read().lines
  work.recount(lines, at("BOLT@A1"), 20)
  work.recount(lines, at("BOLT@A2"), 9)
  expect work.confirmed == [move(), miscount(), write_off()]
  work.recount(lines, at("BOLT@A1"), none)
  expect work.confirmed == [move(), miscount()]
}

test "a save can't bring in an acceptance that its tolerance doesn't cover" {
  lines = sheets(books, count).read().lines
  expect replay(lines, [move(), write_off()], 2).confirmed == [move(), write_off()]
  expect replay(lines, [move(), write_off()], 1.9999).confirmed == [move()]
}
