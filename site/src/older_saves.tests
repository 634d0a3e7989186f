import json
import test_tabs { BrowserTab, css, open_tab }
import ./fixtures { at, mixed, moved, sheets, times }
import ./matching/offers { propose, ranked_leads }
import ./pages { adjustment_lines, go_to, open_sample, table_rows, type_recount }
import ./sample/sample

fn save(books: Str, count: Str, confirmed: [Explanation], recounts: [(Str, Recount)] = []) -> Work {
  Work {
    pastes: sheets(books, count),
    confirmed,
    recounts: Map.of(recounts, it => (at(it.0), it.1)),
  }
}

fn opened(saved: Work) -> Update { up_to_date(saved, saved.pastes.read()) }

test "a count that's begun on this page is never taken for an older save" with test_tabs {
  tab = open_sample()
  if each(false, true) {
    tab.click("New count")
    tab.click("Clear it all")
  }

  saved = json.decode<Work>(tab.stored(:unsent, "work") else panic("nothing was saved"))
  expect saved.edition == present_edition
}

test "a save that the new rules don't touch keeps every decision" {
  recounts = Map.of([("VFD-075@C-08", 3), ("HSE-10@E-05", 0)], it => (at(it.0), Recount(it.1)))
  lines = recounted(sample.storeroom().read().lines, recounts)
  cards = propose(Ledger(lines), ranked_leads(lines), []).offers.map(it => it.explanation)
  saved = Work {
    pastes: sample.storeroom(),
    confirmed: cards[1..] + [times(1, :written_off(at("VFD-075@C-08")))],
    dismissed: [cards[0].cause],
    recounts,
  }

  expect opened(saved) == Update { work: Work { ..saved, edition: present_edition } }
}

test "a save's corrections follow a shelf to its name in the books, but a move to itself goes" {
  saved = save(
    "NUT,A-01,50,2\nPIN-12,B-02,9,1\nPIN-21,C-03,0,2\nTAP,D-04,6,1",
    "NUT,A-1,50\nPIN-12,B-02,4\nPIN-21,C3,5\nTAP,C3,6",
    [moved(50, "NUT@A-01", "NUT@A-1"), mixed(5, "PIN-12@B-02", "PIN-21@C3")],
  )
  update = opened(Work {
    ..saved,
    dismissed: [moved(1, "TAP@D-04", "TAP@C3").cause, saved.confirmed[0].cause],
  })

  expect update.work.confirmed == [mixed(5, "PIN-12@B-02", "PIN-21@C-03")]
  expect update.work.dismissed == [moved(1, "TAP@D-04", "TAP@C-03").cause]
  expect update.corrections_lost == 1
}

test "a save's lines that become one keep a recount that's of the whole shelf" {
  cases: List<(Str, List<(Str, Recount)>, Int?)> = [
    ("NUT,A-1,48", [("NUT@A-1", 49)], 49),
    ("NUT,A-1,48", [("NUT@A-1", 0)], 0),
    ("NUT,A-1,48", [("NUT@A-01", 49)], 49),
    ("NUT,A-1,48", [("NUT@A-01", 49), ("NUT@A-1", 0)], 49),
    ("NUT,A-1,48", [("NUT@A-01", 0), ("NUT@A-1", 49)], 49),
    ("NUT,A-01,48\nNUT,A-1,0", [("NUT@A-01", 49)], 49),
    ("NUT,A-1,48", [("NUT@A-01", 0)], none),
    ("NUT,A-1,48", [("NUT@A-01", 49), ("NUT@A-1", 48)], none),
    ("NUT,A1,30\nNUT,A-1,18", [("NUT@A1", 31)], none),
    ("NUT,A-01,30\nNUT,A-1,18", [("NUT@A-01", 31)], none),
  ]
  for (count, recounts, kept) in cases {
    update = opened(save("NUT,A-01,50,2", count, [], recounts: recounts))
    expect update.work.recounts.get(at("NUT@A-01")) == kept
    expect update.work.recounts.size == if kept is none { 0 } else { 1 }
    expect update.recounts_lost == if kept is none { recounts.size } else { 0 }
  }
}

test "a save's miscount goes with the recount that it explained" {
  cartons = times(3, :cartons_as_singles(at("NUT@A-01"), 10))
  saved = save("NUT,A-01,90,2,,10", "NUT,A-01,4\nNUT,A-1,8", [cartons])
  expect opened(saved).work.confirmed == [cartons]
  expect opened(Work {
    ..saved,
    recounts: Map.of([at("NUT@A-01")], it => (it, Recount(3))),
  }).work.confirmed == []
}

test "a save's write-off stays if it's still all that's unexplained" {
  write_off = times(2, :written_off(at("NUT@A-01")))
  saved = save("NUT,A-01,50,2", "NUT,A-1,48", [moved(48, "NUT@A-01", "NUT@A-1"), write_off])
  expect opened(Work { ..saved, tolerance: 4 }).work.confirmed == [write_off]
}

test "a save's cartons stay only at a pack size that their line could have now" {
  books = "NUT,A-1,1201,2,,100\nNUT,D-5,601,2,,50\nNUT,G-7,1201,2,,\nNUT,J-9,1200,2,,"
  count = "NUT,A-1,12\nNUT,D-5,12\nNUT,G-7,12\nNUT,J-9,12"
  all = ["A-1", "D-5", "G-7", "J-9"].map(it => times(5, :cartons_as_singles(at("NUT@{it}"), 100)))
  expect opened(save(books, count, all)).work.confirmed == [all[0], all[3]]
}

test "a save's opened boxes stay only at a pack size that their lines could have now" {
  books = "FUSE-BX,A-1,5,15,,10\nFUSE-BX,B-2,5,15,,20\nFUSE,D-5,0,1.50"
  all = ["A-1", "B-2"].map(it => times(1, :unpacked(at("FUSE-BX@{it}"), at("FUSE@D-5"), 10)))
  expect opened(save(books, "FUSE-BX,A-1,4\nFUSE-BX,B-2,4\nFUSE,D-5,30", all)).work.confirmed
    == [all[0]]
}

// Opens the page in a browser that has this text saved. It's given in pieces, to fit the lines.
fn open_save(pieces: [Text]) -> BrowserTab {
  tab = open_tab("/")
  tab.store(:unsent, "work", pieces.join(""))
  tab.reload()
  tab
}

// This is what the page saved for a box of boxes, a recount of just one spelling, and a write-off.
fn open_box_of_boxes() -> BrowserTab {
  open_save([
    `{"pastes":{"books":{"text":"FUSE-BX,A-1,10,15,,10\nNUT,B-02,50,2\nTAP,C-3,5,1"},`,
    `"count":{"text":"FUSE-BX,A-1,1\nNUT,B2,30\nNUT,B-2,18\nTAP,C-3,4"}},"currency":"USD",`,
    `"confirmed":[{"cause":{"cartons_as_singles":[{"code":"FUSE-BX","shelf":"A-1"},10]},`,
    `"quantity":1},{"cause":{"written_off":{"code":"TAP","shelf":"C-3"}},"quantity":2}],`,
    `"dismissed":[],"recounts":[[{"code":"NUT","shelf":"B2"},31],`,
    `[{"code":"TAP","shelf":"C-3"},3]],"tolerance":0.0000}`,
  ])
}

const notice = "The saved count is now read by new rules. Took back 1 recount and 1 correction that no longer fit its lines."

test "the page says what an older save lost, until the count is next changed" with test_tabs {
  tab = open_box_of_boxes()
  tab.reload()
  expect tab.texts(css(".alert")) == [notice] and tab.is_visible("$139.00 short")
  expect adjustment_lines(tab) == ["TAP,C-3,5,-2,3,-2.0000"]

  // A recount of 0 would be taken back, if the count were still taken for an old one.
  type_recount(tab, "NUT on B-02", "0")
  other = open_tab("/")
  expect other.texts(css(".alert")) == [] and other.is_visible("$235.00 short")
  tab.click("Undo")
  expect other.texts(css(".alert")) == [] and other.is_visible("$139.00 short")
}

test "an edit starts from what an older save kept, and brings nothing back" with test_tabs {
  tab = open_box_of_boxes()
  tab.click("Edit sheets")
  expect tab.texts(css(".alert")) == [notice]
  tab.type("The count", "FUSE-BX,A-1,1\nNUT,B2,30\nTAP,C-3,4")
  tab.click("Find explanations")
  expect tab.texts(css(".alert")) == [] and tab.is_visible("$175.00 short")
}

test "a save's recount and write-in follow their shelf to the books' name, with no notice"
    with test_tabs {
  tab = open_save([
    `{"pastes":{"books":{"text":"PUMP-100,A-01,10,250\nHOSE,A-01,0,3"},`,
    `"count":{"text":"PUMP-100,A-01,10\nHOSE,A-1,4"}},"currency":"USD",`,
    `"confirmed":[{"cause":{"written_in":{"code":"HOSE","shelf":"A-1"}},"quantity":5}],`,
    `"dismissed":[],"recounts":[[{"code":"HOSE","shelf":"A-1"},5]],"tolerance":0.0000}`,
  ])
  expect tab.texts(css(".alert")) == [] and tab.is_visible("The count is closed")
  go_to(tab, "All lines")
  expect table_rows(tab) == [
    "HOSE | A-01 | 0 | +5 | 0 | 5 | Written in Recounted, first 4",
    "PUMP-100 | A-01 | 10 | 0 | 0 | 10 | Agrees",
  ]
  expect adjustment_lines(tab) == ["HOSE,A-01,0,5,5,15.0000"]
}

// This is what the page saved when an item still had its first cost.
fn open_with_two_costs(second_cost: Str) -> BrowserTab {
  open_save([
    `{"pastes":{"books":{"text":"P100,A-1,10,2\nP100,A-2,30,`,
    second_cost,
    `\nP101,A-1,5,2"},`,
    `"count":{"text":"P100,A-1,6\nP100,A-2,20\nP101,A-1,9"}},"currency":"USD",`,
    `"confirmed":[{"cause":{"mix_up":[{"code":"P100","shelf":"A-1"},`,
    `{"code":"P101","shelf":"A-1"}]},"quantity":4}],`,
    `"dismissed":[],"recounts":[[{"code":"P100","shelf":"A-2"},28]]}`,
  ])
}

test "a saved count takes the new costs, and keeps its corrections and recounts" with test_tabs {
  expect open_with_two_costs("4").texts(css("#unexplained b, #mix-ups b"))
    == ["$7.00", "Loss of $6.00"]
}

test "a saved count that's worth too much at its new costs opens at its sheets" with test_tabs {
  tab = open_with_two_costs("400638133393100")
  expect tab.texts(css(".alert"))
    == ["The saved count is worth too much to add up. Check the cost column."]
  expect not tab.is_visible("Cancel")
  tab.type("The books", "P100,A-1,10,2\nP100,A-2,30,4\nP101,A-1,5,2")
  tab.click("Find explanations")
  expect tab.texts(css("#unexplained small")) == ["$21.00 short, $8.00 over"]
  tab.click("Undo")
  expect tab.value("The books").contains("400638133393100")
}

test "a save from before there was a tolerance has one of 0" with test_tabs {
  tab = open_save([
    `{"pastes":{"books":{"text":"PIN,A-1,10,2"},"count":{"text":"PIN,A-1,9"}},`,
    `"currency":"USD","confirmed":[],"dismissed":[],"recounts":[]}`,
  ])
  go_to(tab, "Recount")
  expect tab.value("Tolerance") == "0.00" and tab.is_visible("Needs a recount")
}
