// Reads the figures on every screen, and in the corrections' two downloads, and compares them with
// the model's.
import test_tabs { BrowserTab, css }
import ./model { Correction, Mistake, Pairing, Storeroom, dollars }
import ./pages { adjustment_lines, downloaded_lines, go_to, table_rows }

fn signed(units: Int) -> Text {
  if units > 0 { "+{units}" } else if units < 0 { "−{-units}" } else { "0" }
}

fn outcome(gain: Int) -> Text {
  if gain == 0 { return "No gain or loss" }
  if gain > 0 { "Gain of {dollars(gain)}" } else { "Loss of {dollars(-gain)}" }
}

pub data Card { correction: Correction, is_likely: Bool }

// Which cards to offer is the page's own judgment, so the model takes them from the screen.
pub fn cards_on(tab: BrowserTab, room: Storeroom) -> List<Card> {
  names = room.lines.map(it => "{it.shelf} {it.code}")
  bins = tab.texts(css(".bin :is(.shelf, .code)"))
    .chunks(2)
    .list()
    .map(bin => names.find(bin.join(" ")) else panic("a card names a line that isn't there"))
  badges = tab.texts(css(".offer .badge"))
  footers = tab.texts(css(".offer footer"))

  var cards = List<Card>(), next_bin = 0
  for i, title in tab.texts(css(".offer h3")) {
    mistake = Mistake.all.first_where(it => it.title == title) else panic("an unknown kind of card")
    last_bin = if mistake.missing > 0 and mistake.extra > 0 { next_bin + 1 } else { next_bin }
    pairing = Pairing { mistake, short: bins[next_bin], over: bins[last_bin] }
    times = footers[i].bytes.filter(byte => byte.is_digit()).utf8_lossy().to_int() else 1
    cards.push(Card { correction: Correction { pairing, times }, is_likely: badges[i] == "Likely" })
    next_bin = last_bin + 1
  }

  cards
}

fn expect_cards(tab: BrowserTab, room: Storeroom) {
  shown = cards_on(tab, room)
  expect shown.all(it => room.may_be_likely(it.correction.pairing) or not it.is_likely)
  cards = shown.map(it => it.correction)
  expect tab.texts(css(".offer .outcome b")) == cards.map(it => outcome(room.gain(it)))
  expect cards.all(it => room.may_be_suggested(it.pairing) and not room.dismissed.has(it.pairing))
  expect tab.texts(css(".offer .clues")).map(clues => clues.contains("recounted"))
    == cards.map(it => room.doubts_a_recount(it.pairing))

  // No two cards want the same unit.
  var later = room
  for card in cards { expect later.confirm(card) }

  accepted = room.corrections.filter(it => it.is_acceptance()).sum(it => room.gain(it).abs())
  explained = room.positions().sum(line => room.worth(line, room.corrected(line).abs())) - accepted
  on_cards = cards.map(
    it => room.worth(it.pairing.short, it.missing()) + room.worth(it.pairing.over, it.extra())
  )
  expect tab.texts(css(".sentence b")) == on_cards.map(dollars)
  var legend: List<Text> = [
    "{dollars(explained)} explained",
    "{dollars(on_cards.sum())} on cards",
    "{dollars(later.positions().sum(line => later.at_stake(line)))} with no card",
  ]
  if accepted > 0 { legend.insert(1, "{dollars(accepted)} accepted") }
  expect tab.texts(css(".legend li")) == legend
}

fn expect_summary(tab: BrowserTab, room: Storeroom) {
  open = room.to_recount()
  short = open.filter(line => room.unexplained(line) < 0).sum(line => room.at_stake(line))
  over = open.filter(line => room.unexplained(line) > 0).sum(line => room.at_stake(line))
  (gains, losses) = room.gains_and_losses(room.corrections.filter(it => not it.is_acceptance()))
  expect tab.texts(css(".summary :is(h1, .figure > b, .figure > small)")) == [
    dollars(short + over),
    "{dollars(short)} short, {dollars(over)} over",
    "{open.size} of {room.lines.size} lines still to explain",
    outcome(gains - losses),
    "{dollars(gains)} gained, {dollars(losses)} lost",
  ]

  (written_in, written_off) =
    room.gains_and_losses(room.corrections.filter(it => it.is_acceptance()))
  expect tab.texts(css(".result b")) == [
    dollars(written_off),
    dollars(written_in),
    outcome(room.corrections.sum(it => room.gain(it))),
  ]
  expect tab.is_visible("The count is closed") == open.is_empty()
}

fn expect_corrections(tab: BrowserTab, room: Storeroom) {
  expect tab.texts(css("tbody .outcome b")) == room.corrections.map(it => outcome(room.gain(it)))

  var rows = List<Text>()
  for i, it in room.corrections {
    mistake = it.pairing.mistake
    for (line, units) in [(it.pairing.short, -it.missing()), (it.pairing.over, it.extra())] {
      if units == 0 { continue }
      place = "{room.lines[line].code},{room.lines[line].shelf}"
      worth = (F64(room.worth(line, units)) / 100.0).to_fixed(4)
      change = if mistake.is_miscount {
        "Count sheet,{place},{-units},0.0000"
      } else {
        "Books,{place},{units},{worth}"
      }

      rows.push("{i + 1},{change},{mistake.title}")
    }
  }

  if not rows.is_empty() { expect downloaded_lines(tab)[1..] == rows }
}

fn expect_adjustments(tab: BrowserTab, room: Storeroom) {
  in_books = Storeroom {
    ..room,
    corrections: room.corrections.filter(it => not it.pairing.mistake.is_miscount),
  }

  var rows = List<Text>()
  for line, it in room.lines {
    change = in_books.corrected(line)
    if change == 0 { continue }
    worth = (F64(room.worth(line, change)) / 100.0).to_fixed(4)
    rows.push("{it.code},{it.shelf},{it.book},{change},{it.book + change},{worth}")
  }

  expect tab.is_disabled("Download adjustments") == rows.is_empty()
  if not rows.is_empty() { expect adjustment_lines(tab) == rows }
}

fn answer_on(room: Storeroom, line: Int) -> Text {
  if room.acceptance(line) is not none { return "Accept" }
  stock = room.lines[line]
  if stock.cents is not none { return "Needs a recount" }
  if stock.again is none {
    "Recount it or add it to the books"
  } else {
    "Needs adding to the books"
  }
}

fn answers_on(room: Storeroom, line: Int) -> Text {
  answer = answer_on(room, line)
  if room.in_cartons(line) is none { answer } else { "{answer} Counted in cartons" }
}

fn expect_recount_list(tab: BrowserTab, room: Storeroom) {
  var cells = List<Text>()
  for line in room.to_recount() {
    stock = room.lines[line]
    money = if stock.cents is none { "No cost" } else { dollars(room.at_stake(line)) }
    cells.extend([stock.code, stock.shelf, money, signed(room.unexplained(line))])
  }

  expect tab.texts(css("tbody :is(.code, .shelf, b)")) == cells
  expect tab.texts(css(".answers")) == room.to_recount().map(line => answers_on(room, line))
  expect "${tab.value("Tolerance")}" == dollars(room.tolerance)
}

fn expect_sums(tab: BrowserTab, room: Storeroom) {
  var rows = List<Text>()
  for line, it in room.lines {
    differences = "{signed(room.corrected(line))} | {signed(room.unexplained(line))}"
    rows.push("{it.code} | {it.shelf} | {it.book} | {differences} | {it.counted()}")
  }

  expect table_rows(tab).map(row => Text(row.cut_last('|').0.trim())) == rows
}

// This leaves the tab on the cards.
pub fn expect_figures(tab: BrowserTab, room: Storeroom) {
  expect_summary(tab, room)
  go_to(tab, "Corrections")
  expect_corrections(tab, room)
  expect_adjustments(tab, room)
  go_to(tab, "Recount")
  expect_recount_list(tab, room)
  go_to(tab, "All lines")
  expect_sums(tab, room)
  go_to(tab, "Explain")
  expect_cards(tab, room)
}
