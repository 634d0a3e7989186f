// Takes drawn steps on the page and in the model, and compares their figures after each one.
import random { Rng }
import test_tabs { BrowserTab, css, open_tab, wait }
import ./figures { cards_on, expect_figures }
import ./model { Correction, Mistake, Stock, Storeroom, dollars }
import ./pages { accept_lines, go_to, open_count, type_recount, type_tolerance }

with test_tabs

// The codes all resemble each other, so that cards of every kind compete for the same units.
fn crowded() -> Storeroom {
  Storeroom {
    lines: [
      Stock { code: "P1N-12", shelf: "A1", cents: none, book: 0, first: 3 },
      Stock { code: "PIN-12", shelf: "A1", cents: 125, book: 30, first: 5 },
      Stock { code: "PIN-12-BX", shelf: "A1", cents: 700, book: 2, first: 4 },
      Stock { code: "PIN-21", shelf: "A1", cents: 310, book: 2, first: 12 },
      Stock { code: "PIN-12", shelf: "A2", cents: 125, book: 1, first: 19 },
      Stock { code: "PIN-12-BX", shelf: "A2", cents: 700, book: 5, first: 2 },
      Stock { code: "PIN-21", shelf: "A2", cents: 310, book: 9, first: 2 },
    ],
  }
}

fn confirm_part(tab: BrowserTab, edit room: Storeroom, edit rng: Rng) {
  cards = cards_on(tab, room)
  if cards.is_empty() { return }
  at = rng.below(cards.size)
  full = cards[at].correction
  times = 1 + rng.below(full.times)
  if times < full.times { tab.type(css(".offer:nth-child({at + 1}) input"), "{times}") }
  tab.click(css(".offer:nth-child({at + 1}) .primary"))
  expect room.confirm(Correction { ..full, times })
}

fn confirm_likely(tab: BrowserTab, edit room: Storeroom) {
  likely = cards_on(tab, room).filter(it => it.is_likely).map(it => it.correction)
  if likely.size < 2 { return }
  (gains, losses) = room.gains_and_losses(likely)
  tab.click("Confirm {likely.size} likely")
  expect tab.is_visible(
    "Together they bring gains of {dollars(gains)} and losses of {dollars(losses)}."
  )
  tab.click("Confirm them")
  for card in likely { expect room.confirm(card) }
}

fn dismiss_one(tab: BrowserTab, edit room: Storeroom, edit rng: Rng) {
  cards = cards_on(tab, room)
  if cards.is_empty() { return }
  at = rng.below(cards.size)
  tab.click(css(".offer:nth-child({at + 1}) .ghost"))
  room.dismissed.push(cards[at].correction.pairing)
}

fn bring_back(tab: BrowserTab, edit room: Storeroom) {
  if room.dismissed.is_empty() { return }
  tab.click("Bring back {room.dismissed.size.with_noun("dismissed card", "dismissed cards")}")
  room.dismissed.clear()
}

fn take_back(tab: BrowserTab, edit room: Storeroom, edit rng: Rng) {
  if room.corrections.is_empty() { return }
  at = rng.below(room.corrections.size)
  go_to(tab, "Corrections")
  tab.click(css("tbody tr:nth-child({at + 1}) button"))
  room.take_back(at)
}

fn say_in_cartons(tab: BrowserTab, edit room: Storeroom, edit rng: Rng) {
  most = rng.choice(room.positions().filter_map(line => room.in_cartons(line))) else return
  stock = room.lines[most.pairing.short]
  go_to(tab, "Recount")
  tab.click("Counted in cartons: {stock.code} on {stock.shelf}")
  expect tab.texts(css(".sentence b")) == [dollars(room.worth(most.pairing.short, most.missing()))]
  times = 1 + rng.below(most.times)
  if times < most.times { tab.type("How many", "{times}") }
  tab.click("Confirm")
  expect room.confirm(Correction { ..most, times })
}

fn accept_one(tab: BrowserTab, edit room: Storeroom, edit rng: Rng) {
  chosen = rng.choice(room.positions().filter_map(line => room.acceptance(line))) else return
  stock = room.lines[chosen.pairing.short]
  go_to(tab, "Recount")
  tab.click("Accept {stock.code} on {stock.shelf}")
  expect room.confirm(chosen)
}

fn accept_all(tab: BrowserTab, edit room: Storeroom) {
  cards = cards_on(tab, room)
  wanted = room.positions()
    .filter(line => not cards.any(it => it.correction.pairing.touches(line)))
    .filter_map(line => room.acceptance(line))
  if wanted.is_empty() { return }
  (written_in, written_off) = room.gains_and_losses(wanted)
  accept_lines(
    tab,
    wanted.size.with_noun("line", "lines"),
    dollars(written_off),
    dollars(written_in),
  )
  for it in wanted { expect room.confirm(it) }
}

fn change_tolerance(tab: BrowserTab, edit room: Storeroom, edit rng: Rng) {
  cents = rng.choice([0, 375, 700, 1000, 2170, 5000]) else return
  type_tolerance(tab, dollars(cents))
  room.set_tolerance(cents)
}

fn enter_recount(tab: BrowserTab, edit room: Storeroom, line: Int, again: Int?) {
  stock = room.lines[line]
  type_recount(tab, "{stock.code} on {stock.shelf}", again.map(units => "{units}") else "")
  room.recount(line, again)
}

fn count_again(tab: BrowserTab, edit room: Storeroom, edit rng: Rng) {
  line = rng.choice(room.to_recount()) else return
  (book, counted) = (room.lines[line].book, room.lines[line].counted())
  settling = max(counted - room.unexplained(line), 0)
  enter_recount(tab, edit room, line, rng.choice([
    book,
    counted,
    counted + 1,
    settling,
    rng.below(31),
  ]))
}

fn clear_recount(tab: BrowserTab, edit room: Storeroom, edit rng: Rng) {
  done = room.positions().filter(line => room.lines[line].again is not none)

  // There's more to go wrong on a line that has been accepted.
  accepted =
    done.filter(at => room.corrections.any(it => it.is_acceptance() and it.pairing.touches(at)))
  line = rng.choice(if accepted.is_empty() { done } else { accepted }) else return
  if done.filter(it => room.unexplained(it) == 0).find(line) is some(at) {
    go_to(tab, "Recount")
    tab.click(css(".settled li:nth-child({at + 1}) button"))
    room.recount(line, none)
  } else {
    enter_recount(tab, edit room, line, none)
  }
}

fn edit_sheets(tab: BrowserTab, edit room: Storeroom, edit rng: Rng) {
  line = rng.below(room.lines.size)
  stock = copy room.lines[line]
  match if stock.cents is none { 0 } else { rng.below(3) } {
    0 => room.rewrite(line, Stock { ..stock, first: rng.below(31) })
    1 => room.rewrite(line, Stock { ..stock, book: rng.below(31) })
    else => {
      cents = rng.choice([0, 125, 310, 999])
      for at, it in copy room.lines {
        if it.code == stock.code { room.rewrite(at, Stock { ..it, cents }) }
      }
    }
  }

  tab.click("Edit sheets")
  for (box, text) in [("The books", room.books_text()), ("The count", room.count_text())] {
    tab.type(box, "")
    tab.paste(box, text)
  }

  tab.click("Find explanations")
}

// How many times each step is taken in a mix about cards, in one about closing the count, and in
// one about lines that were counted in cartons.
table Step         | explaining: Int | closing: Int | cartons: Int {
  confirm_part     | 26              | 10           | 5
  confirm_likely   | 6               | 0            | 0
  dismiss          | 7               | 4            | 2
  bring_back       | 4               | 0            | 0
  take_back        | 10              | 7            | 4
  count_again      | 14              | 8            | 3
  clear_recount    | 6               | 6            | 0
  edit_sheets      | 8               | 6            | 2
  say_in_cartons   | 0               | 0            | 12
  accept_one       | 0               | 12           | 4
  accept_all       | 0               | 8            | 0
  change_tolerance | 0               | 10           | 2
  undo             | 14              | 5            | 3
  redo             | 12              | 0            | 0
  reload           | 4               | 2            | 1
  switch_tabs      | 4               | 2            | 2
}

// Two tabs on the same count. Only the one that made the last change can undo it.
data Session {
  tabs: List<BrowserTab>,
  room: Storeroom,
  in_use: Int = 0,
  last_to_change: Int = 0,
  earlier: List<Storeroom> = [],
  later: List<Storeroom> = [],
}

fn Session.take_step(edit self, step: Step, edit rng: Rng) {
  tab = @tabs[@in_use]
  has_history = @in_use == @last_to_change
  before = copy @room
  match step {
    :confirm_part => confirm_part(tab, edit @room, edit rng)
    :confirm_likely => confirm_likely(tab, edit @room)
    :dismiss => dismiss_one(tab, edit @room, edit rng)
    :bring_back => bring_back(tab, edit @room)
    :take_back => take_back(tab, edit @room, edit rng)
    :count_again => count_again(tab, edit @room, edit rng)
    :clear_recount => clear_recount(tab, edit @room, edit rng)
    :edit_sheets => edit_sheets(tab, edit @room, edit rng)
    :say_in_cartons => say_in_cartons(tab, edit @room, edit rng)
    :accept_one => accept_one(tab, edit @room, edit rng)
    :accept_all => accept_all(tab, edit @room)
    :change_tolerance => change_tolerance(tab, edit @room, edit rng)
    :undo => {
      tab.press("ctrl+z")
      if has_history and @earlier.pop() is some(room) { @later.push(replace(edit @room, room)) }
      return
    }
    :redo => {
      tab.press("ctrl+shift+z")
      if has_history and @later.pop() is some(room) { @earlier.push(replace(edit @room, room)) }
      return
    }
    :reload => {
      tab.reload()
      if has_history { (@earlier, @later) = ([], []) }
    }
    :switch_tabs => @in_use = 1 - @in_use
  }

  if @room == before { return }
  if not has_history { @earlier.clear() }
  @earlier.push(before)
  @later.clear()
  @last_to_change = @in_use
}

// What a mix turned out to have. `reopening` has the steps that took back an acceptance.
data Coverage {
  effective: Set<Step>,
  reopening: Set<Step> = Set(),
  confirmed: Set<Mistake> = Set(),
}

fn compare_after_each(room: Storeroom, seed: u64, times: fn(Step) -> Int) -> Coverage {
  var rng = random.new(seed)
  var steps = Step.all.flat_map(step => List.filled(times(step), step))
  rng.shuffle(edit steps)

  // The reload keeps Undo from going back to before there were any sheets.
  first = open_count(room.books_text(), room.count_text())
  first.reload()
  var run = Session { tabs: [first, open_tab("/")], room }
  expect_figures(first, run.room)

  var seen = Coverage { effective: Set.of([Step.reload, :switch_tabs]) }
  for step in steps {
    before = copy run.room
    run.take_step(step, edit rng)
    expect_figures(run.tabs[run.in_use], run.room)
    if run.room != before { _ = seen.effective.add(step) }
    for it in run.room.corrections { _ = seen.confirmed.add(it.pairing.mistake) }
    if before.corrections.any(it => it.is_acceptance() and not run.room.corrections.has(it)) {
      _ = seen.reopening.add(step)
    }

    // Toasts can cover the next button, and a page holds back downloads that come in a burst.
    wait(30s)
  }

  seen
}

test "the figures are the model's after each of a long mix of steps" {
  set_time_limit(20m)
  seen = compare_after_each(crowded(), 11, step => step.explaining)

  // If a change to the cards makes these fail, choose another seed, so that the mix has everything.
  expect Step.all.filter(it => it.explaining > 0 and not seen.effective.has(it)) == []
  expect Mistake.all.filter(it => not seen.confirmed.has(it)) == [:written_off, :written_in]
}

test "the figures are the model's as differences are accepted, and go stale" {
  set_time_limit(20m)
  var room = crowded()
  room.lines.push(Stock { code: "PIN-21", shelf: "A3", cents: 310, book: 3, first: 0 })
  seen = compare_after_each(room, 1, step => step.closing)

  // These depend on the seed too.
  expect Step.all.filter(it => it.closing > 0 and not seen.effective.has(it)) == []
  expect seen.confirmed.has(:written_off) and seen.confirmed.has(:written_in)
  for step in [Step.take_back, :clear_recount, :edit_sheets, :change_tolerance] {
    expect seen.reopening.has(step)
  }
}

test "the figures are the model's as lines are said to have been counted in cartons" {
  set_time_limit(20m)
  var room = crowded()

  // The count limits this line's cartons, where the shortage limits the others'.
  room.lines.push(Stock { code: "PIN-21", shelf: "A3", cents: 310, book: 40, first: 4 })
  seen = compare_after_each(room, 1, step => step.cartons)

  // This depends on the seed too.
  expect Step.all.filter(it => it.cartons > 0 and not seen.effective.has(it)) == []
}
