// A plain model of a small count, written from README.md. It uses none of the page's code, and
// works every figure out afresh. Money is in cents.

// Every item comes in cartons of six.
pub table Mistake    | title: Str                   | missing: Int | extra: Int | is_miscount: Bool {
  wrong_shelf        | "On the wrong shelf"         | 1            | 1          | false
  mix_up             | "Items mixed up"             | 1            | 1          | false
  mistyped           | "Code written wrong"         | 1            | 1          | true
  cartons_as_singles | "Cartons counted as singles" | 5            | 0          | true
  singles_as_cartons | "Singles counted as cartons" | 0            | 5          | true
  unpacked           | "Cartons found as singles"   | 1            | 6          | false
  packed             | "Singles found as cartons"   | 6            | 1          | false
  written_off        | "Written off"                | 1            | 0          | false
  written_in         | "Written in"                 | 0            | 1          | false
}

// `short` and `over` are positions in the lines. A mistake on one line has it as both.
pub data Pairing { mistake: Mistake, short: Int, over: Int }
pub data Correction { pairing: Pairing, times: Int }

pub fn Correction.missing(self) -> Int { @times * @pairing.mistake.missing }
pub fn Correction.extra(self) -> Int { @times * @pairing.mistake.extra }

pub fn Correction.is_acceptance(self) -> Bool { @pairing.mistake is :written_off | :written_in }

pub fn Pairing.touches(self, line: Int) -> Bool { @short == line or @over == line }

// `cents` is none for a code that isn't in the books.
pub data Stock { code: Text, shelf: Text, cents: Int?, book: Int, first: Int, again: Int? = none }

pub fn Stock.counted(self) -> Int { @again else @first }

// The counters leave out a booked line on which they found nothing.
pub fn Stock.is_on_count_sheet(self) -> Bool { @first > 0 or @cents is none }

pub data Storeroom {
  lines: List<Stock>,
  corrections: List<Correction> = [],
  dismissed: List<Pairing> = [],
  tolerance: Int = 0,
}

pub fn Storeroom.books_text(self) -> Text {
  @lines.filter_map(it => "{it.code},{it.shelf},{it.book},{dollars(try it.cents)},,6").join("\n")
}

pub fn Storeroom.count_text(self) -> Text {
  @lines
    .filter(it => it.is_on_count_sheet())
    .map(it => "{it.code},{it.shelf},{it.first}")
    .join("\n")
}

pub fn Storeroom.positions(self) -> List<Int> { List.filled_by(@lines.size, i => i) }

pub fn Storeroom.corrected(self, line: Int) -> Int {
  @corrections.filter(it => it.pairing.over == line).sum(it => it.extra())
    - @corrections.filter(it => it.pairing.short == line).sum(it => it.missing())
}

pub fn Storeroom.unexplained(self, line: Int) -> Int {
  @lines[line].counted() - @lines[line].book - @corrected(line)
}

pub fn Storeroom.worth(self, line: Int, units: Int) -> Int { (@lines[line].cents else 0) * units }

pub fn Storeroom.at_stake(self, line: Int) -> Int { @worth(line, @unexplained(line).abs()) }

pub fn Storeroom.to_recount(self) -> List<Int> {
  @positions().filter(line => @unexplained(line) != 0).sorted_by(line => -@at_stake(line))
}

pub fn Storeroom.gain(self, correction: Correction) -> Int {
  pairing = correction.pairing
  if pairing.mistake.is_miscount { return 0 }
  @worth(pairing.over, correction.extra()) - @worth(pairing.short, correction.missing())
}

pub fn Storeroom.gains_and_losses(self, corrections: [Correction]) -> (Int, Int) {
  (corrections.sum(it => max(@gain(it), 0)), corrections.sum(it => max(-@gain(it), 0)))
}

pub fn Storeroom.doubts_a_recount(self, pairing: Pairing) -> Bool {
  pairing.mistake.is_miscount
    and [pairing.short, pairing.over].any(line => @lines[line].again is not none)
}

pub fn Storeroom.may_be_suggested(self, pairing: Pairing) -> Bool {
  pairing.mistake != :mistyped
    or @lines[pairing.short].again is none
    or @lines[pairing.over].again is not none
}

// A carton is never a likely mix-up for its singles. Of the lookalikes, these codes only have 1 for
// I.
pub fn Storeroom.may_be_likely(self, pairing: Pairing) -> Bool {
  if @doubts_a_recount(pairing) { return false }
  (short, over) = (@lines[pairing.short].code, @lines[pairing.over].code)
  match pairing.mistake {
    :mix_up => short != "{over}-BX" and over != "{short}-BX"
    :mistyped => short.replace("I", "1") == over.replace("I", "1")
    else => true
  }
}

// Returns false if that would explain a unit twice.
pub fn Storeroom.confirm(edit self, correction: Correction) -> Bool {
  if correction.missing() > max(-@unexplained(correction.pairing.short), 0) { return false }
  if correction.extra() > max(@unexplained(correction.pairing.over), 0) { return false }
  @corrections.push(correction)
  true
}

// The most that the supervisor can say was counted in cartons, tried one carton at a time.
pub fn Storeroom.in_cartons(self, line: Int) -> Correction? {
  if @lines[line].cents is none or @lines[line].code.ends_with("-BX") { return none }
  pairing = Pairing { mistake: :cartons_as_singles, short: line, over: line }
  earlier = @corrections.filter(it => it.pairing == pairing).sum(it => it.times)
  var most: Correction? = none
  for times in 1..=@lines[line].counted() - earlier {
    correction = Correction { pairing, times }
    if correction.missing() <= -@unexplained(line) { most = correction }
  }

  most
}

fn Storeroom.allows(self, line: Int, units: Int) -> Bool {
  cents = @lines[line].cents else return false
  if @lines[line].again is not none { return true }
  has_other = @corrections.any(it => it.pairing.touches(line) and not it.is_acceptance())
  cents > 0 and cents * units <= @tolerance and (@lines[line].is_on_count_sheet() or has_other)
}

pub fn Storeroom.acceptance(self, line: Int) -> Correction? {
  units = @unexplained(line)
  if units == 0 or not @allows(line, units.abs()) { return none }
  mistake: Mistake = if units < 0 { :written_off } else { :written_in }
  Correction { pairing: Pairing { mistake, short: line, over: line }, times: units.abs() }
}

pub fn Storeroom.set_tolerance(edit self, cents: Int) {
  @tolerance = cents
  @corrections =
    @corrections.filter(it => not it.is_acceptance() or @allows(it.pairing.short, it.times))
}

// Takes back the acceptances on the lines of corrections that have gone.
fn Storeroom.reopen(edit self, gone: [Correction]) {
  @corrections.retain(
    it => not (it.is_acceptance() and gone.any(other => other.pairing.touches(it.pairing.short)))
  )
}

pub fn Storeroom.take_back(edit self, at: Int) {
  gone = @corrections.remove(at)
  @reopen([gone])
}

pub fn Storeroom.recount(edit self, line: Int, again: Int?) {
  is_same_count = again == @lines[line].again
  @lines[line].again = again
  var gone = List<Correction>()
  for it in replace(edit @corrections, []) {
    is_about_the_count =
      (it.pairing.mistake.is_miscount or it.is_acceptance()) and it.pairing.touches(line)
    if (is_about_the_count and not is_same_count) or not @confirm(it) { gone.push(it) }
  }

  @reopen(gone)
}

// Editing a line's figures takes back every decision about it. Its recount goes with its first
// count.
pub fn Storeroom.rewrite(edit self, line: Int, take stock: Stock) {
  if stock == @lines[line] { return }
  @lines[line] = if stock.first == @lines[line].first {
    stock
  } else {
    Stock { ..stock, again: none }
  }

  gone = @corrections.filter(it => it.pairing.touches(line))
  @corrections.retain(it => not it.pairing.touches(line))
  @reopen(gone)
  @dismissed.retain(it => not it.touches(line))
}

pub fn dollars(cents: Int) -> Text { "${(cents / 100).with_commas()}.{(cents % 100).zero_pad(2)}" }
