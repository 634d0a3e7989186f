// How quantities and money are written.
import locale
import ../rules/stock { Money }

const cent: Money = 0.01

// Rounds to cents, unless that would make a real gain or loss look like nothing.
fn rounded(amount: Money) -> Money {
  claim (result > 0) == (amount > 0) and (result < 0) == (amount < 0)
  claim -50 <= result.units - amount.units <= 50

  if -cent < amount < cent { amount } else { amount.round(2, :half_up) else amount }
}

// A unit cost is written with all its decimals, so that it can be multiplied up.
pub fn exact_money(amount: Money, currency: Str) -> Text {
  decimals = if amount.units % 10 != 0 { 4 } else if amount.units % 100 != 0 { 3 } else { 2 }
  locale.money(amount, currency, decimals: decimals)
}

pub fn money(amount: Money, currency: Str) -> Text { exact_money(rounded(amount), currency) }

pub fn gain_or_loss(gain: Money, currency: Str) -> Text {
  if gain == 0 { return "No gain or loss" }
  "{if gain > 0 { "Gain" } else { "Loss" }} of {money(gain.abs(), currency)}"
}

pub fn units(count: Int) -> Text { locale.number(count).replace("-", "−") }

pub fn signed(count: Int) -> Text {
  if count > 0 { "+{units(count)}" } else { units(count) }
}
