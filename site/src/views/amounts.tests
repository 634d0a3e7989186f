import messages

with Intl = messages.English {}

test "a gain or a loss shows, however small it is" {
  expect gain_or_loss(-1234.565, "USD") == "Loss of $1,234.57"
  expect gain_or_loss(0.0004, "USD") == "Gain of $0.0004"
  expect gain_or_loss(0, "USD") == "No gain or loss"
}

test "a unit cost isn't rounded" { expect exact_money(0.035, "USD") == "$0.035" }

test "a difference has its sign" {
  expect [1200, 0, -3].map(n => signed(n)) == ["+1,200", "0", "−3"]
}
