expect read_quantity("1,200", :point) == 1200
expect read_quantity("1.200", :comma) == 1200
expect read_quantity("1 200", :comma) == 1200
expect read_quantity("12.000", :point) == 12
expect read_quantity(each("-5", "5-", "(5)", "−5"), :point) == -5

expect read_quantity(
  each("", "-", ".", "12.5", "12,5", "1,2,3", "0,120", "12 pcs", "1e3", "--5"),
  :point,
) is none

expect read_quantity("99999999999999999999", :point) is none

expect read_cost("$1,204.50", :point) == 1204.50
expect read_cost("1.204,50 €", :comma) == 1204.50
expect read_cost(".035000", :point) == 0.035
expect read_cost("0", :point) == 0
expect read_cost(each("", "$", "-1", "0.00001", "4,20"), :point) is none

expect guess_style(["1.000"], ["4,20"]) == :comma
expect guess_style(["1.000"], ["4.20"]) == :point
expect guess_style(["1.250"], ["4"]) == :comma
expect guess_style(["7"], ["0,035"]) == :comma

test "a quantity reads back in either style" (number: i32) {
  written = Int(number).with_commas()
  expect read_quantity(written, :point) == Int(number)
  expect read_quantity(written.replace(",", ".") + ",00", :comma) == Int(number)
}

test "a cost reads back as it was written" (cost: Cost, style: NumberStyle) {
  expect read_cost(write_cost(cost, style), style) == cost
}
