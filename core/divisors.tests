test "a Divisor gives the quotient that / does" (number: Int, drawn: Int, shift: u8) {
  (low, high) = (Int.min_value(), Int.max_value())
  power = 1 << (shift % 63)
  for divisor in [1, 3, 7, 100, high, power, power + 1, max(power - 1, 1), max(drawn, 1)] {
    multiple = number / divisor * divisor
    near = [multiple.saturating_sub(1), multiple, multiple.saturating_add(1)]
    for dividend in [0, 1, -1, low, high, number, divisor, -divisor].list() + near.list() {
      expect Divisor(divisor).divide(dividend) == dividend / divisor
    }
  }
}

test "there are 256 numbers, and a divisor keeps its own" {
  var divisors = Divisors.new()
  for divisor in 1..=256 { expect divisors.number(divisor) == u8(divisor - 1) }
  expect divisors.number(257) is none and divisors.number(each(0, -1)) is none
  expect divisors.number(10) == u8(9) and divisors.get(9).divide(-25) == -2
}
