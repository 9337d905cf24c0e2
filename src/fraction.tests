type Nonzero = i16 where it != 0

fn ratio(top: Int, bottom: Int) -> Fraction {
  Fraction.ratio(Integer.from_int(top), Integer.from_int(bottom))
}

expect ratio(1, 10).plus(ratio(2, 10)) == ratio(3, 10)
expect "{ratio(6, -4)} {ratio(0, -7)} {ratio(-8, -2)}" == "-3/2 0 4"
expect ratio(-2, 3).reciprocal() == ratio(-3, 2)
expect ratio(1, 3).compare(ratio(333, 1000)) == 1

test "equal values are equal however they're written" (top: i16, bottom: Nonzero, by: Nonzero) {
  expect ratio(Int(top) * by, Int(bottom) * by) == ratio(top, bottom)
}

test "numbers grow past 64 bits" {
  large = Fraction(Int.max_value())
  expect "{large.times(large)}" == "85070591730234615847396907784232501249"
}
