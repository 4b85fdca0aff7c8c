fn ratio(numerator: Size, denominator: Size) -> Fraction {
  whole(numerator).divided_by(whole(denominator))
}

test "arithmetic is exact" {
  expect ratio(1, 6).plus(ratio(1, 6)).exact_text() == "1/3"
  expect ratio(1, 6).plus(ratio(3, 4)).exact_text() == "11/12"
  expect ratio(5, 6).times(12).exact_text() == "10"
  expect ratio(5, 6).times(0).exact_text() == "0"
  expect ratio(2, 3).divided_by(ratio(4, 5)).exact_text() == "5/6"
}

test "fractions that a float would confuse are told apart" {
  large = 1 << 55
  expect ratio(large - 1, large).is_at_most(ratio(large, large + 1))
  expect not ratio(large, large + 1).is_at_most(ratio(large - 1, large))
  expect ratio(2, 4).is_at_most(ratio(1, 2)) and ratio(1, 2).is_at_most(ratio(2, 4))
}

test "a half is rounded up" {
  expect ratio(5, 2).floor() == nat(2)
  expect ratio(5, 2).rounded() == nat(3)
  expect ratio(1, 20).tenths_text() == "0.1"
  expect ratio(1, 21).tenths_text() == "0.0"
  expect ratio(1999, 200).tenths_text() == "10.0"
}
