test "arithmetic agrees with an i128's" (a: Int, b: Int) {
  expect "{Whole(a).plus(Whole(b))}" == "{i128(a) + b}"
  expect "{Whole(a).minus(Whole(b))}" == "{i128(a) - b}"
  expect "{Whole(a).times(Whole(b))}" == "{i128(a) * b}"
}

test "a number that comes back into range equals the same number that never left" (n: Int) {
  huge = Whole(Int.max_value()).times(Whole(Int.max_value()))
  expect Whole(n).plus(huge).minus(huge) == Whole(n)
  expect Whole(n).times(huge).without_factor(huge) == Whole(n)
  expect Whole(n).negated().negated() == Whole(n)
  expect Whole(n).times(huge).gcd(huge) == huge
}

test "the smallest Int has a greatest common divisor too" {
  expect "{Whole(Int.min_value()).gcd(Whole(0))}" == "9223372036854775808"
}

test "the greatest common divisor of large numbers is found, whatever their signs" (
  a: i32,
  b: i32,
) {
  factor = Whole(Int.max_value()).times(Whole(Int.max_value() - 2))
  (first, second) = (Whole(a).times(factor), Whole(b).times(factor))
  expect first.quick_gcd(second) == first.gcd(second)
  expect first.gcd(second) == Whole(Int(a).gcd(b)).times(factor)
}

test "fractions are written in their lowest terms" {
  expect fraction_text(Whole(-14), Whole(4)) == "-7/2"
  expect fraction_text(Whole(12), Whole(4)) == "3"
  expect fraction_text(Whole(0), Whole(9)) == "0"
}
