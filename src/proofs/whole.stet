// Why an Int's own gcd is the one that Euclid's steps reach.
part of whole

spec data Parts { first: Int, second: Int }

// What's left of each number once their greatest common divisor is taken out.
spec fn gcd_parts(a: Int, b: Int) -> Parts {
  decreases size_of(b)
  claim a == result.first * gcd_of(a, b) and b == result.second * gcd_of(a, b)

  (a_sign, b_sign) = (if a < 0 { -1 } else { 1 }, if b < 0 { -1 } else { 1 })
  if b == 0 { return Parts { first: a_sign, second: 0 } }
  next = gcd_parts(size_of(b), size_of(a) % size_of(b))
  Parts {
    first: a_sign * (size_of(a) / size_of(b) * next.first + next.second),
    second: b_sign * next.first,
  }
}

proof fn multiple_is_no_smaller(n: Int, times: Int, factor: Int) {
  require n > 0, factor > 0, n == times * factor
  claim factor <= n
}

// Each of the two divides the other.
proof fn small_gcd_is_euclids(a: Int, b: Int) {
  require Int.min_value() < a <= Int.max_value(), Int.min_value() < b <= Int.max_value()
  claim a.gcd(b) == gcd_of(a, b)

  if a != 0 or b != 0 {
    (own, euclids, parts, weights) = (a.gcd(b), gcd_of(a, b), gcd_parts(a, b), gcd_weights(a, b))
    multiple_is_no_smaller(euclids, a / own * weights.first + b / own * weights.second, own)
    prove own % euclids == 0
  }
}
