// Facts about lowest terms.
part of space

pub proof fn equal_by_ideal(a: Vector, b: Vector) {
  claim (a == b) == (a.ideal() == b.ideal())

  whole.equal_by_value(a.x, b.x)
  whole.equal_by_value(a.y, b.y)
  whole.equal_by_value(a.z, b.z)
  whole.equal_by_value(a.w, b.w)
}

pub proof fn dot_of_scaled(a: Ideal, factor: Int, other: Ideal) {
  claim a.scaled(factor).dot(other) == factor * a.dot(other)
  claim other.dot(a.scaled(factor)) == factor * other.dot(a)
}

proof fn gcd_leaves_lowest_terms(all: Ideal, factor: Int, lowest: Ideal) {
  require factor == whole.gcd_of(whole.gcd_of(whole.gcd_of(all.x, all.y), all.z), all.w)
  require factor > 0, all == lowest.scaled(factor)
  claim lowest.is_in_lowest_terms()

  (of_two, xy) = (whole.gcd_of(all.x, all.y), whole.gcd_weights(all.x, all.y))
  (of_three, xyz) = (whole.gcd_of(of_two, all.z), whole.gcd_weights(of_two, all.z))
  xyzw = whole.gcd_weights(of_three, all.w)
  weights = Ideal {
    x: xy.first * xyz.first * xyzw.first,
    y: xy.second * xyz.first * xyzw.first,
    z: xyz.second * xyzw.first,
    w: xyzw.second,
  }

  prove all.dot(weights) == factor
  dot_of_scaled(lowest, factor, weights)
}

proof fn lowest_has_larger_factor(a: Ideal, a_factor: Int, b: Ideal, b_factor: Int) {
  require a.is_in_lowest_terms(), not a.is_zero()
  require a_factor > 0, b_factor > 0, a.scaled(a_factor) == b.scaled(b_factor)
  claim a_factor >= b_factor

  prove every weights: Ideal {
    if a.dot(weights) == 1 { a_factor >= b_factor }
  } by {
    dot_of_scaled(b, b_factor, weights)
  }
}
