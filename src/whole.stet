// Whole numbers of any size. Most of a level's numbers fit in an Int, but their products may not,
// so each operation tries an Int first and falls back on a big integer.
part proofs/whole

import big

// A number that fits in an Int is always `small`, so `==` compares values.
pub type Whole = small(Int) | large(Box<Large>)
type Large = big.Integer where it.to_int() is none

pub spec fn Whole.value(self) -> Int {
  match self {
    :small(n) => n
    :large(n) => n.value()
  }
}

pub proof fn equal_by_value(a: Whole, b: Whole) {
  claim (a == b) == (a.value() == b.value())

  if a is :large(m) and b is :large(n) { m.equals_by_value(n) }
}

pub fn Whole.new(n: Int) -> Whole {
  claim result.value() == n

  :small(n)
}

fn narrowed(take n: big.Integer) -> Whole {
  claim result.value() == (old n).value()

  if n.to_int() is some(small) { :small(small) } else { :large(Box.of(n)) }
}

fn Whole.widened(self) -> big.Integer {
  claim result.value() == @value()

  match self {
    :small(n) => big.Integer.from_int(n)
    :large(n) => n.value
  }
}

pub fn Whole.plus(self, other: Whole) -> Whole {
  claim result.value() == @value() + other.value()

  if self is :small(a) and other is :small(b) and a.checked_add(b) is some(n) { return :small(n) }
  match (self, other) {
    (:large(a), :large(b)) => narrowed(a.add(b))
    (:large(a), :small(b)) => narrowed(a.add_int(b))
    (:small(a), :large(b)) => narrowed(b.add_int(a))
    (:small(a), :small(b)) => narrowed(big.Integer.from_i128(i128(a) + b))
  }
}

pub fn Whole.minus(self, other: Whole) -> Whole {
  claim result.value() == @value() - other.value()

  if self is :small(a) and other is :small(b) and a.checked_sub(b) is some(n) { return :small(n) }
  narrowed(@widened().sub(other.widened()))
}

pub fn Whole.times(self, other: Whole) -> Whole {
  claim result.value() == @value() * other.value()

  if self is :small(a) and other is :small(b) and a.checked_mul(b) is some(n) { return :small(n) }
  match (self, other) {
    (:small(0), _) | (_, :small(0)) => :small(0)
    (:large(a), :large(b)) => narrowed(a.mul(b))
    (:large(a), :small(b)) => narrowed(a.mul_int(b))
    (:small(a), :large(b)) => narrowed(b.mul_int(a))
    (:small(a), :small(b)) => narrowed(big.Integer.from_i128(i128(a) * b))
  }
}

pub fn Whole.negated(self) -> Whole {
  claim result.value() == -@value()

  Whole(0).minus(self)
}

// Returns -1, 0 or 1.
pub fn Whole.sign(self) -> Int {
  claim result == if @value() < 0 { -1 } else if @value() == 0 { 0 } else { 1 }

  match self {
    :small(n) => n.sign()
    :large(n) => n.sign()
  }
}

// Returns -1, 0 or 1.
pub fn Whole.compare(self, other: Whole) -> Int {
  claim result
    == if @value() < other.value() { -1 } else if @value() == other.value() { 0 } else { 1 }
  claim never panics

  match (self, other) {
    (:small(a), :small(b)) => if a < b { -1 } else if a == b { 0 } else { 1 }
    (:large(a), :small(_)) => a.sign()
    (:small(_), :large(b)) => -b.sign()
    (:large(a), :large(b)) => a.compare(b)
  }
}

pub fn Whole.is_below(self, other: Whole) -> Bool {
  claim result == (@value() < other.value())

  @compare(other) < 0
}

// Divides, and rounds down.
pub fn Whole.floor_div(self, divisor: Whole) -> Whole {
  require divisor.sign() > 0
  claim 0 <= @value() - result.value() * divisor.value() < divisor.value()

  if self is :small(a) and divisor is :small(b) { return :small(a.floor_div(b)) }
  division = @widened().div_rem_floor(divisor.widened()) else panic("the divisor is positive")
  narrowed(division.quotient)
}

pub fn Whole.is_multiple_of(self, factor: Whole) -> Bool {
  require factor.sign() > 0
  claim result == (@value() % factor.value() == 0)

  not @floor_div(factor).times(factor).is_below(self)
}

// Divides by a number that's known to be a factor, and panics if it isn't one.
pub fn Whole.without_factor(self, factor: Whole) -> Whole {
  require factor.sign() > 0
  claim result.value() * factor.value() == @value()

  quotient = @floor_div(factor)
  if quotient.times(factor).is_below(self) { panic("a factor leaves no remainder") }
  quotient
}

// Euclid's definition of the greatest common divisor, which is positive unless both numbers are 0.
pub spec fn gcd_of(a: Int, b: Int) -> Int {
  decreases size_of(b)
  claim result >= 0 and (result == 0) == (a == 0 and b == 0)

  if b == 0 { size_of(a) } else { gcd_of(size_of(b), size_of(a) % size_of(b)) }
}

spec fn size_of(n: Int) -> Int { max(n, -n) }

pub spec data Weights { first: Int, second: Int }

// Bézout's identity: the greatest common divisor is a sum of multiples of the two numbers.
pub spec fn gcd_weights(a: Int, b: Int) -> Weights {
  decreases size_of(b)
  claim a * result.first + b * result.second == gcd_of(a, b)

  (a_sign, b_sign) = (if a < 0 { -1 } else { 1 }, if b < 0 { -1 } else { 1 })
  if b == 0 { return Weights { first: a_sign, second: 0 } }
  next = gcd_weights(size_of(b), size_of(a) % size_of(b))
  Weights {
    first: a_sign * next.second,
    second: b_sign * (next.first - size_of(a) / size_of(b) * next.second),
  }
}

// The big integers' own gcd isn't proved, so this takes Euclid's steps until both are small.
pub fn Whole.gcd(self, other: Whole) -> Whole {
  claim result.value() == gcd_of(@value(), other.value())

  if self is :small(a) and other is :small(b) and min(a, b) > Int.min_value() {
    proof small_gcd_is_euclids(a, b)
    return :small(a.gcd(b))
  }

  var a = @widened().magnitude, b = other.widened().magnitude
  while a.div_rem(b) is some(division) {
    invariant gcd_of(a.value(), b.value()) == gcd_of(@value(), other.value())

    a = replace(edit b, take division.remainder)
    if a.to_u64() is some(n) and n < 1 << 63 { return Whole(Int(n)).gcd(narrowed(b.to_integer())) }
  }

  narrowed(a.to_integer())
}

// Gives what `gcd` does, sooner for big numbers, but that's only tested.
pub fn Whole.quick_gcd(self, other: Whole) -> Whole {
  if self is :small(_) and other is :small(_) { return @gcd(other) }
  narrowed(@widened().magnitude.gcd(other.widened().magnitude).to_integer())
}

pub Whole is Shown {
  fn text(self) -> Text { @widened().decimal() }
}

// Writes a fraction in its lowest terms, as in "-7/2", or just "3" if it's whole.
pub fn fraction_text(numerator: Whole, denominator: Whole) -> Text {
  require denominator.sign() > 0

  common = numerator.quick_gcd(denominator)
  top = numerator.without_factor(common)
  if common == denominator { "{top}" } else { "{top}/{denominator.without_factor(common)}" }
}
