// Points and planes, in homogeneous coordinates. Each is four whole numbers, so nothing is rounded.
part proofs/space

import ./whole { Whole, fraction_text }

pub data Vector { x: Whole, y: Whole, z: Whole, w: Whole }

// The point (x/w, y/w, z/w). If w is 0, it's the direction (x, y, z): a point that's endlessly far.
pub type Point = Vector

// One side of a plane. `plane.dot(point)` is negative inside it, 0 on it and positive outside it.
pub type Plane = Vector

// A Vector for claims, whose numbers have no limit.
pub spec data Ideal { x: Int, y: Int, z: Int, w: Int }

pub spec fn Vector.ideal(self) -> Ideal {
  Ideal { x: @x.value(), y: @y.value(), z: @z.value(), w: @w.value() }
}

pub spec fn Ideal.dot(self, other: Ideal) -> Int {
  opaque

  @x * other.x + @y * other.y + @z * other.z + @w * other.w
}

// The dot product without w.
pub spec fn Ideal.inner(self, other: Ideal) -> Int {
  opaque

  @x * other.x + @y * other.y + @z * other.z
}

pub spec fn Ideal.blend(self, weight: Int, other: Ideal, other_weight: Int) -> Ideal {
  opaque

  Ideal {
    x: @x * weight + other.x * other_weight,
    y: @y * weight + other.y * other_weight,
    z: @z * weight + other.z * other_weight,
    w: @w * weight + other.w * other_weight,
  }
}

pub spec fn Ideal.cross(self, other: Ideal) -> Ideal {
  opaque

  Ideal {
    x: @y * other.z - @z * other.y,
    y: @z * other.x - @x * other.z,
    z: @x * other.y - @y * other.x,
    w: 0,
  }
}

pub spec fn Ideal.is_zero(self) -> Bool { self == Ideal { x: 0, y: 0, z: 0, w: 0 } }

pub spec fn Ideal.scaled(self, factor: Int) -> Ideal {
  opaque

  Ideal { x: @x * factor, y: @y * factor, z: @z * factor, w: @w * factor }
}

// Numbers have no common factor just when 1 is a sum of multiples of them.
pub spec fn Ideal.is_in_lowest_terms(self) -> Bool {
  opaque

  @is_zero() or any weights: Ideal { @dot(weights) == 1 }
}

pub spec fn same_sign(a: Int, b: Int) -> Bool { (a < 0) == (b < 0) and (a > 0) == (b > 0) }

// True if one is a positive multiple of the other, so that they're the same point or plane.
pub spec fn is_multiple(a: Ideal, b: Ideal) -> Bool {
  same_sign(a.w, b.w) and every other: Ideal { same_sign(other.dot(a), other.dot(b)) }
}

pub proof fn dot_of_blend(a: Ideal, s: Int, b: Ideal, t: Int, other: Ideal) {
  claim a.blend(s, b, t).dot(other) == s * a.dot(other) + t * b.dot(other)
  claim other.dot(a.blend(s, b, t)) == s * other.dot(a) + t * other.dot(b)
}

pub fn Vector.new(x: Int, y: Int, z: Int, w: Int) -> Vector {
  claim result.ideal() == Ideal { x, y, z, w }

  Vector { x: Whole(x), y: Whole(y), z: Whole(z), w: Whole(w) }
}

pub fn Vector.dot(self, other: Vector) -> Whole {
  claim result.value() == @ideal().dot(other.ideal())

  @x.times(other.x).plus(@y.times(other.y)).plus(@z.times(other.z)).plus(@w.times(other.w))
}

// Returns `self * weight + other * other_weight`.
pub fn Vector.blend(self, weight: Whole, other: Vector, other_weight: Whole) -> Vector {
  claim result.ideal() == @ideal().blend(weight.value(), other.ideal(), other_weight.value())

  Vector {
    x: @x.times(weight).plus(other.x.times(other_weight)),
    y: @y.times(weight).plus(other.y.times(other_weight)),
    z: @z.times(weight).plus(other.z.times(other_weight)),
    w: @w.times(weight).plus(other.w.times(other_weight)),
  }
}

// Returns the other side of a plane, or the opposite of a direction.
pub fn Vector.flipped(self) -> Vector {
  claim every other: Ideal { result.ideal().dot(other) == -@ideal().dot(other) }
  claim result.ideal() == @ideal().scaled(-1)

  Vector { x: @x.negated(), y: @y.negated(), z: @z.negated(), w: @w.negated() }
}

// Returns the direction in which a plane faces, or in which a point lies from the origin.
pub fn Vector.direction(self) -> Vector {
  claim result.ideal() == Ideal { ..@ideal(), w: 0 }

  Vector { ..self, w: Whole(0) }
}

pub fn Vector.is_zero(self) -> Bool {
  claim result == @ideal().is_zero()

  @x.sign() == 0 and @y.sign() == 0 and @z.sign() == 0 and @w.sign() == 0
}

// Returns the same point or plane in its lowest terms, which `==` can compare.
pub fn Vector.reduced(self) -> Vector {
  claim is_multiple(result.ideal(), @ideal())
  claim result.ideal().is_in_lowest_terms()

  if @is_zero() { return self }
  factor = @x.gcd(@y).gcd(@z).gcd(@w)
  lowest = @without_factor(factor)
  proof gcd_leaves_lowest_terms(@ideal(), factor.value(), lowest.ideal())
  lowest
}

// The same, for the many points that a block's edges pass through. No proof needs those to be in
// their lowest terms, so that's only tested.
pub fn Vector.quickly_reduced(self) -> Vector {
  claim is_multiple(result.ideal(), @ideal())

  if @is_zero() { return self }
  @without_factor(@x.quick_gcd(@y).quick_gcd(@z).quick_gcd(@w))
}

fn Vector.without_factor(self, factor: Whole) -> Vector {
  require factor.sign() > 0
  claim @ideal() == result.ideal().scaled(factor.value())
  claim is_multiple(result.ideal(), @ideal())

  rest = Vector {
    x: @x.without_factor(factor),
    y: @y.without_factor(factor),
    z: @z.without_factor(factor),
    w: @w.without_factor(factor),
  }

  prove every other: Ideal { same_sign(other.dot(rest.ideal()), other.dot(@ideal())) }

  rest
}

// A point or a plane has only one form in lowest terms.
pub proof fn lowest_terms_are_unique(a: Vector, a_factor: Int, b: Vector, b_factor: Int) {
  require a.ideal().is_in_lowest_terms(), b.ideal().is_in_lowest_terms()
  require a_factor > 0, b_factor > 0, a.ideal().scaled(a_factor) == b.ideal().scaled(b_factor)
  claim a == b

  if not a.ideal().is_zero() {
    lowest_has_larger_factor(a.ideal(), a_factor, b.ideal(), b_factor)
    lowest_has_larger_factor(b.ideal(), b_factor, a.ideal(), a_factor)
  }

  equal_by_ideal(a, b)
}

// An order in which to sort planes. It has no meaning in space.
pub spec fn Ideal.sorts_before(self, other: Ideal) -> Bool {
  (@x, @y, @z, @w) < (other.x, other.y, other.z, other.w)
}

pub fn Vector.sorts_before(self, other: Vector) -> Bool {
  claim result == @ideal().sorts_before(other.ideal())
  claim never panics  // A sort is only proved if its comparison returns for every pair.

  (@x.compare(other.x), @y.compare(other.y), @z.compare(other.z), @w.compare(other.w))
    < (0, 0, 0, 0)
}

// Returns the direction that's at right angles to both, by the right-hand rule. It ignores w.
pub fn Vector.cross(self, other: Vector) -> Vector {
  claim result.ideal() == @ideal().cross(other.ideal())

  Vector {
    x: @y.times(other.z).minus(@z.times(other.y)),
    y: @z.times(other.x).minus(@x.times(other.z)),
    z: @x.times(other.y).minus(@y.times(other.x)),
    w: Whole(0),
  }
}

// Returns the plane through three points, which run clockwise when they're seen from outside. If
// they're in a line it's all zeros, which leaves no point outside.
pub fn plane_through(a: [Int; 3], b: [Int; 3], c: [Int; 3]) -> Plane {
  claim every point: Ideal {
    same_sign(result.ideal().dot(point), height_over(a, b, c, point))
  }

  claim result.ideal().is_in_lowest_terms()

  middle = Vector(b[0], b[1], b[2], 1)
  to_first = Vector(a[0], a[1], a[2], 1).blend(Whole(1), middle, Whole(-1))
  to_last = Vector(c[0], c[1], c[2], 1).blend(Whole(1), middle, Whole(-1))
  normal = to_first.cross(to_last)
  spec ideal_normal = step(b, a).cross(step(b, c))
  plane = Vector { ..normal, w: normal.dot(middle).negated() }
  prove every point: Ideal { point.dot(plane.ideal()) == height_over(a, b, c, point) } by {
    dot_with_offset(ideal_normal, ideal_normal.dot(middle.ideal()), point)
  }

  plane.reduced()
}

// How Quake tells a point's side: by the normal (a - b) × (c - b), measured from b.
pub spec fn height_over(a: [Int; 3], b: [Int; 3], c: [Int; 3], point: Ideal) -> Int {
  normal = step(b, a).cross(step(b, c))
  normal.dot(point) - normal.dot(Ideal { x: b[0], y: b[1], z: b[2], w: 1 }) * point.w
}

spec fn step(from: [Int; 3], to: [Int; 3]) -> Ideal {
  Ideal { x: to[0] - from[0], y: to[1] - from[1], z: to[2] - from[2], w: 0 }
}

proof fn dot_with_offset(normal: Ideal, offset: Int, point: Ideal) {
  require normal.w == 0
  claim point.dot(Ideal { ..normal, w: -offset }) == normal.dot(point) - offset * point.w
}

// Writes a point as in "(64/3, 0, -8)".
pub fn point_text(point: Point) -> Text {
  require point.w.sign() > 0

  parts = [point.x, point.y, point.z].map(part => fraction_text(part, point.w))
  "({parts.join(", ")})"
}
