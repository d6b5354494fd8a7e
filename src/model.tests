// A slow, plain version of the geometry for the tests, which shares no code with the program's.

// The points for which a * x + b * y + c * z <= d.
pub data Bound { a: Int, b: Int, c: Int, d: Int }

// The point (x / over, y / over, z / over), in its lowest terms.
pub data Corner { x: Int, y: Int, z: Int, over: Int }

pub fn Bound.excess(self, corner: Corner) -> Int {
  @a * corner.x + @b * corner.y + @c * corner.z - @d * corner.over
}

pub fn Bound.is_plane(self) -> Bool { (@a, @b, @c) != (0, 0, 0) }

pub fn box_bounds(low: [Int; 3], high: [Int; 3]) -> List<Bound> {
  [
    Bound { a: -1, b: 0, c: 0, d: -low[0] },
    Bound { a: 1, b: 0, c: 0, d: high[0] },
    Bound { a: 0, b: -1, c: 0, d: -low[1] },
    Bound { a: 0, b: 1, c: 0, d: high[1] },
    Bound { a: 0, b: 0, c: -1, d: -low[2] },
    Bound { a: 0, b: 0, c: 1, d: high[2] },
  ]
}

pub fn determinant(p: [Int; 3], q: [Int; 3], r: [Int; 3]) -> Int {
  p[0] * (q[1] * r[2] - q[2] * r[1])
    - p[1] * (q[0] * r[2] - q[2] * r[0])
    + p[2] * (q[0] * r[1] - q[1] * r[0])
}

fn intersection(p: Bound, q: Bound, r: Bound) -> Corner? {
  over = determinant([p.a, p.b, p.c], [q.a, q.b, q.c], [r.a, r.b, r.c])
  if over == 0 { return none }
  x = determinant([p.d, p.b, p.c], [q.d, q.b, q.c], [r.d, r.b, r.c])
  y = determinant([p.a, p.d, p.c], [q.a, q.d, q.c], [r.a, r.d, r.c])
  z = determinant([p.a, p.b, p.d], [q.a, q.b, q.d], [r.a, r.b, r.d])
  common = x.gcd(y).gcd(z).gcd(over) * over.sign()
  Corner { x: x / common, y: y / common, z: z / common, over: over / common }
}

// Tries every three planes.
pub fn corners(bounds: [Bound]) -> Set<Corner> {
  var found = Set<Corner>()
  for i, p in bounds {
    for j, q in bounds[..i] {
      for r in bounds[..j] {
        corner = intersection(p, q, r) else continue
        if bounds.all(bound => bound.excess(corner) <= 0) { found.add(corner) }
      }
    }
  }

  found
}

// The corners of the part that's in a box much larger than any closed block of the tests.
pub fn boxed_corners(bounds: [Bound]) -> Set<Corner> {
  corners(bounds + box_bounds([-far; 3], [far; 3]))
}

const far = 100_000

pub fn kind_name(bounds: [Bound]) -> Str {
  found = boxed_corners(bounds)
  if found.is_empty() { return "empty" }
  if bounds.any(bound => bound.is_plane() and found.all(corner => bound.excess(corner) == 0)) {
    return "flat"
  }

  if found == corners(bounds) { "closed" } else { "open_ended" }
}

// The side that's behind three points, if they run clockwise.
pub fn bound_through(points: [[Int; 3]; 3]) -> Bound {
  [p, q, r] = points
  (u, v) = ([p[0] - q[0], p[1] - q[1], p[2] - q[2]], [r[0] - q[0], r[1] - q[1], r[2] - q[2]])
  Bound {
    a: determinant([1, 0, 0], u, v),
    b: determinant([0, 1, 0], u, v),
    c: determinant([0, 0, 1], u, v),
    d: determinant(q, u, v),
  }
}

pub data Fraction { top: Int, bottom: Int }

pub fn Fraction.is_below(self, other: Fraction) -> Bool {
  i128(@top) * other.bottom < i128(other.top) * @bottom
}

pub fn is_inside(bounds: [Bound], point: Corner) -> Bool {
  bounds.all(bound => bound.excess(point) <= 0)
}

fn squared_length(from: Corner, to: Corner) -> Fraction {
  over = from.over / from.over.gcd(to.over) * to.over
  steps = [(from.x, to.x), (from.y, to.y), (from.z, to.z)].map(((start, end)) => {
    end * (over / to.over) - start * (over / from.over)
  })

  Fraction { top: steps.sum(step => step * step), bottom: over * over }
}

fn foot_on_plane(point: Corner, p: Bound) -> Corner {
  (size, excess) = (p.a * p.a + p.b * p.b + p.c * p.c, p.excess(point))
  Corner {
    x: point.x * size - p.a * excess,
    y: point.y * size - p.b * excess,
    z: point.z * size - p.c * excess,
    over: point.over * size,
  }
}

// Where two planes' line meets the plane through the point that's square to it.
fn foot_on_line(point: Corner, p: Bound, q: Bound) -> Corner? {
  (a, b, c) = (p.b * q.c - p.c * q.b, p.c * q.a - p.a * q.c, p.a * q.b - p.b * q.a)
  d = a * point.x + b * point.y + c * point.z
  intersection(p, q, Bound { a: a * point.over, b: b * point.over, c: c * point.over, d })
}

// Tries the point itself, every corner, and the point's foot on every plane and every line.
pub fn squared_distance(bounds: [Bound], point: Corner) -> Fraction {
  var places = corners(bounds).keys() + [point]
  for i, p in bounds {
    if p.is_plane() { places.push(foot_on_plane(point, p)) }
    places.append(bounds[..i].filter_map(q => foot_on_line(point, p, q)))
  }

  places.retain(place => is_inside(bounds, place))
  var lengths = places.map(place => squared_length(point, place))
  lengths.sort_with((a, b) => a.is_below(b))
  lengths[0]
}
