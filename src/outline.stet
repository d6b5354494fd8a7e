// Recovers a block's corners and faces. Each pair of planes meets in a line, and what the other
// planes leave of that line is an edge.
import ./search { is_inside }
import ./space { Plane, Point, Vector }
import ./whole { Whole }

pub data Outline {
  corners: List<Point>,     // In their lowest terms, and sorted by x, then y, then z.
  faces: List<List<Size>>,  // Each plane's corners, clockwise when seen from outside.
}

// Either end may be a direction. The edge runs clockwise around its right face.
data Edge { from: Point, to: Point, left: Size, right: Size }

pub spec fn is_point_of(point: Point, planes: [Plane]) -> Bool {
  point.w.value() > 0 and is_inside(point.ideal(), planes)
}

// The block has to have a volume and no useless planes, so that each edge has just two faces.
pub fn outline_of(planes: [Plane]) -> Outline {
  claim every corner in result.corners { is_point_of(corner, planes) }

  edges = edges_of(planes)
  corners = corners_of(edges)
  Outline { corners, faces: faces_of(edges, corners, planes.size) }
}

fn edges_of(planes: [Plane]) -> List<Edge> {
  claim every edge in result {
    is_inside(edge.from.ideal(), planes) and is_inside(edge.to.ideal(), planes)
  }

  var edges = List<Edge>()
  for left in 0..planes.size {
    for right in 0..left {
      ray = first_ray(planes[left], planes[right], planes) else continue
      (from, to) = clipped(ray.0, ray.1, planes) else continue
      edges.push(Edge { from, to, left, right })
    }
  }

  edges
}

// Returns the ends of the half of a line that's inside the first plane to cross it.
fn first_ray(left: Plane, right: Plane, planes: [Plane]) -> (Point, Point)? {
  forward = left.cross(right)
  if forward.is_zero() { return none }
  across = try planes.first_where(plane => plane.dot(forward).sign() != 0)
  point = meeting_point(left, right, across)
  if across.dot(forward).sign() < 0 { (point, forward) } else { (forward.flipped(), point) }
}

// Cramer's rule, for three planes that meet in one point.
fn meeting_point(a: Plane, b: Plane, c: Plane) -> Point {
  ab = a.cross(b)
  sum = b.cross(c).blend(a.w, c.cross(a), b.w).blend(Whole(1), ab, c.w)
  point = Vector { ..sum, w: c.dot(ab).negated() }
  if point.w.sign() < 0 { point.flipped() } else { point }
}

// Returns the part of a segment that's inside all of the planes, unless it has no length.
fn clipped(take start: Point, take end: Point, planes: [Plane]) -> (Point, Point)? {
  claim if result is some((from, to)) {
    is_inside(from.ideal(), planes) and is_inside(to.ideal(), planes)
  }

  var from = start, to = end
  for at, plane in planes {
    invariant is_inside(from.ideal(), planes[..at]) and is_inside(to.ideal(), planes[..at])

    (from_side, to_side) = (plane.dot(from).sign(), plane.dot(to).sign())
    if from_side <= 0 and to_side <= 0 { continue }
    if from_side >= 0 and to_side >= 0 { return none }
    if from_side > 0 { from = crossing(plane, to, from) } else { to = crossing(plane, from, to) }
  }

  (from.reduced(), to.reduced())
}

// Returns the point at which a segment leaves a plane.
fn crossing(plane: Plane, inside: Point, outside: Point) -> Point {
  proved require plane.ideal().dot(inside.ideal()) < 0 < plane.ideal().dot(outside.ideal())
  claim plane.ideal().dot(result.ideal()) == 0
  claim every other: space.Ideal {
    if other.dot(inside.ideal()) <= 0 and other.dot(outside.ideal()) <= 0 {
      other.dot(result.ideal()) <= 0
    }
  }

  (height, depth) = (plane.dot(outside), plane.dot(inside).negated())
  point = inside.blend(height, outside, depth)
  prove every other: space.Ideal {
    other.dot(point.ideal())
      == height.value() * other.dot(inside.ideal()) + depth.value() * other.dot(outside.ideal())
  }

  point.reduced()
}

fn corners_of(edges: [Edge]) -> List<Point> {
  claim every corner in result {
    corner.w.value() > 0 and any edge in edges { corner == edge.from or corner == edge.to }
  }

  var corners = List<Point>()
  for edge in edges {
    if edge.from.w.sign() > 0 { corners.push(edge.from) }
    if edge.to.w.sign() > 0 { corners.push(edge.to) }
  }

  corners.sort_with(comes_before)
  corners.dedup()
  corners
}

fn comes_before(a: Point, b: Point) -> Bool {
  gap = a.blend(b.w, b, a.w.negated())
  (gap.x.sign(), gap.y.sign(), gap.z.sign()) < (0, 0, 0)
}

fn faces_of(edges: [Edge], corners: [Point], face_count: Size) -> List<List<Size>> {
  var numbers = Map<Point, Size>()
  for number, corner in corners { numbers[corner] = number }

  // For each face, the corner that follows each of its corners. A direction has no number.
  var steps = List.filled(face_count, Map<Size?, Size?>())
  for edge in edges {
    (from, to): (Size?, Size?) = (numbers.get(edge.from), numbers.get(edge.to))
    steps[edge.right][from] = to
    steps[edge.left][to] = from
  }

  steps.map(ring)
}

// Starts at the lowest corner, or where an open-ended face's border comes in from far away.
fn ring(steps: Map<Size?, Size?>) -> List<Size> {
  var corners = List<Size>()
  var next = if steps.has(none) { steps[none] } else { steps.filter_map((from, _) => from).min() }
  while next is some(corner) and corners.first() != corner {
    corners.push(corner)
    next = steps[corner]
  }

  corners
}
