// Recovers a block's corners and faces. Each pair of planes meets in a line, and what the other
// planes leave of that line is an edge.
part proofs/outline

import random
import ./convex
import ./corner_facts { has_edge_at, is_corner, is_on_both, is_same_point }
import ./search { is_inside }
import ./solid
import ./space { Ideal, Plane, Point, Vector }
import ./whole { Whole }

pub data Outline {
  corners: List<Point>,     // In their lowest terms, and sorted by x, then y, then z.
  faces: List<List<Size>>,  // Each plane's corners, clockwise when seen from outside.
}

// Either end may be a direction. The edge runs clockwise around its right face.
data Edge { from: Point, to: Point, left: Size, right: Size }

// True if the list has all of the solid's corners, and nothing else.
pub spec fn are_corners_of(points: [Point], planes: [Plane]) -> Bool {
  (every point in points { is_corner(planes, point.ideal()) }) and every corner: Ideal {
    if is_corner(planes, corner) {
      any point in points { is_same_point(point.ideal(), corner) }
    }
  }
}

// The block has to have no useless planes, so that each edge has just two faces.
pub fn outline_of(planes: [Plane]) -> Outline {
  proved require solid.has_volume(planes)
  claim are_corners_of(result.corners, planes)

  edges = edges_of(planes)
  corners = corners_of(edges)
  prove every corner: Ideal {
    if is_corner(planes, corner) { corner_facts.has_an_edge(planes, corner) }
  } by {
    corner_facts.solid_has_edges(planes, corner)
  }

  Outline { corners, faces: faces_of(edges, corners, planes.size) }
}

fn edges_of(planes: [Plane]) -> List<Edge> {
  claim every edge in result { is_end(planes, edge.from) and is_end(planes, edge.to) }
  claim every left in 0..planes.size {
    every right in 0..left { has_ends_of(result, planes, planes[left], planes[right]) }
  }

  walls = in_cutting_order(planes)
  proof order_changes_no_edge(planes, walls)

  var edges = List<Edge>()
  for left in 0..planes.size {
    for right in 0..left {
      // No corner is missed on the edge of any pair that's done.
      invariant every done in 0..left {
        every other in 0..done { has_ends_of(edges, planes, planes[done], planes[other]) }
      }

      (from, to) = edge_between(planes[left], planes[right], walls) else continue
      edges.push(Edge { from, to, left, right })
    }
  }

  edges
}

// Most pairs of planes have no edge. In a random order a few cuts show that, but in the order of a
// ball's faces nearly every plane cuts a little more off the line.
fn in_cutting_order(planes: [Plane]) -> List<Plane> {
  claim is_permutation(result, planes)

  var walls = copy planes, rng = random.new(0)
  rng.shuffle(edit walls)
  if walls.size < 3 { return walls }

  // Only a cylinder's ends cross the lines in which its sides meet, so one of those comes early.
  along = walls[0].cross(walls[1])
  if walls.find_where(wall => wall.dot(along).sign() != 0) is some(end) { walls.swap(2, end) }
  walls
}

// Returns the part of two planes' line that's inside all of the planes, unless it has no length.
fn edge_between(left: Plane, right: Plane, planes: [Plane]) -> (Point, Point)? {
  proved require planes.has(left) and planes.has(right)
  claim if result is some((from, to)) { is_end(planes, from) and is_end(planes, to) }
  claim every corner: Ideal {
    if is_corner(planes, corner) and has_edge_at(planes, left, right, corner) {
      result is some((from, to))
        and (is_same_point(from.ideal(), corner) or is_same_point(to.ideal(), corner))
    }
  }

  ray = try first_ray(left, right, planes)
  var from = take ray.0, to = take ray.1
  for at, plane in planes {
    invariant is_inside(from.ideal(), planes[..at]) and is_inside(to.ideal(), planes[..at])

    // No cut loses a point of the edge.
    invariant spans_edge(planes, left, right, from.ideal(), to.ideal())

    (from_side, to_side) = (plane.dot(from).sign(), plane.dot(to).sign())
    if from_side <= 0 and to_side <= 0 { continue }
    if from_side >= 0 and to_side >= 0 {
      proof cut_leaves_no_edge(planes, left, right, plane, from.ideal(), to.ideal())
      return none
    }

    spec (start, end) = (from.ideal(), to.ideal())
    if from_side > 0 {
      from = crossing(plane, to, from)
      proof cut_spans_edge(planes, left, right, plane, end, start, from.ideal())
    } else {
      to = crossing(plane, from, to)
      proof cut_spans_edge(planes, left, right, plane, start, end, to.ideal())
    }
  }

  ends = (from.quickly_reduced(), to.quickly_reduced())
  proof ends_are_corners(planes, left, right, from.ideal(), to.ideal(), ends.0, ends.1)
  ends
}

// Returns the ends of the half of a line that's inside the first plane to cross it.
fn first_ray(left: Plane, right: Plane, planes: [Plane]) -> (Point, Point)? {
  claim if result is some((from, to)) { spans_edge(planes, left, right, from.ideal(), to.ideal()) }
  claim if result is none {
    every corner: Ideal {
      not (is_corner(planes, corner) and has_edge_at(planes, left, right, corner))
    }
  }

  forward = left.cross(right)
  if forward.is_zero() { return none }
  across = planes.first_where(plane => plane.dot(forward).sign() != 0) else return none

  point = meeting_point(left, right, across)
  if across.dot(forward).sign() < 0 {
    proof ray_spans_edge(planes, left, right, across, point.ideal(), forward.ideal(), 1)
    return (point, forward)
  }

  backward = forward.flipped()
  proof ray_spans_edge(planes, left, right, across, point.ideal(), backward.ideal(), -1)
  (backward, point)
}

// Cramer's rule, for three planes that meet in one point.
fn meeting_point(a: Plane, b: Plane, c: Plane) -> Point {
  proved require c.ideal().dot(a.ideal().cross(b.ideal())) != 0
  claim result.w.value() > 0
    and is_on_both(a, b, result.ideal())
    and c.ideal().dot(result.ideal()) == 0

  ab = a.cross(b)
  sum = b.cross(c).blend(a.w, c.cross(a), b.w).blend(Whole(1), ab, c.w)
  point = Vector { ..sum, w: c.dot(ab).negated() }
  proof cramers_rule(a.ideal(), b.ideal(), c.ideal(), point.ideal())
  if point.w.sign() < 0 { point.flipped() } else { point }
}

// Returns the point at which a segment leaves a plane.
fn crossing(plane: Plane, inside: Point, outside: Point) -> Point {
  proved require plane.ideal().dot(inside.ideal()) < 0 < plane.ideal().dot(outside.ideal())
  claim is_crossing(plane, inside.ideal(), outside.ideal(), result.ideal())
  claim plane.ideal().dot(result.ideal()) == 0
  claim every other: Ideal {
    if other.dot(inside.ideal()) <= 0 and other.dot(outside.ideal()) <= 0 {
      other.dot(result.ideal()) <= 0
    }
  }

  (height, depth) = (plane.dot(outside), plane.dot(inside).negated())
  point = inside.blend(height, outside, depth)
  prove every other: Ideal {
    other.dot(point.ideal())
      == height.value() * other.dot(inside.ideal()) + depth.value() * other.dot(outside.ideal())
  }

  point.quickly_reduced()
}

fn corners_of(edges: [Edge]) -> List<Point> {
  claim every corner in result {
    corner.w.value() > 0 and any edge in edges { corner == edge.from or corner == edge.to }
  }

  claim every edge in edges {
    (edge.from.w.value() <= 0 or result.has(edge.from))
      and (edge.to.w.value() <= 0 or result.has(edge.to))
  }

  var corners = List<Point>()
  for edge in edges {
    if edge.from.w.sign() > 0 { corners.push(edge.from) }
    if edge.to.w.sign() > 0 { corners.push(edge.to) }
  }

  corners.sort_with(comes_before)
  corners.dedup()
  corners
}

// Goes by x, then y, then z.
pub fn comes_before(a: Point, b: Point) -> Bool {
  gap = a.blend(b.w, b, a.w.negated())
  (gap.x.sign(), gap.y.sign(), gap.z.sign()) < (0, 0, 0)
}

fn faces_of(edges: [Edge], corners: [Point], face_count: Size) -> List<List<Size>> {
  var numbers = Map<Point, Size>()
  for number, corner in corners { numbers[corner] = number }

  // For each face, the corner that follows each of its corners. A direction has no number.
  var steps = List.filled(face_count, Map<Size?, Size?>())
  for edge in edges {
    (from, to): (Size?, Size?) = (numbers.get(edge.from), numbers.get(edge.to))
    steps[edge.right][from] = to
    steps[edge.left][to] = from
  }

  steps.map(ring)
}

// Starts at the lowest corner, or where an open-ended face's border comes in from far away.
fn ring(steps: Map<Size?, Size?>) -> List<Size> {
  var corners = List<Size>()
  var next = if steps.has(none) { steps[none] } else { steps.filter_map((from, _) => from).min() }
  while next is some(corner) and corners.first() != corner {
    corners.push(corner)
    next = steps[corner]
  }

  corners
}
