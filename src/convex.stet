// Facts about convex solids, for other modules' proofs. Nothing here runs.
import ./search { holds, is_inside }
import ./solid { is_clear_of }
import ./space { Ideal, Plane, same_sign }

// True if the two planes put every point on the same side.
pub spec fn divide_alike(a: Plane, b: Plane) -> Bool {
  opaque

  every point: Ideal { same_sign(a.ideal().dot(point), b.ideal().dot(point)) }
}

pub spec fn have_one_solid(planes: [Plane], others: [Plane]) -> Bool {
  every point: Ideal { holds(planes, point) == holds(others, point) }
}

// True if a step along `way` from the point doesn't leave any of the planes that the point is on.
pub spec fn is_open_way(planes: [Plane], point: Ideal, way: Ideal) -> Bool {
  every plane in planes {
    if plane.ideal().dot(point) == 0 { plane.ideal().dot(way) <= 0 }
  }
}

// A step that's 1/n of `way` is too short to reach a plane that it doesn't start on.
pub spec fn shortness(planes: [Plane], way: Ideal) -> Int {
  claim result > 0 and result + way.w > 0
  claim every plane in planes { plane.ideal().dot(way) < result }

  last = planes.last() else return max(1, 1 - way.w)
  max(shortness(planes[..planes.size - 1], way), last.ideal().dot(way) + 1)
}

pub spec fn nudged(planes: [Plane], point: Ideal, way: Ideal) -> Ideal {
  point.blend(shortness(planes, way), way, 1)
}

pub proof fn nudge_stays_inside(planes: [Plane], point: Ideal, way: Ideal) {
  require point.w > 0, is_inside(point, planes), is_open_way(planes, point, way)
  claim nudged(planes, point, way).w > 0 and is_inside(nudged(planes, point, way), planes)

  prove every plane in planes { plane.ideal().dot(nudged(planes, point, way)) <= 0 }
}

// A plane in lowest terms is known by the points that it leaves outside.
pub proof fn one_side_has_one_plane(a: Plane, b: Plane, outside: Ideal) {
  require a.ideal().is_in_lowest_terms(), b.ideal().is_in_lowest_terms()
  require a.ideal().dot(outside) > 0, b.ideal().dot(outside) > 0
  require every point: Ideal {
    if a.ideal().dot(point) == 0 { b.ideal().dot(point) <= 0 }
  }

  claim a == b

  heights_are_proportional(a.ideal(), b.ideal(), outside, Ideal { x: 1, y: 0, z: 0, w: 0 })
  heights_are_proportional(a.ideal(), b.ideal(), outside, Ideal { x: 0, y: 1, z: 0, w: 0 })
  heights_are_proportional(a.ideal(), b.ideal(), outside, Ideal { x: 0, y: 0, z: 1, w: 0 })
  heights_are_proportional(a.ideal(), b.ideal(), outside, Ideal { x: 0, y: 0, z: 0, w: 1 })
  space.lowest_terms_are_unique(a, b.ideal().dot(outside), b, a.ideal().dot(outside))
}

pub proof fn heights_are_proportional(a: Ideal, b: Ideal, outside: Ideal, other: Ideal) {
  require every point: Ideal {
    if a.dot(point) == 0 { b.dot(point) <= 0 }
  }

  claim a.dot(other) * b.dot(outside) == b.dot(other) * a.dot(outside)

  space.dot_of_blend(other, a.dot(outside), outside, -a.dot(other), b)
  space.dot_of_blend(other, -a.dot(outside), outside, a.dot(other), a)
}

// Any planes that bound a solid include each one that it needs. Between a point that's well inside
// and one that only that plane cuts off, there's a point in the middle of its face. Some other
// plane has to stop a step outward from there, and it can't stop a step along the face.
pub proof fn needed_plane_is_shared(
  planes: [Plane],
  others: [Plane],
  at: Int,
  inside: Ideal,
  outside: Ideal,
) {
  require have_one_solid(planes, others), 0 <= at < planes.size
  require planes[at].ideal().is_in_lowest_terms()
  require every other in others { other.ideal().is_in_lowest_terms() }
  require inside.w > 0, is_clear_of(inside, planes), outside.w >= 0
  require every i, plane in planes { (plane.ideal().dot(outside) > 0) == (i == at) }
  claim others.has(planes[at])

  face = planes[at].ideal()
  middle = inside.blend(face.dot(outside), outside, -face.dot(inside))
  prove face.dot(middle) == 0

  prove every i, plane in planes {
    i == at or plane.ideal().is_zero() or plane.ideal().dot(middle) < 0
  } by {
    space.dot_of_blend(inside, face.dot(outside), outside, -face.dot(inside), plane.ideal())
  }

  prove holds(planes, middle)
  prove not is_open_way(others, middle, outside) by {
    if is_open_way(others, middle, outside) {
      // A short step outward would stay in the second solid, though it leaves the first.
      nudge_stays_inside(others, middle, outside)
      space.dot_of_blend(middle, shortness(others, outside), outside, 1, face)
    }
  }

  prove every other in others {
    if other.ideal().dot(middle) == 0 and other.ideal().dot(outside) > 0 { other == planes[at] }
  } by {
    prove every way: Ideal {
      if face.dot(way) == 0 { other.ideal().dot(way) <= 0 }
    } by {
      nudge_stays_inside(planes, middle, way)
      space.dot_of_blend(middle, shortness(planes, way), way, 1, other.ideal())
    }

    one_side_has_one_plane(planes[at], other, outside)
  }
}
