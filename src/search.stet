// Searches a block for a point that's outside a given plane. Every question about a block's solid
// comes down to that one. The method is Seidel's, for linear programs in a few dimensions.
part proofs/search

import random
import ./space { Ideal, Plane, Point, Vector }

pub spec fn is_inside(point: Ideal, planes: [Plane]) -> Bool {
  every plane in planes { plane.ideal().dot(point) <= 0 }
}

// The solid that some planes bound is the points that they hold. An open-ended one also holds the
// directions in which it goes on forever.
pub spec fn holds(planes: [Plane], point: Ideal) -> Bool {
  point.w >= 0 and is_inside(point, planes)
}

// True if no part of the solid is outside `limit`.
pub spec fn stays_within(planes: [Plane], limit: Plane) -> Bool {
  every point: Ideal {
    if holds(planes, point) { limit.ideal().dot(point) <= 0 }
  }
}

// Returns a point or a direction of the solid that's outside `limit`, if there is one.
pub fn point_outside(planes: [Plane], limit: Plane) -> Point? {
  claim if result is some(point) {
    holds(planes, point.ideal()) and limit.ideal().dot(point.ideal()) > 0
  }

  claim (result is none) == stays_within(planes, limit)

  horizon = Vector(0, 0, 0, -1)  // This rules out a negative w.
  prove every point: Ideal { horizon.ideal().dot(point) == -point.w }
  var bounds = copy planes
  bounds.push(horizon)

  // In a random order the search takes linear time. In the order of a cylinder's sides it doesn't.
  var rng = random.new(0)
  rng.shuffle(edit bounds)
  search(bounds, limit)
}

// Keeps a point that's outside `limit` and inside the planes so far. When the next plane cuts it
// off, any answer can be slid onto that plane, so the search goes on there, with one axis fewer.
fn search(planes: [Plane], limit: Plane) -> Vector? {
  claim if result is some(point) {
    is_inside(point.ideal(), planes) and limit.ideal().dot(point.ideal()) > 0
  }

  claim if result is none {
    every point: Ideal {
      if is_inside(point, planes) { limit.ideal().dot(point) <= 0 }
    }
  }

  var point = try outward_axis(limit)
  for at, wall in planes {
    invariant is_inside(point.ideal(), planes[..at]) and limit.ideal().dot(point.ideal()) > 0

    if wall.dot(point).sign() <= 0 { continue }
    axis = outward_axis(wall) else panic("a point is outside this plane, so it isn't all zeros")
    traces = planes[..at].map(plane => trace_on(wall, axis, plane))
    goal = trace_on(wall, axis, limit)
    found = search(traces, goal) else {
      prove every other: Ideal {
        if is_inside(other, planes) { limit.ideal().dot(other) <= 0 }
      } by {
        answer_slides_to_wall(planes[..at], traces, wall, axis, limit, point.ideal(), other)
      }

      return none
    }

    point = axis.blend(wall.dot(found).negated(), found, wall.dot(axis))
    proof answer_on_wall_lifts(planes[..at], traces, wall, axis, limit, found.ideal())
  }

  point
}

// Returns the first axis along which one can leave the plane, or none if the plane is all zeros.
fn outward_axis(plane: Plane) -> Vector? {
  claim if result is some(axis) { plane.ideal().dot(axis.ideal()) > 0 }
  claim if result is none {
    every point: Ideal { plane.ideal().dot(point) == 0 }
  }

  if plane.x.sign() != 0 { return Vector(plane.x.sign(), 0, 0, 0) }
  if plane.y.sign() != 0 { return Vector(0, plane.y.sign(), 0, 0) }
  if plane.z.sign() != 0 { return Vector(0, 0, plane.z.sign(), 0) }
  if plane.w.sign() != 0 { return Vector(0, 0, 0, plane.w.sign()) }
  none
}

// Returns a plane that cuts `wall` just as `plane` does, but is parallel to `axis`.
pub fn trace_on(wall: Plane, axis: Vector, plane: Plane) -> Plane {
  claim result.ideal() == ideal_trace(wall, axis, plane)

  wall.blend(plane.dot(axis).negated(), plane, wall.dot(axis))
}
