// Finds the point of a solid that's nearest to the origin, be it on a face, an edge or a corner.
part proofs/nearest

import ./search { holds, trace_on }
import ./solid { has_points }
import ./space { Ideal, Plane, Point, Vector }

// The plane through a point that squarely faces the origin.
pub spec fn tangent_at(point: Ideal) -> Ideal {
  opaque

  Ideal { ..point.scaled(-point.w), w: point.inner(point) }
}

// A solid's nearest point is the one that has all of the solid behind it.
pub spec fn is_nearest(planes: [Plane], point: Ideal) -> Bool {
  point.w > 0 and holds(planes, point) and every other: Ideal {
    if holds(planes, other) { tangent_at(point).dot(other) <= 0 }
  }
}

// Keeps the nearest point that's inside the planes so far. When the next plane cuts it off, the new
// one is on that plane, so the search goes on there, with one dimension fewer. The planes should be
// in a random order, for the same reason as in `search`.
pub fn nearest_point(planes: [Plane]) -> Point {
  proved require has_points(planes)
  claim is_nearest(planes, result.ideal())

  var point = Vector(0, 0, 0, 1)
  for at, wall in planes {
    invariant is_nearest(planes[..at], point.ideal())

    if wall.dot(point).sign() <= 0 { continue }
    normal = wall.direction()
    traces = planes[..at].map(plane => trace_on(wall, normal, plane))
    prove every inside: Ideal {
      if inside.w > 0 and holds(planes, inside) {
        wall.ideal().dot(normal.ideal()) > 0 and has_points(traces)
      }
    } by {
      solid_reaches_wall(planes[..at], traces, wall, normal, point.ideal(), inside)
    }

    found = nearest_point(traces)
    proof nearest_is_on_wall(planes[..at], traces, wall, normal, point.ideal(), found.ideal())
    point = normal.blend(wall.dot(found).negated(), found, wall.dot(normal))
  }

  point
}
