// Finds the point of a solid that's nearest to the origin, be it on a face, an edge or a corner.
import ./search { trace_on }
import ./space { Plane, Point, Vector }

// Keeps the nearest point that's inside the planes so far. When the next plane cuts it off, the new
// one is on that plane, so the search goes on there, with one dimension fewer. The solid has to
// have a point, and its planes should be in a random order, for the same reason as in `search`.
pub fn nearest_point(planes: [Plane]) -> Point {
  var point = Vector(0, 0, 0, 1)
  for at, wall in planes {
    if wall.dot(point).sign() <= 0 { continue }
    normal = wall.direction()
    traces = planes[..at].map(plane => trace_on(wall, normal, plane))
    found = nearest_point(traces)
    point = normal.blend(wall.dot(found).negated(), found, wall.dot(normal))
  }

  point
}
