// How far a point is from a solid, exactly.
import ./nearest
import ./space { Plane, Point, Vector }
import ./whole { Whole }

// A distance is seldom a fraction, but its square always is. That square is `top / bottom`.
pub data Distance { top: Whole, bottom: Whole }

pub fn Distance.is_below(self, other: Distance) -> Bool {
  @top.times(other.bottom).is_below(other.top.times(@bottom))
}

// Returns the distance from a point to the solid's nearest point, unless it's more than `limit`.
pub fn distance_within(planes: [Plane], point: Point, limit: Distance) -> Distance? {
  step = nearest.nearest_point(planes.map(plane => seen_from(point, plane)))
  scale = step.w.times(point.w)
  distance = Distance { top: step.dot(step.direction()), bottom: scale.times(scale) }
  if limit.is_below(distance) { none } else { distance }
}

// Returns the plane in a space whose origin is the point, and that's `point.w` times as large.
fn seen_from(point: Point, plane: Plane) -> Plane { Vector { ..plane, w: plane.dot(point) } }
