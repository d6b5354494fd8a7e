// How far a point is from a solid, exactly.
import ./nearest
import ./space { Plane, Point, Vector }
import ./whole { Whole }

// A distance is seldom a fraction, but its square always is. That square is `top / bottom`.
pub data Distance { top: Whole, bottom: Whole }

pub fn Distance.is_below(self, other: Distance) -> Bool {
  @top.times(other.bottom).is_below(other.top.times(@bottom))
}

// Returns the distance from a point to the solid's nearest point, unless it's more than `limit`.
pub fn distance_within(planes: [Plane], point: Point, limit: Distance) -> Distance? {
  // Most solids are too far off, and one plane shows that much sooner than a search does.
  if planes.any(plane => is_beyond(point, plane, limit)) { return none }

  step = nearest.nearest_point(planes.map(plane => seen_from(point, plane)))
  scale = step.w.times(point.w)
  distance = Distance { top: step.dot(step.direction()), bottom: scale.times(scale) }
  if limit.is_below(distance) { none } else { distance }
}

// True if the point is outside the plane by more than `limit`.
fn is_beyond(point: Point, plane: Plane, limit: Distance) -> Bool {
  height = plane.dot(point)
  if height.sign() <= 0 { return false }
  bottom = plane.dot(plane.direction()).times(point.w).times(point.w)
  limit.is_below(Distance { top: height.times(height), bottom })
}

// Returns the plane in a space whose origin is the point, and that's `point.w` times as large.
fn seen_from(point: Point, plane: Plane) -> Plane { Vector { ..plane, w: plane.dot(point) } }
