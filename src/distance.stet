// How far a point is from a solid, exactly.
part proofs/distance

import ./nearest
import ./search { is_inside }
import ./solid { has_points }
import ./space { Ideal, Plane, Point, Vector }
import ./whole { Whole }

// A distance is seldom a fraction, but its square always is. That square is `top / bottom`.
pub data Distance { top: Whole, bottom: Whole } where bottom.sign() > 0

// A Distance for claims, whose numbers have no limit.
pub spec data Square { top: Int, bottom: Int }

pub spec fn Distance.square(self) -> Square {
  Square { top: @top.value(), bottom: @bottom.value() }
}

pub spec fn Square.is_below(self, other: Square) -> Bool {
  opaque

  @top * other.bottom < other.top * @bottom
}

// Pythagoras' theorem.
pub spec fn between(a: Ideal, b: Ideal) -> Square {
  opaque

  (x, y, z) = (b.x * a.w - a.x * b.w, b.y * a.w - a.y * b.w, b.z * a.w - a.z * b.w)
  Square { top: x * x + y * y + z * z, bottom: a.w * b.w * a.w * b.w }
}

// True if some point of the solid is that near to `point`, and none is nearer.
pub spec fn is_distance(planes: [Plane], point: Ideal, distance: Distance) -> Bool {
  opaque

  (any near: Ideal {
    near.w > 0 and is_inside(near, planes) and not distance.square().is_below(between(point, near))
  })
    and every other: Ideal {
      if other.w > 0 and is_inside(other, planes) {
        not between(point, other).is_below(distance.square())
      }
    }
}

pub fn Distance.is_below(self, other: Distance) -> Bool {
  claim result == @square().is_below(other.square())

  @top.times(other.bottom).is_below(other.top.times(@bottom))
}

// Returns the distance from a point to the solid's nearest point, unless it's more than `limit`.
pub fn distance_within(planes: [Plane], point: Point, limit: Distance) -> Distance? {
  proved require has_points(planes) and point.w.value() > 0
  claim if result is some(distance) {
    is_distance(planes, point.ideal(), distance) and not limit.square().is_below(distance.square())
  } else {
    every other: Ideal {
      if other.w > 0 and is_inside(other, planes) {
        limit.square().is_below(between(point.ideal(), other))
      }
    }
  }

  // Most solids are too far off, and one plane shows that much sooner than a search does.
  for plane in planes {
    if is_beyond(point, plane, limit) { return none }
  }

  moved = planes.map(plane => seen_from(point, plane))
  proof moved_solid_has_points(planes, moved, point.ideal())
  step = nearest.nearest_point(moved)
  scale = step.w.times(point.w)
  distance = Distance { top: step.dot(step.direction()), bottom: scale.times(scale) }
  proof nearest_gives_distance(planes, moved, point.ideal(), step.ideal(), distance)
  proof limit_is_below_all(planes, point.ideal(), distance, limit)
  if limit.is_below(distance) { none } else { distance }
}

// True if the point is outside the plane by more than `limit`.
fn is_beyond(point: Point, plane: Plane, limit: Distance) -> Bool {
  proved require point.w.value() > 0
  claim every other: Ideal {
    if result and other.w > 0 and plane.ideal().dot(other) <= 0 {
      limit.square().is_below(between(point.ideal(), other))
    }
  }

  height = plane.dot(point)
  if height.sign() <= 0 { return false }
  bottom = plane.dot(plane.direction()).times(point.w).times(point.w)
  distance = Distance { top: height.times(height), bottom }
  prove every other: Ideal {
    if limit.square().is_below(distance.square())
        and other.w > 0
        and plane.ideal().dot(other) <= 0 {
      limit.square().is_below(between(point.ideal(), other))
    }
  } by {
    plane_is_no_further(plane.ideal(), point.ideal(), other, distance.square())
  }

  limit.is_below(distance)
}

// Returns the plane in a space whose origin is the point, and that's `point.w` times as large.
fn seen_from(point: Point, plane: Plane) -> Plane {
  claim result.ideal() == moved_plane(point.ideal(), plane.ideal())

  Vector { ..plane, w: plane.dot(point) }
}
