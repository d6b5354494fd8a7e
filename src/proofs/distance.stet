// Why the nearest point gives the distance, and why one plane can show that a solid is too far off.
part of distance

import ../nearest { tangent_at }

pub proof fn squares_are_ordered(low: Square, middle: Square, high: Square) {
  require low.bottom > 0, middle.bottom > 0, high.bottom > 0
  claim if low.is_below(high) {
    not high.is_below(low) and (low.is_below(middle) or middle.is_below(high))
  }
}

// A plane and a point as they're seen from `origin`.
spec fn moved_plane(origin: Ideal, plane: Ideal) -> Ideal {
  Ideal { ..plane, w: plane.dot(origin) }
}

spec fn moved_point(origin: Ideal, point: Ideal) -> Ideal {
  opaque

  Ideal { ..point.blend(origin.w, origin, -point.w), w: point.w }
}

spec fn are_moved(moved: [Plane], planes: [Plane], origin: Ideal) -> Bool {
  moved.size == planes.size
    and every i in 0..planes.size { moved[i].ideal() == moved_plane(origin, planes[i].ideal()) }
}

proof fn moving_keeps_sides(origin: Ideal, plane: Ideal, point: Ideal) {
  claim moved_plane(origin, plane).dot(moved_point(origin, point)) == origin.w * plane.dot(point)
}

proof fn moving_keeps_distance(origin: Ideal, point: Ideal) {
  require origin.w > 0, point.w > 0
  claim between(origin, point).top == moved_point(origin, point).inner(moved_point(origin, point))
  claim between(origin, point).bottom == origin.w * origin.w * point.w * point.w
  claim between(origin, point).bottom > 0 and moved_point(origin, point).w == point.w
}

proof fn moved_point_is_inside(planes: [Plane], moved: [Plane], origin: Ideal, point: Ideal) {
  require are_moved(moved, planes, origin), origin.w > 0, point.w > 0, is_inside(point, planes)
  claim moved_point(origin, point).w > 0 and search.holds(moved, moved_point(origin, point))

  prove every i in 0..moved.size { moved[i].ideal().dot(moved_point(origin, point)) <= 0 } by {
    moving_keeps_sides(origin, planes[i].ideal(), point)
  }
}

proof fn moved_solid_has_points(planes: [Plane], moved: [Plane], origin: Ideal) {
  require are_moved(moved, planes, origin), origin.w > 0, has_points(planes)
  claim has_points(moved)

  prove every point: Ideal {
    if point.w > 0 and search.holds(planes, point) { has_points(moved) }
  } by {
    moved_point_is_inside(planes, moved, origin, point)
  }
}

proof fn point_behind_is_no_nearer(near: Ideal, far: Ideal) {
  require near.w > 0, far.w > 0, tangent_at(near).dot(far) <= 0
  claim near.inner(near) * far.w * far.w <= far.inner(far) * near.w * near.w

  step = near.blend(far.w, far, -near.w)
  prove far.inner(far) * near.w * near.w - near.inner(near) * far.w * far.w
    == step.inner(step) - 2 * far.w * tangent_at(near).dot(far)
}

proof fn nearest_gives_distance(
  planes: [Plane],
  moved: [Plane],
  point: Ideal,
  step: Ideal,
  distance: Distance,
) {
  require are_moved(moved, planes, point), point.w > 0, nearest.is_nearest(moved, step)
  require distance.top.value() == step.inner(step)
  require distance.bottom.value() == step.w * point.w * step.w * point.w
  claim is_distance(planes, point, distance)

  near = point.blend(step.w, Ideal { ..step, w: 0 }, 1)
  prove every plane: Ideal { plane.dot(near) == moved_plane(point, plane).dot(step) }
  prove near.w > 0 and is_inside(near, planes)
  prove between(point, near).top == point.w * point.w * distance.top.value()
  prove every other: Ideal {
    if other.w > 0 and is_inside(other, planes) {
      not between(point, other).is_below(distance.square())
    }
  } by {
    far = moved_point(point, other)
    moved_point_is_inside(planes, moved, point, other)
    point_behind_is_no_nearer(step, far)
    moving_keeps_distance(point, other)
    prove point.w * point.w * (far.inner(far) * step.w * step.w - step.inner(step) * far.w * far.w)
      >= 0
  }
}

pub proof fn limit_is_below_all(
  planes: [Plane],
  point: Ideal,
  distance: Distance,
  limit: Distance,
) {
  require point.w > 0, is_distance(planes, point, distance)
  claim limit.square().is_below(distance.square()) == every other: Ideal {
    if other.w > 0 and is_inside(other, planes) { limit.square().is_below(between(point, other)) }
  }

  prove every other: Ideal {
    if other.w > 0 and is_inside(other, planes) {
      if limit.square().is_below(distance.square()) {
        limit.square().is_below(between(point, other))
      } else if limit.square().is_below(between(point, other)) {
        distance.square().is_below(between(point, other))
      }
    }
  } by {
    moving_keeps_distance(point, other)
  }
}

// This is the Cauchy-Schwarz inequality.
proof fn plane_is_no_further(plane: Ideal, point: Ideal, inside: Ideal, to_plane: Square) {
  require point.w > 0, plane.dot(point) > 0, inside.w > 0, plane.dot(inside) <= 0
  require to_plane.top == plane.dot(point) * plane.dot(point)
  require to_plane.bottom == plane.inner(plane) * point.w * point.w
  claim between(point, inside).bottom > 0 and not between(point, inside).is_below(to_plane)

  (step, drop) = (moved_point(point, inside), plane.dot(point) * inside.w)
  moving_keeps_sides(point, plane, inside)
  moving_keeps_distance(point, inside)
  prove moved_plane(point, plane).dot(step) == plane.inner(step) + drop
  prove drop * drop <= plane.inner(step) * plane.inner(step)
  prove plane.cross(step).inner(plane.cross(step))
    == plane.inner(plane) * step.inner(step) - plane.inner(step) * plane.inner(step)
}

pub proof fn order_changes_no_distance(planes: [Plane], others: [Plane], point: Ideal) {
  require is_permutation(planes, others)
  claim every distance: Distance {
    is_distance(planes, point, distance) == is_distance(others, point, distance)
  }

  prove every other: Ideal { is_inside(other, planes) == is_inside(other, others) }
}
