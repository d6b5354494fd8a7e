// Why the nearest point is on a plane that cuts off the one before it.
part of nearest

import ../search { are_traces, lifted, slid }

pub proof fn height_over_tangent(point: Ideal, other: Ideal) {
  claim tangent_at(point).dot(other) == point.inner(point) * other.w - point.w * point.inner(other)
}

pub proof fn square_of_blend(a: Ideal, s: Int, b: Ideal, t: Int) {
  claim a.blend(s, b, t).inner(a.blend(s, b, t))
    == s * s * a.inner(a) + 2 * s * t * a.inner(b) + t * t * b.inner(b)
}

spec fn is_normal_of(wall: Plane, normal: Vector) -> Bool {
  normal.ideal() == Ideal { ..wall.ideal(), w: 0 }
}

proof fn point_slides_to_wall(
  planes: [Plane],
  traces: [Plane],
  wall: Plane,
  normal: Vector,
  outside: Ideal,
  inside: Ideal,
) {
  require are_traces(traces, planes, wall, normal), wall.ideal().dot(normal.ideal()) > 0
  require holds(planes, outside), wall.ideal().dot(outside) > 0
  require holds(planes, inside), wall.ideal().dot(inside) <= 0
  claim holds(traces, slid(wall, outside, inside))
  claim wall.ideal().dot(slid(wall, outside, inside)) == 0
  claim if inside.w > 0 { slid(wall, outside, inside).w > 0 }

  prove every i in 0..traces.size { traces[i].ideal().dot(slid(wall, outside, inside)) <= 0 } by {
    search.sliding_keeps_side(wall, normal, planes[i], outside, inside)
  }
}

proof fn solid_reaches_wall(
  planes: [Plane],
  traces: [Plane],
  wall: Plane,
  normal: Vector,
  outside: Ideal,
  inside: Ideal,
) {
  require are_traces(traces, planes, wall, normal), is_normal_of(wall, normal)
  require outside.w > 0, holds(planes, outside), wall.ideal().dot(outside) > 0
  require inside.w > 0, holds(planes, inside), wall.ideal().dot(inside) <= 0
  claim wall.ideal().dot(normal.ideal()) > 0 and has_points(traces)

  prove not normal.ideal().is_zero()

  point_slides_to_wall(planes, traces, wall, normal, outside, inside)
}

// Moving a point straight onto a wall doesn't change which of the wall's points are behind it.
proof fn lifting_keeps_behind(wall: Plane, normal: Vector, found: Ideal, other: Ideal) {
  require is_normal_of(wall, normal), found.inner(normal.ideal()) == 0
  require wall.ideal().dot(other) == 0, tangent_at(found).dot(other) <= 0
  claim tangent_at(lifted(wall, normal, found)).dot(other) <= 0

  (n, offset, point) = (normal.ideal(), wall.w.value(), lifted(wall, normal, found))
  size = wall.ideal().dot(n)
  prove wall.ideal().dot(found) == offset * found.w
  prove n.inner(n) == size and n.inner(found) == 0
  prove n.inner(other) == -offset * other.w
  square_of_blend(n, -wall.ideal().dot(found), found, size)
  prove point.inner(other) == size * found.inner(other) - wall.ideal().dot(found) * n.inner(other)
  height_over_tangent(point, other)
  prove tangent_at(point).dot(other) == size * size * tangent_at(found).dot(other)
}

proof fn only_one_is_behind(near: Ideal, far: Ideal) {
  require near.w > 0, far.w > 0, tangent_at(near).dot(far) <= 0
  claim tangent_at(far).dot(near) >= 0

  step = near.blend(far.w, far, -near.w)
  prove step.inner(step) == far.w * tangent_at(near).dot(far) + near.w * tangent_at(far).dot(near)
}

// The line from the old nearest point to any point that's left crosses the wall behind the new one.
// The old one isn't behind that, so the line's other end is.
proof fn nearest_is_on_wall(
  planes: [Plane],
  traces: [Plane],
  wall: Plane,
  normal: Vector,
  before: Ideal,
  found: Ideal,
) {
  require are_traces(traces, planes, wall, normal), is_normal_of(wall, normal)
  require wall.ideal().dot(normal.ideal()) > 0, wall.ideal().dot(before) > 0
  require is_nearest(planes, before), is_nearest(traces, found)
  claim is_nearest(planes + [wall], lifted(wall, normal, found))

  (n, point) = (normal.ideal(), lifted(wall, normal, found))
  search.answer_on_wall_lifts(planes, traces, wall, normal, wall, found)
  only_one_is_behind(before, point)

  // The traces' solid goes on forever both ways along the normal.
  prove every i in 0..traces.size {
    traces[i].ideal().dot(n) == 0 and traces[i].ideal().dot(n.scaled(-1)) == 0
  } by {
    space.dot_of_blend(
      wall.ideal(),
      -planes[i].ideal().dot(n),
      planes[i].ideal(),
      wall.ideal().dot(n),
      n,
    )
  }

  prove holds(traces, n) and holds(traces, n.scaled(-1))
  space.dot_of_scaled(n, -1, tangent_at(found))
  height_over_tangent(found, n)
  prove found.inner(n) == 0  // So its nearest point is square to the normal.
  prove every other: Ideal {
    if holds(planes, other) and wall.ideal().dot(other) <= 0 { tangent_at(point).dot(other) <= 0 }
  } by {
    point_slides_to_wall(planes, traces, wall, normal, before, other)
    lifting_keeps_behind(wall, normal, found, slid(wall, before, other))
    space.dot_of_blend(
      before,
      -wall.ideal().dot(other),
      other,
      wall.ideal().dot(before),
      tangent_at(point),
    )
  }
}
