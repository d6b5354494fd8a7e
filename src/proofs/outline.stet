// Why cutting a line down plane by plane leaves just an edge, whose ends are corners.
part of outline

// An edge ends at a corner, or goes on forever.
spec fn is_end(planes: [Plane], end: Point) -> Bool {
  end.w.value() <= 0 or is_corner(planes, end.ideal())
}

spec fn has_ends_of(edges: [Edge], planes: [Plane], left: Plane, right: Plane) -> Bool {
  every corner: Ideal {
    if is_corner(planes, corner) and has_edge_at(planes, left, right, corner) {
      any edge in edges {
        is_same_point(edge.from.ideal(), corner) or is_same_point(edge.to.ideal(), corner)
      }
    }
  }
}

proof fn order_changes_no_edge(planes: [Plane], walls: [Plane]) {
  require is_permutation(walls, planes)
  claim every point: Ideal { is_corner(walls, point) == is_corner(planes, point) }
  claim every left in planes {
    every right in planes {
      every point: Ideal {
        has_edge_at(walls, left, right, point) == has_edge_at(planes, left, right, point)
      }
    }
  }

  prove every point: Ideal { is_inside(point, walls) == is_inside(point, planes) }
}

// A point is on a segment if no plane can cut it off and leave both ends.
spec fn is_between(from: Ideal, to: Ideal, point: Ideal) -> Bool {
  opaque

  every plane: Ideal {
    if plane.dot(from) <= 0 and plane.dot(to) <= 0 { plane.dot(point) <= 0 }
  }
}

spec fn forward_of(left: Plane, right: Plane) -> Ideal { left.ideal().cross(right.ideal()) }

// True if this is a direction of the line, or a point where one of the planes crosses it.
spec fn is_stop(planes: [Plane], left: Plane, right: Plane, end: Ideal) -> Bool {
  is_on_both(left, right, end)
    and end.w >= 0
    and if end.w > 0 {
      any plane in planes {
        plane.ideal().dot(end) == 0 and plane.ideal().dot(forward_of(left, right)) != 0
      }
    }
}

spec fn is_on_edge(planes: [Plane], left: Plane, right: Plane, point: Ideal) -> Bool {
  point.w > 0 and is_on_both(left, right, point) and is_inside(point, planes)
}

// True if the segment runs between two stops of the line, and has all that the solid has of it.
spec fn spans_edge(planes: [Plane], left: Plane, right: Plane, from: Ideal, to: Ideal) -> Bool {
  opaque

  not forward_of(left, right).is_zero()
    and is_stop(planes, left, right, from)
    and is_stop(planes, left, right, to)
    and every point: Ideal {
      if is_on_edge(planes, left, right, point) { is_between(from, to, point) }
    }
}

spec fn is_crossing(plane: Plane, inside: Ideal, outside: Ideal, point: Ideal) -> Bool {
  opaque

  (height, depth) = (plane.ideal().dot(outside), -plane.ideal().dot(inside))
  every other: Ideal {
    space.same_sign(other.dot(point), height * other.dot(inside) + depth * other.dot(outside))
  }
}

// The plane that measures a point's w.
spec fn w_axis() -> Ideal { Ideal { x: 0, y: 0, z: 0, w: 1 } }

proof fn cramers_rule(a: Ideal, b: Ideal, c: Ideal, point: Ideal) {
  require point == Ideal {
    ..b.cross(c).blend(a.w, c.cross(a), b.w).blend(1, a.cross(b), c.w),
    w: -c.dot(a.cross(b)),
  }

  claim a.dot(point) == 0 and b.dot(point) == 0 and c.dot(point) == 0
  claim a.dot(point.scaled(-1)) == 0
    and b.dot(point.scaled(-1)) == 0
    and c.dot(point.scaled(-1)) == 0
}

// A direction that lies in two planes is a multiple of their cross product.
proof fn line_has_one_direction(left: Ideal, right: Ideal, way: Ideal, a: Ideal, b: Ideal) {
  require way.w == 0, left.dot(way) == 0, right.dot(way) == 0
  claim a.dot(left.cross(right)) * b.dot(way) == a.dot(way) * b.dot(left.cross(right))

  prove a.dot(left.cross(right)) * b.dot(way) - a.dot(way) * b.dot(left.cross(right))
    == left.dot(way) * b.dot(right.cross(a)) + right.dot(way) * b.dot(a.cross(left))
}

// The direction from one point to another.
spec fn way_to(to: Ideal, from: Ideal) -> Ideal { to.blend(from.w, from, -to.w) }

proof fn way_to_is_a_direction(to: Ideal, from: Ideal) {
  claim way_to(to, from).w == 0
  claim every plane: Ideal {
    plane.dot(way_to(to, from)) == from.w * plane.dot(to) - to.w * plane.dot(from)
  }
}

proof fn ray_spans_edge(
  planes: [Plane],
  left: Plane,
  right: Plane,
  across: Plane,
  start: Ideal,
  way: Ideal,
  sign: Int,
) {
  require planes.has(across), start.w > 0, is_on_both(left, right, start)
  require across.ideal().dot(start) == 0
  require sign == 1 or sign == -1, way == forward_of(left, right).scaled(sign)
  require sign * across.ideal().dot(forward_of(left, right)) < 0
  claim spans_edge(planes, left, right, start, way) and spans_edge(planes, left, right, way, start)

  prove way.w == 0 and is_on_both(left, right, way)
  prove every point: Ideal {
    if is_on_edge(planes, left, right, point) {
      is_between(start, way, point) and is_between(way, start, point)
    }
  } by {
    way_to_is_a_direction(point, start)
    prove every plane: Ideal {
      if plane.dot(start) <= 0 and plane.dot(way) <= 0 { plane.dot(point) <= 0 }
    } by {
      line_has_one_direction(
        left.ideal(),
        right.ideal(),
        way_to(point, start),
        across.ideal(),
        plane,
      )
      space.dot_of_scaled(forward_of(left, right), sign, plane)
      prove across.ideal().dot(way_to(point, start)) <= 0
    }
  }
}

proof fn cut_keeps_the_rest(plane: Plane, inside: Ideal, outside: Ideal, cut: Ideal, point: Ideal) {
  require plane.ideal().dot(inside) < 0 < plane.ideal().dot(outside)
  require is_crossing(plane, inside, outside, cut)
  require is_between(inside, outside, point), plane.ideal().dot(point) <= 0
  claim is_between(inside, cut, point) and is_between(cut, inside, point)

  (wall, depth) = (plane.ideal(), -plane.ideal().dot(inside))
  prove every other: Ideal {
    if other.dot(inside) <= 0 and other.dot(cut) <= 0 { other.dot(point) <= 0 }
  } by {
    tilted = other.blend(depth, wall, other.dot(inside))
    space.dot_of_blend(other, depth, wall, other.dot(inside), inside)
    space.dot_of_blend(other, depth, wall, other.dot(inside), outside)
    space.dot_of_blend(other, depth, wall, other.dot(inside), point)
    prove tilted.dot(inside) == 0 and tilted.dot(outside) <= 0
    prove tilted.dot(point) <= 0
  }
}

proof fn cut_is_a_stop(
  planes: [Plane],
  left: Plane,
  right: Plane,
  plane: Plane,
  inside: Ideal,
  outside: Ideal,
  cut: Ideal,
) {
  require planes.has(plane), plane.ideal().dot(inside) < 0 < plane.ideal().dot(outside)
  require is_crossing(plane, inside, outside, cut), not forward_of(left, right).is_zero()
  require is_stop(planes, left, right, inside), is_stop(planes, left, right, outside)
  claim is_stop(planes, left, right, cut)

  forward = forward_of(left, right)
  prove is_on_both(left, right, cut) and plane.ideal().dot(cut) == 0
  prove w_axis().dot(cut) == cut.w
    and w_axis().dot(inside) == inside.w
    and w_axis().dot(outside) == outside.w
  prove cut.w >= 0
  if cut.w > 0 {
    prove inside.w > 0 or outside.w > 0
    way_to_is_a_direction(outside, inside)
    corner_facts.direction_has_length(forward)
    line_has_one_direction(
      left.ideal(),
      right.ideal(),
      way_to(outside, inside),
      forward,
      plane.ideal(),
    )
    prove plane.ideal().dot(forward) != 0
  }
}

proof fn cut_spans_edge(
  planes: [Plane],
  left: Plane,
  right: Plane,
  plane: Plane,
  inside: Ideal,
  outside: Ideal,
  cut: Ideal,
) {
  require planes.has(plane), plane.ideal().dot(inside) < 0 < plane.ideal().dot(outside)
  require is_crossing(plane, inside, outside, cut)
  require spans_edge(planes, left, right, inside, outside)
    or spans_edge(planes, left, right, outside, inside)
  claim spans_edge(planes, left, right, inside, cut)
    and spans_edge(planes, left, right, cut, inside)

  cut_is_a_stop(planes, left, right, plane, inside, outside, cut)
  prove every point: Ideal {
    if is_on_edge(planes, left, right, point) {
      is_between(inside, cut, point) and is_between(cut, inside, point)
    }
  } by {
    prove is_between(inside, outside, point) or is_between(outside, inside, point)
    cut_keeps_the_rest(plane, inside, outside, cut, point)
  }
}

// If a wall cuts one end off a segment and at most touches the other, only that end can be left.
proof fn only_the_end_is_left(wall: Ideal, lost: Ideal, end: Ideal, point: Ideal) {
  require wall.dot(lost) > 0, wall.dot(end) >= 0, wall.dot(point) <= 0, point.w > 0
  require is_between(lost, end, point) or is_between(end, lost, point)
  claim is_same_point(end, point)

  prove every other: Ideal {
    if other.dot(end) <= 0 { other.dot(point) <= 0 }
  } by {
    tilt = -max(other.dot(lost), 0)
    tilted = other.blend(wall.dot(lost), wall, tilt)
    space.dot_of_blend(other, wall.dot(lost), wall, tilt, lost)
    space.dot_of_blend(other, wall.dot(lost), wall, tilt, end)
    space.dot_of_blend(other, wall.dot(lost), wall, tilt, point)
    prove tilted.dot(lost) <= 0 and tilted.dot(end) <= 0
    prove tilted.dot(point) <= 0
  }

  planes_tell_points_apart(end, point)
}

proof fn planes_tell_points_apart(a: Ideal, b: Ideal) {
  require b.w > 0,
    every plane: Ideal {
      if plane.dot(a) <= 0 { plane.dot(b) <= 0 }
    }

  claim is_same_point(a, b)

  prove w_axis().dot(a) == a.w and w_axis().dot(b) == b.w

  convex.heights_are_proportional(a, b, w_axis(), Ideal { x: 1, y: 0, z: 0, w: 0 })
  convex.heights_are_proportional(a, b, w_axis(), Ideal { x: 0, y: 1, z: 0, w: 0 })
  convex.heights_are_proportional(a, b, w_axis(), Ideal { x: 0, y: 0, z: 1, w: 0 })
}

proof fn cut_leaves_no_edge(
  planes: [Plane],
  left: Plane,
  right: Plane,
  plane: Plane,
  from: Ideal,
  to: Ideal,
) {
  require planes.has(plane), spans_edge(planes, left, right, from, to)
  require plane.ideal().dot(from) >= 0, plane.ideal().dot(to) >= 0
  require plane.ideal().dot(from) > 0 or plane.ideal().dot(to) > 0
  claim every corner: Ideal {
    not (is_corner(planes, corner) and has_edge_at(planes, left, right, corner))
  }

  (lost, end) = if plane.ideal().dot(from) > 0 { (from, to) } else { (to, from) }
  prove every point: Ideal {
    if is_on_edge(planes, left, right, point) { is_same_point(end, point) }
  } by {
    only_the_end_is_left(plane.ideal(), lost, end, point)
  }

  prove every a: Ideal {
    every b: Ideal {
      if is_on_edge(planes, left, right, a) and is_on_edge(planes, left, right, b) {
        is_same_point(a, b)
      }
    }
  } by {
    corner_facts.same_point_carries_over(end, a, b)
  }
}

proof fn stop_is_a_corner(planes: [Plane], left: Plane, right: Plane, end: Ideal) {
  require planes.has(left), planes.has(right), is_stop(planes, left, right, end)
  require end.w > 0, is_inside(end, planes)
  claim is_corner(planes, end)

  prove every plane in planes {
    every way: Ideal {
      if plane.ideal().dot(end) == 0
          and plane.ideal().dot(forward_of(left, right)) != 0
          and way.w == 0
          and corner_facts.runs_along(planes, end, way) {
        way.is_zero()
      }
    }
  } by {
    line_has_one_direction(left.ideal(), right.ideal(), way, plane.ideal(), way)
    if not way.is_zero() { corner_facts.direction_has_length(way) }
  }
}

// Either a plane through the corner misses one end, or both ends are on all of those planes.
proof fn corner_is_an_end(planes: [Plane], from: Ideal, to: Ideal, corner: Ideal) {
  require is_corner(planes, corner), is_between(from, to, corner)
  require is_inside(from, planes), is_inside(to, planes)
  claim is_same_point(from, corner) or is_same_point(to, corner)

  prove w_axis().dot(from) == from.w
    and w_axis().dot(to) == to.w
    and w_axis().dot(corner) == corner.w

  (end, other) = if from.w > 0 { (from, to) } else { (to, from) }
  prove every plane in planes {
    if plane.ideal().dot(corner) == 0 and plane.ideal().dot(end) != 0 {
      is_same_point(other, corner)
    }
  } by {
    only_the_end_is_left(plane.ideal().scaled(-1), end, other, corner)
  }

  if not is_same_point(other, corner) {
    way_to_is_a_direction(end, corner)
    prove is_same_point(end, corner)
  }
}

proof fn ends_are_corners(
  planes: [Plane],
  left: Plane,
  right: Plane,
  start: Ideal,
  end: Ideal,
  from: Point,
  to: Point,
) {
  require planes.has(left), planes.has(right), spans_edge(planes, left, right, start, end)
  require is_inside(start, planes), is_inside(end, planes)
  require space.is_multiple(from.ideal(), start), space.is_multiple(to.ideal(), end)
  claim is_end(planes, from) and is_end(planes, to)
  claim every corner: Ideal {
    if is_corner(planes, corner) and has_edge_at(planes, left, right, corner) {
      is_same_point(from.ideal(), corner) or is_same_point(to.ideal(), corner)
    }
  } by {
    prove is_between(start, end, corner)
    corner_is_an_end(planes, from.ideal(), to.ideal(), corner)
  }

  // Three planes that share no line meet at each end that isn't a direction.
  if start.w > 0 { stop_is_a_corner(planes, left, right, from.ideal()) }
  if end.w > 0 { stop_is_a_corner(planes, left, right, to.ideal()) }
}
