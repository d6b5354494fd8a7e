// What a corner is, and that an edge leaves each one. This is for proofs, and nothing here runs.
import ./convex { shortness }
import ./search { is_inside }
import ./solid { is_clear_of }
import ./space { Ideal, Plane, dot_of_blend }

// A corner is a point of the solid that its planes pin down: no line through it lies in all of the
// planes that it's on.
pub spec fn is_corner(planes: [Plane], point: Ideal) -> Bool {
  opaque

  point.w > 0 and is_inside(point, planes) and every way: Ideal {
    if way.w == 0 and runs_along(planes, point, way) { way.is_zero() }
  }
}

pub spec fn runs_along(planes: [Plane], point: Ideal, way: Ideal) -> Bool {
  every plane in planes {
    if plane.ideal().dot(point) == 0 { plane.ideal().dot(way) == 0 }
  }
}

pub spec fn is_same_point(a: Ideal, b: Ideal) -> Bool {
  opaque

  a.w > 0 and b.w > 0 and a.scaled(b.w) == b.scaled(a.w)
}

pub proof fn same_point_carries_over(point: Ideal, a: Ideal, b: Ideal) {
  require is_same_point(point, a), is_same_point(point, b)
  claim is_same_point(a, b)

  prove point.w * (a.x * b.w - b.x * a.w) == 0
  prove point.w * (a.y * b.w - b.y * a.w) == 0
  prove point.w * (a.z * b.w - b.z * a.w) == 0
}

pub spec fn is_on_both(left: Plane, right: Plane, point: Ideal) -> Bool {
  left.ideal().dot(point) == 0 and right.ideal().dot(point) == 0
}

// True if two planes meet in a line, and the solid has both this point of it and another.
pub spec fn has_edge_at(planes: [Plane], left: Plane, right: Plane, point: Ideal) -> Bool {
  opaque

  not left.ideal().cross(right.ideal()).is_zero()
    and is_on_both(left, right, point)
    and any other: Ideal {
      other.w > 0
        and is_inside(other, planes)
        and is_on_both(left, right, other)
        and not is_same_point(other, point)
    }
}

// Where the line from a point along `way` meets a wall.
spec fn walked(point: Ideal, way: Ideal, wall: Plane) -> Ideal {
  point.blend(wall.ideal().dot(way), way, -wall.ideal().dot(point))
}

spec fn is_first_wall(planes: [Plane], point: Ideal, way: Ideal, wall: Plane) -> Bool {
  wall.ideal().dot(way) > 0 and is_inside(walked(point, way, wall), planes)
}

proof fn walk_meets_a_wall(planes: [Plane], point: Ideal, way: Ideal) {
  require is_inside(point, planes), not is_inside(way, planes)
  decreases planes.size
  claim any wall in planes { is_first_wall(planes, point, way, wall) }

  (rest, last) = (planes[..planes.size - 1], planes[planes.size - 1])
  if is_inside(way, rest) {
    prove every plane in planes { plane.ideal().dot(walked(point, way, last)) <= 0 } by {
      dot_of_blend(point, last.ideal().dot(way), way, -last.ideal().dot(point), plane.ideal())
    }
  } else {
    walk_meets_a_wall(rest, point, way)
    prove every wall in rest {
      if is_first_wall(rest, point, way, wall) and not is_first_wall(planes, point, way, wall) {
        is_first_wall(planes, point, way, last)
      }
    } by {
      nearer_wall(point, way, wall, last, last)
      prove every plane in planes { plane.ideal().dot(walked(point, way, last)) <= 0 } by {
        nearer_wall(point, way, wall, last, plane)
      }
    }
  }
}

proof fn nearer_wall(point: Ideal, way: Ideal, far: Plane, near: Plane, plane: Plane) {
  require far.ideal().dot(point) <= 0, near.ideal().dot(point) <= 0, plane.ideal().dot(point) <= 0
  require far.ideal().dot(way) > 0, near.ideal().dot(walked(point, way, far)) > 0
  claim near.ideal().dot(way) > 0 and near.ideal().dot(walked(point, way, near)) == 0
  claim if plane.ideal().dot(walked(point, way, far)) <= 0 {
    plane.ideal().dot(walked(point, way, near)) <= 0
  }

  (f, n, p) = (far.ideal(), near.ideal(), plane.ideal())
  dot_of_blend(point, f.dot(way), way, -f.dot(point), n)
  dot_of_blend(point, f.dot(way), way, -f.dot(point), p)
  dot_of_blend(point, n.dot(way), way, -n.dot(point), n)
  prove f.dot(way) * p.dot(walked(point, way, near))
    == n.dot(way) * p.dot(walked(point, way, far)) - p.dot(way) * n.dot(walked(point, way, far))
}

proof fn cross_of_crosses(a: Ideal, b: Ideal, u: Ideal, v: Ideal) {
  require u.w == 0, v.w == 0
  claim a.cross(b).dot(u.cross(v)) == a.dot(u) * b.dot(v) - a.dot(v) * b.dot(u)
}

pub spec fn is_direction(way: Ideal) -> Bool { way.w == 0 and not way.is_zero() }

pub proof fn direction_has_length(way: Ideal) {
  require is_direction(way)
  claim way.dot(way) > 0
}

// True if the walls, which all pass through one point, leave no line through it inside them.
spec fn is_pointed(walls: [Plane]) -> Bool {
  every way: Ideal {
    if is_direction(way) {
      any wall in walls { wall.ideal().dot(way) != 0 }
    }
  }
}

spec fn is_turn(walls: [Plane], way: Ideal, side: Ideal, wall: Plane, turned: Ideal) -> Bool {
  is_direction(turned)
    and is_inside(turned, walls)
    and wall.ideal().dot(turned) == 0
    and wall.ideal().dot(side) != 0
    and every plane in walls {
      if plane.ideal().dot(way) == 0 and plane.ideal().dot(side) == 0 {
        plane.ideal().dot(turned) == 0
      }
    }
}

// A way out of a corner can be turned to one side or the other until it runs along a wall.
proof fn way_turns_to_a_wall(walls: [Plane], way: Ideal, side: Ideal) {
  require is_pointed(walls), is_direction(way), is_inside(way, walls)
  require is_direction(side), way.dot(side) == 0
  claim any wall in walls {
    any turned: Ideal { is_turn(walls, way, side, wall, turned) }
  }

  toward = if is_inside(side, walls) { side.scaled(-1) } else { side }
  prove every wall in walls { wall.ideal().dot(side.scaled(-1)) == -wall.ideal().dot(side) }
  prove toward.w == 0 and way.dot(toward) == 0
  walk_meets_a_wall(walls, way, toward)
  prove every wall in walls {
    if is_first_wall(walls, way, toward, wall) {
      is_turn(walls, way, side, wall, walked(way, toward, wall))
    }
  } by {
    direction_has_length(way)
    dot_of_blend(way, wall.ideal().dot(toward), toward, -wall.ideal().dot(way), way)
    prove way.dot(walked(way, toward, wall)) > 0
    prove is_direction(walked(way, toward, wall))
    prove every plane in walls {
      plane.ideal().dot(walked(way, toward, wall))
        == wall.ideal().dot(toward) * plane.ideal().dot(way)
          - wall.ideal().dot(way) * plane.ideal().dot(toward)
    }
  }
}

spec fn walls_at(planes: [Plane], point: Ideal) -> [Plane] {
  planes.filter(plane => plane.ideal().dot(point) == 0)
}

proof fn step_moves_the_point(point: Ideal, times: Int, way: Ideal) {
  require is_direction(way)
  claim not is_same_point(point.blend(times, way, 1), point)

  prove if point.w > 0 {
    way.x * point.w != 0 or way.y * point.w != 0 or way.z * point.w != 0
  }
}

proof fn way_along_two_walls_is_an_edge(
  planes: [Plane],
  corner: Ideal,
  left: Plane,
  right: Plane,
  way: Ideal,
) {
  require is_corner(planes, corner), is_on_both(left, right, corner), is_on_both(left, right, way)
  require is_direction(way), is_inside(way, walls_at(planes, corner))
  require not left.ideal().cross(right.ideal()).is_zero()
  claim has_edge_at(planes, left, right, corner) and has_edge_at(planes, right, left, corner)
  claim left != right

  convex.nudge_stays_inside(planes, corner, way)
  dot_of_blend(corner, shortness(planes, way), way, 1, left.ideal())
  dot_of_blend(corner, shortness(planes, way), way, 1, right.ideal())
  step_moves_the_point(corner, shortness(planes, way), way)
}

pub spec fn has_an_edge(planes: [Plane], corner: Ideal) -> Bool {
  any left in 0..planes.size {
    any right in 0..left { has_edge_at(planes, planes[left], planes[right], corner) }
  }
}

pub proof fn solid_has_edges(planes: [Plane], corner: Ideal) {
  require solid.has_volume(planes), is_corner(planes, corner)
  claim has_an_edge(planes, corner)

  prove every inside: Ideal {
    if inside.w > 0 and is_clear_of(inside, planes) { has_an_edge(planes, corner) }
  } by {
    corner_has_an_edge(planes, corner, inside)
  }
}

// The way from a corner to a point well inside turns to one wall, and then along that to a second.
proof fn corner_has_an_edge(planes: [Plane], corner: Ideal, inside: Ideal) {
  require is_corner(planes, corner), inside.w > 0, is_clear_of(inside, planes)
  claim has_an_edge(planes, corner)

  walls = walls_at(planes, corner)
  prove is_pointed(walls)
  way = inside.blend(corner.w, corner, -inside.w)
  prove every wall in walls { wall.ideal().dot(way) == corner.w * wall.ideal().dot(inside) } by {
    dot_of_blend(inside, corner.w, corner, -inside.w, wall.ideal())
  }

  prove any wall in walls { wall.ideal().dot(Ideal { x: 1, y: 0, z: 0, w: 0 }) != 0 }
  prove any wall in walls { wall.ideal().dot(way) < 0 }
  prove is_direction(way) and is_inside(way, walls)
  side = if way.x == 0 {
    Ideal { x: 1, y: 0, z: 0, w: 0 }
  } else {
    Ideal { x: -way.y, y: way.x, z: 0, w: 0 }
  }

  way_turns_to_a_wall(walls, way, side)
  prove every left in walls {
    every turned: Ideal {
      if is_turn(walls, way, side, left, turned) { has_an_edge(planes, corner) }
    }
  } by {
    second_turn_finds_an_edge(planes, corner, left, turned, side)
  }
}

proof fn second_turn_finds_an_edge(
  planes: [Plane],
  corner: Ideal,
  left: Plane,
  way: Ideal,
  off: Ideal,
) {
  require is_corner(planes, corner), is_pointed(walls_at(planes, corner))
  require walls_at(planes, corner).has(left), off.w == 0, left.ideal().dot(off) != 0
  require is_direction(way), is_inside(way, walls_at(planes, corner)), left.ideal().dot(way) == 0
  claim has_an_edge(planes, corner)

  (walls, side) = (walls_at(planes, corner), left.ideal().cross(way))
  direction_has_length(way)
  cross_of_crosses(left.ideal(), way, off, way)
  prove side.dot(off.cross(way)) != 0
  prove is_direction(side) and way.dot(side) == 0 and left.ideal().dot(side) == 0
  way_turns_to_a_wall(walls, way, side)
  prove every right in walls {
    every turned: Ideal {
      if is_turn(walls, way, side, right, turned) { has_an_edge(planes, corner) }
    }
  } by {
    cross_of_crosses(left.ideal(), right.ideal(), off, side)
    prove left.ideal().cross(right.ideal()).dot(off.cross(side)) != 0
    way_along_two_walls_is_an_edge(planes, corner, left, right, turned)
    prove planes.has(left) and planes.has(right)
  }
}

// True if the second point is on or outside `limit` whenever the first is, and likewise outside it.
pub spec fn reaches_as_far(limit: Ideal, point: Ideal, other: Ideal) -> Bool {
  (limit.dot(point) < 0 or limit.dot(other) >= 0)
    and (limit.dot(point) <= 0 or limit.dot(other) > 0)
}

pub spec fn has_corner_as_far(planes: [Plane], limit: Ideal, point: Ideal) -> Bool {
  any corner: Ideal {
    is_corner(planes, corner) and reaches_as_far(limit, point, corner)
  }
}

spec fn planes_missed(planes: [Plane], point: Ideal) -> Int {
  planes.count(plane => plane.ideal().dot(point) != 0)
}

proof fn fewer_planes_are_missed(planes: [Plane], point: Ideal, next: Ideal) {
  require runs_along(planes, point, next)
  decreases planes.size
  claim planes_missed(planes, next) <= planes_missed(planes, point)
  claim if not runs_along(planes, next, point) {
    planes_missed(planes, next) < planes_missed(planes, point)
  }

  if planes.size > 0 {
    fewer_planes_are_missed(planes[..planes.size - 1], point, next)
  }
}

// No point of a closed solid is further out than all of its corners. A point that isn't a corner
// can move along the planes that it's on, without going back, until it's on one more.
pub proof fn corners_reach_furthest(planes: [Plane], limit: Ideal, point: Ideal) {
  require not solid.has_open_end(planes), point.w > 0, is_inside(point, planes)
  decreases planes_missed(planes, point)
  claim has_corner_as_far(planes, limit, point)

  prove every way: Ideal {
    if is_direction(way) and runs_along(planes, point, way) {
      has_corner_as_far(planes, limit, point)
    }
  } by {
    outward = if limit.dot(way) >= 0 { way } else { way.scaled(-1) }
    prove every plane: Ideal { plane.dot(way.scaled(-1)) == -plane.dot(way) }

    // The solid is closed, so some plane is in the way.
    prove not search.holds(planes, outward)
    walk_meets_a_wall(planes, point, outward)
    prove every wall in planes {
      if is_first_wall(planes, point, outward, wall) { has_corner_as_far(planes, limit, point) }
    } by {
      next = walked(point, outward, wall)
      prove every plane: Ideal {
        plane.dot(next)
          == wall.ideal().dot(outward) * plane.dot(point)
            - wall.ideal().dot(point) * plane.dot(outward)
      } by {
        dot_of_blend(point, wall.ideal().dot(outward), outward, -wall.ideal().dot(point), plane)
      }

      fewer_planes_are_missed(planes, point, next)
      corners_reach_furthest(planes, limit, next)
    }
  }
}

pub proof fn same_point_has_same_sides(a: Ideal, b: Ideal, plane: Ideal) {
  require is_same_point(a, b)
  claim space.same_sign(plane.dot(a), plane.dot(b))

  space.dot_of_scaled(a, b.w, plane)
  space.dot_of_scaled(b, a.w, plane)
}
