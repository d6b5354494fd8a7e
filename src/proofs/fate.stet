// Why the search by bounding boxes misses no buried block.
part of fate

import ../corners
import ../solid

proof fn deserved_fate_opens_no_hole(shapes: [Shape], fates: [Fate], at: Int) {
  require 0 <= at < shapes.size, fates.size == shapes.size, is_deserved(shapes, fates, at)
  claim if shapes[at].kind.has_volume() { is_still_filled(shapes, fates, shapes[at]) }

  prove shapes[at].is_within(shapes[at])
}

// Some listed corner of a closed block is as far out as any given point of it.
proof fn listed_corner_reaches(block: Shape, limit: Ideal, point: Ideal) {
  require block.kind is :closed, point.w > 0, encloses(block.block.faces, point)
  claim any corner in block.outline.corners { corners.reaches_as_far(limit, point, corner.ideal()) }

  planes = level.planes_of(block.needed)
  shape.needed_planes_bound_it(block)
  prove not solid.has_open_end(planes)
  corners.corners_reach_furthest(planes, limit, point)
  prove every found: Ideal {
    every corner in block.outline.corners {
      if corners.is_same_point(corner.ideal(), found) {
        space.same_sign(limit.dot(corner.ideal()), limit.dot(found))
      }
    }
  } by {
    corners.same_point_has_same_sides(corner.ideal(), found, limit)
  }
}

proof fn closed_block_has_a_corner(block: Shape) {
  require block.kind is :closed
  claim block.outline.corners.size > 0

  prove every point: Ideal {
    if point.w > 0 and solid.is_clear_of(point, level.planes_of(block.block.faces)) {
      block.outline.corners.size > 0
    }
  } by {
    listed_corner_reaches(block, point, point)
  }
}

// The plane across an axis at `mark`, which faces forward or, if `sign` is -1, back.
spec fn wall_at(axis: Int, mark: Int, sign: Int) -> Ideal {
  Ideal {
    x: if axis == 0 { sign } else { 0 },
    y: if axis == 1 { sign } else { 0 },
    z: if axis == 0 or axis == 1 { 0 } else { sign },
    w: -sign * mark,
  }
}

proof fn point_is_within_extremes(block: Shape, point: Ideal, axis: Int, low: Int, high: Int) {
  require block.kind is :closed, point.w > 0, encloses(block.block.faces, point)
  require box_tree.are_extremes(block.outline.corners, axis, low, high)
  claim box_tree.past(point, axis, low) >= 0 and box_tree.past(point, axis, high + 1) < 0

  prove every other: Ideal {
    wall_at(axis, low, -1).dot(other) == -box_tree.past(other, axis, low)
  }

  prove every other: Ideal {
    wall_at(axis, high + 1, 1).dot(other) == box_tree.past(other, axis, high + 1)
  }

  listed_corner_reaches(block, wall_at(axis, low, -1), point)
  listed_corner_reaches(block, wall_at(axis, high + 1, 1), point)
}

proof fn buried_block_has_smaller_bounds(inner: Shape, small: Bounds, outer: Shape, large: Bounds) {
  require is_buried_in(inner, outer)
  require small.fit(inner.outline.corners), large.fit(outer.outline.corners)
  claim large.surrounds(small)

  prove every axis in 0..3 {
    large.low[axis].value() <= small.low[axis].value()
      and small.high[axis].value() <= large.high[axis].value()
  } by {
    (low, high) = (large.low[axis].value(), large.high[axis].value())
    prove every corner in inner.outline.corners {
      (box_tree.past(corner.ideal(), axis, small.low[axis].value() + 1) >= 0
          or low <= small.low[axis].value())
        and (box_tree.past(corner.ideal(), axis, small.high[axis].value()) < 0
          or small.high[axis].value() <= high)
    } by {
      point_is_within_extremes(outer, corner.ideal(), axis, low, high)
      box_tree.later_mark_is_less_passed(corner.ideal(), axis, small.low[axis].value() + 1, low)
      box_tree.later_mark_is_less_passed(corner.ideal(), axis, high + 1, small.high[axis].value())
    }
  }
}
