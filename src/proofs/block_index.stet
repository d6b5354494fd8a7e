// Why a closed block's bounding box, which is made from its corners, holds all of it.
part of block_index

import ../box_tree { past }
import ../corner_facts
import ../solid
import ../trim { encloses }

// Some listed corner of a closed block is as far out as any given point of it.
proof fn listed_corner_reaches(block: Shape, limit: Ideal, point: Ideal) {
  require block.kind is :closed, point.w > 0, encloses(block.block.faces, point)
  claim any corner in block.outline.corners {
    corner_facts.reaches_as_far(limit, point, corner.ideal())
  }

  planes = level.planes_of(block.needed)
  corner_facts.corners_reach_furthest(planes, limit, point)
  prove every found: Ideal {
    every corner in block.outline.corners {
      if corner_facts.is_same_point(corner.ideal(), found) {
        space.same_sign(limit.dot(corner.ideal()), limit.dot(found))
      }
    }
  } by {
    corner_facts.same_point_has_same_sides(corner.ideal(), found, limit)
  }
}

proof fn closed_block_has_a_corner(block: Shape) {
  require block.kind is :closed
  claim block.outline.corners.size > 0

  prove every point: Ideal {
    if point.w > 0 and solid.is_clear_of(point, level.planes_of(block.block.faces)) {
      block.outline.corners.size > 0
    }
  } by {
    listed_corner_reaches(block, point, point)
  }
}

// The plane across an axis at `mark`, which faces forward or, if `sign` is -1, back.
spec fn wall_at(axis: Int, mark: Int, sign: Int) -> Ideal {
  Ideal {
    x: if axis == 0 { sign } else { 0 },
    y: if axis == 1 { sign } else { 0 },
    z: if axis == 0 or axis == 1 { 0 } else { sign },
    w: -sign * mark,
  }
}

proof fn point_is_within_extremes(block: Shape, point: Ideal, axis: Int, low: Int, high: Int) {
  require block.kind is :closed, point.w > 0, encloses(block.block.faces, point)
  require box_tree.are_extremes(block.outline.corners, axis, low, high)
  claim past(point, axis, low) >= 0 and past(point, axis, high + 1) < 0

  listed_corner_reaches(block, wall_at(axis, low, -1), point)
  listed_corner_reaches(block, wall_at(axis, high + 1, 1), point)
}

proof fn inner_block_has_smaller_bounds(inner: Shape, small: Bounds, outer: Shape, large: Bounds) {
  require inner.kind is :closed, outer.kind is :closed, inner.is_within(outer)
  require small.fit(inner.outline.corners), large.fit(outer.outline.corners)
  claim large.surrounds(small)

  prove every axis in 0..3 {
    large.low[axis].value() <= small.low[axis].value()
      and small.high[axis].value() <= large.high[axis].value()
  } by {
    (low, high) = (large.low[axis].value(), large.high[axis].value())
    prove every corner in inner.outline.corners {
      (past(corner.ideal(), axis, small.low[axis].value() + 1) >= 0
          or low <= small.low[axis].value())
        and (past(corner.ideal(), axis, small.high[axis].value()) < 0
          or small.high[axis].value() <= high)
    } by {
      point_is_within_extremes(outer, corner.ideal(), axis, low, high)
    }
  }
}

proof fn each_axis_is_within(point: Ideal, near: Ideal, reach: Int, axis: Int, mark: Int) {
  require point.w > 0, near.w > 0, reach >= 0, are_within(point, near, reach)
  claim if past(near, axis, mark) >= 0 {
    past(point, axis, mark - reach) >= 0
  } else {
    past(point, axis, mark + reach) < 0
  }

  step = past(near, axis, 0) * point.w - past(point, axis, 0) * near.w
  most = reach * point.w * near.w
  prove step * step <= between(point, near).top
  smaller_square_has_smaller_root(step, most)
  prove past(point, axis, mark - reach) * near.w == past(near, axis, mark) * point.w - step + most
}

proof fn smaller_square_has_smaller_root(root: Int, most: Int) {
  require most >= 0, root * root <= most * most
  claim -most <= root <= most
}

proof fn box_comes_near(block: Shape, bounds: Bounds, point: Ideal, reach: Int) {
  require block.kind is :closed, bounds.fit(block.outline.corners)
  require point.w > 0, reach >= 0, is_in_reach(block, point, reach)
  claim bounds.comes_near(point, reach)

  prove every near: Ideal {
    if near.w > 0 and is_inside(near, planes_of(block.needed)) and are_within(point, near, reach) {
      bounds.comes_near(point, reach)
    }
  } by {
    prove every axis in 0..3 {
      past(point, axis, bounds.low[axis].value() - reach) >= 0
        and past(point, axis, bounds.high[axis].value() + 1 + reach) < 0
    } by {
      (low, high) = (bounds.low[axis].value(), bounds.high[axis].value())
      point_is_within_extremes(block, near, axis, low, high)
      each_axis_is_within(point, near, reach, axis, low)
      each_axis_is_within(point, near, reach, axis, high + 1)
    }
  }
}
