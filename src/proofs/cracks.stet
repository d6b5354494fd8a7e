// Why no crack is lost, either by the bounding boxes or by looking only for narrower gaps.
part of cracks

import ../box_tree { past }
import ../distance { Distance, Square, between, squares_are_ordered }
import ../fate
import ../level { planes_of }
import ../search { is_inside }

spec fn is_drawn_from(cracks: [Crack], by_block: [List<Crack>]) -> Bool {
  every crack in cracks {
    crack.block < by_block.size and by_block[crack.block].has(crack)
  }
}

spec fn stands_for(cracks: [Crack], found: [Crack]) -> Bool {
  every crack in found {
    any first in cracks { first.corner == crack.corner and first.block <= crack.block }
  }
}

spec fn stands_for_all(cracks: [Crack], by_block: [List<Crack>]) -> Bool {
  every found in by_block { stands_for(cracks, found) }
}

spec fn are_boxes_of(boxes: [Bounds?], entry: Entry) -> Bool {
  boxes.size == entry.shapes.size and every at, shape in entry.shapes {
    if is_in_play(entry, at) {
      boxes[at] is some(bounds) and bounds.fit(shape.outline.corners)
    }
  }
}

spec fn are_within(point: Ideal, near: Ideal, reach: Int) -> Bool {
  not Square { top: reach * reach, bottom: 1 }.is_below(between(point, near))
}

spec fn is_in_reach(block: Shape, point: Ideal, reach: Int) -> Bool {
  opaque

  any near: Ideal {
    near.w > 0 and is_inside(near, planes_of(block.needed)) and are_within(point, near, reach)
  }
}

proof fn flaw_is_in_reach(
  block: Shape,
  point: Ideal,
  grid: Grid,
  flaw: Flaw,
  width: Width,
  reach: Int,
) {
  require makes_flaw(point, block, grid, flaw), flaw.is_within(width.square())
  require width.thousandths <= 1000 * reach
  claim is_in_reach(block, point, reach)

  if flaw is :gap(gap) {
    far = Square { top: reach * reach, bottom: 1 }
    prove not far.is_below(width.square())
    squares_are_ordered(far, width.square(), gap.square())
    prove every near: Ideal {
      if near.w > 0 and not gap.square().is_below(between(point, near)) {
        are_within(point, near, reach)
      }
    } by {
      squares_are_ordered(far, gap.square(), between(point, near))
    }
  }
}

proof fn each_axis_is_within(point: Ideal, near: Ideal, reach: Int, axis: Int, mark: Int) {
  require point.w > 0, near.w > 0, reach >= 0, are_within(point, near, reach)
  claim if past(near, axis, mark) >= 0 {
    past(point, axis, mark - reach) >= 0
  } else {
    past(point, axis, mark + reach) < 0
  }

  step = past(near, axis, 0) * point.w - past(point, axis, 0) * near.w
  most = reach * point.w * near.w
  prove step * step <= between(point, near).top
  smaller_square_has_smaller_root(step, most)
  prove past(point, axis, mark - reach) * near.w == past(near, axis, mark) * point.w - step + most
}

proof fn smaller_square_has_smaller_root(root: Int, most: Int) {
  require most >= 0, root * root <= most * most
  claim -most <= root <= most
}

proof fn box_comes_near(block: Shape, bounds: Bounds, point: Ideal, reach: Int) {
  require block.kind is :closed, bounds.fit(block.outline.corners)
  require point.w > 0, reach >= 0, is_in_reach(block, point, reach)
  claim bounds.comes_near(point, reach)

  prove every near: Ideal {
    if near.w > 0 and is_inside(near, planes_of(block.needed)) and are_within(point, near, reach) {
      bounds.comes_near(point, reach)
    }
  } by {
    prove every axis in 0..3 {
      past(point, axis, bounds.low[axis].value() - reach) >= 0
        and past(point, axis, bounds.high[axis].value() + 1 + reach) < 0
    } by {
      (low, high) = (bounds.low[axis].value(), bounds.high[axis].value())
      fate.point_is_within_extremes(block, near, axis, low, high)
      each_axis_is_within(point, near, reach, axis, low)
      each_axis_is_within(point, near, reach, axis, high + 1)
    }
  }
}

proof fn narrower_limit_is_within(limit: Distance, width: Width) {
  require not width.square().is_below(limit.square())
  claim every flaw: Flaw {
    if flaw.is_within(limit.square()) { flaw.is_within(width.square()) }
  }
}

// What outranks the better of two cracks outranks the other too.
proof fn ranks_are_ordered(one: Crack, other: Crack) {
  claim every rival: Crack {
    if rival.outranks(if one.outranks(other) { one } else { other }) {
      rival.outranks(one) and rival.outranks(other)
    }
  }
}

proof fn best_gap_stays_best(entry: Entry, grid: Grid, narrow: Width, wide: Width, crack: Crack) {
  require narrow.thousandths <= wide.thousandths
  require crack.flaw is :gap(_), crack.is_best(entry, grid, narrow)
  claim crack.is_best(entry, grid, wide)

  if crack.flaw is :gap(own) {
    squares_are_ordered(wide.square(), narrow.square(), own.square())
    prove every rival: Crack {
      if rival.outranks(crack) { rival.flaw.is_within(narrow.square()) }
    }
  }
}
