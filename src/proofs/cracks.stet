// Why no crack is lost by looking only at the blocks in reach, or only for narrower gaps.
part of cracks

import ../block_index { are_within }
import ../distance { Distance, Square, between, squares_are_ordered }

spec fn is_drawn_from(cracks: [Crack], by_block: [List<Crack>]) -> Bool {
  every crack in cracks {
    crack.block < by_block.size and by_block[crack.block].has(crack)
  }
}

spec fn stands_for(cracks: [Crack], found: [Crack]) -> Bool {
  every crack in found {
    any first in cracks { first.corner == crack.corner and first.block <= crack.block }
  }
}

spec fn stands_for_all(cracks: [Crack], by_block: [List<Crack>]) -> Bool {
  every found in by_block { stands_for(cracks, found) }
}

proof fn flaw_is_in_reach(
  block: Shape,
  point: Ideal,
  grid: Grid,
  flaw: Flaw,
  width: Width,
  reach: Int,
) {
  require makes_flaw(point, block, grid, flaw), flaw.is_within(width.square())
  require width.thousandths <= 1000 * reach
  claim is_in_reach(block, point, reach)

  if flaw is :gap(gap) {
    far = Square { top: reach * reach, bottom: 1 }
    squares_are_ordered(far, width.square(), gap.square())
    prove every near: Ideal {
      if near.w > 0 and not gap.square().is_below(between(point, near)) {
        are_within(point, near, reach)
      }
    }
  }
}

proof fn narrower_limit_is_within(limit: Distance, width: Width) {
  require not width.square().is_below(limit.square())
  claim every flaw: Flaw {
    if flaw.is_within(limit.square()) { flaw.is_within(width.square()) }
  }
}

// What outranks the better of two cracks outranks the other too.
proof fn ranks_are_ordered(one: Crack, other: Crack) {
  claim every rival: Crack {
    if rival.outranks(if one.outranks(other) { one } else { other }) {
      rival.outranks(one) and rival.outranks(other)
    }
  }
}

proof fn best_gap_stays_best(entry: Entry, grid: Grid, narrow: Width, wide: Width, crack: Crack) {
  require narrow.thousandths <= wide.thousandths
  require crack.flaw is :gap(_), crack.is_best(entry, grid, narrow)
  claim crack.is_best(entry, grid, wide)

  if crack.flaw is :gap(own) {
    prove every rival: Crack {
      if rival.outranks(crack) { rival.flaw.is_within(narrow.square()) }
    }
  }
}
