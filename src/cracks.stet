// Finds the off-grid corners that make cracks, and puts the worst first.
part proofs/cracks

import parallel
import ./block_index { BlockIndex, is_in_reach }
import ./entry { Entry }
import ./flaw { Flaw, Neighbor, is_strictly_inside, makes_flaw }
import ./outline
import ./shape { Grid, Shape, is_grid_point }
import ./space { Ideal, Point }
import ./twins { have_one_owner }
import ./width { Width }

// `block` has the corner, which misses or rests on `other`. Both are positions in the whole level.
pub data Crack { corner: Point, block: Size, other: Size, flaw: Flaw }

spec fn is_in_play(entry: Entry, at: Int) -> Bool {
  0 <= at < entry.shapes.size
    and entry.fates[at].stays()
    and entry.shapes[at].kind is :closed
    and any face in entry.shapes[at].needed { not is_see_through(face.material.name) }
}

spec fn is_hidden_by(entry: Entry, other: Int, block: Int, corner: Point) -> Bool {
  require 0 <= block < entry.shapes.size

  is_in_play(entry, other)
    and have_one_owner(entry.shapes[block].block, entry.shapes[other].block)
    and is_strictly_inside(corner.ideal(), entry.shapes[other])
}

// True if the block takes part, and this is an off-grid corner of it that isn't hidden.
spec fn is_exposed(entry: Entry, grid: Grid, block: Int, corner: Point) -> Bool {
  opaque

  is_in_play(entry, block)
    and entry.shapes[block].outline.corners.has(corner)
    and not is_grid_point(corner, grid)
    and every other in 0..entry.shapes.size { not is_hidden_by(entry, other, block, corner) }
}

// True if the corner does make that flaw with the other block. It makes none with its own.
spec fn Crack.is_real(self, entry: Entry, grid: Grid, width: Width) -> Bool {
  is_in_play(entry, @other)
    and makes_flaw(@corner.ideal(), entry.shapes[@other], grid, @flaw)
    and @flaw.is_within(width.square())
}

spec fn Crack.outranks(self, rival: Crack) -> Bool {
  @flaw.outranks(rival.flaw) or (not rival.flaw.outranks(@flaw) and @other < rival.other)
}

// True if it's the corner's narrowest gap, or else a seam, with the first block that gives that.
spec fn Crack.is_best(self, entry: Entry, grid: Grid, width: Width) -> Bool {
  opaque

  @is_real(entry, grid, width) and every rival: Crack {
    if rival.corner == @corner and rival.is_real(entry, grid, width) { not rival.outranks(self) }
  }
}

spec fn makes_crack(entry: Entry, grid: Grid, width: Width, corner: Point) -> Bool {
  opaque

  any crack: Crack { crack.corner == corner and crack.is_real(entry, grid, width) }
}

pub fn cracks_in(entry: Entry, grid: Grid, width: Width) -> List<Crack> {
  // Every listed crack is real.
  claim every crack in result {
    is_exposed(entry, grid, crack.block, crack.corner) and crack.is_best(entry, grid, width)
  }

  // No corner that makes one is left out, though an earlier block's may stand for it.
  claim every block in 0..entry.shapes.size {
    every corner: Point {
      if is_exposed(entry, grid, block, corner) and makes_crack(entry, grid, width, corner) {
        any crack in result { crack.corner == corner and crack.block <= block }
      }
    }
  }

  scene = Scene(entry)
  by_block = parallel.filled_by(entry.shapes.size, block => scene.cracks_of(block, grid, width))
  var cracks = first_at_each_point(by_block)
  cracks.sort_with(is_listed_before)
  cracks
}

// Corners at one point make the same crack, unless they're hidden.
fn first_at_each_point(by_block: [List<Crack>]) -> List<Crack> {
  proved require every block, found in by_block {
    every crack in found { crack.block == block }
  }

  claim is_drawn_from(result, by_block) and stands_for_all(result, by_block)

  var cracks = List<Crack>(), seen = Set<Point>()
  for block, found in by_block {
    invariant every corner in seen {
      any crack in cracks { crack.corner == corner }
    }

    for crack in found {
      invariant is_drawn_from(cracks, by_block[..block + 1])

      if seen.has(crack.corner) { continue }
      seen.add(crack.corner)
      cracks.push(crack)
    }
  }

  cracks
}

// The report's order, which puts the widest gap first, since that's the worst. Choosing one
// corner's crack goes the other way, as `is_chosen_over` does.
fn is_listed_before(crack: Crack, later: Crack) -> Bool {
  match (crack.flaw, later.flaw) {
    (:gap(_), :seam) => true
    (:seam, :gap(_)) => false
    (:gap(own), :gap(other)) if other.is_below(own) => true
    (:gap(own), :gap(other)) if own.is_below(other) => false
    else => outline.comes_before(crack.corner, later.corner)
  }
}

fn takes_part(entry: Entry, at: Size) -> Bool {
  require at < entry.shapes.size
  claim result == is_in_play(entry, at)

  entry.fates[at].stays()
    and entry.shapes[at].kind is :closed
    and not entry.shapes[at].needed.all(face => is_see_through(face.material.name))
}

// The reader has already put the name in lower case.
fn is_see_through(texture: [u8]) -> Bool {
  name = texture.cut_last('/').1 else texture
  name.first() is some('*' | '{') or name is "clip" | "trigger" | "hint" | "skip"
}

// A block that takes no part is none among the neighbors.
type Scene { entry: read Entry, neighbors: List<Neighbor?>, index: BlockIndex }
  claim @neighbors.size == @entry.shapes.size and every at, found in @neighbors {
    (found is not none) == is_in_play(@entry, at)
      and if found is some(neighbor) { neighbor.shape == @entry.shapes[at] }
  }
  claim @index.shapes == @entry.shapes
  claim every at in 0..@entry.shapes.size { @index.has(at) == is_in_play(@entry, at) }

fn Scene.new(entry: Entry) -> Scene {
  claim identical(result.entry, entry)

  shapes = entry.shapes[..]
  neighbors: List<Neighbor?> = List.filled_by(shapes.size, at => {
    if takes_part(entry, at) { Neighbor(shapes[at]) } else { none }
  })

  Scene { entry, index: BlockIndex(shapes, neighbors.map(found => found is not none)), neighbors }
}

fn Scene.cracks_of(self, block: Size, grid: Grid, width: Width) -> List<Crack> {
  require block < @entry.shapes.size
  claim every crack in result {
    crack.block == block
      and is_exposed(@entry, grid, block, crack.corner)
      and crack.is_best(@entry, grid, width)
  }

  claim every corner: Point {
    if is_exposed(@entry, grid, block, corner) and makes_crack(@entry, grid, width, corner) {
      any crack in result { crack.corner == corner }
    }
  }

  if @neighbors[block] is none { return [] }
  exposed =
    @entry.shapes[block].off_grid_corners(grid).filter(corner => not @is_hidden(block, corner))
  prove every corner: Point {
    exposed.has(corner) == is_exposed(@entry, grid, block, corner)
  }

  exposed.filter_map(corner => @crack_at(block, corner, grid, width))
}

fn Scene.is_hidden(self, block: Size, corner: Point) -> Bool {
  require block < @entry.shapes.size, corner.w.sign() > 0
  claim result == any other in 0..@entry.shapes.size { is_hidden_by(@entry, other, block, corner) }

  prove every shape in @entry.shapes {
    if is_strictly_inside(corner.ideal(), shape) { is_in_reach(shape, corner.ideal(), 0) }
  }

  @index.near(corner, 0).any(other => @hides(other, block, corner))
}

fn Scene.hides(self, other: Size, block: Size, corner: Point) -> Bool {
  require block < @entry.shapes.size
  claim result == is_hidden_by(@entry, other, block, corner)

  @entry.shapes[other].block.owner() == @entry.shapes[block].block.owner()
    and @neighbors[other] is some(neighbor)
    and neighbor.surrounds(corner)
}

// Up to this many thousandths, a width isn't halved for a first try. Boxes and reaches are in whole
// units, so a narrower search would meet nearly the same blocks, and one that finds no gap is
// wasted. This only affects the speed, which test/rocks.py times.
const widest_single_search = 2000

fn Scene.crack_at(self, block: Size, corner: Point, grid: Grid, width: Width) -> Crack? {
  require corner.w.sign() > 0
  claim if result is some(crack) {
    crack.corner == corner and crack.block == block and crack.is_best(@entry, grid, width)
  } else {
    not makes_crack(@entry, grid, width, corner)
  }

  // A large width can take in a hundred small rocks, but a gap that's close by rules them all out.
  if width.thousandths > widest_single_search {
    half = Width { thousandths: width.thousandths / 2 }
    close_by = @crack_at(block, corner, grid, half)
    if close_by is some(crack) and crack.flaw is :gap(_) {
      proof best_gap_stays_best(@entry, grid, half, width, crack)
      return close_by
    }
  }

  reach = width.thousandths.ceil_div(1000)
  prove every crack: Crack {
    if crack.corner == corner and crack.is_real(@entry, grid, width) {
      is_in_reach(@entry.shapes[crack.other], corner.ideal(), reach)
    }
  } by {
    flaw_is_in_reach(@entry.shapes[crack.other], corner.ideal(), grid, crack.flaw, width, reach)
  }

  @best_among(@index.near(corner, reach), block, corner, grid, width)
}

fn Scene.best_among(
  self,
  others: [Size],
  block: Size,
  corner: Point,
  grid: Grid,
  width: Width,
) -> Crack? {
  require corner.w.sign() > 0
  claim if result is some(crack) {
    crack.corner == corner and crack.block == block and crack.is_real(@entry, grid, width)
  }

  claim every rival: Crack {
    if rival.corner == corner and others.has(rival.other) and rival.is_real(@entry, grid, width) {
      result is some(crack) and not rival.outranks(crack)
    }
  }

  var best: Crack? = none
  for at, other in others {
    invariant if best is some(crack) {
      crack.corner == corner and crack.block == block and crack.is_real(@entry, grid, width)
    }

    invariant every rival: Crack {
      if rival.corner == corner
          and others[..at].has(rival.other)
          and rival.is_real(@entry, grid, width) {
        best is some(crack) and not rival.outranks(crack)
      }
    }

    neighbor = @neighbors[other] else continue

    // No gap that's wider than the best so far needs to be measured.
    limit = if best is some(rival) and rival.flaw is :gap(gap) { gap } else { width.distance() }
    proof narrower_limit_is_within(limit, width)
    flaw = neighbor.flaw_at(corner, grid, limit) else continue
    crack = Crack { corner: copy corner, block, other, flaw }
    if best is some(rival) {
      proof ranks_are_ordered(crack, rival)
      if not crack.is_chosen_over(rival) { continue }
    }

    best = crack
  }

  best
}

// A corner's crack is its narrowest gap, which is to the nearest block that it misses, or else a
// seam. A tie goes to the first other block.
fn Crack.is_chosen_over(self, rival: Crack) -> Bool {
  claim result == @outranks(rival)

  match (@flaw, rival.flaw) {
    (:gap(_), :seam) => true
    (:seam, :gap(_)) => false
    (:gap(own), :gap(other)) if own.is_below(other) => true
    (:gap(own), :gap(other)) if other.is_below(own) => false
    else => @other < rival.other
  }
}
