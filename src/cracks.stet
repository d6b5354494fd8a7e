// Finds the off-grid corners that make cracks, and puts the worst first.
import parallel
import ./box_tree { BoxTree }
import ./entry { Entry }
import ./fate { Fate }
import ./flaw { Flaw, Neighbor }
import ./outline
import ./shape { Grid, Shape }
import ./space { Point }
import ./width { Width }

// `block` has the corner, which misses or rests on `other`. Both are positions in the whole level.
pub data Crack { corner: Point, block: Size, other: Size, flaw: Flaw }

pub fn cracks_in(entry: Entry, grid: Grid, width: Width) -> List<Crack> {
  scene = Scene(entry)
  by_block = parallel.filled_by(entry.shapes.size, block => scene.cracks_of(block, grid, width))

  // Corners at one point make the same crack, unless they're hidden. The first block's is listed.
  var cracks = List<Crack>(), seen = Set<Point>()
  for found in take by_block {
    for crack in take found {
      if seen.has(crack.corner) { continue }
      seen.add(crack.corner)
      cracks.push(crack)
    }
  }

  cracks.sort_with(is_listed_before)
  cracks
}

fn is_listed_before(crack: Crack, later: Crack) -> Bool {
  match (crack.flaw, later.flaw) {
    (:gap(_), :seam) => true
    (:seam, :gap(_)) => false
    (:gap(own), :gap(other)) if other.is_below(own) => true
    (:gap(own), :gap(other)) if own.is_below(other) => false
    else => outline.comes_before(crack.corner, later.corner)
  }
}

fn takes_part(shape: Shape, fate: Fate) -> Bool {
  fate.stays()
    and shape.kind is :closed
    and not shape.needed.all(face => is_see_through(face.material.name))
}

// The reader has already put the name in lower case.
fn is_see_through(texture: [u8]) -> Bool {
  name = texture.cut_last('/').1 else texture
  name.first() is some('*' | '{') or name is "clip" | "trigger" | "hint" | "skip"
}

// A block that takes no part is none among the neighbors.
type Scene { shapes: [Shape], neighbors: List<Neighbor?>, tree: BoxTree }

fn Scene.new(entry: Entry) -> Scene {
  shapes = entry.shapes[..]
  neighbors: List<Neighbor?> = List.filled_by(shapes.size, at => {
    if takes_part(shapes[at], entry.fates[at]) { Neighbor(shapes[at]) } else { none }
  })

  boxes = List.filled_by(shapes.size, at => {
    if neighbors[at] is none { none } else { box_tree.bounds_of(shapes[at].outline.corners) }
  })

  Scene { shapes, neighbors, tree: BoxTree(boxes) }
}

fn Scene.cracks_of(self, block: Size, grid: Grid, width: Width) -> List<Crack> {
  if @neighbors[block] is none { return [] }
  @shapes[block].off_grid_corners(grid).filter_map(corner => @crack_at(block, corner, grid, width))
}

fn Scene.crack_at(self, block: Size, corner: Point, grid: Grid, width: Width) -> Crack? {
  if @tree.near(corner, 0).any(other => @hides(other, block, corner)) { return none }
  @chosen_crack(block, corner, grid, width)
}

fn Scene.chosen_crack(self, block: Size, corner: Point, grid: Grid, width: Width) -> Crack? {
  // A large width can take in a hundred small rocks, but a gap that's close by rules them all out.
  if width.thousandths > 2000 {
    close_by = @chosen_crack(block, corner, grid, Width { thousandths: width.thousandths / 2 })
    if close_by is some(crack) and crack.flaw is :gap(_) { return close_by }
  }

  var best: Crack? = none, limit = width.distance()
  for other in @tree.near(corner, width.thousandths.ceil_div(1000)) {
    if other == block { continue }
    neighbor = @neighbors[other] else continue
    flaw = neighbor.flaw_at(corner, grid, limit) else continue
    crack = Crack { corner: copy corner, block, other, flaw }
    if best is some(rival) and not crack.is_chosen_over(rival) { continue }
    if flaw is :gap(gap) { limit = gap }  // No wider gap needs to be measured.
    best = crack
  }

  best
}

fn Scene.hides(self, other: Size, block: Size, corner: Point) -> Bool {
  @shapes[other].block.owner() == @shapes[block].block.owner()
    and @neighbors[other] is some(neighbor)
    and neighbor.surrounds(corner)
}

// A corner's crack is its narrowest gap, or else a seam. A tie goes to the first other block.
fn Crack.is_chosen_over(self, rival: Crack) -> Bool {
  match (@flaw, rival.flaw) {
    (:gap(_), :seam) => true
    (:seam, :gap(_)) => false
    (:gap(own), :gap(other)) if own.is_below(other) => true
    (:gap(own), :gap(other)) if other.is_below(own) => false
    else => @other < rival.other
  }
}
