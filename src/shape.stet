// All that can be learned from one block alone.
import ./level { Block, Face }
import ./outline { Outline }
import ./search
import ./solid { Kind }
import ./space { Ideal, Point }
import ./trim { encloses }
import ./whole { Whole }

// A block that has no volume has no corners, and its faces are neither needed nor useless.
pub type Shape {
  pub readonly block: Block,
  pub readonly kind: Kind,
  pub readonly needed: List<Face> = [],
  pub readonly useless: List<Face> = [],
  pub readonly outline: Outline = Outline { corners: [], faces: [] },  // Of the needed faces.
}
  // Each corner is on or inside all of the block's planes, including the useless ones.
  claim every corner in @outline.corners {
    corner.w.value() > 0 and encloses(@block.faces, corner.ideal())
  }
  // No corner of the cleaned block is missed, and none is invented.
  claim if @kind.has_volume() {
    outline.are_corners_of(@outline.corners, level.planes_of(@needed))
  }
  claim @kind.has_volume() == solid.has_volume(level.planes_of(@block.faces))
  // The solid is the same without the useless faces.
  claim if @kind.has_volume() {
    is_permutation(@needed + @useless, @block.faces)
      and every point: Ideal { encloses(@needed, point) == encloses(@block.faces, point) }
  }
  claim every at in 0..@needed.size { trim.is_needed(@needed, at) }
  claim if @kind.has_volume() {
    (@kind is :open_ended) == solid.has_open_end(level.planes_of(@block.faces))
  }

pub fn Shape.new(block: Block) -> Shape {
  claim result.block == block

  kind = solid.kind_of(level.planes_of(block.faces))
  if not kind.has_volume() { return Shape { block, kind } }
  trim.Trimmed { needed, useless } = trim.trim(block.faces)
  Shape { block, kind, outline: outline.outline_of(level.planes_of(needed)), needed, useless }
}

pub proof fn needed_planes_bound_it(shape: Shape) {
  require shape.kind.has_volume()
  claim solid.has_volume(level.planes_of(shape.needed))
  claim every point: Ideal {
    search.holds(level.planes_of(shape.needed), point) == encloses(shape.block.faces, point)
  }
}

// True if every point of this block is one of the other's too.
pub spec fn Shape.is_within(self, outer: Shape) -> Bool {
  opaque

  every point: Ideal {
    if encloses(@block.faces, point) { encloses(outer.block.faces, point) }
  }
}

pub fn Shape.fills(self, inner: Shape) -> Bool {
  require @kind.has_volume(), inner.kind.has_volume()
  claim result == inner.is_within(self)

  // Nearly every answer is no, and a corner shows that much sooner than a search does.
  for corner in inner.outline.corners {
    if @needed.any(face => face.plane.dot(corner).sign() > 0) { return false }
  }

  planes = level.planes_of(inner.needed)
  prove every point: Ideal { search.holds(planes, point) == encloses(inner.needed, point) }
  @needed.all(face => search.point_outside(planes, face.plane) is none)
}

// The distance between grid points.
pub type Grid = Int where it >= 1, "has to be 1 or more"

pub fn Shape.off_grid_corners(self, grid: Grid) -> List<Point> {
  claim every corner in result {
    @outline.corners.has(corner) and not is_grid_point(corner, grid)
  }

  claim every corner in @outline.corners { is_grid_point(corner, grid) or result.has(corner) }

  @outline.corners.filter(corner => not is_on_grid(corner, grid))
}

pub spec fn is_grid_point(point: Point, grid: Grid) -> Bool {
  step = point.w.value() * grid
  step > 0
    and point.x.value() % step == 0
    and point.y.value() % step == 0
    and point.z.value() % step == 0
}

fn is_on_grid(point: Point, grid: Grid) -> Bool {
  require point.w.sign() > 0
  claim result == is_grid_point(point, grid)

  step = point.w.times(Whole(grid))
  point.x.is_multiple_of(step) and point.y.is_multiple_of(step) and point.z.is_multiple_of(step)
}

// The whole number that's nearest to a fraction. A tie goes to the greater.
spec fn rounded(top: Int, bottom: Int) -> Int {
  require bottom > 0
  claim -bottom < 2 * (result * bottom - top) <= bottom

  (2 * top + bottom).floor_div(2 * bottom)
}

pub spec fn grid_point_nearest(point: Ideal, grid: Grid) -> Ideal {
  opaque

  require point.w > 0

  step = point.w * grid
  Ideal {
    x: rounded(point.x, step) * grid,
    y: rounded(point.y, step) * grid,
    z: rounded(point.z, step) * grid,
    w: 1,
  }
}

// Takes each coordinate to the nearest multiple of the grid. A tie goes to the greater.
pub fn snapped(point: Point, grid: Grid) -> Point {
  require point.w.sign() > 0
  claim result.ideal() == grid_point_nearest(point.ideal(), grid)

  Point {
    x: nearest_multiple(point.x, point.w, grid),
    y: nearest_multiple(point.y, point.w, grid),
    z: nearest_multiple(point.z, point.w, grid),
    w: Whole(1),
  }
}

fn nearest_multiple(top: Whole, bottom: Whole, grid: Grid) -> Whole {
  require bottom.sign() > 0
  claim result.value() == rounded(top.value(), bottom.value() * grid) * grid

  step = bottom.times(Whole(grid))
  top.plus(top).plus(step).floor_div(step.plus(step)).times(Whole(grid))
}
