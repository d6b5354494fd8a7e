// Compares an off-grid corner with one other block, which it may just miss or barely rest on.
import random
import ./distance { Distance }
import ./level
import ./shape { Grid, Shape, snapped }
import ./space { Plane, Point }

pub type Flaw = gap(Distance) | seam

// A block, made ready to be compared with many corners. Its planes are in a random order.
pub type Neighbor { planes: List<Plane>, corners: List<Point> }

pub fn Neighbor.new(shape: Shape) -> Neighbor {
  var planes = level.planes_of(shape.needed), rng = random.new(0)
  rng.shuffle(edit planes)
  Neighbor { planes, corners: shape.outline.corners }
}

// True if the point is inside the block, and not on its surface.
pub fn Neighbor.surrounds(self, point: Point) -> Bool {
  @planes.all(plane => plane.dot(point).sign() < 0)
}

fn Neighbor.holds(self, point: Point) -> Bool { @planes.all(plane => plane.dot(point).sign() <= 0) }

// `limit` is the widest gap that counts.
pub fn Neighbor.flaw_at(self, corner: Point, grid: Grid, limit: Distance) -> Flaw? {
  if not @holds(corner) {
    return :gap(try distance.distance_within(@planes, corner, limit))
  }

  if @surrounds(corner) { return none }
  if @holds(snapped(corner, grid)) or @corners.has(corner) { none } else { :seam }
}
