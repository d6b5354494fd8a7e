// Compares an off-grid corner with one other block, which it may just miss or barely rest on.
import random
import ./corner_facts { is_same_point }
import ./distance { Distance, Square, distance_within, is_distance }
import ./level { planes_of }
import ./search { is_inside }
import ./shape { Grid, Shape, grid_point_nearest, needed_planes_bound_it, snapped }
import ./solid
import ./space { Ideal, Plane, Point }

pub type Flaw = gap(Distance) | seam

pub spec fn is_strictly_inside(point: Ideal, block: Shape) -> Bool {
  every plane in planes_of(block.needed) { plane.ideal().dot(point) < 0 }
}

// True if the corner makes this flaw with the block, however wide it is.
pub spec fn makes_flaw(corner: Ideal, block: Shape, grid: Grid, flaw: Flaw) -> Bool {
  opaque

  planes = planes_of(block.needed)
  corner.w > 0 and match flaw {
    :gap(gap) => not is_inside(corner, planes) and is_distance(planes, corner, gap)
    :seam => is_inside(corner, planes)
      and not is_strictly_inside(corner, block)
      and not is_inside(grid_point_nearest(corner, grid), planes)
      and every own in block.outline.corners { not is_same_point(own.ideal(), corner) }
  }
}

pub spec fn Flaw.is_within(self, limit: Square) -> Bool {
  if self is :gap(gap) { not limit.is_below(gap.square()) }
}

// A corner's crack is its narrowest gap, or else a seam.
pub spec fn Flaw.outranks(self, other: Flaw) -> Bool {
  self is :gap(own) and if other is :gap(rival) { own.square().is_below(rival.square()) }
}

// A block, made ready to be compared with many corners. Its planes are in a random order.
pub type Neighbor { pub readonly shape: read Shape, planes: List<Plane> }
  claim is_permutation(@planes, planes_of(@shape.needed)) and solid.has_points(@planes)

pub fn Neighbor.new(shape: Shape) -> Neighbor {
  require shape.kind.has_volume()
  claim result.shape == shape

  proof needed_planes_bound_it(shape)
  prove solid.has_points(planes_of(shape.needed))
  var planes = planes_of(shape.needed), rng = random.new(0)
  rng.shuffle(edit planes)
  Neighbor { shape, planes }
}

pub fn Neighbor.surrounds(self, point: Point) -> Bool {
  claim result == is_strictly_inside(point.ideal(), @shape)

  @planes.all(plane => plane.dot(point).sign() < 0)
}

fn Neighbor.holds(self, point: Point) -> Bool {
  claim result == is_inside(point.ideal(), planes_of(@shape.needed))

  @planes.all(plane => plane.dot(point).sign() <= 0)
}

fn Neighbor.has_corner(self, point: Point) -> Bool {
  proved require point.w.value() > 0
  claim result == any own in @shape.outline.corners { is_same_point(own.ideal(), point.ideal()) }

  @shape.outline.corners.any(own => coincide(own, point))
}

fn coincide(a: Point, b: Point) -> Bool {
  claim if a.w.value() > 0 and b.w.value() > 0 { result == is_same_point(a.ideal(), b.ideal()) }

  a.blend(b.w, b, a.w.negated()).is_zero()
}

// `limit` is the widest gap that counts.
pub fn Neighbor.flaw_at(self, corner: Point, grid: Grid, limit: Distance) -> Flaw? {
  require corner.w.sign() > 0
  claim if result is some(flaw) {
    makes_flaw(corner.ideal(), @shape, grid, flaw) and flaw.is_within(limit.square())
  }

  claim every flaw: Flaw {
    if makes_flaw(corner.ideal(), @shape, grid, flaw) and flaw.is_within(limit.square()) {
      result is some(found) and not flaw.outranks(found)
    }
  }

  if @holds(corner) {
    is_sound = @surrounds(corner) or @holds(snapped(corner, grid)) or @has_corner(corner)
    return if is_sound { none } else { :seam }
  }

  found = distance_within(@planes, corner, limit)
  proof distance.order_changes_no_distance(@planes, planes_of(@shape.needed), corner.ideal())
  prove every gap: Distance {
    if is_distance(@planes, corner.ideal(), gap) and not limit.square().is_below(gap.square()) {
      found is some(own) and not gap.square().is_below(own.square())
    }
  } by {
    distance.limit_is_below_all(@planes, corner.ideal(), gap, limit)
  }

  :gap(try found)
}
