// Why no buried block is missed, either by the bounding boxes or by looking only at anchors.
part of fate

import ../corners
import ../solid

proof fn deserved_fate_opens_no_hole(shapes: [Shape], fates: [Fate], at: Int) {
  require 0 <= at < shapes.size, fates.size == shapes.size, is_deserved(shapes, fates, at)
  claim if shapes[at].kind.has_volume() { is_still_filled(shapes, fates, shapes[at]) }
}

// Some listed corner of a closed block is as far out as any given point of it.
proof fn listed_corner_reaches(block: Shape, limit: Ideal, point: Ideal) {
  require block.kind is :closed, point.w > 0, encloses(block.block.faces, point)
  claim any corner in block.outline.corners { corners.reaches_as_far(limit, point, corner.ideal()) }

  planes = level.planes_of(block.needed)
  corners.corners_reach_furthest(planes, limit, point)
  prove every found: Ideal {
    every corner in block.outline.corners {
      if corners.is_same_point(corner.ideal(), found) {
        space.same_sign(limit.dot(corner.ideal()), limit.dot(found))
      }
    }
  } by {
    corners.same_point_has_same_sides(corner.ideal(), found, limit)
  }
}

pub proof fn closed_block_has_a_corner(block: Shape) {
  require block.kind is :closed
  claim block.outline.corners.size > 0

  prove every point: Ideal {
    if point.w > 0 and solid.is_clear_of(point, level.planes_of(block.block.faces)) {
      block.outline.corners.size > 0
    }
  } by {
    listed_corner_reaches(block, point, point)
  }
}

// The plane across an axis at `mark`, which faces forward or, if `sign` is -1, back.
spec fn wall_at(axis: Int, mark: Int, sign: Int) -> Ideal {
  Ideal {
    x: if axis == 0 { sign } else { 0 },
    y: if axis == 1 { sign } else { 0 },
    z: if axis == 0 or axis == 1 { 0 } else { sign },
    w: -sign * mark,
  }
}

pub proof fn point_is_within_extremes(block: Shape, point: Ideal, axis: Int, low: Int, high: Int) {
  require block.kind is :closed, point.w > 0, encloses(block.block.faces, point)
  require box_tree.are_extremes(block.outline.corners, axis, low, high)
  claim box_tree.past(point, axis, low) >= 0 and box_tree.past(point, axis, high + 1) < 0

  listed_corner_reaches(block, wall_at(axis, low, -1), point)
  listed_corner_reaches(block, wall_at(axis, high + 1, 1), point)
}

proof fn buried_block_has_smaller_bounds(inner: Shape, small: Bounds, outer: Shape, large: Bounds) {
  require is_buried_in(inner, outer)
  require small.fit(inner.outline.corners), large.fit(outer.outline.corners)
  claim large.surrounds(small)

  prove every axis in 0..3 {
    large.low[axis].value() <= small.low[axis].value()
      and small.high[axis].value() <= large.high[axis].value()
  } by {
    (low, high) = (large.low[axis].value(), large.high[axis].value())
    prove every corner in inner.outline.corners {
      (box_tree.past(corner.ideal(), axis, small.low[axis].value() + 1) >= 0
          or low <= small.low[axis].value())
        and (box_tree.past(corner.ideal(), axis, small.high[axis].value()) < 0
          or small.high[axis].value() <= high)
    } by {
      point_is_within_extremes(outer, corner.ideal(), axis, low, high)
    }
  }
}

// No two hosts are twins, and an anchor is a host that isn't buried in another of the same stuff.
spec fn are_anchors(shapes: [Shape], is_host: [Bool], is_anchor: [Bool]) -> Bool {
  are_closed(shapes, is_host)
    and is_anchor.size == shapes.size
    and (every a in 0..shapes.size {
      every b in 0..shapes.size {
        if is_host[a] and is_host[b] and are_twins(shapes[a], shapes[b]) { a == b }
      }
    })
    and every at in 0..shapes.size {
      is_anchor[at] == (is_host[at] and not has_host(shapes, is_host, at, :same_stuff))
    }
}

proof fn twin_buries_alike(inner: Shape, outer: Shape, twin: Shape) {
  require is_buried_in(inner, outer), are_twins(twin, outer)
  claim is_buried_in(inner, twin)
  claim if are_one_stuff(inner, outer) { are_one_stuff(inner, twin) }

  twins.twins_have_one_look(twin, outer)
  prove not solid.has_open_end(level.planes_of(twin.block.faces))
}

// How many of the first `count` blocks are hosts that could stand in for this one.
spec fn hosts_over(shapes: [Shape], is_host: [Bool], at: Int, count: Int) -> Int {
  require 0 <= at < shapes.size, 0 <= count <= shapes.size, is_host.size == shapes.size
  claim result >= 0

  if count == 0 { return 0 }
  is_over = is_host[count - 1] and is_host_of(shapes, count - 1, at, :same_stuff)
  hosts_over(shapes, is_host, at, count - 1) + if is_over { 1 } else { 0 }
}

proof fn host_has_fewer_hosts(shapes: [Shape], is_host: [Bool], at: Int, host: Int, count: Int) {
  require 0 <= at < shapes.size, 0 <= host < shapes.size, 0 <= count <= shapes.size
  require is_host.size == shapes.size, is_host[host], is_host_of(shapes, host, at, :same_stuff)
  require not are_twins(shapes[at], shapes[host])
  decreases count
  claim hosts_over(shapes, is_host, host, count) + (if host < count { 1 } else { 0 })
    <= hosts_over(shapes, is_host, at, count)

  if count > 0 { host_has_fewer_hosts(shapes, is_host, at, host, count - 1) }
}

// Going from a host to one that it's buried in, and so on, ends at an anchor.
proof fn host_has_an_anchor(shapes: [Shape], is_host: [Bool], is_anchor: [Bool], at: Int) {
  require are_anchors(shapes, is_host, is_anchor), 0 <= at < shapes.size, is_host[at]
  decreases hosts_over(shapes, is_host, at, shapes.size)
  claim is_anchor[at] or has_host(shapes, is_anchor, at, :same_stuff)

  prove every host in 0..shapes.size {
    if is_host[host] and is_host_of(shapes, host, at, :same_stuff) {
      has_host(shapes, is_anchor, at, :same_stuff)
    }
  } by {
    host_has_fewer_hosts(shapes, is_host, at, host, shapes.size)
    host_has_an_anchor(shapes, is_host, is_anchor, host)
  }
}

spec fn heeds_anchors(shapes: [Shape], is_anchor: [Bool], at: Int, fate: Fate) -> Bool {
  require 0 <= at < shapes.size, is_anchor.size == shapes.size

  (fate is not :kept or not has_host(shapes, is_anchor, at, :any_stuff))
    and (fate is :buried_in(_)
      or is_anchor[at]
      or has_twin(shapes, at)
      or not has_host(shapes, is_anchor, at, :same_stuff))
}

// A block that's buried in any other is buried in that one's first twin too, and so in an anchor.
proof fn anchors_are_enough(
  shapes: [Shape],
  is_host: [Bool],
  is_anchor: [Bool],
  fates: [Fate],
  at: Int,
  host: Int,
  first: Int,
) {
  require are_anchors(shapes, is_host, is_anchor), fates.size == shapes.size
  require 0 <= at < shapes.size, 0 <= host < shapes.size, 0 <= first < shapes.size
  require if shapes[host].kind is :closed { are_twins(shapes[first], shapes[host]) }
  require if shapes[first].kind is :closed { is_host[first] }
  require if are_twins(shapes[first], shapes[at]) { are_twins(shapes[at], shapes[host]) }
  require if is_host[at] {
    heeds_anchors(shapes, is_anchor, at, fates[at])
  } else {
    shapes[at].kind is not :closed or (fates[at] is not :kept and has_twin(shapes, at))
  }

  claim is_found_out(shapes, fates, at, host)

  if is_host[at]
      and is_buried_in(shapes[at], shapes[host])
      and not are_twins(shapes[at], shapes[host]) {
    twin_buries_alike(shapes[at], shapes[host], shapes[first])
    host_has_an_anchor(shapes, is_host, is_anchor, first)
  }
}
