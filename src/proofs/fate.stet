// Why no buried block is missed by looking only at anchors.
part of fate

import ../solid

proof fn deserved_fate_opens_no_hole(shapes: [Shape], fates: [Fate], at: Int) {
  require 0 <= at < shapes.size, fates.size == shapes.size, is_deserved(shapes, fates, at)
  claim if shapes[at].kind.has_volume() { is_still_filled(shapes, fates, shapes[at]) }
}

// No two hosts are twins, and an anchor is a host that isn't buried in another of the same stuff.
spec fn are_anchors(shapes: [Shape], is_host: [Bool], is_anchor: [Bool]) -> Bool {
  are_closed(shapes, is_host)
    and is_anchor.size == shapes.size
    and (every a in 0..shapes.size {
      every b in 0..shapes.size {
        if is_host[a] and is_host[b] and are_twins(shapes[a], shapes[b]) { a == b }
      }
    })
    and every at in 0..shapes.size {
      is_anchor[at] == (is_host[at] and not has_host(shapes, is_host, at, :same_stuff))
    }
}

proof fn twin_buries_alike(inner: Shape, outer: Shape, twin: Shape) {
  require is_buried_in(inner, outer), are_twins(twin, outer)
  claim is_buried_in(inner, twin)
  claim if are_one_stuff(inner, outer) { are_one_stuff(inner, twin) }

  twins.twins_have_one_look(twin, outer)
  prove not solid.has_open_end(level.planes_of(twin.block.faces))
}

// How many of the first `count` blocks are hosts that could stand in for this one.
spec fn hosts_over(shapes: [Shape], is_host: [Bool], at: Int, count: Int) -> Int {
  require 0 <= at < shapes.size, 0 <= count <= shapes.size, is_host.size == shapes.size
  claim result >= 0

  if count == 0 { return 0 }
  is_over = is_host[count - 1] and is_host_of(shapes, count - 1, at, :same_stuff)
  hosts_over(shapes, is_host, at, count - 1) + if is_over { 1 } else { 0 }
}

proof fn host_has_fewer_hosts(shapes: [Shape], is_host: [Bool], at: Int, host: Int, count: Int) {
  require 0 <= at < shapes.size, 0 <= host < shapes.size, 0 <= count <= shapes.size
  require is_host.size == shapes.size, is_host[host], is_host_of(shapes, host, at, :same_stuff)
  require not are_twins(shapes[at], shapes[host])
  decreases count
  claim hosts_over(shapes, is_host, host, count) + (if host < count { 1 } else { 0 })
    <= hosts_over(shapes, is_host, at, count)

  if count > 0 { host_has_fewer_hosts(shapes, is_host, at, host, count - 1) }
}

// Going from a host to one that it's buried in, and so on, ends at an anchor.
proof fn host_has_an_anchor(shapes: [Shape], is_host: [Bool], is_anchor: [Bool], at: Int) {
  require are_anchors(shapes, is_host, is_anchor), 0 <= at < shapes.size, is_host[at]
  decreases hosts_over(shapes, is_host, at, shapes.size)
  claim is_anchor[at] or has_host(shapes, is_anchor, at, :same_stuff)

  prove every host in 0..shapes.size {
    if is_host[host] and is_host_of(shapes, host, at, :same_stuff) {
      has_host(shapes, is_anchor, at, :same_stuff)
    }
  } by {
    host_has_fewer_hosts(shapes, is_host, at, host, shapes.size)
    host_has_an_anchor(shapes, is_host, is_anchor, host)
  }
}

spec fn heeds_anchors(shapes: [Shape], is_anchor: [Bool], at: Int, fate: Fate) -> Bool {
  require 0 <= at < shapes.size, is_anchor.size == shapes.size

  (fate is not :kept or not has_host(shapes, is_anchor, at, :any_stuff))
    and (fate is :buried_in(_)
      or is_anchor[at]
      or has_twin(shapes, at)
      or not has_host(shapes, is_anchor, at, :same_stuff))
}

// A block that's buried in any other is buried in that one's first twin too, and so in an anchor.
proof fn anchors_are_enough(
  shapes: [Shape],
  is_host: [Bool],
  is_anchor: [Bool],
  fates: [Fate],
  at: Int,
  host: Int,
  first: Int,
) {
  require are_anchors(shapes, is_host, is_anchor), fates.size == shapes.size
  require 0 <= at < shapes.size, 0 <= host < shapes.size, 0 <= first < shapes.size
  require if shapes[host].kind is :closed { are_twins(shapes[first], shapes[host]) }
  require if shapes[first].kind is :closed { is_host[first] }
  require if are_twins(shapes[first], shapes[at]) { are_twins(shapes[at], shapes[host]) }
  require if is_host[at] {
    heeds_anchors(shapes, is_anchor, at, fates[at])
  } else {
    shapes[at].kind is not :closed or (fates[at] is not :kept and has_twin(shapes, at))
  }

  claim is_found_out(shapes, fates, at, host)

  if is_host[at]
      and is_buried_in(shapes[at], shapes[host])
      and not are_twins(shapes[at], shapes[host]) {
    twin_buries_alike(shapes[at], shapes[host], shapes[first])
    host_has_an_anchor(shapes, is_host, is_anchor, first)
  }
}
