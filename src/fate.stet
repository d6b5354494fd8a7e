// Decides which blocks stay in the cleaned level.
part proofs/fate

import parallel
import ./block_index { BlockIndex, are_closed }
import ./level { Block }
import ./shape { Shape }
import ./twins { have_one_owner, are_twins }

// A position is a block's place in the whole level's list.
pub type Fate =
  | kept
  | kept_inside(Size)  // It's buried, but it isn't safe to remove.
  | no_volume
  | copy_of(Size)
  | buried_in(Size)

pub fn Fate.stays(self) -> Bool { self is :kept | :kept_inside(_) }

// An open-ended block is going to be repaired, so it neither buries nor is buried.
pub spec fn is_buried_in(inner: Shape, outer: Shape) -> Bool {
  inner.kind is :closed and outer.kind is :closed and inner.is_within(outer)
}

// True if they have one owner, and all the needed faces of both have one material.
pub spec fn are_one_stuff(block: Shape, other: Shape) -> Bool {
  opaque

  have_one_owner(block.block, other.block) and any sample in other.needed {
    (every face in block.needed { face.material == sample.material })
      and every face in other.needed { face.material == sample.material }
  }
}

// True if what a block's fate says of it is so.
pub spec fn is_deserved(shapes: [Shape], fates: [Fate], at: Int) -> Bool {
  require 0 <= at < shapes.size, fates.size == shapes.size

  shape = shapes[at]
  match fates[at] {
    :kept => shape.kind.has_volume()
    :kept_inside(host) => host < shapes.size
      and host != at
      and fates[host].stays()
      and is_buried_in(shape, shapes[host])
    :no_volume => not shape.kind.has_volume()
    :copy_of(first) => first < at and fates[first].stays() and are_twins(shapes[first], shape)
    :buried_in(host) => host < shapes.size
      and fates[host].stays()
      and is_buried_in(shape, shapes[host])
      and are_one_stuff(shape, shapes[host])
  }
}

// True if some block that stays, and has the same owner, fills all of this one's space.
spec fn is_still_filled(shapes: [Shape], fates: [Fate], shape: Shape) -> Bool {
  require fates.size == shapes.size

  any at, other in shapes {
    fates[at].stays() and have_one_owner(shape.block, other.block) and shape.is_within(other)
  }
}

spec fn has_twin(shapes: [Shape], at: Int) -> Bool {
  require 0 <= at < shapes.size

  any other in 0..shapes.size { other != at and are_twins(shapes[at], shapes[other]) }
}

// True if a block that's buried in another, which isn't just its twin, has been found out. It goes
// if they're of one stuff, unless it's the one of a set of twins that has to stay.
spec fn is_found_out(shapes: [Shape], fates: [Fate], at: Int, host: Int) -> Bool {
  opaque

  require 0 <= at < shapes.size, 0 <= host < shapes.size, fates.size == shapes.size

  if is_buried_in(shapes[at], shapes[host]) and not are_twins(shapes[at], shapes[host]) {
    fates[at] is not :kept
      and if are_one_stuff(shapes[at], shapes[host]) and not has_twin(shapes, at) {
        fates[at] is :buried_in(_)
      }
  }
}

pub fn decide(shapes: [Shape]) -> List<Fate> {
  claim result.size == shapes.size
  claim every at in 0..shapes.size { is_deserved(shapes, result, at) }

  // Cleaning never opens a hole.
  claim every shape in shapes {
    if shape.kind.has_volume() { is_still_filled(shapes, result, shape) }
  }

  // Of any two twins, the later one goes, and it goes as a copy of a twin that stays.
  claim every later in 0..shapes.size {
    every earlier in 0..later {
      if are_twins(shapes[earlier], shapes[later]) {
        result[later] is :copy_of(first)
          and result[first].stays()
          and are_twins(shapes[first], shapes[later])
      }
    }
  }

  // No buried block is missed.
  claim every at in 0..shapes.size {
    every host in 0..shapes.size { is_found_out(shapes, result, at, host) }
  }

  firsts = twins.first_twins(shapes)
  var has_copy = List.filled(shapes.size, false)
  for at, first in firsts {
    invariant every done in 0..at { firsts[done] == done or has_copy[firsts[done]] }
    invariant has_copy.size == shapes.size and every original in 0..shapes.size {
      if has_copy[original] {
        any done in 0..at { done != original and firsts[done] == original }
      }
    }

    if first != at { has_copy[first] = true }
  }

  // The blocks that may have another inside them are the closed ones that aren't copies.
  is_host = List.filled_by(shapes.size, at => firsts[at] == at and shapes[at].kind is :closed)
  hosts = BlockIndex(shapes, is_host)

  // A block is only dropped in favor of an anchor, and an anchor always stays. So blocks can't take
  // each other out, as they could in a chain or a cycle.
  is_anchor = parallel.filled_by(shapes.size, at => {
    is_host[at] and find_host(hosts, at, is_host, :same_stuff) is none
  })

  prove are_anchors(shapes, is_host, is_anchor)
  fates = parallel.filled_by(shapes.size, at => {
    if not shapes[at].kind.has_volume() { return Fate.no_volume }
    if firsts[at] != at { return :copy_of(firsts[at]) }
    if is_anchor[at] or has_copy[at] { return staying_fate(hosts, at, is_anchor) }
    host =
      find_host(hosts, at, is_anchor, :same_stuff) else return staying_fate(hosts, at, is_anchor)
    :buried_in(host)
  })

  prove every at in 0..shapes.size { is_deserved(shapes, fates, at) }
  prove every at, shape in shapes {
    if shape.kind.has_volume() { is_still_filled(shapes, fates, shape) }
  } by {
    deserved_fate_opens_no_hole(shapes, fates, at)
  }

  prove every at in 0..shapes.size {
    if is_host[at] and has_copy[at] { has_twin(shapes, at) }
  }

  prove every at in 0..shapes.size {
    if is_host[at] { heeds_anchors(shapes, is_anchor, at, fates[at]) }
  }

  prove every at in 0..shapes.size {
    every host in 0..shapes.size { is_found_out(shapes, fates, at, host) }
  } by {
    anchors_are_enough(shapes, is_host, is_anchor, fates, at, host, firsts[host])
  }

  fates
}

// True if they have one owner, and all of their faces have one material. If there were several,
// the inner block might show its own where it touches the outer one's surface.
pub fn is_same_stuff(inner: Shape, outer: Shape) -> Bool {
  claim result == are_one_stuff(inner, outer)

  sample = outer.needed.first() else return false
  inner.block.owner() == outer.block.owner()
    and inner.needed.all(face => face.material == sample.material)
    and outer.needed.all(face => face.material == sample.material)
}

type Wanted = same_stuff | any_stuff

spec fn is_host_of(shapes: [Shape], host: Int, at: Int, wanted: Wanted) -> Bool {
  require 0 <= host < shapes.size, 0 <= at < shapes.size

  host != at
    and is_buried_in(shapes[at], shapes[host])
    and if wanted is :same_stuff { are_one_stuff(shapes[at], shapes[host]) }
}

spec fn has_host(shapes: [Shape], among: [Bool], at: Int, wanted: Wanted) -> Bool {
  require 0 <= at < shapes.size, among.size == shapes.size

  any host in 0..shapes.size { among[host] and is_host_of(shapes, host, at, wanted) }
}

// Returns another block, from `among`, that fills this one.
fn find_host(hosts: BlockIndex, at: Size, among: [Bool], wanted: Wanted) -> Size? {
  require at < hosts.shapes.size, among.size == hosts.shapes.size
  proved require are_closed(hosts.shapes, among)
  claim if result is some(host) {
    host < among.size and among[host] and is_host_of(hosts.shapes, host, at, wanted)
  }

  claim if result is none and hosts.has(at) {
    every host in 0..among.size {
      if among[host] and hosts.has(host) { not is_host_of(hosts.shapes, host, at, wanted) }
    }
  }

  (shapes, candidates) = (hosts.shapes, hosts.around(at))
  for i, other in candidates {
    invariant every done in candidates[..i] {
      done < among.size and not (among[done] and is_host_of(shapes, done, at, wanted))
    }

    if other == at or not among[other] { continue }
    if wanted is :same_stuff and not is_same_stuff(shapes[at], shapes[other]) { continue }
    if shapes[other].fills(shapes[at]) { return other }
  }

  none
}

// A block that stays is told which block from `among` it's inside, if any.
fn staying_fate(hosts: BlockIndex, at: Size, among: [Bool]) -> Fate {
  proved require at < hosts.shapes.size and are_closed(hosts.shapes, among)
  claim result.stays()
  claim if result is :kept_inside(host) {
    host < among.size and among[host] and is_host_of(hosts.shapes, host, at, :any_stuff)
  }

  claim if result is :kept and hosts.has(at) {
    every host in 0..among.size {
      if among[host] and hosts.has(host) { not is_host_of(hosts.shapes, host, at, :any_stuff) }
    }
  }

  if find_host(hosts, at, among, :any_stuff) is some(host) { :kept_inside(host) } else { :kept }
}
