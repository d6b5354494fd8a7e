// Decides which blocks stay in the cleaned level.
import parallel
import ./box_tree { Bounds, BoxTree }
import ./level { Block }
import ./shape { Shape }
import ./space { Ideal }
import ./trim { encloses }
import ./twins { are_in_one_entity, are_twins }

// A position is a block's place in the whole level's list.
pub type Fate =
  | kept
  | kept_inside(Size)  // It's buried, but it isn't safe to remove.
  | no_volume
  | copy_of(Size)
  | buried_in(Size)

pub fn Fate.stays(self) -> Bool { self is :kept | :kept_inside(_) }

// True if the second block can stand in for the first, so that nothing is lost without it.
pub spec fn is_covered_by(block: Shape, other: Shape) -> Bool {
  are_in_one_entity(block.block, other.block)
    and (every face in block.needed {
      any like in other.needed { like.material == face.material }
    })
    and block.is_within(other)
}

spec fn is_safe(shapes: [Shape], fates: [Fate], at: Int) -> Bool {
  require 0 <= at < shapes.size, fates.size == shapes.size

  match fates[at] {
    :kept | :kept_inside(_) => shapes[at].kind.has_volume()
    :no_volume => not shapes[at].kind.has_volume()
    :copy_of(other) | :buried_in(other) =>
      other < shapes.size and fates[other].stays() and is_covered_by(shapes[at], shapes[other])
  }
}

pub fn decide(shapes: [Shape]) -> List<Fate> {
  claim result.size == shapes.size

  // Cleaning never opens a hole.
  claim every at in 0..shapes.size { is_safe(shapes, result, at) }

  // Of any two twins, the later one goes, and it goes as a copy of a twin that stays.
  claim every later in 0..shapes.size {
    every earlier in 0..later {
      if are_twins(shapes[earlier], shapes[later]) {
        result[later] is :copy_of(first)
          and result[first].stays()
          and are_twins(shapes[first], shapes[later])
      }
    }
  }

  firsts = twins.first_twins(shapes)
  prove every at, first in firsts {
    if shapes[at].kind.has_volume() { is_covered_by(shapes[at], shapes[first]) }
  } by {
    if shapes[at].kind.has_volume() { twins.twins_have_one_look(shapes[at], shapes[first]) }
  }

  var has_copy = List.filled(shapes.size, false)
  for at, first in firsts {
    invariant every done in 0..at { firsts[done] == done or has_copy[firsts[done]] }

    if first != at { has_copy[first] = true }
  }

  // A block is only dropped in favor of an anchor, and an anchor always stays. So blocks can't take
  // each other out, as they could in a chain or a cycle.
  is_host = List.filled_by(shapes.size, at => firsts[at] == at and shapes[at].kind is :closed)
  hosts = Hosts(shapes, is_host)
  is_anchor = parallel.filled_by(shapes.size, at => {
    is_host[at] and hosts.find(at, is_host, :same_stuff) is none
  })

  parallel.filled_by(shapes.size, at => {
    if not shapes[at].kind.has_volume() { return Fate.no_volume }
    if firsts[at] != at { return :copy_of(firsts[at]) }
    if is_anchor[at] or has_copy[at] { return hosts.staying(at, is_anchor) }
    host = hosts.find(at, is_anchor, :same_stuff) else return hosts.staying(at, is_anchor)
    :buried_in(host)
  })
}

// True if they have one owner, and all of their faces have one material. If there were several,
// the inner block might show its own where it touches the outer one's surface.
pub fn is_same_stuff(inner: Shape, outer: Shape) -> Bool {
  claim if result {
    are_in_one_entity(inner.block, outer.block) and every face in inner.needed {
      any like in outer.needed { like.material == face.material }
    }
  }

  sample = outer.needed.first() else return false
  inner.block.owner() == outer.block.owner()
    and inner.needed.all(face => face.material == sample.material)
    and outer.needed.all(face => face.material == sample.material)
}

// The blocks that may have another inside them: the closed ones that aren't copies. An open-ended
// block is going to be repaired, so nothing may rely on its being there.
type Hosts { shapes: [Shape], boxes: List<Bounds?>, tree: BoxTree }

type Wanted = same_stuff | any_stuff

fn Hosts.new(shapes: [Shape], is_host: [Bool]) -> Hosts {
  claim result.shapes == shapes

  boxes = List.filled_by(shapes.size, at => {
    if is_host[at] { box_tree.bounds_of(shapes[at].outline.corners) } else { none }
  })

  Hosts { shapes, tree: BoxTree(boxes), boxes }
}

// Returns another block, from `among`, that fills this one.
fn Hosts.find(self, at: Size, among: [Bool], wanted: Wanted) -> Size? {
  require at < @shapes.size, among.size == @shapes.size
  claim if result is some(host) {
    host < among.size
      and among[host]
      and if wanted is :same_stuff { is_covered_by(@shapes[at], @shapes[host]) }
  }

  for other in @tree.around(try @boxes[at]) {
    if other == at or not among[other] { continue }
    if wanted is :same_stuff and not is_same_stuff(@shapes[at], @shapes[other]) { continue }
    if @shapes[other].fills(@shapes[at]) { return other }
  }

  none
}

fn Hosts.staying(self, at: Size, among: [Bool]) -> Fate {
  claim result.stays()

  if @find(at, among, :any_stuff) is some(host) { :kept_inside(host) } else { :kept }
}
