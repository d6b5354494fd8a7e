// Decides which blocks stay in the cleaned level.
import ./shape { Shape }
import ./space { Ideal }
import ./trim { encloses }
import ./twins { likeness_of }

// A position is a block's place in the whole level's list.
pub type Fate = kept | no_volume | copy_of(Size)

// True if the second block can stand in for the first, so that nothing is lost without it.
pub spec fn is_covered_by(block: Shape, other: Shape) -> Bool {
  block.block.entity == other.block.entity
    and (every face in block.needed {
      any like in other.needed { like.material == face.material }
    })
    and every point: Ideal {
      if encloses(block.block.faces, point) { encloses(other.block.faces, point) }
    }
}

spec fn is_safe(shapes: [Shape], fates: [Fate], at: Int) -> Bool {
  require 0 <= at < shapes.size, fates.size == shapes.size

  match fates[at] {
    :kept => shapes[at].kind.has_volume()
    :no_volume => not shapes[at].kind.has_volume()
    :copy_of(other) =>
      other < shapes.size and fates[other] is :kept and is_covered_by(shapes[at], shapes[other])
  }
}

pub fn decide(shapes: [Shape]) -> List<Fate> {
  claim result.size == shapes.size

  // Cleaning never opens a hole.
  claim every at in 0..shapes.size { is_safe(shapes, result, at) }

  // Of any two twins, the later one goes, and it goes as a copy of a twin that stays.
  claim every later in 0..shapes.size {
    every earlier in 0..later {
      if shapes[later].kind.has_volume()
          and likeness_of(shapes[earlier]) == likeness_of(shapes[later]) {
        result[later] is :copy_of(first)
          and result[first] is :kept
          and likeness_of(shapes[first]) == likeness_of(shapes[later])
      }
    }
  }

  firsts = twins.first_twins(shapes)
  List.filled_by(shapes.size, at => {
    if not shapes[at].kind.has_volume() { return Fate.no_volume }
    if firsts[at] == at { :kept } else { :copy_of(firsts[at]) }
  })
}
