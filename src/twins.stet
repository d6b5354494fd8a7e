// Finds identical blocks. A solid with a volume has just one set of needed planes, however its
// points were chosen, so two blocks are identical if those match, each with the same material.
import ./level { Face, Material, Owner }
import ./shape { Shape }
import ./space { Plane }

pub data Side { plane: Plane, material: Material }

// Twins, and only twins, have the same likeness.
pub data Likeness { owner: Owner, has_volume: Bool, sides: List<Side> }

// True if each face of the first list has one in the second with the same plane and material.
pub spec fn faces_match(faces: [Face], others: [Face]) -> Bool {
  every face in faces {
    any other in others {
      other.plane == face.plane and other.material == face.material
    }
  }
}

pub spec fn describes(likeness: Likeness, shape: Shape) -> Bool {
  likeness.owner == shape.block.owner()
    and likeness.has_volume == shape.kind.has_volume()
    and (every face in shape.needed {
      any side in likeness.sides { side.plane == face.plane and side.material == face.material }
    })
    and (every side in likeness.sides {
      any face in shape.needed { side.plane == face.plane and side.material == face.material }
    })
}

pub fn likeness_of(shape: Shape) -> Likeness {
  claim describes(result, shape)

  var sides = shape.needed.map(face => Side { plane: face.plane, material: face.material })
  sides.sort_with((a, b) => a.plane.sorts_before(b.plane))
  Likeness { owner: shape.block.owner(), has_volume: shape.kind.has_volume(), sides }
}

// Returns the position of each block's first twin, which is its own if none comes before it.
pub fn first_twins(shapes: [Shape]) -> List<Size> {
  claim result.size == shapes.size
  claim every at, first in result { first <= at and result[first] == first }
  claim every at, first in result { likeness_of(shapes[first]) == likeness_of(shapes[at]) }
  claim every a in 0..shapes.size {
    every b in 0..shapes.size {
      if likeness_of(shapes[a]) == likeness_of(shapes[b]) { result[a] == result[b] }
    }
  }

  first_equals(shapes.map(likeness_of))
}

fn first_equals(items: [Likeness]) -> List<Size> {
  claim result.size == items.size
  claim every at, first in result { first <= at and items[first] == items[at] }
  claim every a in 0..items.size {
    every b in 0..items.size {
      if items[a] == items[b] { result[a] == result[b] }
    }
  }

  var seen = Map<Likeness, Size>(), firsts = List<Size>()
  for at, item in items {
    invariant firsts.size == at
    invariant every i in 0..at { seen.get(items[i]) == firsts[i] and firsts[i] <= i }
    invariant every key, first in seen { first < at and items[first] == key }

    firsts.push(seen.get_or_insert(item, at))
  }

  firsts
}
