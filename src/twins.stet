// Finds identical blocks. A solid with a volume has just one set of needed planes, however its
// points were chosen, so two blocks are identical if those match, each with the same material.
part proofs/twins

import ./convex
import ./level { Block, Face, Material, Owner }
import ./shape { Shape }
import ./space { Plane }

// The world and its groups are one `Owner`, and every other entity is one by itself. Claims use
// this and not `Block.owner`, so that they check it.
pub spec fn have_one_owner(block: Block, other: Block) -> Bool {
  if block.is_in_world {
    other.is_in_world
  } else {
    not other.is_in_world and block.entity == other.entity
  }
}

// True if they have one owner and the same solid, with the same material on each side of it.
pub spec fn are_twins(block: Shape, other: Shape) -> Bool {
  opaque

  have_one_owner(block.block, other.block)
    and block.kind.has_volume()
    and other.kind.has_volume()
    and block.is_within(other)
    and other.is_within(block)
    and every face in block.needed {
      every like in other.needed {
        if convex.divide_alike(face.plane, like.plane) { face.material == like.material }
      }
    }
}

data Side { plane: Plane, material: Material }

// Twins, and only twins, have the same likeness.
data Likeness { owner: Owner, has_volume: Bool, sides: List<Side> }

fn likeness_of(shape: Shape) -> Likeness {
  claim describes(result, shape)

  var sides = shape.needed.map(face => Side { plane: face.plane, material: face.material })
  proof planes_differ(shape)
  sides.sort_with((a, b) => a.plane.sorts_before(b.plane))
  Likeness { owner: shape.block.owner(), has_volume: shape.kind.has_volume(), sides }
}

// Returns the position of each block's first twin, which is its own if none comes before it.
pub fn first_twins(shapes: [Shape]) -> List<Size> {
  claim result.size == shapes.size
  claim every at, first in result { first <= at and result[first] == first }
  claim every a in 0..shapes.size {
    every b in 0..shapes.size {
      are_twins(shapes[a], shapes[b]) == (shapes[a].kind.has_volume() and result[a] == result[b])
    }
  }

  likenesses = shapes.map(likeness_of)
  prove every a in 0..shapes.size {
    every b in 0..shapes.size {
      are_twins(shapes[a], shapes[b])
        == (shapes[a].kind.has_volume() and likenesses[a] == likenesses[b])
    }
  } by {
    likeness_tells_twins(shapes[a], likenesses[a], shapes[b], likenesses[b])
  }

  first_equals(likenesses)
}

fn first_equals(items: [Likeness]) -> List<Size> {
  claim result.size == items.size
  claim every at, first in result { first <= at and items[first] == items[at] }
  claim every a in 0..items.size {
    every b in 0..items.size {
      if items[a] == items[b] { result[a] == result[b] }
    }
  }

  var seen = Map<Likeness, Size>(), firsts = List<Size>()
  for at, item in items {
    invariant firsts.size == at
    invariant every i in 0..at { seen.get(items[i]) == firsts[i] and firsts[i] <= i }
    invariant every key, first in seen { first < at and items[first] == key }

    firsts.push(seen.get_or_insert(item, at))
  }

  firsts
}
