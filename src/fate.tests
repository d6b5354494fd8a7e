import ./level { Block }
import ./samples { block_of, box, cube }
import ./space { Vector }

fn fates(blocks: [Block]) -> List<Fate> { decide(blocks.map(block => Shape(block))) }

// A cube whose face at this position is wood.
fn crate(wooden: Size) -> Block {
  var block = block_of(cube(0, 8))
  block.faces[wooden].material.name = "wood".bytes
  block
}

test "empty and flat blocks go, and an open-ended one stays" {
  expect fates([block_of(cube(8, 0)), block_of(cube(8, 8)), block_of(cube(0, 8)[..5])])
    == [:no_volume, :no_volume, :kept]
}

test "of identical blocks the first stays, even if they're open-ended" {
  block = block_of(cube(0, 8)[..each(6, 5)])
  expect fates([block, block_of(cube(8, 16)), block, block])
    == [:kept, :kept, :copy_of(0), :copy_of(0)]
}

test "the order of faces doesn't tell blocks apart, and nor does a useless face" {
  var other = block_of(cube(0, 8).reversed() + [Vector(1, 0, 0, -9)])
  other.faces[6].material.name = "wood".bytes
  expect fates([block_of(cube(0, 8)), other]) == [:kept, :copy_of(0)]
}

test "blocks of several materials are compared face by face" {
  expect fates([crate(0), crate(1), crate(0)]) == [:kept, :kept, :copy_of(0)]
}

test "the same shape stays if it's of another material or entity" {
  other = each(block_of(cube(0, 8), "water"), block_of(cube(0, 8), entity: 1))
  expect fates([block_of(cube(0, 8)), other]) == [:kept, :kept]
}

test "a block with no faces isn't a copy of an empty one" {
  expect fates([block_of(cube(8, 0)), block_of([])]) == [:no_volume, :kept]
}
