import ./samples { Spot, block_of, box, cube }
import ./space { Vector }

fn fates(blocks: [Block]) -> List<Fate> { decide(blocks.map(block => Shape(block))) }

// A cube whose face at this position is wood.
fn crate(wooden: Size) -> Block {
  var block = block_of(cube(0, 8))
  block.faces[wooden].material.name = "wood".bytes
  block
}

test "empty and flat blocks go, and an open-ended one stays" {
  expect fates([block_of(cube(8, 0)), block_of(cube(8, 8)), block_of(cube(0, 8)[..5])])
    == [:no_volume, :no_volume, :kept]
}

test "of identical blocks the first stays, even if they're open-ended" {
  block = block_of(cube(0, 8)[..each(6, 5)])
  expect fates([block, block_of(cube(8, 16)), block, block])
    == [:kept, :kept, :copy_of(0), :copy_of(0)]
}

test "the order of faces doesn't tell blocks apart, and nor does a useless face" {
  var other = block_of(cube(0, 8).reversed() + [Vector(1, 0, 0, -9)])
  other.faces[6].material.name = "wood".bytes
  expect fates([block_of(cube(0, 8)), other]) == [:kept, :copy_of(0)]
}

test "blocks of several materials are compared face by face" {
  expect fates([crate(0), crate(1), crate(0)]) == [:kept_inside(1), :kept_inside(0), :copy_of(0)]
}

test "the same shape stays if it's of another material or owner" {
  other = each(block_of(cube(0, 8), "water"), block_of(cube(0, 8), entity: 1))
  expect fates([block_of(cube(0, 8)), other]) == [:kept_inside(1), :kept_inside(0)]
}

test "a block with no faces isn't a copy of an empty one" {
  expect fates([block_of(cube(8, 0)), block_of([])]) == [:no_volume, :kept]
}

test "a buried block goes, even if it touches the surface" {
  inner = block_of(each(cube(2, 6), cube(0, 4), cube(0, 8) + [Vector(1, 1, 0, -8)]))
  expect fates([inner, block_of(cube(0, 8))]) == [:buried_in(1), :kept]
  expect fates([block_of(cube(0, 8)), inner]) == [:kept, :buried_in(0)]
}

test "a block that pokes out of a slope stays, though its box is inside" {
  wedge = block_of(cube(0, 9) + [Vector(3, 3, 0, -23)])
  expect fates([wedge, block_of(cube(1, 4))]) == [:kept, :kept]
  expect fates([wedge, block_of(cube(1, 3))]) == [:kept, :buried_in(0)]
}

test "nested blocks all name the one that stays" {
  expect fates([block_of(cube(2, 6)), block_of(cube(3, 5)), block_of(cube(0, 8))])
    == [:buried_in(2), :buried_in(2), :kept]
}

test "a buried block stays if the other is of another material or owner" {
  outer = each(block_of(cube(0, 8), "water"), block_of(cube(0, 8), entity: 1), crate(5))
  expect fates([outer, block_of(cube(2, 6))]) == [:kept, :kept_inside(0)]
}

test "nothing is buried in an open-ended block" {
  expect fates([block_of(cube(0, 8)[..5]), block_of(cube(2, 6))]) == [:kept, :kept]
}

test "one of two identical blocks stays even if they're buried" {
  expect fates([block_of(cube(2, 6)), block_of(cube(2, 6)), block_of(cube(0, 8))])
    == [:kept_inside(2), :copy_of(0), :kept]
}

type Home = world | group | door | trigger

// Boxes on a tiny grid, which are often equal or nested.
data Slab { from: Spot, to: Spot, is_tall: Bool, is_wood: Bool, home: Home }

fn Slab.block(self) -> Block {
  planes = box([@from, 0, 0], [@to, 1, if @is_tall { 2 } else { 1 }])
  block = block_of(planes, if @is_wood { "wood" } else { "stone" }, Int(@home))
  Block { ..block, is_in_world: @home is :world | :group }
}

fn Slab.in_game(self) -> Slab {
  Slab { ..self, home: if @home is :group { :world } else { @home } }
}

fn Slab.is_in(self, other: Slab) -> Bool {
  other.from <= @from and @to <= other.to and (other.is_tall or not @is_tall)
}

test "blocks stay, and are called buried, just when a plain model says so" (drawn: List<Slab>) {
  found = fates(drawn.map(slab => slab.block()))
  slabs = drawn.map(slab => slab.in_game())
  for at, slab in slabs {
    around = slabs.filter(other => other != slab and slab.is_in(other))
    is_covered = around.any(other => (other.is_wood, other.home) == (slab.is_wood, slab.home))
    is_first = not slabs[..at].has(slab)
    has_copy = slabs[at + 1..].has(slab)
    stays = slab.from < slab.to and is_first and (has_copy or not is_covered)
    expect found[at].stays() == stays
    if stays { expect (found[at] is :kept) == around.is_empty() }
  }
}
