import ./samples { box, cube }

test "a cube is closed, and open-ended without any one of its sides" {
  var planes = cube(0, 8)
  expect kind_of(planes) == :closed
  _ = planes.remove(each(0..6))
  expect kind_of(planes) == :open_ended
}

test "an endless pillar, a slab and a block with no planes are open-ended" {
  expect kind_of(cube(0, 8)[..each(4, 2, 0)]) == :open_ended
}

test "a block that's inside out is empty, even if it has an open side" {
  expect kind_of(cube(8, 0)[..each(6, 5, 2)]) == :empty
}

test "a square, a line and a point are flat" {
  expect kind_of(box([0, 0, 0], each([8, 8, 0], [8, 0, 0], [0, 0, 0]))) == :flat
}

test "the thinnest sliver still has a volume" {
  sliver = [Vector(0, 0, -1, 0), Vector(-1, 0, Int.max_value(), 0)]
  expect kind_of(cube(0, 1) + sliver) == :closed
}

test "three points in a line don't make a block flat" {
  expect kind_of(cube(0, 8) + [Vector(0, 0, 0, 0)]) == :closed
}
