import ./samples { cube }

test "a plane that cuts off a corner has a point outside it" {
  expect point_outside(cube(0, 8), Vector(1, 1, 1, -23)) is not none
}

test "a plane that only touches a corner, an edge or a face has none" {
  limit = each(Vector(1, 1, 1, -24), Vector(1, 1, 0, -16), Vector(1, 0, 0, -8))
  expect point_outside(cube(0, 8), limit) is none
}

test "an open side reaches past any plane across it" {
  expect point_outside(cube(0, 8)[..5], Vector(0, 0, 1, Int.min_value())) is not none
}

test "a block that's inside out has no points" {
  expect point_outside(cube(8, 0), Vector(0, 0, 0, 1)) is none
}
