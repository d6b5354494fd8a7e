import ./samples { cube, faces_of }
import ./space { Plane, Vector }

fn useless_positions(planes: [Plane]) -> List<Int> {
  trim(faces_of(planes)).useless.map(face => face.span.line)
}

test "a plane that cuts nothing off is useless, even if it touches a corner or an edge" {
  extra = each(Vector(1, 0, 0, -9), Vector(1, 1, 1, -24), Vector(1, 1, 0, -16), Vector(0, 0, 0, 0))
  expect useless_positions([extra] + cube(0, 8)) == [0]
}

test "a plane that shaves the least bit off a corner is needed" {
  n = 1 << 58
  expect useless_positions(cube(0, 8) + [Vector(n, n, n, 1 - 24 * n)]) == []
}

test "of several copies of a plane, the first is kept" {
  expect useless_positions(cube(0, 8) + cube(0, 8)[..2] + cube(0, 8)[..1]) == [6, 7, 8]
}

test "a slope can make several sides useless" {
  expect useless_positions(cube(0, 8) + [Vector(1, 1, 1, -8)]) == [1, 3, 5]
}

test "an open-ended block keeps a plane that only matters far away" {
  expect useless_positions(cube(0, 8)[..5] + [Vector(1_000_000, 0, 1, -9_000_000)]) == []
}
