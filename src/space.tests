test "a plane faces the side from which its points run clockwise" {
  expect plane_through([0, 0, 16], [0, 1, 16], [1, 0, 16]) == Vector(0, 0, 1, -16)
  expect plane_through([1, 0, 16], [0, 1, 16], [0, 0, 16]) == Vector(0, 0, -1, 16)
}

test "any three points of a plane give the same numbers" {
  expect plane_through([0, 0, 4], [0, 4, 0], [4, 0, 0]) == Vector(1, 1, 1, -4)
  expect plane_through([-8, -8, 20], [1, 3, 0], [3, 1, 0]) == Vector(1, 1, 1, -4)
}

test "three points in a line give no plane" {
  expect plane_through([0, 0, 0], [1, 2, 3], [2, 4, 6]).is_zero()
  expect plane_through([5, 5, 5], [5, 5, 5], [2, 4, 6]).is_zero()
}

test "a plane passes through its points, however far out" (a: [Int; 3], b: [Int; 3], c: [Int; 3]) {
  plane = plane_through(a, b, c)
  for [x, y, z] in [a, b, c] { expect plane.dot(Vector(x, y, z, 1)) == Whole(0) }
  expect plane_through(b, c, a) == plane
  expect plane_through(c, b, a) == plane.flipped()
}

expect point_text(Vector(128, 0, -48, 6)) == "(64/3, 0, -8)"
