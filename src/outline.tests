import ./samples { cube }
import ./space { point_text }

fn corner_texts(planes: [Plane]) -> List<Text> { outline_of(planes).corners.map(point_text) }

test "a cube has eight corners, and its faces run clockwise" {
  expect corner_texts(cube(0, 8)).join(" ")
    == "(0, 0, 0) (0, 0, 8) (0, 8, 0) (0, 8, 8) (8, 0, 0) (8, 0, 8) (8, 8, 0) (8, 8, 8)"
  expect outline_of(cube(0, 8)).faces
    == [[0, 2, 3, 1], [4, 5, 7, 6], [0, 1, 5, 4], [2, 6, 7, 3], [0, 4, 6, 2], [1, 3, 7, 5]]
}

test "corners are exact fractions" {
  planes = [Vector(-1, 0, 0, 0), Vector(0, -1, 0, 0), Vector(0, 0, -1, 0), Vector(3, 4, 5, -10)]
  expect corner_texts(planes) == ["(0, 0, 0)", "(0, 0, 2)", "(0, 5/2, 0)", "(10/3, 0, 0)"]
}

test "the tip of a pyramid is one corner, and its open sides have just that one" {
  sides = [Vector(1, 0, 1, -8), Vector(-1, 0, 1, -8), Vector(0, 1, 1, -8), Vector(0, -1, 1, -8)]
  expect corner_texts(sides) == ["(0, 0, 8)"]
  expect outline_of(sides).faces == [[0], [0], [0], [0]]
}

test "an open-ended face lists its corners from one open edge to the other" {
  expect outline_of(cube(0, 8)[..5]).faces == [[0, 1], [3, 2], [2, 0], [1, 3], [0, 2, 3, 1]]
}

test "an endless pillar has no corners" {
  expect outline_of(cube(0, 8)[..4]) == Outline { corners: [], faces: [[], [], [], []] }
}
