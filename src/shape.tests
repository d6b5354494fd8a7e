import random
import ./model { Bound, Corner }
import ./samples { block_of, cube }
import ./space { Vector, point_text }

fn shape_of(bounds: [Bound]) -> Shape {
  Shape(block_of(bounds.map(bound => Vector(bound.a, bound.b, bound.c, -bound.d).reduced())))
}

fn plain(point: Point) -> Corner {
  (:small(x), :small(y), :small(z), :small(over)) = (point.x, point.y, point.z, point.w) else {
    panic("the model's corners are small")
  }

  Corner { x, y, z, over }
}

// Small numbers make planes repeat, face each other and share corners.
fn random_bounds(edit rng: random.Rng) -> List<Bound> {
  var bounds = model.box_bounds([-2; 3], [2; 3])
  rng.shuffle(edit bounds)
  if rng.below(2) == 0 { bounds.truncate(rng.below(6)) }
  reach = 1 + rng.below(3)
  for _ in 0..rng.below(7) {
    width = 2 * reach + 1
    (a, b, c) = (rng.below(width) - reach, rng.below(width) - reach, rng.below(width) - reach)
    bounds.push(Bound { a, b, c, d: if (a, b, c) == (0, 0, 0) { 0 } else { rng.below(7) - 2 } })
  }

  rng.shuffle(edit bounds)
  bounds
}

fn expect_clockwise(ring: [Corner], bound: Bound) {
  for at in 2..ring.size {
    (p, q, r) = (ring[at - 2], ring[at - 1], ring[at])
    expect model.determinant(step(p, q), step(q, r), [bound.a, bound.b, bound.c]) < 0
  }
}

fn step(from: Corner, to: Corner) -> [Int; 3] {
  [
    to.x * from.over - from.x * to.over,
    to.y * from.over - from.y * to.over,
    to.z * from.over - from.z * to.over,
  ]
}

fn expect_like_model(bounds: [Bound]) {
  shape = shape_of(bounds)
  expect shape.kind.name == model.kind_name(bounds)
  if not shape.kind.has_volume() { return }

  corners = shape.outline.corners.map(plain)
  expect Set.of(corners) == model.corners(bounds) and Set.of(corners).size == corners.size

  needed = shape.needed.map(face => bounds[face.span.line])
  expect model.boxed_corners(needed) == model.boxed_corners(bounds)
  expect Set.of(shape.needed.map(face => face.plane)).size == needed.size
  boxed = model.boxed_corners(bounds)
  for at, bound in needed {
    expect bound.is_plane() and boxed.count(corner => bound.excess(corner) == 0) >= 3
    ring = shape.outline.faces[at].map(number => corners[number])
    on_face = corners.filter(corner => bound.excess(corner) == 0)
    expect Set.of(ring) == Set.of(on_face) and ring.size == on_face.size
    expect_clockwise(ring, bound)
  }
}

test "kinds, corners and faces agree with a plain model" (seed: u64) {
  var rng = random.new(seed)
  for _ in 0..5 { expect_like_model(random_bounds(edit rng)) }
}

test "the model's blocks are of every kind" {
  var rng = random.new(1)
  kinds = List.filled_by(300, _ => shape_of(random_bounds(edit rng)).kind)
  expect Set.of(kinds) == Set.of(Kind.all)
}

fn off_grid(planes: [Vector], grid: Grid) -> List<Text> {
  Shape(block_of(planes)).off_grid_corners(grid).map(point_text)
}

test "a corner between grid points is listed" {
  expect off_grid(cube(-8, 8), each(1, 4, 8)) == []
  expect off_grid(cube(-8, 8), each(3, 16)).size == 8
  expect off_grid(cube(-8, 8) + [Vector(-1, -1, -2, -31)], 1) == ["(-8, -8, -15/2)"]
}

test "a point snaps to the nearest grid point, and on a tie to the greater" {
  expect snapped(Vector(64, -64, 8, 3), 1) == Vector(21, -21, 3, 1)
  expect snapped(Vector(1, -1, -3, 2), 1) == Vector(1, 0, -1, 1)
  expect snapped(Vector(4, -4, -5, 1), 8) == Vector(8, 0, -8, 1)
  largest = Int.max_value()
  expect snapped(Vector(largest, -largest, largest - 1, 2), largest) == Vector(largest, 0, 0, 1)
}
