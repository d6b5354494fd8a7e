import random
import ./model { Bound, Corner }
import ./samples { cube }

fn root_of(top: Int, bottom: Int = 1) -> Distance {
  Distance { top: Whole(top), bottom: Whole(bottom) }
}

// It has to be found under a limit that it just meets, and not under one that's a little less.
fn expect_distance(planes: [Plane], point: Point, expected: Distance) {
  for limit in [expected, root_of(1_000_000)] {
    expect distance_within(planes, point, limit) is some(found)
      and not found.is_below(expected)
      and not expected.is_below(found)
  }

  less = Distance {
    top: expected.top.times(Whole(999)),
    bottom: expected.bottom.times(Whole(1000)),
  }

  if expected.top.sign() > 0 { expect distance_within(planes, point, less) is none }
}

test "the nearest point may be on a face, an edge or a corner, however far out" {
  far = each(0, 1 << 61)
  planes = cube(far - 8, far)
  expect_distance(planes, Vector(far - 1, far - 1, far - 1, 1), root_of(0))
  expect_distance(planes, Vector(3 * far + 1, 3 * far - 1, 3 * far - 1, 3), root_of(1, 9))
  expect_distance(planes, Vector(far + 3, far + 4, far - 1, 1), root_of(25))
  expect_distance(planes, Vector(far + 1, far + 1, far + 1, 1), root_of(3))
}

test "a sharp edge is much further off than either of its planes" {
  blade = [Vector(1, 0, 100, 0), Vector(1, 0, -100, 0)]
  expect_distance(blade + cube(-64, 64), Vector(10, 0, 0, 1), root_of(100))
}

test "distances agree with a plain model" (seed: u64) {
  var rng = random.new(seed), bounds = model.box_bounds([-2; 3], [2; 3])
  for _ in 0..rng.below(7) {
    (a, b, c) = (rng.below(7) - 3, rng.below(7) - 3, rng.below(7) - 3)
    bounds.push(Bound { a, b, c, d: rng.below(5) })
  }

  rng.shuffle(edit bounds)
  planes = bounds.map(bound => Vector(bound.a, bound.b, bound.c, -bound.d))
  for _ in 0..10 {
    (x, y, z, over) = (rng.below(21) - 10, rng.below(21) - 10, rng.below(21) - 10, 1 + rng.below(5))
    square = model.squared_distance(bounds, Corner { x, y, z, over })
    expect_distance(planes, Vector(x, y, z, over), root_of(square.top, square.bottom))
  }
}
