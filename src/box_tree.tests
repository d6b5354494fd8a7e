import ./space { Vector }

type Coordinate = Int where -3 <= it <= 3
data Pair { a: [Coordinate; 3], b: [Coordinate; 3] }

fn Pair.bounds(self) -> Bounds? {
  bounds_of([Vector(@a[0], @a[1], @a[2], 1), Vector(@b[0], @b[1], @b[2], 1)])
}

fn Pair.holds(self, point: [Coordinate; 3]) -> Bool {
  [0, 1, 2].all(axis => min(@a[axis], @b[axis]) <= point[axis] <= max(@a[axis], @b[axis]))
}

test "the tree finds just the boxes that a look at each would" (pairs: List<Pair>) {
  tree = BoxTree(pairs.map(pair => pair.bounds()))
  for inner in pairs {
    bounds = inner.bounds() else panic("two points have bounds")
    for at, outer in pairs {
      expect tree.around(bounds).has(at) == (outer.holds(inner.a) and outer.holds(inner.b))
    }
  }
}

test "fractions are rounded down, and a block with no corners has no bounds" {
  cell = [Whole(-1), Whole(0), Whole(1)]
  expect bounds_of([Vector(-1, 1, 3, 2)]) == Bounds { low: cell, high: cell }
  expect bounds_of([]) is none
}

test "the tree finds just the boxes that are near a point" (
  pairs: List<Pair>,
  point: [Coordinate; 3],
) {
  tree = BoxTree(pairs.map(pair => pair.bounds()))
  for reach in 0..3 {
    found = tree.near(Vector(point[0], point[1], point[2], 1), reach)
    for at, pair in pairs {
      expect found.has(at) == [0, 1, 2].all(axis => {
        (a, b) = (pair.a[axis], pair.b[axis])
        min(a, b) - reach <= point[axis] <= max(a, b) + reach
      })
    }
  }
}
