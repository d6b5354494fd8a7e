// Blocks that several modules' tests use.
import ./space { Plane, Vector }

pub fn box(low: [Int; 3], high: [Int; 3]) -> List<Plane> {
  [
    Vector(-1, 0, 0, low[0]),
    Vector(1, 0, 0, -high[0]),
    Vector(0, -1, 0, low[1]),
    Vector(0, 1, 0, -high[1]),
    Vector(0, 0, -1, low[2]),
    Vector(0, 0, 1, -high[2]),
  ]
}

pub fn cube(low: Int, high: Int) -> List<Plane> { box([low; 3], [high; 3]) }
