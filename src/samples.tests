// Blocks that several modules' tests use.
import ./level { Block, Face, Material, Span }
import ./space { Plane, Vector }

pub fn box(low: [Int; 3], high: [Int; 3]) -> List<Plane> {
  [
    Vector(-1, 0, 0, low[0]),
    Vector(1, 0, 0, -high[0]),
    Vector(0, -1, 0, low[1]),
    Vector(0, 1, 0, -high[1]),
    Vector(0, 0, -1, low[2]),
    Vector(0, 0, 1, -high[2]),
  ]
}

pub fn cube(low: Int, high: Int) -> List<Plane> { box([low; 3], [high; 3]) }

// Makes a face of each plane, and gives it its position as its line.
pub fn faces_of(planes: [Plane], material: Str = "stone") -> List<Face> {
  List.filled_by(planes.size, line => Face {
    plane: planes[line],
    material: Material { name: material.bytes },
    span: Span { start: 0, end: 0, line },
  })
}

pub fn block_of(planes: [Plane], material: Str = "stone", entity: Size = 0) -> Block {
  Block {
    entity,
    number: 0,
    faces: faces_of(planes, material),
    span: Span { start: 0, end: 0, line: 0 },
  }
}
