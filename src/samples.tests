// Blocks that several modules' tests use.
import ./level { Block, Face, Material, Span }
import ./space { Plane, Vector }

pub fn box(low: [Int; 3], high: [Int; 3]) -> List<Plane> {
  [
    Vector(-1, 0, 0, low[0]),
    Vector(1, 0, 0, -high[0]),
    Vector(0, -1, 0, low[1]),
    Vector(0, 1, 0, -high[1]),
    Vector(0, 0, -1, low[2]),
    Vector(0, 0, 1, -high[2]),
  ]
}

pub fn cube(low: Int, high: Int) -> List<Plane> { box([low; 3], [high; 3]) }

// Makes a face of each plane, and gives it its position as its line.
pub fn faces_of(planes: [Plane], material: Str = "stone") -> List<Face> {
  List.filled_by(planes.size, line => {
    Face(planes[line].reduced(), Material { name: material.bytes }, Span { start: 0, end: 0, line })
  })
}

pub fn block_of(planes: [Plane], material: Str = "stone", entity: Size = 0) -> Block {
  Block {
    entity,
    number: 0,
    faces: faces_of(planes, material),
    span: Span { start: 0, end: 0, line: 0 },
  }
}

// The lines of a box's six faces, as an editor would write them.
pub fn box_lines(low: [Int; 3], high: [Int; 3], material: Str = "stone") -> List<Text> {
  ([a, b, c], [x, y, z]) = (low, high)
  [
    "( {a} 0 0 ) ( {a} 1 0 ) ( {a} 0 1 )",
    "( {x} 0 0 ) ( {x} 0 1 ) ( {x} 1 0 )",
    "( 0 {b} 0 ) ( 0 {b} 1 ) ( 1 {b} 0 )",
    "( 0 {y} 0 ) ( 1 {y} 0 ) ( 0 {y} 1 )",
    "( 0 0 {c} ) ( 1 0 {c} ) ( 0 1 {c} )",
    "( 0 0 {z} ) ( 0 1 {z} ) ( 1 0 {z} )",
  ].map(points => "{points} {material} 0 0 0 1 1\n")
}

pub fn cube_lines(low: Int, high: Int, material: Str = "stone") -> List<Text> {
  box_lines([low; 3], [high; 3], material)
}

pub fn braced(parts: [Text]) -> Text { "\{\n{parts.join("")}}\n" }

pub fn key_line(key: Str, value: Str) -> Text { "\"{key}\" \"{value}\"\n" }

// An entity's text, given the lines of each of its blocks, and those of its keys.
pub fn entity_text(blocks: [List<Text>], keys: Str = "") -> Text {
  "\{\n{keys}{blocks.map(lines => braced(lines)).join("")}}\n"
}

pub fn class_text(class_name: Str, blocks: [List<Text>]) -> Text {
  entity_text(blocks, key_line("classname", class_name))
}

pub fn world(blocks: [List<Text>]) -> Text { class_text("worldspawn", blocks) }

pub fn crate() -> List<Text> { cube_lines(0, 64, "crate") }

// The points of a face that rises 1 in 3 along x, from the origin.
pub const slope = "( 0 0 0 ) ( 0 1 0 ) ( 3 0 1 )"

// The lines of a ramp with that slope, between two values of y.
pub fn ramp_lines(from: Int = 0, to: Int = 32, length: Int = 64) -> List<Text> {
  box_lines([0, from, 0], [length, to, 0], "wood")[1..5] + ["{slope} wood 0 0 0 1 1\n"]
}

// The high end of a ramp, which is 64/3 high, is against it.
pub fn wall(height: Int, material: Str = "stone") -> List<Text> {
  box_lines([64, 0, 0], [128, 32, height], material)
}

// It's around the usual ramp's corner (64, 0, 64/3).
pub fn pillar(material: Str = "metal") -> List<Text> {
  box_lines([56, -8, 0], [72, 8, 64], material)
}

// There are few of these, so drawn blocks are often equal or nested.
pub type Spot = Int where 0 <= it <= 3

// A drawn cube, which may be empty, flat or topless. Its lids are faces high above it.
pub data Sketch {
  low: Spot,
  high: Spot,
  is_topless: Bool,
  is_wood: Bool,
  lids: Spot,
  has_wrapped_lids: Bool,  // Each is written over two lines.
}

// The faces have no line feed at the end. Each lid has a material of its own.
pub fn Sketch.faces(self) -> List<Text> {
  lines = cube_lines(@low, @high, if @is_wood { "wood" } else { "stone" })
  var faces = lines.map(line => copy line.trim())
  if @is_topless { _ = faces.pop() }
  gap = if @has_wrapped_lids { "\n" } else { " " }
  for at in 0..@lids {
    faces.insert(3 * at, "( 0 0 9 ){gap}( 0 1 9 ) ( 1 0 9 ) lid{at} 0 0 0 1 1")
  }

  faces
}
