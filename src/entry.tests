import ./samples { braced, cube_lines, entity_text }

const high_lid = "( 0 0 99 ) ( 0 1 99 ) ( 1 0 99 ) sky 0 0 0 1 1"

test "a level with nothing to remove is unchanged, byte for byte" {
  text = concat(["// caf", [0xe9], "\r\n\{ \"a\"  \"b\"\t", braced(cube_lines(0, 8)), "}  // end"])
  expect check(text).cleaned() == text
}

test "a face or a block that has its own lines takes them along" {
  newline = each("\n", "\r\n")
  kept = cube_lines(0, 8)
  before = entity_text([cube_lines(8, 0), kept + ["\t{high_lid} //TX1\n"], kept, cube_lines(2, 4)])
  expect check(before.replace("\n", newline)).cleaned()
    == entity_text([kept]).replace("\n", newline).bytes
}

test "one that shares a line leaves the rest of it" {
  faces = cube_lines(0, 8).join("").replace("\n", "")
  expect check("\{\{{faces}{high_lid}}\{{faces}}} // end").cleaned() == "\{\{{faces}}} // end".bytes
}

type Spot = Int where 0 <= it <= 3
data Sketch { low: Spot, high: Spot, lids: Spot, is_open: Bool, is_wood: Bool }

fn Sketch.lines(self) -> List<Text> {
  var lines = cube_lines(@low, @high, if @is_wood { "wood" } else { "stone" })
  if @is_open { _ = lines.pop() }
  for at in 0..@lids { lines.insert(2 * at, "{high_lid}\n") }
  lines
}

test "the cleaned level reads back as just the blocks and faces that stay" (
  world: List<Sketch>,
  door: List<Sketch>,
  is_one_line: Bool,
) {
  var text = [world, door].map(blocks => entity_text(blocks.map(block => block.lines()))).join("")
  if is_one_line { text = text.replace("\n", " ") }
  entry = check(text)
  var expected = List<(Size, List<Text>)>()
  for at, shape in entry.shapes {
    if not entry.fates[at].stays() { continue }
    expected.push((shape.block.entity, written(text, shape.needed)))
  }

  cleaned = entry.cleaned().into_text() else panic("the entry was text")
  expect level.parse(cleaned).map(block => (block.entity, written(cleaned, block.faces)))
    == expected
}

fn written(text: Str, faces: [level.Face]) -> List<Text> {
  faces.map(face => copy text[face.span.start..face.span.end])
}
