import ./samples { Sketch, Spot, braced, cube_lines, entity_text, key_line }

const high_lid = "( 0 0 99 ) ( 0 1 99 ) ( 1 0 99 ) sky 0 0 0 1 1"

test "a level with nothing to remove is unchanged, byte for byte" {
  text = concat(["// caf", [0xe9], "\r\n\{ \"a\"  \"b\"\t", braced(cube_lines(0, 8)), "}  // end"])
  expect check(text).cleaned() == text
}

test "a face or a block that has its own lines takes them along" {
  newline = each("\n", "\r\n")
  kept = cube_lines(0, 8)
  before = entity_text([cube_lines(8, 0), kept + ["\t{high_lid} //TX1\n"], kept, cube_lines(2, 4)])
  expect check(before.replace("\n", newline)).cleaned()
    == entity_text([kept]).replace("\n", newline).bytes
}

test "one that shares a line leaves the rest of it" {
  faces = cube_lines(0, 8).join("").replace("\n", "")
  expect check("\{\{{faces}{high_lid}}\{{faces}}} // end").cleaned() == "\{\{{faces}}} // end".bytes
}

test "a level can be checked again if cleaning joins a folder's line to another key's" {
  wad = `"wad" "c:\quake\"`
  text = "\{\n{wad} {braced(cube_lines(8, 0)).trim()} \"message\" \"hi\"\n}\n"
  cleaned = check(text).cleaned()
  expect cleaned == "\{\n{wad}  \"message\" \"hi\"\n}\n".bytes
  expect check(cleaned).cleaned() == cleaned
}

test "no line break is added, even if the joined line has a stray quote and can't be read" {
  (wad, comment) = (`"wad" "c:\quake\"`, `// 5" wide`)
  text = "\{\n{wad} {braced(cube_lines(8, 0)).trim()} {comment}\n}\n"
  cleaned = check(text).cleaned()
  expect cleaned == "\{\n{wad}  {comment}\n}\n".bytes
  expect check(cleaned) fails level.Unreadable { line: 2, mistake: :in_entity }
}

fn Sketch.lines(self) -> List<Text> { @faces().map(face => "{face}\n") }

test "the cleaned level reads back as just the blocks and faces that stay" (
  world: List<Sketch>,
  door: List<Sketch>,
  is_one_line: Bool,
  are_lids_alike: Bool,
) {
  var text = [world, door].map(blocks => entity_text(blocks.map(block => block.lines()))).join("")
  if is_one_line { text = text.replace("\n", " ") }
  if are_lids_alike { text = text.replace("lid1", "lid0").replace("lid2", "lid0") }
  entry = check(text)
  var expected = List<(Size, List<Text>)>()
  for at, shape in entry.shapes {
    if not entry.fates[at].stays() { continue }
    expected.push((shape.block.entity, written(text, shape.needed)))
  }

  cleaned = entry.cleaned().into_text() else panic("the entry was text")
  expect level.parse(cleaned).map(block => (block.entity, written(cleaned, block.faces)))
    == expected
}

fn written(text: Str, faces: [level.Face]) -> List<Text> {
  faces.map(face => copy text[face.span.start..face.span.end])
}

// Only the first two are the world's.
table Class     | keys: Str {
  world         | `"classname" "worldspawn"`
  group         | `"_tb_id" "1" "classname" "func_group" "_tb_layer_omit_from_export" "0"`
  door          | `"classname" "func_door" "targetname" "func_group"`
  detail        | `"classname" "func_detail"`
  nameless      | `"worldspawn" "classname"`
  in_upper_case | `"classname" "FUNC_GROUP"`
}

// There are few cubes, so they're often equal or nested.
type Width = Int where 1 <= it <= 3
data Cube { width: Width, is_wood: Bool }
type Cubes = List<Cube> where it.size <= 3
data Thing { class: Class, cubes: Cubes, keys_at: Spot }
type Things = List<Thing> where 1 <= it.size <= 12

fn Cube.text(self) -> Text {
  braced(cube_lines(0, @width, if @is_wood { "wood" } else { "stone" }))
}

fn Thing.text(self, more_keys: Str) -> Text {
  var parts = @cubes.map(cube => cube.text())
  parts.insert(min(@keys_at, parts.size), "{@class.keys}\n{more_keys}")
  braced(parts)
}

test "the game gets each block of the world, and of every other entity, just once" (
  things: Things,
  omitted: Spot?,
) {
  omit = key_line("_tb_layer_omit_from_export", "1")
  texts = List.filled_by(things.size, at => things[at].text(if omitted == at { omit } else { "" }))
  is_all_exported = not texts.any(text => text.contains(omit))

  // Each cube is paired with the entity that has it in the game, where the world is none.
  var drawn = List<(Size?, Cube)>(), written_in = List<Size>()
  for at, thing in things {
    is_world = is_all_exported and thing.class is :world | :group
    for cube in thing.cubes {
      drawn.push((if is_world { none } else { at }, cube))
      written_in.push(at)
    }
  }

  // The first copy stays where it was, unless it's the only one and its owner has a larger one.
  var expected = List<(Size, Text)>()
  for at, (owner, cube) in drawn {
    is_covered = drawn.any(((other_owner, other)) => {
      other_owner == owner and other.is_wood == cube.is_wood and other.width > cube.width
    })

    has_copy = drawn[at + 1..].has((owner, cube))
    if not drawn[..at].has((owner, cube)) and (has_copy or not is_covered) {
      expected.push((written_in[at], cube.text()))
    }
  }

  cleaned = check(texts.join("")).cleaned().into_text() else panic("the entry was text")
  expect level.parse(cleaned).map(block => {
    (block.entity, "{cleaned[block.span.start..block.span.end]}\n")
  }) == expected
}

// A compiler may give a face that has no flags those of its texture.
table Flags    | spelling: Str | in_game: Str {
  absent       | ""            | "the texture's"
  zero         | "0"           | "0 0 0"
  zero_in_full | "0 0 0"       | "0 0 0"
  signed_zero  | "-0 0.0"      | "0 0 0"
  one          | "1"           | "1 0 0"
  one_in_full  | "1 0 0"       | "1 0 0"
  later_one    | "0 1"         | "0 1 0"
}

type Side = Int where 0 <= it < 6
data Coat { flags: Flags, odd_face: (Side, Flags)?, is_valve: Bool }

fn Coat.flags_at(self, side: Int) -> Flags {
  if @odd_face is some((odd_side, flags)) and odd_side == side { flags } else { @flags }
}

fn Coat.in_game(self) -> List<Text> { List.filled_by(6, side => copy @flags_at(side).in_game) }

fn Coat.lines(self, width: Int) -> List<Text> {
  alignment = if @is_valve { "[ 1 0 0 0 ] [ 0 1 0 0 ] 0 1 1" } else { "0 0 0 1 1" }
  lines = cube_lines(0, width)
  List.filled_by(6, side => {
    lines[side].replace(" 0 0 0 1 1\n", " {alignment} {@flags_at(side).spelling}\n")
  })
}

test "a block stands in for another just when the game is sure to give them the same flags" (
  first: Coat,
  second: Coat,
) {
  are_alike = first.in_game() == second.in_game()
  are_all_one = Set.of(first.in_game() + second.in_game()).size == 1
  for width in [2, 4, 8] {
    blocks = [first.lines(4), second.lines(width)]
    one_goes = if width == 4 { are_alike } else { are_all_one }
    stays = if not one_goes { [true, true] } else { [width <= 4, width > 4] }
    expect check(entity_text(blocks)).fates.map(fate => fate.stays()) == stays
  }
}
