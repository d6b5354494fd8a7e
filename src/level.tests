import ./samples { key_line }
import ./space { Vector }

const top = "( 0 0 16 ) ( 0 1 16 ) ( 1 0 16 )"

// Reads a level whose one face is on line 3.
fn read_face(text: [u8]) -> Face { parse(concat(["\{\n\{\n", text, "\n}\n}"]))[0].faces[0] }

test "blocks are numbered within their entities, and know where they're written" {
  text = """
    // Game: Quake
    \{
    "classname" "worldspawn"
    \{
    {top} stone 0 0 0 1 1 // the top
    }
    \{ }
    }
    \{ "classname" "light" }
    \{ \{ {top} wood 0 0 0 1 1} }
    """
  blocks = parse(text)
  expect blocks.map(block => (block.entity, block.number, block.span.line))
    == [(0, 0, 4), (0, 1, 7), (2, 0, 10)]
  face = blocks[0].faces[0]
  expect face.plane == Vector(0, 0, 1, -16) and face.span.line == 5
  expect text[face.span.start..face.span.end] == "{top} stone 0 0 0 1 1"
  expect text[blocks[1].span.start..blocks[1].span.end] == "\{ }"
}

test "an entity is the world's only if every classname that it has says so" {
  (keys, is_in_world) = each(
    (`"classname" "worldspawn"`, true),
    (`"classname" "func_group" "classname" "func_group"`, true),
    (`"classname" "func_group" "classname" "func_door"`, false),
    (`"classname" "func_door" "classname" "func_group"`, false),
    (`"classname" "func_group "`, false),
    (`"classname" "func_group_2"`, false),
    (`"Classname" "func_group"`, false),
    (`// "classname" "func_group"`, false),
  )
  expect parse("\{ {keys}\n\{ } }")[0].is_in_world == is_in_world
}

test "any entity can omit a layer from export, even a later one that has no blocks" {
  value = each("1", "0", "", "10")
  omit = key_line("_tb_layer_omit_from_export", value)
  blocks = parse("\{ {key_line("classname", "worldspawn")} \{ } } \{ {omit} }")
  expect blocks[0].is_in_world == (value != "1")
}

test "a material doesn't depend on case, alignment or the face's format" {
  rest = each(
    "stone",
    "STONE 8 -8 90 0.5 1e-05",
    "\"stone\" 0 0 0 1 1",
    "stone [ 1 0 0 3 ] [0 -1 0 4] 0 1 1",
  )
  expect read_face("{top} {rest}").material == Material { name: "stone".bytes }
}

test "flags are part of a material" {
  rest = each("0 0 0 1 1 32 8 0", "[ 1 0 0 0 ] [ 0 1 0 0 ] 0 1 1 32 8 0")
  expect read_face("{top} e1u1/water {rest}").material.flags == ["32", "8"]
}

test "flags of zero are still flags" {
  rest = each("\"stone\" 0 0 0 1 1 0 0 0", "stone [ 1 0 0 0 ] [ 0 1 0 0 ] 0 1 1 0")
  expect read_face("{top} {rest}").material == Material { name: "stone".bytes, flags: some([]) }
}

test "a material's name may have a brace, or bytes that aren't UTF-8" {
  expect read_face("{top} \{fence 0 0 0 1 1").material.name == "\{fence".bytes
  expect read_face(concat([top, " ", [0xe9], " 0 0 0 1 1"])).material.name == [0xe9]
}

test "a coordinate may have a fraction of zeros" {
  expect read_face("(-0 0 16.000)(0 1 16.)(+1 0 16) stone").plane == Vector(0, 0, 1, -16)
}

test "a value may hold braces, slashes, quotes and line breaks" {
  value = each(`{ // }`, `say \"hi\" }`, `c:\quake\`, "two\nlines")
  blocks = parse("\u{feff}\{\r\n\"message\" \"{value}\"\r\n\{ }\r\n}\r\n")
  expect blocks.map(block => block.span.line) == [3 + value.count("\n")]
}

test "a quote that runs over a line that starts with a brace is refused where it opens" {
  inside = "a\nb{each("\n", "\r", "\r\n \t\u{1}\n ")}{each("\{", "}")}"
  part = each(key_line(inside, ""), key_line("message", inside), "\{ {top} \"{inside}\" }")
  text = "\{ {key_line("_note", "two\nlines")}{part} }"
  expect parse(text) fails Unreadable { line: 3, mistake: :runaway_quote }
}

test "a value that ends in a backslash may share its line with other quotes" {
  line = each(
    `"wad" "c:\quake\" "classname" "worldspawn"`,
    `"classname" "worldspawn" "wad" "c:\\quake\\" // the "id1" set`,
  )
  expect parse("\{\n{line}\n\{ }\n}")[0].is_in_world
}

test "a bad face is refused, with its line" {
  (text, mistake) = each(
    ("( 0 0 0.5 ) ( 0 1 0 ) ( 1 0 0 ) stone", Mistake.not_whole),
    ("( 0 0 1e3 ) ( 0 1 0 ) ( 1 0 0 ) stone", Mistake.not_whole),
    ("( 0 0 9223372036854775808 ) ( 0 1 0 ) ( 1 0 0 ) stone", Mistake.too_large),
    ("( 0 0 ) ( 0 1 0 ) ( 1 0 0 ) stone", Mistake.no_point),
    ("( 0 0 0 ) ( 0 1 0 ) stone", Mistake.no_point),
    ("( 0 0 0 ) ( 0 1 0 ) ( 1 0 0 )", Mistake.no_material),
    ("( 0 0 0 ) ( 0 1 0 ) ( 1 0 0 ) old stone", Mistake.bad_alignment),
    ("patchDef2", Mistake.in_block),
  )
  expect read_face(text) fails Unreadable(found) and found == Unreadable { line: 3, mistake }
}

test "a file that's empty or cut short is refused" {
  expect parse("") fails Unreadable { line: 1, mistake: :no_entity }
  expect parse("\{\n") fails Unreadable { line: 2, mistake: :in_entity }
  expect parse("\{ \"a\" }") fails Unreadable { line: 1, mistake: :no_value }
  expect parse("\{ \"a\" \"b }") fails Unreadable { line: 1, mistake: :open_quote }
  expect parse("\{ \{ {top} stone 0 0") fails Unreadable { line: 1, mistake: :in_block }
  expect parse("\{ }\n}") fails Unreadable { line: 2, mistake: :no_entity }
}

table Value      | spelling: Str {
  empty          | ""
  plain          | `start here`
  folder         | `c:\quake\`
  doubled_folder | `c:\\quake\\`
  speech         | `\"hi\" and \"bye\"`
  speech_inside  | `say \"hi\" } // \"{`
  speech_folder  | `\"id1\" in c:\`
  two_lines      | "one\nc:\\"
}

table Gap | spelling: Str {
  nothing | ""
  space   | " "
  newline | "\n"
  windows | "\r\n"
  comment | " // the \"id1\" set\n"
}

type Part = key(Value) | block | quoted_block

test "an entity reads as it was written, however its parts are spread over lines" (
  parts: List<(Part, Gap)>,
) {
  var text = "", properties = List<Property>()
  for (part, gap) in parts {
    match part {
      :key(value) => {
        text.add("\"_key\" \"{value.spelling}\"")
        properties.push(Property { key: "_key".bytes, value: value.spelling.bytes })
      }
      :block => text.add("\{ {top} stone }")
      :quoted_block => text.add("\{ {top} \"old stone\" }")
    }

    text.add(gap.spelling)
  }

  text.add("}")
  var reader = Reader { text: text.bytes }
  entity = reader.entity(0)
  expect entity.properties == properties and entity.blocks.size == parts.size - properties.size
}

// Lines of a level, in which each brace starts its own.
table Passage   | lines: Str                           | blocks: Int | is_slip: Bool {
  key           | `"message" "My yard"`                | 0           | false
  verse         | "\"message\" \"My\nold \{yard}\""    | 0           | false
  block         | "\{\n}"                              | 1           | false
  next_entity   | "}\n\{"                              | 0           | false
  open_key      | `"message`                           | 0           | true
  open_value    | `"message" "My yard`                 | 0           | true
  open_material | "\{\n(0 0 0)(0 1 0)(1 0 0) \"old\n}" | 1           | true
  end_of_face   | "\{\n(0 0 0)(0 1 0)(1 0 0) old\"\n}" | 1           | true
  end_of_key    | `message" "My yard"`                 | 0           | true
  folder        | `"wad" "c:\quake\"`                  | 0           | true
  inches        | `// the step is 5"`                  | 0           | true
}

type Passages = List<Passage> where it.size <= 5

test "a level is read in full or refused, whichever of its quotes are missing or stray" (
  passages: Passages,
) {
  lines = "\{\n{passages.map(passage => "{passage.lines}\n").join("")}}\n"
  for ending in ["\n", "\r", "\r\n", "\n\t ", "\r\u{c}"] {
    blocks = parse(lines.replace("\n", ending)) catch _ {
      expect passages.any(passage => passage.is_slip)
      continue
    }

    expect blocks.size == passages.sum(passage => passage.blocks)
  }
}

// An entity of one block, cut up so that its parts need nothing between them.
const entity_parts: List<Text> = [
  "\{",
  `"message"`,
  "\"in // out\rand back\"",
  "\{",
  "(",
  "0 0 16",
  ") ( 0 1 16 ) ( 1 0 16 ) stone [",
  "1 0 0 0",
  "] [ 0 1 0 0 ] 0 1 1",
  "}",
  "}",
]

test "a level is refused at its first zero byte, whichever stretch of it was lost" {
  whole = "\u{feff}// a yard\n{entity_parts.join("\n")}\n"
  for start in 0..whole.size {
    line = whole.bytes[..start].split('\n').count()
    var text = copy whole.bytes
    for at in start..whole.size {
      text[at] = 0
      expect parse(text) fails Unreadable(found)
        and found.line == line
        and found.mistake.message.contains("zero byte")
    }
  }
}

table Filler      | spelling: Str {
  space           | " "
  tab             | "\t"
  carriage_return | "\r"
  line_feed       | "\n"
  slashes         | "//"
  word            | "\{"
}

// It's in doubt once a comment has met a carriage return, which may or may not have ended it.
type Place = outside | in_comment | in_doubt

// Spaces and comments, and the line of the first comment that has text in doubt.
type Filling { text: Text = "", place: Place = :outside, doubtful_line: Int? = none }

fn Filling.add(edit self, filler: Filler) {
  if filler is :word and @place is :outside { return }
  match (filler, @place) {
    (:line_feed, _) => @place = :outside
    (:slashes, :outside) => @place = :in_comment
    (:carriage_return, :in_comment) => @place = :in_doubt
    (:slashes | :word, :in_doubt) => @meet_text()
    else => {}
  }

  @text.add(filler.spelling)
}

fn Filling.meet_text(edit self) { @doubtful_line = @doubtful_line else (1 + @text.count("\n")) }

test "a level is read in full or refused, wherever its comments and carriage returns are" (
  fillers: List<Filler>,
) {
  parts = entity_parts + entity_parts
  for at in 0..=parts.size {
    var filling = Filling {}
    for filler in fillers { filling.add(filler) }
    if at < parts.size and filling.place is :in_comment { filling.add(:line_feed) }
    if at < parts.size and filling.place is :in_doubt { filling.meet_text() }

    text = parts[..at].join("\r") + filling.text + parts[at..].join("\r")
    if filling.doubtful_line is some(line) {
      expect parse(text) fails Unreadable(found)
        and found.line == line
        and found.mistake.message.contains("carriage return")
    } else {
      expect parse(text).map(block => (block.entity, block.faces.size)) == [(0, 1), (1, 1)]
    }
  }
}
