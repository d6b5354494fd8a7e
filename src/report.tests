import ./samples { Sketch, class_text, cube_lines, entity_text, key_line, world }

fn report(text: Str, style: Style = Style {}) -> Report {
  report_on("a.map", entry.check(text), style)
}

test "a sound level has no problems" {
  expect report(entity_text([cube_lines(0, 8)])) == Report {
    style: Style {},
    file_name: "a.map",
    summary: "kept 1 of 1 block; found no problems",
    details: "",
    has_problems: false,
  }
}

test "a block that goes is told why, and its corners don't count" {
  blocks = [cube_lines(0, 8), cube_lines(0, 8), cube_lines(1, 3), cube_lines(5, 5)]
  found = report(entity_text(blocks) + entity_text([cube_lines(8, 0)]), Style { grid: 8 })
  expect found.summary
    == "kept 1 of 5 blocks; found 2 empty blocks, 1 duplicate block, 1 buried block"
  expect found.details == """

    entity 0, block 1 (line 10)
      removed: identical to entity 0, block 0 (line 2)

    entity 0, block 2 (line 18)
      removed: buried in entity 0, block 0 (line 2)

    entity 0, block 3 (line 26)
      removed: empty, since it has no thickness

    entity 1, block 0 (line 36)
      removed: empty, since no point is inside all of its planes

    entity 1 has no blocks left

    """
}

test "a buried block that stays is told why" {
  (outer, inner) = (cube_lines(0, 8), cube_lines(2, 4))
  (text, remark) = each(
    (
      entity_text([outer]) + entity_text([inner]),
      "buried in entity 0, block 0 (line 2): kept, since that's in another entity",
    ),
    (
      entity_text([outer, inner, inner]),
      "buried in entity 0, block 0 (line 2): kept, since one of a set of identical blocks always is",
    ),
    (
      entity_text([outer, cube_lines(0, 8, "wood")]),
      "the same shape as entity 0, block 0 (line 2): kept, since they aren't all of one material",
    ),
  )
  expect report(text).details.lines().has("  {remark}")
}

test "a group is only called another entity than the world if a layer is omitted" {
  inner = cube_lines(2, 4)
  omitted = entity_text([], key_line("_tb_layer_omit_from_export", "1"))
  (rest, reason) = each(
    (class_text("func_group", [cube_lines(2, 4, "wood")]), "they aren't all of one material"),
    (class_text("func_group", [inner]).repeat(2), "one of a set of identical blocks always is"),
    (class_text("func_group", [inner]) + omitted, "that's in another entity"),
    (class_text("func_detail", [inner]), "that's in another entity"),
  )
  lines = report(world([cube_lines(0, 8)]) + rest).details.lines().map(line => copy line)
  expect lines[1..3] == [
    "entity 1, block 0 (line 14)",
    "  buried in entity 0, block 0 (line 3): kept, since {reason}",
  ]
}

test "an open-ended block's useless faces and off-grid corners are listed too" {
  extra: List<Text> = [
    "( 0 0 0 ) ( 1 1 1 ) ( 2 2 2 ) wood\n",
    "( 0 5 5 ) ( 0 9 5 ) ( 0 5 9 ) wood\n",
    "( 9 0 0 ) ( 9 0 1 ) ( 9 1 0 ) \u{7f}wood\n",
    "( 6 8 0 ) ( 8 7 -2 ) ( 8 8 1 ) wood\n",
  ]
  found = report(entity_text([cube_lines(0, 8)[..5] + extra]))
  expect found.summary
    == "kept 1 of 1 block; found 1 open-ended block, 3 useless faces, 1 off-grid corner"
  expect found.details == """

    entity 0, block 0 (line 2)
      open-ended: kept, but it needs closing
      removed the wood face on line 8: its three points are in a line
      removed the wood face on line 9: it repeats the plane on line 3
      removed the \u{fffd}wood face on line 10: it cuts nothing off
      off-grid corner (8, 23/3, 0)

    """
}

test "every corner and face can be listed" {
  sides = cube_lines(0, 8)
  text = entity_text([[sides[0], sides[2], sides[4], "( 0 0 3 ) ( 0 2 0 ) ( 1 0 0 ) wood\n"]])
  found = report(text, Style { lists_corners: true })
  expect not found.has_problems
  expect found.details == """

    entity 0, block 0 (line 2)
      corner 0: (0, 0, 0)
      corner 1: (0, 0, 3)
      corner 2: (0, 2, 0)
      corner 3: (1, 0, 0)
      stone face on line 3: corners 0 2 1
      stone face on line 4: corners 0 1 3
      stone face on line 5: corners 0 3 2
      wood face on line 6: corners 1 2 3

    """
}

test "only cracks after the fifth are counted as more" {
  (count, printed, last) = each((1, 1, "0"), (5, 5, "4"), (1209, 6, "  and 1,204 more"))
  cracks = List.filled_by(count, at => "{at}")
  lines = Report { ..report(entity_text([])), cracks }.printed_lines()[1..]
  expect lines.size == printed and lines.last() == last
}

test "an entry's name is read back from its report, but only if it was checked" (stem: Text) {
  checked = entry.check(entity_text([cube_lines(0, 8), cube_lines(0, 8)]))
  for name in ["{stem}.map", "{stem}.MAP", "{stem}"] {
    text = report_on(name, checked, Style {}).saved_text()
    expect name_in_headline(text, stem_of(name)) == name
    expect name_in_headline(not_checked_text("{name}: it's a folder"), stem_of(name)) is none
  }
}

// A face or a brace, and how it's laid out. It has a line to itself if it and the piece before it
// both end theirs.
table Ending | spelling: Str {
  newline    | "\n"
  space      | " "
  windows    | " \r\n"
  comment    | "\t// ( \{ }\n"
}

data Layout { is_indented: Bool, ending: Ending }
data Piece { indent: Text, body: Text, ending: Text }

type Layouts = List<Layout> where it.size > 0
type Sketches = List<Sketch> where it.size <= 12

fn Sketch.bodies(self) -> List<Text> { ["\{"] + @faces() + ["}"] }

fn text_of(pieces: [Piece]) -> Text {
  pieces.map(piece => "{piece.indent}{piece.body}{piece.ending}").join("")
}

// What's left of the pieces from `first` to `last` once they've been removed.
fn stump(pieces: [Piece], first: Size, last: Size) -> Text {
  if pieces[first - 1].ending.ends_with("\n") and pieces[last].ending.ends_with("\n") { return "" }
  pieces[first].indent + pieces[last].ending
}

test "the cleaned level lacks just what the report says was removed" (
  sketches: Sketches,
  layouts: Layouts,
) {
  var bodies: List<Text> = ["\{"]
  for sketch in sketches { bodies.append(sketch.bodies()) }
  bodies.push("}")
  pieces = List.filled_by(bodies.size, at => {
    Layout { is_indented, ending } = layouts[at % layouts.size]
    Piece {
      indent: if is_indented { " \t" } else { "" },
      body: bodies[at],
      ending: ending.spelling,
    }
  })

  text = text_of(pieces)
  details = report(text).details
  var expected = text_of(pieces[..1]), first = 1, removals = 0
  for number, sketch in sketches {
    last = first + sketch.bodies().size - 1
    heading = "\nentity 0, block {number} (line {1 + text_of(pieces[..first]).count("\n")})\n"
    section = (details.cut_text(heading).1 else "").cut_text("\n\n").0
    if section.starts_with("  removed: ") {
      expected.add(stump(pieces, first, last))
      removals += 1
    } else {
      for at in first..=last {
        name = pieces[at].body.words().get(15) else "brace"
        if section.contains(
          "removed the {name} face on line {1 + text_of(pieces[..at]).count("\n")}:"
        ) {
          expected.add(stump(pieces, at, at))
          removals += 1
        } else {
          expected.add(text_of(pieces[at..at + 1]))
        }
      }
    }

    first = last + 1
  }

  expect entry.check(text).cleaned() == (expected + text_of(pieces[first..])).bytes
  expect details.count("removed") == removals
}
