// These tests run the real main on a simulated machine. Those in output/ use these helpers too.
import server/scenarios { CommandResult, read_file, run_command, write_file }
import ./samples {
  box_lines, braced, class_text, crate, cube_lines, entity_text, key_line, pillar, ramp_lines, wall,
  world,
}

fn sound() -> Text { entity_text([cube_lines(0, 8)]) }

fn doubled() -> Text { entity_text([cube_lines(0, 8), cube_lines(0, 8)]) }

fn with_tool(scene: fn()) {
  scenarios.run(main, autostart: false, () => {
    write_file("sound.map", sound())
    write_file("in/doubled.MAP", doubled())
    scene()
  })
}

// Checks a level that has problems. `lines` are those that are printed under its summary.
fn expect_printed(text: Str, summary: Str, options: Str = "", lines: Str = "") {
  write_file("entry.map", text)
  expect run_command("entry.map {options} --out out")
    == CommandResult { exit_code: 1, stdout: "entry.map: {summary}\n{lines}" }
}

// The names in a folder, in order.
fn names_in(folder: Str) -> List<Text> { io.list_names("./{folder}") }

// Each file's name and text.
fn files_in(folder: Str) -> Map<Text, Text> {
  Map.of(names_in(folder), name => (copy name, io.read_text("./{folder}/{name}")))
}

fn forbid(path: Str) {
  scenarios.main_host().edit_disk(disk => disk.denied.push(path))
}

fn in_the_way(source: Str, path: Str) -> Text {
  "brushcheck: {source}: {path} isn't known to be a cleaned level, so move it away\n"
}

test "a sound entry exits with 0" with scenarios {
  with_tool(() => {
    headline = "sound.map: kept 1 of 1 block; found no problems\n"
    expect run_command("sound.map --out out") == CommandResult { stdout: headline }
    expect read_file("out/sound.report.txt") == "{headline}grid: 1\n"
    expect read_file("out/sound.clean.map") == sound()
  })
}

test "each entry gets a report and a cleaned level, and a problem exits with 1" with scenarios {
  with_tool(() => {
    stdout = """
      doubled.MAP: kept 1 of 2 blocks; found 1 duplicate block
      sound.map: kept 1 of 1 block; found no problems

      """
    expect run_command("in/doubled.MAP sound.map -o .") == CommandResult { exit_code: 1, stdout }
    expect read_file("doubled.clean.map") == sound()
    expect read_file("doubled.report.txt")?.contains("removed: identical to entity 0") == true
    expect read_file("in/doubled.MAP") == doubled()
  })
}

// The keys that TrenchBroom gives a group or a layer.
fn editor_keys(kind: Str, name: Str, id: Int) -> Text {
  key_line("classname", "func_group")
    + key_line("_tb_type", kind)
    + key_line("_tb_name", name)
    + key_line("_tb_id", "{id}")
}

fn group(id: Int, blocks: [List<Text>]) -> Text {
  entity_text(blocks, editor_keys("_tb_group", "crates", id))
}

fn layer(omit: Str, blocks: [List<Text>]) -> Text {
  keys = editor_keys("_tb_layer", "sketch", 1) + key_line("_tb_layer_omit_from_export", omit)
  entity_text(blocks, keys)
}

test "a duplicated group loses its blocks, but stays and is reported" with scenarios {
  with_tool(() => {
    first = world([]) + group(1, [crate()])
    write_file("groups.map", first + group(2, [crate()]))
    stdout = "groups.map: kept 1 of 2 blocks; found 1 duplicate block\n"
    expect run_command("groups.map --out out") == CommandResult { exit_code: 1, stdout }
    expect read_file("out/groups.clean.map") == first + group(2, [])
    expect read_file("out/groups.report.txt") == """
      {stdout}grid: 1

      entity 2, block 0 (line 23)
        removed: identical to entity 1, block 0 (line 9)

      entity 2 has no blocks left

      """
    expect run_command("out/groups.clean.map --out again")
      == CommandResult { stdout: "groups.clean.map: kept 1 of 1 block; found no problems\n" }
  })
}

test "the world, its layers and its groups count as one entity" with scenarios {
  with_tool(() => {
    named_last = braced([braced(crate()), key_line("classname", "func_group")])
    expect_printed(
      world([crate()]) + layer("0", [crate()]) + named_last,
      "kept 1 of 3 blocks; found 2 duplicate blocks",
    )
    expect_printed(
      world([cube_lines(8, 24, "crate")]) + group(1, [crate()]),
      "kept 1 of 2 blocks; found 1 buried block",
    )
  })
}

test "a group's block doesn't stand in for another entity's or material's" with scenarios {
  with_tool(() => {
    door_keys = key_line("classname", "func_door") + key_line("targetname", "func_group")
    (door, detail) = (entity_text([crate()], door_keys), class_text("func_detail", [crate()]))
    expect_printed(
      world([]) + door + group(1, [crate()]) + detail + group(2, [crate()]),
      "kept 3 of 4 blocks; found 1 duplicate block, 3 buried blocks",
    )
    expect_printed(
      world([crate()]) + group(1, [cube_lines(0, 64, "wood")]),
      "kept 2 of 2 blocks; found 2 buried blocks",
    )
  })
}

test "a layer that's omitted from export keeps all entities separate" with scenarios {
  with_tool(() => {
    omitted = layer("1", [cube_lines(-64, 128, "crate")])
    expect_printed(
      world([]) + group(2, [crate()]) + omitted + group(3, [crate()]),
      "kept 3 of 3 blocks; found 2 buried blocks",
    )
  })
}

fn far_crate() -> List<Text> { box_lines([128, 0, 0], [192, 64, 64], "crate") }

fn doubled_door() -> Text { class_text("func_door", [far_crate(), far_crate()]) }

fn commented() -> Text { "{world([crate()])}// entity 1\n{doubled_door()}" }

fn with_mac_endings(text: Str) -> Text { text.replace("\n", "\r") }

test "an entry isn't checked if a comment goes on after a carriage return" with scenarios {
  mac_block = with_mac_endings("// brush 1\n{braced(far_crate())}")
  (text, line) = each(
    (with_mac_endings(commented()), 1),
    (with_mac_endings("// Game: Quake\n{commented()}"), 1),
    (braced([key_line("classname", "worldspawn"), braced(crate()), mac_block, "\n"]), 11),
  )
  why = "a comment goes on after a carriage return, so save the file with other line endings"
  with_tool(() => {
    expect_not_checked(text, "line {line}: {why}")
    expect_printed(commented(), "kept 2 of 3 blocks; found 1 duplicate block")
  })
}

test "a carriage return that hides nothing is only a space" with scenarios {
  keys = key_line("classname", "worldspawn") + key_line("message", "in // out\nand back")
  plain = with_mac_endings("{entity_text([crate()], keys)}{doubled_door()}// the end\n \n")
  with_tool(() => {
    for text in [commented().replace("\n", "\r\r\n"), plain] {
      expect_printed(text, "kept 2 of 3 blocks; found 1 duplicate block")
    }
  })
}

// The entry gets the usual report and loses its old level, and the next one is still checked.
fn expect_not_checked(text: Str, why: Str) {
  write_file("entry.map", sound())
  _ = run_command("entry.map --out out")
  write_file("entry.map", text)
  expect run_command("entry.map sound.map --out out") == CommandResult {
    exit_code: 2,
    stdout: "sound.map: kept 1 of 1 block; found no problems\n",
    stderr: "brushcheck: entry.map: {why}\n",
  }

  expect read_file("out/entry.report.txt") == "not checked: entry.map: {why}\n"
  expect read_file("out/entry.clean.map") is none
}

test "an entry isn't checked if it has a zero byte" with scenarios {
  lost = "}\n\{\n{far_crate().join("")}"
  (text, line) = each(
    (world([crate(), far_crate()]).replace(lost, "\0".repeat(lost.size)), 10),
    ("{world([crate()])}\0", 12),
    ("// a\0b\n{world([crate()])}", 1),
  )
  why = "line {line}: there's a zero byte, so the file may be damaged"
  with_tool(() => expect_not_checked(text, why))
}

// The example ramp, with more text on line 3, before its blocks, and after them.
fn ramp_between(start: Str, end: Str) -> Text {
  braced([key_line("classname", "worldspawn"), start, braced(ramp_lines()), braced(wall(21)), end])
}

test "an entry isn't checked if a value runs on over its blocks" with scenarios {
  (text, line) = each(
    (ramp_between("\"message\" \"My yard\n", "// the step is 5\"\n"), 3),
    (with_mac_endings(ramp_between(key_line("wad", `c:\quake\`), "// 5\"\n")), 1),
  )
  why = "this quote runs over a line that starts with a brace, so its closing quote may be missing"
  with_tool(() => expect_not_checked(text, "line {line}: {why}"))
}

test "any other value may run over lines" with scenarios {
  verse = ramp_between(key_line("message", "My \{old} yard\n(a first try)"), "")
  with_tool(() => expect_printed(verse, "kept 2 of 2 blocks; found 2 off-grid corners"))
}

// A box's faces, each with this text after its material in place of the usual alignment.
fn water(low: [Int; 3], high: [Int; 3], rest: Str) -> List<Text> {
  box_lines(low, high, "e1u1/water4").map(line => line.replace(" 0 0 0 1 1\n", " {rest}\n"))
}

test "a block with flags of zero doesn't go in favor of one with none" with scenarios {
  blocks = ["0 0 0 1 1", "0 0 0 1 1 0 0 0"].map(rest => water([0; 3], [64; 3], rest))
  text = world(blocks)
  with_tool(() => {
    expect_printed(text, "kept 2 of 2 blocks; found 2 buried blocks")
    expect read_file("out/entry.clean.map") == text
    remark = "(line 3): kept, since they aren't all of one material\n"
    expect read_file("out/entry.report.txt")?.ends_with(remark) == true
  })
}

test "a buried block stays if only it has flags, in the Valve 220 form too" with scenarios {
  axes = "[ 1 0 0 0 ] [ 0 -1 0 0 ] 0 1 1"
  kept = [water([0; 3], [64; 3], axes), water([8, 8, 8], [24, 32, 32], "{axes} 0 0 0")]
  text = world(kept + [water([40, 8, 8], [56, 32, 32], axes)])
  with_tool(() => {
    expect_printed(text, "kept 2 of 3 blocks; found 2 buried blocks")
    expect read_file("out/entry.clean.map") == world(kept)
  })
}

test "between faces that both have flags, zeros at the end don't count" with scenarios {
  blocks = [
    water([0; 3], [64; 3], "0 0 0 1 1 0 0 0"),
    water([0; 3], [64; 3], "0 0 0 1 1 0"),
    water([128, 0, 0], [192, 64, 64], "0 0 0 1 1 1 0 0"),
    water([136, 8, 8], [152, 32, 32], "0 0 0 1 1 1"),
  ]
  with_tool(() => {
    expect_printed(world(blocks), "kept 2 of 4 blocks; found 1 duplicate block, 1 buried block")
  })
}

test "the options reach the report" with scenarios {
  with_tool(() => {
    expect run_command("sound.map -o out --grid 16 --corners").exit_code == 1
    lines = (read_file("out/sound.report.txt") else "").lines().map(line => copy line)
    expect lines[..2] == ["sound.map: kept 1 of 1 block; found 7 off-grid corners", "grid: 16"]
    expect lines.has("  corner 7: (8, 8, 8)")
  })
}

fn ramp_gap(y: Int, other: Str = "entity 0, block 1 (line 10)") -> Text {
  "  gap of 0.334 near 64 {y} 21: corner (64, {y}, 64/3) of entity 0, block 0 (line 3) "
    + "misses {other}\n"
}

test "cracks are printed, and listed before the report's sections" with scenarios {
  (options, count, heading, lines) = each(
    ("--cracks 0.5", ", 2 cracks", "crack width: 0.500\n", ramp_gap(0) + ramp_gap(32)),
    ("--cracks 0.333", "", "crack width: 0.333\n", ""),
    ("", "", "", ""),
  )
  text = world([ramp_lines(), wall(21)])
  summary = "kept 2 of 2 blocks; found 2 off-grid corners{count}"
  with_tool(() => {
    expect_printed(text, summary, options, lines)
    expect read_file("out/entry.clean.map") == text
    expect read_file("out/entry.report.txt") == """
      entry.map: {summary}
      grid: 1
      {heading}{lines}
      entity 0, block 0 (line 3)
        off-grid corner (64, 0, 64/3)
        off-grid corner (64, 32, 64/3)

      """
  })
}

test "a post on a ramp makes seams, but a ramp beside another doesn't" with scenarios {
  var post = box_lines([8, 8, 0], [16, 16, 64], "wood")
  post[4] = "( 3 0 1 ) ( 0 1 0 ) ( 0 0 0 ) wood 0 0 0 1 1\n"
  blocks = "of entity 0, block 1 (line 10) rests on entity 0, block 0 (line 3)"
  with_tool(() => {
    expect_printed(
      world([ramp_lines(), post, wall(64)]),
      "kept 3 of 3 blocks; found 6 off-grid corners, 2 cracks",
      "--cracks 1",
      "  seam near 8 8 3: corner (8, 8, 8/3) {blocks}\n"
        + "  seam near 8 16 3: corner (8, 16, 8/3) {blocks}\n",
    )
    pair = world([ramp_lines(0, 32, length: 65), ramp_lines(32, 64, length: 65)])
    expect_printed(pair, "kept 2 of 2 blocks; found 4 off-grid corners", "--cracks 1")
  })
}

test "a group hides the world's corners, unless a layer is omitted, and a door doesn't"
    with scenarios {
  summary = "kept 3 of 3 blocks; found 2 off-grid corners"
  both = world([ramp_lines(), wall(21)])
  omit = key_line("classname", "func_group") + key_line("_tb_layer_omit_from_export", "1")
  grouped_wall = "entity 1, block 0 (line 13)"
  (text, count, lines) = each(
    (both + class_text("func_group", [pillar()]), "1 crack", ramp_gap(32)),
    (both + class_text("func_door", [pillar()]), "2 cracks", ramp_gap(0) + ramp_gap(32)),
    (
      world([ramp_lines()]) + class_text("func_group", [wall(21)]) + entity_text([pillar()], omit),
      "2 cracks",
      ramp_gap(0, grouped_wall) + ramp_gap(32, grouped_wall),
    ),
  )
  with_tool(() => expect_printed(text, "{summary}, {count}", "--cracks 1", lines))
}

test "see-through and open-ended blocks take no part in cracks" with scenarios {
  stone_topped = wall(21, "skip")[..5] + wall(21)[5..]
  with_tool(() => {
    expect_printed(
      world([ramp_lines(), stone_topped, pillar("*water1")]),
      "kept 3 of 3 blocks; found 2 off-grid corners, 2 cracks",
      "--cracks 1",
      ramp_gap(0) + ramp_gap(32),
    )
    expect_printed(
      world([ramp_lines(), wall(21, "e1u1/CLIP")]),
      "kept 2 of 2 blocks; found 2 off-grid corners",
      "--cracks 1",
    )
    expect_printed(
      world([ramp_lines(), wall(21)[..4] + wall(21)[5..]]),
      "kept 2 of 2 blocks; found 1 open-ended block, 2 off-grid corners",
      "--cracks 1",
    )
  })
}

test "a point that several blocks share is one crack" with scenarios {
  ramps = [ramp_lines(), ramp_lines(), ramp_lines(32, 64)]
  walls = [box_lines([64, 0, 22], [128, 64, 32]), box_lines([64, 32, 0], [128, 64, 21])]
  summary = "kept 4 of 5 blocks; found 1 duplicate block, 4 off-grid corners, 3 cracks"
  lines = """
      gap of 0.667 near 64 0 21: corner (64, 0, 64/3) of entity 0, block 0 (line 3) misses entity 0, block 3 (line 24)
      gap of 0.334 near 64 32 21: corner (64, 32, 64/3) of entity 0, block 0 (line 3) misses entity 0, block 4 (line 32)
      gap of 0.334 near 64 64 21: corner (64, 64, 64/3) of entity 0, block 2 (line 17) misses entity 0, block 4 (line 32)

    """
  with_tool(() => expect_printed(world(ramps[..] + walls), summary, "--cracks 1", lines))
}

test "five cracks are printed, and the report has the rest too" with scenarios {
  text = world([
    box_lines([-64; 3], [0, 0, 64]),
    box_lines([3, 4, 0], [32; 3]),
    box_lines([-32, 4, 0], [-16, 32, 32]),
    box_lines([4, -96, 0], [32, -68, 32]),
  ])
  summary = "kept 4 of 4 blocks; found 16 off-grid corners, 6 cracks"
  lines = [
    "5.000 near 3 4 0: corner (3, 4, 0) of entity 0, block 1 (line 11)",
    "5.000 near 3 4 32: corner (3, 4, 32) of entity 0, block 1 (line 11)",
    "4.000 near -32 4 0: corner (-32, 4, 0) of entity 0, block 2 (line 19)",
    "4.000 near -32 4 32: corner (-32, 4, 32) of entity 0, block 2 (line 19)",
    "4.000 near -16 4 0: corner (-16, 4, 0) of entity 0, block 2 (line 19)",
    "4.000 near -16 4 32: corner (-16, 4, 32) of entity 0, block 2 (line 19)",
  ].map(middle => "  gap of {middle} misses entity 0, block 0 (line 3)\n")
  with_tool(() => {
    expect_printed(text, summary, "--grid 8 --cracks 5", "{lines[..5].join("")}  and 1 more\n")
    start = "entry.map: {summary}\ngrid: 8\ncrack width: 5.000\n{lines.join("")}\nentity 0, block 1"
    expect read_file("out/entry.report.txt")?.starts_with(start) == true
  })
}

test "a wrong crack width is a wrong command line" with scenarios {
  with_tool(() => {
    for width in ["0", "16.001", ".5", "0.5000", "-1", "wide", "''", ""] {
      refused = run_command("sound.map --out out --cracks {width}")
      expect refused.exit_code == 2 and refused.stdout == "" and refused.stderr.contains("cracks")
    }

    expect read_file("out/sound.report.txt") is none
  })
}

test "a wrong command line exits with 2" with scenarios {
  with_tool(() => {
    for arguments in ["sound.map", "-o out", "sound.map -o out -g 0", "sound.map -o sound.map"] {
      expect run_command(arguments).exit_code == 2
    }

    expect read_file("sound.map") == sound()
  })
}

test "an output folder's path may end in /., even if the folder is new" with scenarios {
  folder = each("results", "results/", "results/.", "round/1", "in", ".", "in/..")
  command = "entries/start.map lost.map {each("", "--keep-names")} --out {folder}"
  with_tool(() => {
    write_file("entries/start.map", sound())
    dotted = run_command("{command}/.")
    expect dotted.stdout == "start.map: kept 1 of 1 block; found no problems\n"
    expect io.read_text(system.any_path("{folder}/start.report.txt")) == "{dotted.stdout}grid: 1\n"
    expect run_command(command) == dotted
  })
}

// As some editors write them, with 64.000 for 64.
fn with_decimals(line: Str) -> Text {
  (points, rest) = line.cut_last(')')
  words = points.words().map(word => if word is "(" | ")" { "{word}" } else { "{word}.000" })
  "{words.join(" ")} ){rest else ""}"
}

test "useless faces and empty blocks go, and the rest keeps its spelling" with scenarios {
  needed = cube_lines(0, 64).map(line => with_decimals(line))
  useless = [
    "( 0 0 0 ) ( 1 1 1 ) ( 2 2 2 )",
    "( 0 5 5 ) ( 0 9 5 ) ( 0 5 9 )",
    "( 128 0 0 ) ( 128 0 1 ) ( 64 64 0 )",
  ].map(points => with_decimals("{points} stone 0 0 0 1 1\n"))
  text = world([needed + useless, cube_lines(256, 128), box_lines([128, 0, 8], [192, 64, 8])])
  summary = "kept 1 of 3 blocks; found 2 empty blocks, 3 useless faces"
  with_tool(() => {
    expect_printed(text, summary)
    expect read_file("out/entry.clean.map") == world([needed])
    expect read_file("out/entry.report.txt") == """
      entry.map: {summary}
      grid: 1

      entity 0, block 0 (line 3)
        removed the stone face on line 10: its three points are in a line
        removed the stone face on line 11: it repeats the plane on line 4
        removed the stone face on line 12: it cuts nothing off

      entity 0, block 1 (line 14)
        removed: empty, since no point is inside all of its planes

      entity 0, block 2 (line 22)
        removed: empty, since it has no thickness

      """

    stdout = "entry.clean.map: kept 1 of 1 block; found 7 off-grid corners\n"
    expect run_command("out/entry.clean.map -g 128 -o again")
      == CommandResult { exit_code: 1, stdout }
    expect read_file("again/entry.clean.clean.map") == world([needed])
  })
}

test "a buried block that has a copy only goes in a second cleaning" with scenarios {
  (inner, outer) = (cube_lines(16, 32), cube_lines(0, 128))
  summary = "kept 2 of 3 blocks; found 1 duplicate block, 1 buried block"
  with_tool(() => {
    expect_printed(world([inner, inner, outer]), summary)
    expect read_file("out/entry.clean.map") == world([inner, outer])
    expect read_file("out/entry.report.txt") == """
      entry.map: {summary}
      grid: 1

      entity 0, block 0 (line 3)
        buried in entity 0, block 2 (line 19): kept, since one of a set of identical blocks always is

      entity 0, block 1 (line 11)
        removed: identical to entity 0, block 0 (line 3)

      """

    stdout = "entry.clean.map: kept 1 of 2 blocks; found 1 buried block\n"
    expect run_command("out/entry.clean.map -g 128 -o again")
      == CommandResult { exit_code: 1, stdout }
    expect read_file("again/entry.clean.clean.map") == world([outer])
  })
}

test "a coordinate may be anything that fits in 64 bits" with scenarios {
  most = Int.max_value()
  everything = cube_lines(Int.min_value(), most)
  with_tool(() => {
    write_file("over.map", world([cube_lines(0, most)]).replace("{most}", "9223372036854775808"))
    write_file("far.map", world([everything, cube_lines(most - 1, most)]))
    stdout = "far.map: kept 1 of 2 blocks; found 1 buried block\n"
    reason = "over.map: line 5: a coordinate doesn't fit in 64 bits\n"
    expect run_command("over.map far.map --out out")
      == CommandResult { exit_code: 2, stdout, stderr: "brushcheck: {reason}" }
    expect files_in("out") == Map.of_pairs([
      ("over.report.txt", "not checked: {reason}"),
      ("far.clean.map", world([everything])),
      (
        "far.report.txt",
        "{stdout}grid: 1\n\nentity 0, block 1 (line 11)\n"
          + "  removed: buried in entity 0, block 0 (line 3)\n",
      ),
    ])
  })
}

test "a corner that's halfway between two grid points is near the greater" with scenarios {
  var wedge = box_lines([-8, 0, -8], [1, 32, 0], "wood")
  wedge[5] = "( 0 0 0 ) ( 0 1 0 ) ( 2 0 -1 ) wood 0 0 0 1 1\n"
  text = world([wedge, box_lines([1, 0, -8], [64, 32, -1])])
  summary = "kept 2 of 2 blocks; found 2 off-grid corners, 2 cracks"
  blocks = "of entity 0, block 0 (line 3) misses entity 0, block 1 (line 11)"
  lines = "  gap of 0.500 near 1 0 0: corner (1, 0, -1/2) {blocks}\n"
    + "  gap of 0.500 near 1 32 0: corner (1, 32, -1/2) {blocks}\n"
  with_tool(() => {
    expect_printed(text, summary, "--cracks 016.0", lines)
    expect read_file("out/entry.clean.map") == text
    expect read_file("out/entry.report.txt") == """
      entry.map: {summary}
      grid: 1
      crack width: 16.000
      {lines}
      entity 0, block 0 (line 3)
        off-grid corner (1, 0, -1/2)
        off-grid corner (1, 32, -1/2)

      """
  })
}
