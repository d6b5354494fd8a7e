// Which blocks and faces the command removes, and what it reports of them.
import server/scenarios { CommandResult, read_file, run_command, write_file }
import ../main { expect_printed, with_tool }
import ../samples { box_lines, braced, class_text, crate, cube_lines, entity_text, key_line, world }

// As some editors write them, with 64.000 for 64.
fn with_decimals(line: Str) -> Text {
  (points, rest) = line.cut_last(')')
  words = points.words().map(word => if word is "(" | ")" { "{word}" } else { "{word}.000" })
  "{words.join(" ")} ){rest else ""}"
}

// The keys that TrenchBroom gives a group or a layer.
fn editor_keys(kind: Str, name: Str, id: Int) -> Text {
  key_line("classname", "func_group")
    + key_line("_tb_type", kind)
    + key_line("_tb_name", name)
    + key_line("_tb_id", "{id}")
}

fn group(id: Int, blocks: [List<Text>]) -> Text {
  entity_text(blocks, editor_keys("_tb_group", "crates", id))
}

fn layer(omit: Str, blocks: [List<Text>]) -> Text {
  keys = editor_keys("_tb_layer", "sketch", 1) + key_line("_tb_layer_omit_from_export", omit)
  entity_text(blocks, keys)
}

// A box's faces, each with this text after its material in place of the usual alignment.
fn water(low: [Int; 3], high: [Int; 3], rest: Str) -> List<Text> {
  box_lines(low, high, "e1u1/water4").map(line => line.replace(" 0 0 0 1 1\n", " {rest}\n"))
}

test "useless faces and empty blocks go, and the rest keeps its spelling" with scenarios {
  needed = cube_lines(0, 64).map(line => with_decimals(line))
  useless = [
    "( 0 0 0 ) ( 1 1 1 ) ( 2 2 2 )",
    "( 0 5 5 ) ( 0 9 5 ) ( 0 5 9 )",
    "( 128 0 0 ) ( 128 0 1 ) ( 64 64 0 )",
  ].map(points => with_decimals("{points} stone 0 0 0 1 1\n"))
  text = world([needed + useless, cube_lines(256, 128), box_lines([128, 0, 8], [192, 64, 8])])
  summary = "kept 1 of 3 blocks; found 2 empty blocks, 3 useless faces"
  with_tool(() => {
    expect_printed(text, summary)
    expect read_file("out/entry.clean.map") == world([needed])
    expect read_file("out/entry.report.txt") == """
      entry.map: {summary}
      grid: 1

      entity 0, block 0 (line 3)
        removed the stone face on line 10: its three points are in a line
        removed the stone face on line 11: it repeats the plane on line 4
        removed the stone face on line 12: it cuts nothing off

      entity 0, block 1 (line 14)
        removed: empty, since no point is inside all of its planes

      entity 0, block 2 (line 22)
        removed: empty, since it has no thickness

      """

    stdout = "entry.clean.map: kept 1 of 1 block; found 7 off-grid corners\n"
    expect run_command("out/entry.clean.map -g 128 -o again")
      == CommandResult { exit_code: 1, stdout }
    expect read_file("again/entry.clean.clean.map") == world([needed])
  })
}

test "a buried block that has a copy only goes in a second cleaning" with scenarios {
  (inner, outer) = (cube_lines(16, 32), cube_lines(0, 128))
  summary = "kept 2 of 3 blocks; found 1 duplicate block, 1 buried block"
  with_tool(() => {
    expect_printed(world([inner, inner, outer]), summary)
    expect read_file("out/entry.clean.map") == world([inner, outer])
    expect read_file("out/entry.report.txt") == """
      entry.map: {summary}
      grid: 1

      entity 0, block 0 (line 3)
        buried in entity 0, block 2 (line 19): kept, since one of a set of identical blocks always is

      entity 0, block 1 (line 11)
        removed: identical to entity 0, block 0 (line 3)

      """

    stdout = "entry.clean.map: kept 1 of 2 blocks; found 1 buried block\n"
    expect run_command("out/entry.clean.map -g 128 -o again")
      == CommandResult { exit_code: 1, stdout }
    expect read_file("again/entry.clean.clean.map") == world([outer])
  })
}

test "a duplicated group loses its blocks, but stays and is reported" with scenarios {
  with_tool(() => {
    first = world([]) + group(1, [crate()])
    write_file("groups.map", first + group(2, [crate()]))
    stdout = "groups.map: kept 1 of 2 blocks; found 1 duplicate block\n"
    expect run_command("groups.map --out out") == CommandResult { exit_code: 1, stdout }
    expect read_file("out/groups.clean.map") == first + group(2, [])
    expect read_file("out/groups.report.txt") == """
      {stdout}grid: 1

      entity 2, block 0 (line 23)
        removed: identical to entity 1, block 0 (line 9)

      entity 2 has no blocks left

      """
    expect run_command("out/groups.clean.map --out again")
      == CommandResult { stdout: "groups.clean.map: kept 1 of 1 block; found no problems\n" }
  })
}

test "the world, its layers and its groups are one owner" with scenarios {
  with_tool(() => {
    named_last = braced([braced(crate()), key_line("classname", "func_group")])
    expect_printed(
      world([crate()]) + layer("0", [crate()]) + named_last,
      "kept 1 of 3 blocks; found 2 duplicate blocks",
    )
    expect_printed(
      world([cube_lines(8, 24, "crate")]) + group(1, [crate()]),
      "kept 1 of 2 blocks; found 1 buried block",
    )
  })
}

test "a group's block doesn't stand in for another entity's or material's" with scenarios {
  with_tool(() => {
    door_keys = key_line("classname", "func_door") + key_line("targetname", "func_group")
    (door, detail) = (entity_text([crate()], door_keys), class_text("func_detail", [crate()]))
    expect_printed(
      world([]) + door + group(1, [crate()]) + detail + group(2, [crate()]),
      "kept 3 of 4 blocks; found 1 duplicate block, 3 buried blocks",
    )
    expect_printed(
      world([crate()]) + group(1, [cube_lines(0, 64, "wood")]),
      "kept 2 of 2 blocks; found 2 buried blocks",
    )
  })
}

test "a layer that's omitted from export keeps all entities separate" with scenarios {
  with_tool(() => {
    omitted = layer("1", [cube_lines(-64, 128, "crate")])
    expect_printed(
      world([]) + group(2, [crate()]) + omitted + group(3, [crate()]),
      "kept 3 of 3 blocks; found 2 buried blocks",
    )
  })
}

test "a block with flags of zero doesn't go in favor of one with none" with scenarios {
  blocks = ["0 0 0 1 1", "0 0 0 1 1 0 0 0"].map(rest => water([0; 3], [64; 3], rest))
  text = world(blocks)
  with_tool(() => {
    expect_printed(text, "kept 2 of 2 blocks; found 2 buried blocks")
    expect read_file("out/entry.clean.map") == text
    remark = "(line 3): kept, since they aren't all of one material\n"
    expect read_file("out/entry.report.txt")?.ends_with(remark) == true
  })
}

test "a buried block stays if only it has flags, in the Valve 220 form too" with scenarios {
  axes = "[ 1 0 0 0 ] [ 0 -1 0 0 ] 0 1 1"
  kept = [water([0; 3], [64; 3], axes), water([8, 8, 8], [24, 32, 32], "{axes} 0 0 0")]
  text = world(kept + [water([40, 8, 8], [56, 32, 32], axes)])
  with_tool(() => {
    expect_printed(text, "kept 2 of 3 blocks; found 2 buried blocks")
    expect read_file("out/entry.clean.map") == world(kept)
  })
}

test "between faces that both have flags, zeros at the end don't count" with scenarios {
  blocks = [
    water([0; 3], [64; 3], "0 0 0 1 1 0 0 0"),
    water([0; 3], [64; 3], "0 0 0 1 1 0"),
    water([128, 0, 0], [192, 64, 64], "0 0 0 1 1 1 0 0"),
    water([136, 8, 8], [152, 32, 32], "0 0 0 1 1 1"),
  ]
  with_tool(() => {
    expect_printed(world(blocks), "kept 2 of 4 blocks; found 1 duplicate block, 1 buried block")
  })
}
