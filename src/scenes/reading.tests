// Which entries the command can read, and what it says of the others.
import server/scenarios { CommandResult, read_file, run_command, write_file }
import ../main { expect_printed, files_in, sound, with_tool }
import ../samples {
  box_lines, braced, class_text, crate, cube_lines, entity_text, key_line, ramp_lines, wall, world,
}

fn far_crate() -> List<Text> { box_lines([128, 0, 0], [192, 64, 64], "crate") }

fn doubled_door() -> Text { class_text("func_door", [far_crate(), far_crate()]) }

fn commented() -> Text { "{world([crate()])}// entity 1\n{doubled_door()}" }

fn with_mac_endings(text: Str) -> Text { text.replace("\n", "\r") }

// The example ramp, with more text on line 3, before its blocks, and after them.
fn ramp_between(start: Str, end: Str) -> Text {
  braced([key_line("classname", "worldspawn"), start, braced(ramp_lines()), braced(wall(21)), end])
}

// The entry gets the usual report and loses its old level, and the next one is still checked.
fn expect_not_checked(text: Str, why: Str) {
  write_file("entry.map", sound())
  _ = run_command("entry.map --out out")
  write_file("entry.map", text)
  expect run_command("entry.map sound.map --out out") == CommandResult {
    exit_code: 2,
    stdout: "sound.map: kept 1 of 1 block; found no problems\n",
    stderr: "brushcheck: entry.map: {why}\n",
  }

  expect read_file("out/entry.report.txt") == "not checked: entry.map: {why}\n"
  expect read_file("out/entry.clean.map") is none
}

test "an entry isn't checked if a comment goes on after a carriage return" with scenarios {
  mac_block = with_mac_endings("// brush 1\n{braced(far_crate())}")
  (text, line) = each(
    (with_mac_endings(commented()), 1),
    (with_mac_endings("// Game: Quake\n{commented()}"), 1),
    (braced([key_line("classname", "worldspawn"), braced(crate()), mac_block, "\n"]), 11),
  )
  why = "a comment goes on after a carriage return, so save the file with other line endings"
  with_tool(() => {
    expect_not_checked(text, "line {line}: {why}")
    expect_printed(commented(), "kept 2 of 3 blocks; found 1 duplicate block")
  })
}

test "a carriage return that hides nothing is only a space" with scenarios {
  keys = key_line("classname", "worldspawn") + key_line("message", "in // out\nand back")
  plain = with_mac_endings("{entity_text([crate()], keys)}{doubled_door()}// the end\n \n")
  with_tool(() => {
    for text in [commented().replace("\n", "\r\r\n"), plain] {
      expect_printed(text, "kept 2 of 3 blocks; found 1 duplicate block")
    }
  })
}

test "an entry isn't checked if it has a zero byte" with scenarios {
  lost = "}\n\{\n{far_crate().join("")}"
  (text, line) = each(
    (world([crate(), far_crate()]).replace(lost, "\0".repeat(lost.size)), 10),
    ("{world([crate()])}\0", 12),
    ("// a\0b\n{world([crate()])}", 1),
  )
  why = "line {line}: there's a zero byte, so the file may be damaged"
  with_tool(() => expect_not_checked(text, why))
}

test "an entry isn't checked if a value runs on over its blocks" with scenarios {
  (text, line) = each(
    (ramp_between("\"message\" \"My yard\n", "// the step is 5\"\n"), 3),
    (with_mac_endings(ramp_between(key_line("wad", `c:\quake\`), "// 5\"\n")), 1),
  )
  why = "this quote runs over a line that starts with a brace, so its closing quote may be missing"
  with_tool(() => expect_not_checked(text, "line {line}: {why}"))
}

test "any other value may run over lines" with scenarios {
  verse = ramp_between(key_line("message", "My \{old} yard\n(a first try)"), "")
  with_tool(() => expect_printed(verse, "kept 2 of 2 blocks; found 2 off-grid corners"))
}

test "a coordinate may be anything that fits in 64 bits" with scenarios {
  most = Int.max_value()
  everything = cube_lines(Int.min_value(), most)
  with_tool(() => {
    write_file("over.map", world([cube_lines(0, most)]).replace("{most}", "9223372036854775808"))
    write_file("far.map", world([everything, cube_lines(most - 1, most)]))
    stdout = "far.map: kept 1 of 2 blocks; found 1 buried block\n"
    reason = "over.map: line 5: a coordinate doesn't fit in 64 bits\n"
    expect run_command("over.map far.map --out out")
      == CommandResult { exit_code: 2, stdout, stderr: "brushcheck: {reason}" }
    expect files_in("out") == Map.of_pairs([
      ("over.report.txt", "not checked: {reason}"),
      ("far.clean.map", world([everything])),
      (
        "far.report.txt",
        "{stdout}grid: 1\n\nentity 0, block 1 (line 11)\n"
          + "  removed: buried in entity 0, block 0 (line 3)\n",
      ),
    ])
  })
}
