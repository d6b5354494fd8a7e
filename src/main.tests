// These tests run the real main on a simulated machine, and are about its command line. Those in
// output/ and scenes/ run it in the same way, with these helpers.
import server/scenarios { CommandResult, read_file, run_command, write_file }
import ./samples { cube_lines, entity_text }

pub fn sound() -> Text { entity_text([cube_lines(0, 8)]) }

fn doubled() -> Text { entity_text([cube_lines(0, 8), cube_lines(0, 8)]) }

// The machine starts with two entries, sound.map and in/doubled.MAP.
pub fn with_tool(scene: fn()) {
  scenarios.run(main, autostart: false, () => {
    write_file("sound.map", sound())
    write_file("in/doubled.MAP", doubled())
    scene()
  })
}

// Checks a level that has problems. `lines` are those that are printed under its summary.
pub fn expect_printed(text: Str, summary: Str, options: Str = "", lines: Str = "") {
  write_file("entry.map", text)
  expect run_command("entry.map {options} --out out")
    == CommandResult { exit_code: 1, stdout: "entry.map: {summary}\n{lines}" }
}

// The names in a folder, in order.
fn names_in(folder: Str) -> List<Text> { io.list_names("./{folder}") }

// Each file's name and text.
pub fn files_in(folder: Str) -> Map<Text, Text> {
  Map.of(names_in(folder), name => (copy name, io.read_text("./{folder}/{name}")))
}

fn forbid(path: Str) {
  scenarios.main_host().edit_disk(disk => disk.denied.push(path))
}

// The complaint about a file that's under an entry's own name, and isn't its kept level.
fn in_the_way(source: Str, path: Str) -> Text {
  "brushcheck: {source}: {path} isn't known to be a cleaned level, so move it away\n"
}

test "a sound entry exits with 0" with scenarios {
  with_tool(() => {
    headline = "sound.map: kept 1 of 1 block; found no problems\n"
    expect run_command("sound.map --out out") == CommandResult { stdout: headline }
    expect read_file("out/sound.report.txt") == "{headline}grid: 1\n"
    expect read_file("out/sound.clean.map") == sound()
  })
}

test "each entry gets a report and a cleaned level, and a problem exits with 1" with scenarios {
  with_tool(() => {
    stdout = """
      doubled.MAP: kept 1 of 2 blocks; found 1 duplicate block
      sound.map: kept 1 of 1 block; found no problems

      """
    expect run_command("in/doubled.MAP sound.map -o .") == CommandResult { exit_code: 1, stdout }
    expect read_file("doubled.clean.map") == sound()
    expect read_file("doubled.report.txt")?.contains("removed: identical to entity 0") == true
    expect read_file("in/doubled.MAP") == doubled()
  })
}

test "the options reach the report" with scenarios {
  with_tool(() => {
    expect run_command("sound.map -o out --grid 16 --corners").exit_code == 1
    lines = (read_file("out/sound.report.txt") else "").lines().map(line => copy line)
    expect lines[..2] == ["sound.map: kept 1 of 1 block; found 7 off-grid corners", "grid: 16"]
    expect lines.has("  corner 7: (8, 8, 8)")
  })
}

test "a wrong command line exits with 2" with scenarios {
  with_tool(() => {
    for arguments in ["sound.map", "-o out", "sound.map -o out -g 0", "sound.map -o sound.map"] {
      expect run_command(arguments).exit_code == 2
    }

    expect read_file("sound.map") == sound()
  })
}

test "a wrong crack width is a wrong command line" with scenarios {
  with_tool(() => {
    for width in ["0", "16.001", ".5", "0.5000", "-1", "wide", "''", ""] {
      refused = run_command("sound.map --out out --cracks {width}")
      expect refused.exit_code == 2 and refused.stdout == "" and refused.stderr.contains("cracks")
    }

    expect read_file("out/sound.report.txt") is none
  })
}

test "an output folder's path may end in /., even if the folder is new" with scenarios {
  folder = each("results", "results/", "results/.", "round/1", "in", ".", "in/..")
  command = "entries/start.map lost.map {each("", "--keep-names")} --out {folder}"
  with_tool(() => {
    write_file("entries/start.map", sound())
    dotted = run_command("{command}/.")
    expect dotted.stdout == "start.map: kept 1 of 1 block; found no problems\n"
    expect io.read_text(system.any_path("{folder}/start.report.txt")) == "{dotted.stdout}grid: 1\n"
    expect run_command(command) == dotted
  })
}
