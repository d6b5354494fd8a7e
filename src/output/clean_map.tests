// What a run without --keep-names leaves in the output folder.
import file_details
import server/scenarios { CommandResult, check_concurrent, read_file, run_command, write_file }
import ../samples { crate, cube_lines, entity_text, world }

type Trouble =
  | fine
  | garbled
  | missing
  | folder
  | forbidden
  | link_to_itself
  | long_name
  | report_is_forbidden
  | level_is_link_to_itself
  | level_is_folder

type Troubles = List<Trouble> where 1 <= it.size <= 4

fn link_to_itself(folder: Str, name: Str) {
  io.make_folders("./{folder}")
  file_details.make_symlink(system.any_path(name), system.any_path("{folder}/{name}"))
}

// Makes an entry, and gives its results the same trouble in both folders. Returns its stem.
fn make_entry(trouble: Trouble, number: Size) -> Text {
  stem = "a".repeat(if trouble is :long_name { 246 } else { 1 }) + " ".repeat(number)
  source = "in/{stem}.map"
  match trouble {
    :missing => {}
    :garbled => write_file(source, "\{")
    :folder => write_file("{source}/inner.map", sound())
    :forbidden => forbid(source)
    :link_to_itself => link_to_itself("in", "{stem}.map")
    else => write_file(source, entity_text([cube_lines(0, number)]))
  }

  for out in ["alone", "together"] {
    match trouble {
      :report_is_forbidden => forbid("{out}/{stem}.report.txt")
      :level_is_link_to_itself => link_to_itself(out, "{stem}.clean.map")
      :level_is_folder => write_file("{out}/{stem}.clean.map/inner.map", sound())
      else => {}
    }
  }

  stem
}

test "a bad entry loses its old results, and doesn't stop the others" with scenarios {
  with_tool(() => {
    _ = run_command("in/doubled.MAP -o out")
    write_file("in/doubled.MAP", doubled().replace("( 8 0 0 )", "( 8.5 0 0 )"))
    reason = "in/doubled.MAP: line 4: a coordinate isn't a whole number\n"
    expect run_command("in/doubled.MAP lost.map sound.map -o out") == CommandResult {
      exit_code: 2,
      stdout: "sound.map: kept 1 of 1 block; found no problems\n",
      stderr: "brushcheck: {reason}brushcheck: lost.map: no such file or folder\n",
    }

    expect read_file("out/doubled.report.txt") == "not checked: {reason}"
    expect read_file("out/doubled.clean.map") is none
  })
}

test "entries that are checked together fare just as each does alone" (troubles: Troubles)
    with scenarios {
  with_tool(() => {
    var stems = List<Text>(), expected = CommandResult {}
    for number, trouble in troubles {
      stem = make_entry(trouble, number)
      alone = run_command("'in/{stem}.map' -o alone")
      expect (alone.exit_code < 2) == (trouble is :fine)
      expected.exit_code = max(expected.exit_code, alone.exit_code)
      expected.stdout.add(alone.stdout)
      expected.stderr.add(alone.stderr.replace("alone/", "together/"))
      stems.push(stem)
    }

    entries = stems.map(stem => "'in/{stem}.map'").join(" ")
    expect run_command("{entries} -o together") == expected
    for name in stems.flat_map(stem => ["{stem}.report.txt", "{stem}.clean.map"]) {
      expect read_file("together/{name}") == read_file("alone/{name}")
    }
  })
}

test "without the option, a level under its entry's name is left alone" with scenarios {
  resent = each(doubled(), "\{")
  with_tool(() => {
    write_file("pack/sound.map", world([crate()]))
    write_file("sound.map", resent)
    _ = run_command("sound.map -o pack")
    expect read_file("pack/sound.map") == world([crate()])
  })
}

test "two runs into one folder act as if one ran after the other" with scenarios {
  same_folder = each("out", "out/.")
  with_tool(() => {
    write_file("in/sound.map", entity_text([cube_lines(0, 4), cube_lines(0, 4)]))
    check_concurrent("sound.map -o out", "in/sound.map -o {same_folder}")
  })
}

test "whatever fails, a report is never beside a level that it doesn't describe" with scenarios {
  with_tool(() => {
    _ = run_command("sound.map -o out")
    smaller = entity_text([cube_lines(0, 4)])
    write_file("sound.map", smaller + entity_text([cube_lines(4, 4)]))
    old_report = read_file("out/sound.report.txt")
    simulate(() => { _ = run_command("sound.map -o out") })
    if read_file("out/sound.report.txt") is some(text) and not text.starts_with("not checked") {
      expected = if text == old_report { sound() } else { smaller + entity_text([]) }
      expect read_file("out/sound.clean.map") == expected
    }
  })
}
