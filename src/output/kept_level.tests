// Which file --keep-names takes for an entry's old level, and that it spares every other.
import file_details
import server/scenarios { CommandResult, read_file, run_command, write_file }
import ../samples { crate, cube_lines, ramp_lines, wall, world }

table Name | spelling: Str | stem: Str {
  lower    | "a.map"       | "a"
  upper    | "a.MAP"       | "a"
  bare     | "a"           | "a"
  twice    | "a.map.map"   | "a.map"
}

fn Name.is_kept_in(self, files: Map<Text, Text>) -> Bool {
  files.has(@spelling)
    and files.get("{@stem}.report.txt")?.starts_with("{@spelling}: kept ") == true
}

type Sent = sound | broken | missing | folder

// The organizer puts a file of their own in the pack, or checks an entry into it.
type Step = put(Name) | check(Name, Sent) | keep(Name, Sent)
type Steps = List<Step> where it.size <= 8

// No two numbers give the same level or report. Returns the entry's path.
fn send(name: Name, sent: Sent, number: Size) -> Text {
  source = "in/{number}/{name.spelling}"
  match sent {
    :sound => write_file(source, world(List.filled_by(number + 1, at => cube_lines(at, at + 1))))
    :broken => write_file(source, "\{")
    :missing => {}
    :folder => write_file("{source}/inner.map", sound())
  }

  source
}

// A run with --keep-names, and the pack's files on either side of it.
data PackRun { name: Name, sent: Sent, exit_code: Int, had: Map<Text, Text>, has: Map<Text, Text> }

fn pack_runs(steps: [Step]) -> List<PackRun> {
  io.make_folders("pack")
  var runs = List<PackRun>()
  for number, step in steps {
    match step {
      :put(name) => write_file("pack/{name.spelling}", "// original {number}\n{sound()}")
      :check(name, sent) => _ = run_command("{send(name, sent, number)} -o pack")
      :keep(name, sent) => {
        had = files_in("pack")
        exit_code = run_command("{send(name, sent, number)} -o pack --keep-names").exit_code
        runs.push(PackRun { name, sent, exit_code, had, has: files_in("pack") })
      }
    }
  }

  runs
}

test "whatever came before, keeping names touches only an entry's own results" (steps: Steps)
    with scenarios {
  with_tool(() => {
    for PackRun { name, sent, exit_code, had, has } in pack_runs(steps) {
      is_in_the_way = had.has(name.spelling) and not name.is_kept_in(had)
      expect exit_code == if sent is :sound and not is_in_the_way { 0 } else { 2 }
      if is_in_the_way or sent is :missing | :folder { expect has == had }

      kept = Name.all.filter(other => other.stem == name.stem and other.is_kept_in(had))
      own = kept.map(other => "{other.spelling}")
        + ["{name.stem}.report.txt", "{name.stem}.clean.map"]
      expect had.all((file, text) => own.has(file) or has.get(file) == text)
    }
  })
}

test "whatever came before, no kept level outlasts its report" (steps: Steps) with scenarios {
  with_tool(() => {
    for PackRun { had, has, .. } in pack_runs(steps) {
      for name in Name.all.filter(name => name.is_kept_in(had)) {
        report_name = "{name.stem}.report.txt"
        expect (has.get(name.spelling) == had.get(name.spelling))
          == (has.get(report_name) == had.get(report_name))
      }
    }
  })
}

test "a slip on the command line destroys no original" with scenarios {
  with_tool(() => {
    for name in ["start.map", "dm1.map"] { write_file("entries/{name}", world([crate(), crate()])) }
    _ = run_command("entries/start.map --out entries")
    write_file("old/dm1.map", world([ramp_lines(), wall(21)]))
    write_file("old/end.map", world([crate()]))
    var expected = files_in("entries")

    stdout = "end.map: kept 1 of 1 block; found no problems\n"
    stderr = "brushcheck: entires/start.map: no such file or folder\n"
      + in_the_way("old/dm1.map", "entries/dm1.map")
    expect run_command("entires/start.map old/dm1.map old/end.map --out entries --keep-names")
      == CommandResult { exit_code: 2, stdout, stderr }

    expected["end.map"] = world([crate()])
    expected["end.report.txt"] = "{stdout}grid: 1\n"
    expect files_in("entries") == expected
  })
}

test "only a summary for exactly its name makes a file a kept level" with scenarios {
  beside = each(
    "",
    "sound.map: kept for the finals\n",
    "sound.MAP: kept 1 of 1 block; found no problems\n",
    "my sound.map: kept 1 of 1 block; found no problems\n",
    "\nsound.map: kept 1 of 1 block; found no problems\n",
    "not checked: sound.map: no such file or folder\n",
  )
  with_tool(() => {
    for name in ["sound.map", "sound.clean.map"] { write_file("pack/{name}", doubled()) }
    write_file("pack/sound.report.txt", beside)
    had = files_in("pack")
    expect run_command("sound.map -o pack --keep-names")
      == CommandResult { exit_code: 2, stderr: in_the_way("sound.map", "pack/sound.map") }
    expect files_in("pack") == had
  })
}

test "a link or a folder is never a kept level" with scenarios {
  target = each(some("sound.clean.map"), some("nowhere.map"), some("../in/doubled.MAP"), none)
  with_tool(() => {
    _ = run_command("sound.map -o pack")
    if target is some(path) {
      file_details.make_symlink(system.any_path(path), "pack/sound.map")
    } else {
      io.make_folders("pack/sound.map")
    }

    expect run_command("sound.map -o pack --keep-names")
      == CommandResult { exit_code: 2, stderr: in_the_way("sound.map", "pack/sound.map") }
    expect names_in("pack") == ["sound.clean.map", "sound.map", "sound.report.txt"]
  })
}

test "a kept level is known again, however odd its name" with scenarios {
  name = each("a: kept.map", "a\tb.map", "\u{feff}a.map", ".map", "..map", "not checked")
  with_tool(() => {
    for text in [sound(), world([crate()])] {
      write_file("in/{name}", text)
      expect run_command("'in/{name}' -o pack --keep-names").exit_code == 0
      expect read_file("pack/{name}") == text
    }
  })
}

test "a resent entry's old level goes, however its extension was spelled" with scenarios {
  with_tool(() => {
    for source in ["E1M1.MAP", "arena", "resent/dm2.map"] { write_file(source, world([crate()])) }
    _ = run_command("E1M1.MAP arena --out pack --keep-names")
    write_file("pack/dm2", world([crate(), crate()]))
    write_file("resent/E1M1.map", world([ramp_lines(), wall(21)]))
    write_file("resent/arena.map", "\{\n")

    resent = run_command("resent/E1M1.map resent/arena.map resent/dm2.map --out pack --keep-names")
    expect resent.exit_code == 2 and resent.stderr.contains("resent/arena.map: line 2")
    expect resent.stdout == """
      E1M1.map: kept 2 of 2 blocks; found 2 off-grid corners
      dm2.map: kept 1 of 1 block; found no problems

      """
    expect names_in("pack")
      == ["E1M1.map", "E1M1.report.txt", "arena.report.txt", "dm2", "dm2.map", "dm2.report.txt"]
    expect read_file("pack/dm2") == world([crate(), crate()])
  })
}

test "one entry's report isn't removed as another's kept level" with scenarios {
  runs = each("sound.map sound.report.txt.map", "sound.map,sound.report.txt")
  with_tool(() => {
    for source in ["sound.report.txt", "sound.report.txt.map"] { write_file(source, sound()) }
    for _ in 0..2 {
      expect run_command("sound.report.txt -o pack --keep-names").exit_code == 0
    }

    for entries in runs.split(',') { _ = run_command("{entries} -o pack --keep-names") }
    expect read_file("pack/sound.report.txt")?.starts_with("sound.map: kept ") == true
  })
}

test "a kept level of another spelling excuses no file in the way, even its hard link"
    with scenarios {
  first = each("sound.MAP", "sound")
  with_tool(() => {
    write_file(first, sound())
    _ = run_command("{first} -o pack --keep-names")
    file_details.make_hard_link("pack/{first}", "pack/sound.map")
    had = files_in("pack")
    expect run_command("sound.map -o pack --keep-names")
      == CommandResult { exit_code: 2, stderr: in_the_way("sound.map", "pack/sound.map") }
    expect files_in("pack") == had
  })
}

test "only the extension's case may change, whether or not the disk ignores case" with scenarios {
  ignores_case = each(false, true)
  with_tool(() => {
    scenarios.main_host().edit_disk(disk => { disk.ignores_case = ignores_case })
    for source in ["first/sound.MAP", "third/Sound.map"] { write_file(source, world([crate()])) }
    for source in ["first/sound.MAP", "sound.map"] {
      expect run_command("{source} -o pack --keep-names").exit_code == 0
    }

    (exit_code, added) = if ignores_case { (2, "") } else { (0, "Sound.map Sound.report.txt ") }
    expect run_command("third/Sound.map -o pack --keep-names").exit_code == exit_code
    expect names_in("pack").join(" ") == "{added}sound.map sound.report.txt"
    expect read_file("pack/sound.map") == sound()
  })
}
