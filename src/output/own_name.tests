// What a run with --keep-names leaves in the output folder.
import server/scenarios { CommandResult, check_concurrent, read_file, run_command, write_file }
import ../samples { crate, cube_lines, ramp_lines, wall, world }

test "a cleaned level keeps its entry's exact name, and replaces the earlier ones" with scenarios {
  (name, stem) = each(("start.map", "start"), ("E1M1.MAP", "E1M1"), ("arena", "arena"))
  with_tool(() => {
    write_file("entries/{name}", world([crate(), crate()]))
    write_file("first/{name}", sound())
    for option in ["--keep-names", ""] { _ = run_command("first/{name} --out pack {option}") }
    stdout = "{name}: kept 1 of 2 blocks; found 1 duplicate block\n"
    expect run_command("--keep-names entries/{name} --out pack")
      == CommandResult { exit_code: 1, stdout }
    expect names_in("pack") == ["{name}", "{stem}.report.txt"]
    expect read_file("pack/{name}") == world([crate()])
    expect run_command("pack/{name} --out again")
      == CommandResult { stdout: "{name}: kept 1 of 1 block; found no problems\n" }
  })
}

test "keeping names changes no level, report or printed line" with scenarios {
  options = each("", "--cracks 0.5 --corners", "--grid 16 --cracks 1")
  with_tool(() => {
    write_file("entries/E1M1.MAP", world([ramp_lines(), wall(21)]))
    write_file("arena", world([cube_lines(0, 128), cube_lines(8, 24)]))
    usual = run_command("entries/E1M1.MAP arena --out usual {options}")
    expect usual.exit_code == 1
    expect usual.stdout.ends_with("arena: kept 1 of 2 blocks; found 1 buried block\n")
    expect run_command("entries/E1M1.MAP arena --out pack --keep-names {options}") == usual
    expect names_in("pack") == ["E1M1.MAP", "E1M1.report.txt", "arena", "arena.report.txt"]
    for (name, stem) in [("E1M1.MAP", "E1M1"), ("arena", "arena")] {
      expect read_file("pack/{name}") == read_file("usual/{stem}.clean.map")
      expect read_file("pack/{stem}.report.txt") == read_file("usual/{stem}.report.txt")
    }
  })
}

test "a bad entry loses its old level under either name" with scenarios {
  (source, why) = ("resent/sound.map", "line 4: a coordinate isn't a whole number")
  with_tool(() => {
    write_file("resent/sound.map", sound().replace("( 8 0 0 )", "( 8.5 0 0 )"))
    _ = run_command("sound.map -o pack --keep-names")
    _ = run_command("sound.map -o pack")
    expect run_command("{source} -o pack --keep-names")
      == CommandResult { exit_code: 2, stderr: "brushcheck: {source}: {why}\n" }
    expect names_in("pack") == ["sound.report.txt"]
    expect read_file("pack/sound.report.txt") == "not checked: {source}: {why}\n"
  })
}

test "keeping names changes nothing for an entry that can't be opened" with scenarios {
  (source, why) =
    each(("lost/sound.map", "no such file or folder"), ("locked/sound.map", "access is denied"))
  with_tool(() => {
    write_file("locked/sound.map", sound())
    forbid("locked/sound.map")
    for option in ["--keep-names", ""] { _ = run_command("sound.map -o pack {option}") }
    had = files_in("pack")
    expect run_command("{source} -o pack --keep-names")
      == CommandResult { exit_code: 2, stderr: "brushcheck: {source}: {why}\n" }
    expect files_in("pack") == had
  })
}

test "a path with no name to keep is refused for the usual reason" with scenarios {
  name = each("", ".", "..")
  with_tool(() => {
    expect run_command("in/{name} -o pack --keep-names") == run_command("in/{name} -o usual")
    expect names_in("pack").is_empty()
    expect read_file("usual/{name}.report.txt") == "not checked: in/{name}: it's a folder\n"
  })
}

test "a.clean.map and a.map each keep their own cleaned level in a new pack" with scenarios {
  (first, second) = (cube_lines(0, 64), cube_lines(64, 128))
  with_tool(() => {
    write_file("a.clean.map", world([first, second, first]))
    write_file("a.map", world([first, first]))
    expect run_command("a.clean.map a.map --out pack --keep-names") == CommandResult {
      exit_code: 1,
      stdout: "a.clean.map: kept 2 of 3 blocks; found 1 duplicate block\n"
        + "a.map: kept 1 of 2 blocks; found 1 duplicate block\n",
    }

    expect names_in("pack") == ["a.clean.map", "a.clean.report.txt", "a.map", "a.report.txt"]
    expect read_file("pack/a.clean.map") == world([first, second])
    expect read_file("pack/a.map") == world([first])
    expect run_command("pack/a.clean.map pack/a.map --out look") == CommandResult {
      stdout: "a.clean.map: kept 2 of 2 blocks; found no problems\n"
        + "a.map: kept 1 of 1 block; found no problems\n",
    }
  })
}

test "one entry's new level isn't removed as another's leftover" with scenarios {
  name = each("sound.clean.map", "SOUND.Clean.MAP")
  entries = each("sound.map in/{name}", "in/{name} sound.map")
  with_tool(() => {
    _ = run_command("sound.map -o pack")
    write_file("in/{name}", world([crate()]))
    if entries.starts_with("in/sound.clean.map") {
      // The leftover is in this entry's way until the other's turn.
      stdout = "sound.map: kept 1 of 1 block; found no problems\n"
      stderr = in_the_way("in/{name}", "pack/{name}")
      expect run_command("{entries} -o pack --keep-names")
        == CommandResult { exit_code: 2, stdout, stderr }
    }

    expect run_command("{entries} -o pack --keep-names") == run_command("{entries} -o usual")
    levels = names_in("pack").filter(found => not found.ends_with(".report.txt"))
    expect levels == [name, "sound.map"]
    expect read_file("pack/{name}") == world([crate()])
    expect read_file("pack/sound.map") == sound()
  })
}

test "a leftover goes if the entry that shares its name saves no level" with scenarios {
  with_tool(() => {
    _ = run_command("sound.map -o pack")
    write_file("in/sound.clean.map", world([crate()]))
    forbid("pack/sound.clean.report.txt")
    expect run_command("in/sound.clean.map sound.map -o pack --keep-names").exit_code == 2
    expect read_file("pack/sound.map") == sound()
    expect read_file("pack/sound.clean.map") is none
  })
}

test "a level that can't be saved leaves no report, and can be run again" with scenarios {
  with_tool(() => {
    first = run_command("sound.map -o pack --keep-names")
    had = files_in("pack")
    scenarios.main_host().edit_disk(disk => { disk.max_file_size = sound().size - 1 })
    expect run_command("sound.map -o pack --keep-names").exit_code == 2
    expect names_in("pack").is_empty()
    scenarios.main_host().edit_disk(disk => { disk.max_file_size = sound().size })
    expect run_command("sound.map -o pack --keep-names") == first
    expect files_in("pack") == had
  })
}

test "a file that arrives during the check isn't overwritten, or taken for kept" with scenarios {
  with_tool(() => {
    _ = run_command("sound.map -o pack --keep-names")
    scenarios.set_disk_fault(:slow(1s))
    running = scenarios.start_command("sound.map -o pack --keep-names")
    scenarios.wait_for(1m, () => read_file("pack/sound.report.txt") is none)
    write_file("pack/sound.map", doubled())
    expect running.wait_for_exit(1m) == 2
    expect files_in("pack") == Map.of_pairs([("sound.map", doubled())])
  })
}

test "a run that keeps names takes turns with one that doesn't" with scenarios {
  with_tool(() => {
    write_file("in/sound.map", world([crate(), crate()]))
    check_concurrent("sound.map -o pack", "in/sound.map -o pack --keep-names")
  })
}

test "whatever fails, keeping names leaves no earlier level beside a new report" with scenarios {
  resent = each(world([crate(), crate()]), "\{")
  with_tool(() => {
    _ = run_command("sound.map -o pack --keep-names")
    _ = run_command("sound.map -o pack")
    write_file("sound.map", resent)
    old_report = read_file("pack/sound.report.txt")
    simulate(() => { _ = run_command("sound.map -o pack --keep-names") })
    if read_file("pack/sound.report.txt") is some(text) {
      levels = (read_file("pack/sound.map"), read_file("pack/sound.clean.map"))
      if text == old_report {
        expect (levels.0 is none or levels.0 == sound()) and levels.1 == sound()
      } else if text.starts_with("not checked") {
        expect levels is (none, none)
      } else {
        expect (levels.0 is none or levels.0 == world([crate()])) and levels.1 is none
      }
    }
  })
}

test "whatever fails, no kept level outlasts its report, and the run can be repeated"
    with scenarios {
  (first, resent) = (each("sound.map", "sound.MAP"), each(world([crate(), crate()]), "\{"))
  with_tool(() => {
    write_file(first, sound())
    _ = run_command("{first} -o pack --keep-names")
    write_file("in/sound.map", resent)
    command = "in/sound.map --keep-names -o"
    simulate(() => { _ = run_command("{command} pack") })
    for level in names_in("pack").filter(found => found.equals_no_case_ascii("sound.map")) {
      expect read_file("pack/sound.report.txt")?.starts_with("{level}: kept ") == true
    }

    expect run_command("{command} pack") == run_command("{command} fresh")
    expect files_in("pack") == files_in("fresh")
  })
}
