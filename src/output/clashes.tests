// Runs that are refused as a whole, since their files would be in each other's places.
import file_details
import server/scenarios { CommandResult, read_file, run_command, write_file }

test "entries that would share a report are refused" with scenarios {
  with_tool(() => {
    write_file("in/Sound.map", sound())
    stderr = "brushcheck: sound.map and in/Sound.map would share a report, so rename one\n"
    expect run_command("sound.map in/Sound.map -o out") == CommandResult { exit_code: 2, stderr }
    expect read_file("out/sound.report.txt") is none
  })
}

test "a space at either end makes a name a different one" with scenarios {
  name = each("sound .map", " sound.map")
  with_tool(() => {
    write_file("in/{name}", doubled())
    expect run_command("sound.map 'in/{name}' -o out").exit_code == 1
    expect read_file("out/sound.clean.map") == sound()
  })
}

test "an entry can't keep the name of another's report" with scenarios {
  name = each("sound.report.txt", "Sound.Report.TXT")
  entries = each("sound.map in/{name}", "in/{name} sound.map")
  with_tool(() => {
    write_file("in/{name}", sound())
    stderr = "brushcheck: in/{name} has the name of the report on sound.map, so rename one\n"
    expect run_command("{entries} -o pack --keep-names") == CommandResult { exit_code: 2, stderr }
    expect names_in("pack").is_empty()
    expect run_command("{entries} -o pack").exit_code == 0
  })
}

test "an entry is never overwritten" with scenarios {
  name = each("sound.clean.map", "sound.report.txt")
  with_tool(() => {
    write_file("in/{name}", doubled())
    stderr = "brushcheck: in/{name} would be overwritten, so choose another --out\n"
    expect run_command("sound.map in/{name} -o ./in") == CommandResult { exit_code: 2, stderr }
    expect read_file("in/{name}") == doubled()
  })
}

test "keeping names never overwrites or removes an entry" with scenarios {
  (name, text) = (each("start.map", "sound.clean.map"), each(doubled(), "\{"))
  with_tool(() => {
    write_file("pack/{name}", text)
    stderr = "brushcheck: pack/{name} would be overwritten, so choose another --out\n"
    expect run_command("sound.map pack/{name} -o ./pack --keep-names")
      == CommandResult { exit_code: 2, stderr }
    expect names_in("pack") == [name]
    expect read_file("pack/{name}") == text
  })
}

test "a kept level isn't removed if it's an entry too" with scenarios {
  with_tool(() => {
    write_file("sound.MAP", sound())
    _ = run_command("sound.MAP -o pack --keep-names")
    had = files_in("pack")
    file_details.make_symlink("pack/sound.MAP", "other.map")
    stderr = "brushcheck: other.map would be overwritten, so choose another --out\n"
    expect run_command("sound.map other.map -o pack --keep-names")
      == CommandResult { exit_code: 2, stderr }
    expect files_in("pack") == had
  })
}

test "a clash among later entries stops the first one too" with scenarios {
  with_tool(() => {
    write_file("first/start.map", sound())
    write_file("second/Start.map", doubled())
    shared = "first/start.map and second/Start.map would share a report, so rename one"
    expect run_command("sound.map first/start.map second/Start.map --out out")
      == CommandResult { exit_code: 2, stderr: "brushcheck: {shared}\n" }
    expect names_in("out").is_empty()

    overwritten = "first/start.map would be overwritten, so choose another --out"
    expect run_command("sound.map first/start.map --out first --keep-names")
      == CommandResult { exit_code: 2, stderr: "brushcheck: {overwritten}\n" }
    expect files_in("first") == Map.of_pairs([("start.map", sound())])
  })
}
