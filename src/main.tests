// These tests run the real main on a simulated machine.
import file_details
import file_trees
import sim
import server/scenarios { CommandResult, check_concurrent, run_command, write_file }
import ./tests/helpers/commands { output_of, readers, refusal, state_reads, weekly_report }
import ./tests/helpers/faults { Damage, max_file_operations, run_interrupted }
import ./tests/helpers/machine {
  as_another_program, entries_in, files_in, monday_log, with_machine,
}
import ./tests/helpers/samples { autumn_log, other_log, with_monday }

test "a damaged sketch is reported, and never counted or merged" with scenarios {
  damage = each(Damage.all)
  with_monday(() => {
    expect output_of("verify") == "the catalog and 5 sketch files are intact\n"
    names = files_in("audience/sketches").keys()
    for name in names { damage.apply("audience/sketches/{name}") }
    before = files_in("audience")
    for command in ["verify", "count jazz", "import later.csv"] {
      expect run_command(command) is CommandResult { exit_code: 3, stdout: "", .. }
    }

    report = run_command("verify").stderr
    expect names.all(name => report.contains(name))
    expect files_in("audience") == before
  })
}

test "a file that can't be read hides no other from verify" with scenarios {
  (unreadable, removed) = each((0, 1), (1, 0))
  with_monday(() => {
    names = files_in("audience/sketches").keys().map(name => "sketches/{name}")
    scenarios.main_host().edit_disk(disk => disk.denied.push("audience/{names[unreadable]}"))
    denial = "\"audience/{names[unreadable]}\": access is denied"
    expect run_command("verify") == refusal(1, denial)

    scenarios.remove_file("audience/{names[removed]}")
    expect run_command("verify")
      == refusal(3, "{denial}; damaged or missing in the store: {names[removed]}")
  })
}

test "a damaged catalog is reported, and never replaced" with scenarios {
  damage = each(Damage.all)
  with_monday(() => {
    damage.apply("audience/catalog")
    before = files_in("audience")
    for command in ["verify", "shows", "ranking", "count jazz", "import later.csv"] {
      expect run_command(command) == refusal(3, "damaged or missing in the store: catalog")
    }

    expect files_in("audience") == before
  })
}

test "a folder with only a damaged catalog still holds a store" with scenarios {
  with_machine(() => {
    write_file("audience/catalog", "not a catalog\n")
    expect run_command("init") == refusal(1, "that folder already holds a store")
    expect run_command("verify") == refusal(3, "damaged or missing in the store: catalog")
    expect entries_in("audience") == ["catalog"]
  })
}

test "a lost folder of sketches is reported as damage" with scenarios {
  with_monday(() => {
    scenarios.main_host().edit_disk(disk => {
      disk.files.retain((path, _) => not path.starts_with("audience/sketches/"))
      disk.folders.retain((path, _) => path != "audience/sketches")
    })

    for command in ["verify", "count jazz", "import later.csv"] {
      expect run_command(command) is CommandResult { exit_code: 3, stdout: "", .. }
    }
  })
}

test "even an empty store misses its sketches, and `init` doesn't hide that" with scenarios {
  with_machine(() => {
    _ = output_of("init")
    as_another_program(() => io.remove("audience/sketches"))
    for _ in 0..2 {
      for command in ["verify", "import monday.csv"] {
        expect run_command(command) == refusal(3, "damaged or missing in the store: sketches")
      }

      expect run_command("init") == refusal(1, "that folder already holds a store")
    }
  })
}

// What can be left where a part of the store was.
type Remains = nothing | empty_file | broken_link

fn lose(path: Path, remains: Remains) {
  as_another_program(() => {
    io.remove_tree(path)
    match remains {
      :nothing => {}
      :empty_file => io.save(path, "")
      :broken_link => file_details.make_symlink("gone", path)
    }
  })
}

test "whichever part a store loses, that's reported, and no command changes it" with scenarios {
  (part, remains) = (each("catalog", "sketches"), each(Remains.all))
  (first_log, next_log) = (each("", monday_log), each("", monday_log, autumn_log))
  with_machine(() => {
    _ = output_of("init")
    _ = output_of("import -", first_log)
    lose("audience/{part}", remains)

    // That leaves what an `init` does if it's killed, which isn't a store yet.
    if part == "catalog" and first_log == "" and remains is not :empty_file {
      expect run_command("verify").stderr.contains("there's no store")
      return
    }

    before = (entries_in("audience"), files_in("audience"))
    expect run_command("init") == refusal(1, "that folder already holds a store")
    for command in ["verify", "import -"] {
      ended = run_command(command, next_log)
      expect ended.exit_code == 3 and ended.stderr.replace(",", "").words().has(part)
    }

    for reader in readers { _ = run_command(reader) }
    expect (entries_in("audience"), files_in("audience")) == before
  })
}

test "two commands at once act as if one ran after the other" with scenarios {
  set_time_limit(120s)
  commands = ["import later.csv", "import other.csv", "count jazz or news", "verify"]
  (first, second) = (each(commands), each(commands))
  with_monday(() => {
    write_file("other.csv", other_log)
    check_concurrent(first, second, reads: state_reads)
  })
}

test "an import that's waiting for its log holds up no other command" with scenarios {
  command = each("count all", "shows", "verify", "import later.csv")
  with_monday(() => {
    waiting = scenarios.start_command("import -")
    waiting.type_text("time,show,token\n")
    expect waiting.wait_for_exit(1s) is none
    expect scenarios.start_command(command).wait_for_exit(5s) == 0

    waiting.type_text("2026-10-05T21:45:00Z,jazz,token-eve\n")
    waiting.close_input()
    expect waiting.wait_for_exit(5s) == 0
    listeners = if command == "import later.csv" { 5 } else { 4 }
    expect output_of("count all") == "{listeners} listeners (exact)\n"
  })
}

test "an import is refused if its store is replaced by one of another size" with scenarios {
  hashes = each(2, 5000)
  with_machine(() => {
    _ = output_of("init")
    waiting = scenarios.start_command("import -")
    waiting.type_text(monday_log)
    expect waiting.wait_for_exit(1s) is none
    scenarios.remove_file("audience/catalog")
    _ = output_of("init --hashes {hashes}")
    before = files_in("audience")

    waiting.close_input()
    expect waiting.wait_for_exit(5s) == 1
    expect waiting.stderr()
      == "listeners: the store was replaced while the logs were read; nothing was imported\n"
    expect files_in("audience") == before
  })
}

// The ways in which the name `audience` can pass from its store to the one in `other`. The first is
// then in `last_term`, unless it was removed.
type Handover = renamed | relinked | removed

fn Handover.prepare(self) {
  if self is not :relinked { return }
  io.rename("audience", "last_term")
  file_details.make_symlink("last_term", "audience")
}

fn Handover.apply(self) {
  match self {
    :renamed => io.rename("audience", "last_term")
    :relinked | :removed => io.remove_tree("audience")
  }

  if self is :relinked {
    file_details.make_symlink("other", "audience")
  } else {
    io.rename("other", "audience")
  }
}

fn Handover.other_folder(self) -> Text {
  if self is :relinked { "other" } else { "audience" }
}

fn Handover.what_remains_of(self, files: Map<Text, List<u8>>) -> Map<Text, List<u8>> {
  if self is :removed { Map() } else { files }
}

test "an import lands whole in one store, whenever another takes its place" with scenarios {
  set_time_limit(120s)
  (handover, is_other_new) = (each(Handover.all), each(false, true))
  operation = each(1..=max_file_operations)
  with_monday(() => {
    for folder in ["other", "other_after"] {
      _ = output_of("-s {folder} init")
      if not is_other_new { _ = output_of("-s {folder} import -", other_log) }
    }

    _ = output_of("-s other_after import later.csv")
    _ = output_of("-s first_after init")
    _ = output_of("-s first_after import monday.csv later.csv")
    (first, other) = (files_in("audience"), files_in("other"))
    as_another_program(() => handover.prepare())
    ended = run_interrupted("import later.csv", operation, () => handover.apply()) else return

    stores = (files_in("last_term"), files_in(handover.other_folder()))
    left_alone = handover.what_remains_of(first)
    if ended.exit_code == 0 {
      expect stores == (handover.what_remains_of(files_in("first_after")), other)
        or stores == (left_alone, files_in("other_after"))
    } else {
      expect ended.exit_code == 1 and stores == (left_alone, other)
    }
  })
}

test "a command that only reads answers from one store, and changes neither" with scenarios {
  set_time_limit(120s)
  (handover, command) = (each(Handover.all), each("verify", "ranking", weekly_report))
  operation = each(1..=max_file_operations)
  with_monday(() => {
    _ = output_of("-s other init")
    _ = output_of("-s other import -", other_log)
    answers = [run_command(command), run_command("-s other {command}")]
    (first, other) = (files_in("audience"), files_in("other"))
    as_another_program(() => handover.prepare())
    ended = run_interrupted(command, operation, () => handover.apply()) else return

    expect files_in(handover.other_folder()) == other
    if handover is :removed {
      expect answers.has(ended) or ended is CommandResult { exit_code: 1, stdout: "", .. }
    } else {
      expect answers.has(ended) and files_in("last_term") == first
    }
  })
}

test "`init` never changes a store that takes the place of its folder" with scenarios {
  (handover, operation) = (each(Handover.all), each(1..=max_file_operations))
  with_machine(() => {
    _ = output_of("-s other init")
    _ = output_of("-s other import monday.csv")
    other = files_in("other")
    as_another_program(() => {
      io.make_folders("audience")
      handover.prepare()
    })

    ended = run_interrupted("init", operation, () => handover.apply()) else return
    expect files_in(handover.other_folder()) == other
    expect ended.exit_code is 0 | 1
    if handover is not :removed {
      expect run_command("-s last_term verify").exit_code == ended.exit_code
    }
  })
}

test "an import is refused if another store's files are moved in as it saves" with scenarios {
  operation = each(1..=max_file_operations)
  with_monday(() => {
    _ = output_of("-s other init")
    _ = output_of("-s other import -", other_log)
    (first, other) = (files_in("audience"), files_in("other"))
    ended = run_interrupted("import later.csv", operation, () => {
      if not files_in("audience/sketches").any((name, _) => file_trees.is_unfinished(name)) {
        return
      }

      io.make_folders("last_term")
      for name in ["catalog", "sketches"] {
        io.rename("audience/{name}", "last_term/{name}")
        io.rename("other/{name}", "audience/{name}")
      }
    }) else return

    if files_in("last_term").is_empty() { return }
    expect ended.exit_code == 1 and files_in("audience") == other
    expect first.all((name, contents) => files_in("last_term").get(name) == contents)
  })
}

test "a store's own files can be links that stay inside it" with scenarios {
  name = each("catalog", "sketches")
  with_monday(() => {
    as_another_program(() => {
      io.rename("audience/{name}", "audience/moved")
      file_details.make_symlink("moved", "audience/{name}")
    })

    _ = output_of("import later.csv")
    expect output_of("count all") == "4 listeners (exact)\n"
    expect not files_in("audience").any((path, _) => path.starts_with(name))
  })
}

// Starts each of the later commands in turn, while the first is paused before one of its calls on
// files. Returns how they all ended, and whether each had ended before the first went on.
fn run_behind(first: Str, operation: Int, later: [Text]) -> List<(CommandResult, Bool)>? {
  (_, started) = sim.pause_at_file_operation(
    operation,
    1m,
    () => run_command(first),
    _ => later.map(command => {
      process = scenarios.start_command(command)
      (process, process.wait_for_exit(300ms) is not none)
    }),
  )
  processes = try started
  expect operation < max_file_operations
  processes.map(((process, was_prompt)) => {
    exit_code = process.wait_for_exit(5s) else panic("a command never got its turn")
    (CommandResult { exit_code, stdout: process.stdout(), stderr: process.stderr() }, was_prompt)
  })
}

test "no reader overtakes an import, whatever is under way" with scenarios {
  set_time_limit(120s)
  (first, operation) = (each(readers), each(1..=max_file_operations))
  with_monday(() => {
    ended = run_behind(first, operation, ["import later.csv"] + readers) else return
    expect ended[0].0.exit_code == 0
    for at, reader in readers { expect ended[at + 1].0 == run_command(reader) }
  })
}

test "no reader overtakes an `init` that's waiting to be refused" with scenarios {
  operation = each(1..=max_file_operations)
  with_monday(() => {
    ended = run_behind(weekly_report, operation, ["init", "shows"]) else return
    expect ended[0].0 == refusal(1, "that folder already holds a store")
    expect ended[0].1 or not ended[1].1
  })
}

test "readers never wait for each other, and write nothing" with scenarios {
  (first, operation) = (each(readers), each(1..=max_file_operations))
  with_monday(() => {
    before = changes_to_disk()
    ended = run_behind(first, operation, readers) else return
    expect ended.all(((result, was_prompt)) => result.exit_code == 0 and was_prompt)
    expect changes_to_disk() == before
  })
}

fn changes_to_disk() -> Int { scenarios.main_host().edit_disk(disk => disk.changes_tried) }
