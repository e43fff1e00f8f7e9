// Stores that are renamed, linked to, replaced or removed, even while they're in use.
import file_details
import file_trees
import io
import server/scenarios { CommandResult, run_command }
import ./helpers/commands { output_of, weekly_report }
import ./helpers/faults { max_file_operations, run_interrupted }
import ./helpers/machine { as_another_program, files_in, monday_log, with_machine }
import ./helpers/samples { other_log, with_monday }

// The ways in which the name `audience` can pass from its store to the one in `other`. The first is
// then in `last_term`, unless it was removed.
type Handover = renamed | relinked | removed

fn Handover.prepare(self) {
  if self is not :relinked { return }
  io.rename("audience", "last_term")
  file_details.make_symlink("last_term", "audience")
}

fn Handover.apply(self) {
  match self {
    :renamed => io.rename("audience", "last_term")
    :relinked | :removed => io.remove_tree("audience")
  }

  if self is :relinked {
    file_details.make_symlink("other", "audience")
  } else {
    io.rename("other", "audience")
  }
}

fn Handover.other_folder(self) -> Text {
  if self is :relinked { "other" } else { "audience" }
}

fn Handover.what_remains_of(self, files: Map<Text, List<u8>>) -> Map<Text, List<u8>> {
  if self is :removed { Map() } else { files }
}

test "an import is refused if its store is replaced by one of another size" with scenarios {
  hashes = each(2, 5000)
  with_machine(() => {
    _ = output_of("init")
    waiting = scenarios.start_command("import -")
    waiting.type_text(monday_log)
    expect waiting.wait_for_exit(1s) is none
    scenarios.remove_file("audience/catalog")
    _ = output_of("init --hashes {hashes}")
    before = files_in("audience")

    waiting.close_input()
    expect waiting.wait_for_exit(5s) == 1
    expect waiting.stderr()
      == "listeners: the store was replaced while the logs were read; nothing was imported\n"
    expect files_in("audience") == before
  })
}

test "an import lands whole in one store, whenever another takes its place" with scenarios {
  set_time_limit(120s)
  (handover, is_other_new) = (each(Handover.all), each(false, true))
  operation = each(1..=max_file_operations)
  with_monday(() => {
    for folder in ["other", "other_after"] {
      _ = output_of("-s {folder} init")
      if not is_other_new { _ = output_of("-s {folder} import -", other_log) }
    }

    _ = output_of("-s other_after import later.csv")
    _ = output_of("-s first_after init")
    _ = output_of("-s first_after import monday.csv later.csv")
    (first, other) = (files_in("audience"), files_in("other"))
    as_another_program(() => handover.prepare())
    ended = run_interrupted("import later.csv", operation, () => handover.apply()) else return

    stores = (files_in("last_term"), files_in(handover.other_folder()))
    left_alone = handover.what_remains_of(first)
    if ended.exit_code == 0 {
      expect stores == (handover.what_remains_of(files_in("first_after")), other)
        or stores == (left_alone, files_in("other_after"))
    } else {
      expect ended.exit_code == 1 and stores == (left_alone, other)
    }
  })
}

test "a command that only reads answers from one store, and changes neither" with scenarios {
  set_time_limit(120s)
  (handover, command) = (each(Handover.all), each("verify", "ranking", weekly_report))
  operation = each(1..=max_file_operations)
  with_monday(() => {
    _ = output_of("-s other init")
    _ = output_of("-s other import -", other_log)
    answers = [run_command(command), run_command("-s other {command}")]
    (first, other) = (files_in("audience"), files_in("other"))
    as_another_program(() => handover.prepare())
    ended = run_interrupted(command, operation, () => handover.apply()) else return

    expect files_in(handover.other_folder()) == other
    if handover is :removed {
      expect answers.has(ended) or ended is CommandResult { exit_code: 1, stdout: "", .. }
    } else {
      expect answers.has(ended) and files_in("last_term") == first
    }
  })
}

test "`init` never changes a store that takes the place of its folder" with scenarios {
  (handover, operation) = (each(Handover.all), each(1..=max_file_operations))
  with_machine(() => {
    _ = output_of("-s other init")
    _ = output_of("-s other import monday.csv")
    other = files_in("other")
    as_another_program(() => {
      io.make_folders("audience")
      handover.prepare()
    })

    ended = run_interrupted("init", operation, () => handover.apply()) else return
    expect files_in(handover.other_folder()) == other
    expect ended.exit_code is 0 | 1
    if handover is not :removed {
      expect run_command("-s last_term verify").exit_code == ended.exit_code
    }
  })
}

test "an import is refused if another store's files are moved in as it saves" with scenarios {
  operation = each(1..=max_file_operations)
  with_monday(() => {
    _ = output_of("-s other init")
    _ = output_of("-s other import -", other_log)
    (first, other) = (files_in("audience"), files_in("other"))
    ended = run_interrupted("import later.csv", operation, () => {
      if not files_in("audience/sketches").any((name, _) => file_trees.is_unfinished(name)) {
        return
      }

      io.make_folders("last_term")
      for name in ["catalog", "sketches"] {
        io.rename("audience/{name}", "last_term/{name}")
        io.rename("other/{name}", "audience/{name}")
      }
    }) else return

    if files_in("last_term").is_empty() { return }
    expect ended.exit_code == 1 and files_in("audience") == other
    expect first.all((name, contents) => files_in("last_term").get(name) == contents)
  })
}

test "a store's own files can be links that stay inside it" with scenarios {
  name = each("catalog", "sketches")
  with_monday(() => {
    as_another_program(() => {
      io.rename("audience/{name}", "audience/moved")
      file_details.make_symlink("moved", "audience/{name}")
    })

    _ = output_of("import later.csv")
    expect output_of("count all") == "4 listeners (exact)\n"
    expect not files_in("audience").any((path, _) => path.starts_with(name))
  })
}

test "a sketch's file can be a link to elsewhere in its store" with scenarios {
  with_monday(() => {
    name = files_in("audience/sketches").keys()[0]
    as_another_program(() => {
      io.rename("audience/sketches/{name}", "audience/moved")
      file_details.make_symlink("../moved", "audience/sketches/{name}")
    })

    expect output_of("verify") == "the catalog and 5 sketch files are intact\n"
  })
}
