// Stores whose files are damaged or missing.
import file_details
import io
import server/scenarios { CommandResult, run_command, write_file }
import ./helpers/commands { output_of, readers, refusal }
import ./helpers/faults { Damage }
import ./helpers/machine { as_another_program, entries_in, files_in, monday_log, with_machine }
import ./helpers/samples { autumn_log, with_monday }

// What can be left where a part of the store was.
type Remains = nothing | empty_file | broken_link

fn lose(path: Path, remains: Remains) {
  as_another_program(() => {
    io.remove_tree(path)
    match remains {
      :nothing => {}
      :empty_file => io.save(path, "")
      :broken_link => file_details.make_symlink("gone", path)
    }
  })
}

test "a damaged sketch is reported, and never counted or merged" with scenarios {
  damage = each(Damage.all)
  with_monday(() => {
    expect output_of("verify") == "the catalog and 5 sketch files are intact\n"
    names = files_in("audience/sketches").keys()
    for name in names { damage.apply("audience/sketches/{name}") }
    before = files_in("audience")
    for command in ["verify", "count jazz", "import later.csv"] {
      expect run_command(command) is CommandResult { exit_code: 3, stdout: "", .. }
    }

    complaint = run_command("verify").stderr
    expect names.all(name => complaint.contains(name))
    expect files_in("audience") == before
  })
}

test "a file that can't be read hides no other from verify" with scenarios {
  (unreadable, removed) = each((0, 1), (1, 0))
  with_monday(() => {
    names = files_in("audience/sketches").keys().map(name => "sketches/{name}")
    scenarios.main_host().edit_disk(disk => disk.denied.push("audience/{names[unreadable]}"))
    denial = "\"audience/{names[unreadable]}\": access is denied"
    expect run_command("verify") == refusal(1, denial)

    scenarios.remove_file("audience/{names[removed]}")
    expect run_command("verify")
      == refusal(3, "{denial}; damaged or missing in the store: {names[removed]}")
  })
}

test "a damaged catalog is reported, and never replaced" with scenarios {
  damage = each(Damage.all)
  with_monday(() => {
    damage.apply("audience/catalog")
    before = files_in("audience")
    for command in ["verify", "shows", "ranking", "count jazz", "import later.csv"] {
      expect run_command(command) == refusal(3, "damaged or missing in the store: catalog")
    }

    expect files_in("audience") == before
  })
}

test "a folder with only a damaged catalog still holds a store" with scenarios {
  with_machine(() => {
    write_file("audience/catalog", "not a catalog\n")
    expect run_command("init") == refusal(1, "that folder already holds a store")
    expect run_command("verify") == refusal(3, "damaged or missing in the store: catalog")
    expect entries_in("audience") == ["catalog"]
  })
}

test "a lost folder of sketches is reported as damage" with scenarios {
  with_monday(() => {
    scenarios.main_host().edit_disk(disk => {
      disk.files.retain((path, _) => not path.starts_with("audience/sketches/"))
      disk.folders.retain((path, _) => path != "audience/sketches")
    })

    for command in ["verify", "count jazz", "import later.csv"] {
      expect run_command(command) is CommandResult { exit_code: 3, stdout: "", .. }
    }
  })
}

test "even an empty store misses its sketches, and `init` doesn't hide that" with scenarios {
  with_machine(() => {
    _ = output_of("init")
    as_another_program(() => io.remove("audience/sketches"))
    for _ in 0..2 {
      for command in ["verify", "import monday.csv"] {
        expect run_command(command) == refusal(3, "damaged or missing in the store: sketches")
      }

      expect run_command("init") == refusal(1, "that folder already holds a store")
    }
  })
}

test "whichever part a store loses, that's reported, and no command changes it" with scenarios {
  (part, remains) = (each("catalog", "sketches"), each(Remains.all))
  (first_log, next_log) = (each("", monday_log), each("", monday_log, autumn_log))
  with_machine(() => {
    _ = output_of("init")
    _ = output_of("import -", first_log)
    lose("audience/{part}", remains)

    // That leaves what an `init` does if it's killed, which isn't a store yet.
    if part == "catalog" and first_log == "" and remains is not :empty_file {
      expect run_command("verify").stderr.contains("there's no store")
      return
    }

    before = (entries_in("audience"), files_in("audience"))
    expect run_command("init") == refusal(1, "that folder already holds a store")
    for command in ["verify", "import -"] {
      ended = run_command(command, next_log)
      expect ended.exit_code == 3 and ended.stderr.replace(",", "").words().has(part)
    }

    for reader in readers { _ = run_command(reader) }
    expect (entries_in("audience"), files_in("audience")) == before
  })
}
