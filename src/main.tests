// These tests run the real main on a simulated machine.
import server/scenarios { CommandResult, run_command, write_file }

const monday_log = """
  time,show,token
  2026-10-05T18:05:00Z,news,token-ann
  2026-10-05T18:10:00Z,news,token-bob
  2026-10-05T20:00:00Z,jazz,token-ann
  2026-10-05T20:59:59Z,jazz,token-ann
  2026-10-05T21:00:00Z,jazz,token-cat

  """

// One row comes late for an hour that's in Monday's log.
const later_log = """
  time,show,token
  2026-10-12T20:30:00Z,jazz,token-bob
  2026-10-05T21:30:00Z,jazz,token-dan

  """

fn with_machine(scene: fn()) {
  scenarios.run(
    main,
    autostart: false,
    files: [("monday.csv", monday_log), ("later.csv", later_log)],
    scene,
  )
}

// Runs a scene on a store that has imported Monday's log.
fn with_monday(scene: fn()) {
  with_machine(() => {
    expect output_of("init") == "created a store whose sketches keep 4,096 hashes\n"
    expect output_of("import monday.csv") == "read 5 connections, which changed 12 sketches\n"
    scene()
  })
}

fn output_of(arguments: Str, input: [u8] = []) -> Text {
  ended = run_command(arguments, input)
  expect (ended.exit_code, ended.stderr) == (0, "")
  ended.stdout
}

fn refusal(exit_code: Int, message: Str) -> CommandResult {
  CommandResult { exit_code, stderr: "listeners: {message}\n" }
}

fn files_in(folder: Str) -> Map<Text, List<u8>> {
  scenarios.main_host().edit_disk(disk => {
    var found = Map<Text, List<u8>>()
    for path, contents in disk.files {
      if path.strip_prefix("{folder}/") is some(name) { found[name] = contents }
    }

    found
  })
}

test "importing a log twice changes nothing" with scenarios {
  with_monday(() => {
    before = files_in("audience")
    expect before.size == 6  // The catalog, and five different sets of listeners.
    expect output_of("import -", monday_log) == "read 5 connections, which changed 0 sketches\n"
    expect files_in("audience") == before
  })
}

test "no token is written to the store" with scenarios {
  with_monday(() => {
    expect files_in("audience").has("catalog")
    expect not files_in("audience")
      .any((name, contents) => name.contains("token-") or contents.contains("token-"))
  })
}

test "one bad log stops the whole import" with scenarios {
  with_monday(() => {
    before = files_in("audience")
    write_file("bad.csv", later_log + "2026-10-12T20:30:00Z,jazz,\n")
    expect run_command("import later.csv bad.csv")
      == refusal(2, "bad.csv, line 4: the token is empty; nothing was imported")
    expect run_command("import later.csv gone.csv")
      == refusal(1, `"gone.csv": no such file or folder`)
    expect files_in("audience") == before
  })
}

test "a store has to be created, and only once" with scenarios {
  with_monday(() => {
    expect run_command("--store typo import later.csv")
      == refusal(1, "there's no store; run `init`, or name one with --store")
    expect run_command("--store other init --hashes 0").exit_code == 2
    expect run_command("init") == refusal(1, "that folder already holds a store")
    scenarios.remove_file("audience/catalog")
    expect run_command("init") == refusal(1, "that folder already holds a store")
  })
}

test "listeners are counted once, in the period asked for" with scenarios {
  with_monday(() => {
    _ = output_of("import later.csv")
    expect output_of("count all") == "4 listeners (exact)\n"
    expect output_of("count jazz and news") == "2 listeners (exact)\n"
    expect output_of("count 'jazz and news' --through 2026-W41") == "1 listener (exact)\n"
    expect output_of("count jazz --from 2026-10-05T21 --through 2026-10-05T21")
      == "2 listeners (exact)\n"
    expect output_of("count jazz --through 2026-10-05+03:00") == "1 listener (exact)\n"
    expect output_of("count news --from 2026-10-06") == "0 listeners (exact)\n"
  })
}

test "a query needs no files but those of its cover" with scenarios {
  with_monday(() => {
    _ = output_of("import later.csv")
    command = "count all --from 2026-10-05T21 --explain"
    output = output_of(command)
    sources = output.lines()[1..].map(line => line.words().map(word => "{word}"))
    expect sources.map(source => source[..2].join(" ")) == ["all 2026-10-05T21", "all 2026-W42"]
    for name, _ in files_in("audience/sketches") {
      if not sources.any(source => name.starts_with(source[2])) {
        scenarios.remove_file("audience/sketches/{name}")
      }
    }

    expect output_of(command) == output
  })
}

test "a mistaken query is refused, and not answered with zero" with scenarios {
  with_monday(() => {
    expect run_command("count jazz and nwes") == refusal(2, "no log has named the show nwes")
    expect run_command("count jazz and")
      == refusal(2, "query, column 9: expected a show's name or `all`")
    expect run_command("count all --from 2026-10-06 --through 2026-10-05")
      == refusal(2, "--from is after --through")
    expect run_command("count all --from May")
      == refusal(2, "expected a time like 2026-W41, 2026-10-05 or 2026-10-05T20, not May")
  })
}

test "a count is an estimate once hashes are discarded" with scenarios {
  with_machine(() => {
    _ = output_of("init --hashes 2")
    expect output_of("count all") == "0 listeners (exact)\n"
    _ = output_of("import monday.csv later.csv")
    expect output_of("count news") == "2 listeners (exact)\n"
    expect output_of("count jazz").contains("(estimate from 2 hashes, 95% range ")
    expect output_of("count jazz and news").contains("\nunreliable: ")
  })
}
