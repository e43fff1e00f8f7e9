// `import`: what it writes, what it refuses, and what it leaves if it fails.
import server/scenarios { CommandResult, check_all_or_nothing, run_command, write_file }
import ./helpers/commands { output_of, refusal, state_reads }
import ./helpers/faults { max_file_operations, run_interrupted }
import ./helpers/machine { files_in, later_log, monday_log, with_machine }
import ./helpers/model { Row, SmallCapacity, log_of }
import ./helpers/samples { with_monday }

test "importing a log twice changes nothing" with scenarios {
  with_monday(() => {
    before = files_in("audience")
    expect before.size == 6  // The catalog, and five different sets of listeners.
    expect output_of("import -", monday_log) == "read 5 connections, which changed 0 sketches\n"
    expect files_in("audience") == before
  })
}

test "the store's files don't depend on how connections were split, ordered or repeated" (
  first: List<Row>,
  second: List<Row>,
  capacity: SmallCapacity,
) with scenarios {
  with_machine(() => {
    _ = output_of("-s direct init --hashes {capacity}")
    _ = output_of("-s direct import -", log_of(first + second))
    _ = output_of("-s merged init --hashes {capacity}")
    for rows in [second.reversed(), first, second] {
      _ = output_of("-s merged import -", log_of(rows))
    }

    expect files_in("merged") == files_in("direct")
  })
}

test "no token is written to the store" with scenarios {
  with_monday(() => {
    expect files_in("audience").has("catalog")
    expect not files_in("audience")
      .any((name, contents) => name.contains("token-") or contents.contains("token-"))
  })
}

test "no token is printed when a log is refused" with scenarios {
  row = each(
    "token-eve,jazz,2026-10-05T20:15:00Z\n",
    "2026-10-05T20:15:00Z,,token-eve\n",
    "2026-10-05T20:15:00Z,token-eve\n",
    "2026-10-05T20:15:00Z,jazz,\"token-eve\n",
    "2026-10-05T20:15:00Z,jazz,token-eve",
  )
  header = each("time,show,token\n", "")
  with_monday(() => {
    ended = run_command("import -", header + row)
    expect ended is CommandResult { exit_code: 2, stdout: "", .. }
    expect not ended.stderr.contains("eve")
  })
}

test "one bad log stops the whole import" with scenarios {
  with_monday(() => {
    before = files_in("audience")
    write_file("bad.csv", later_log + "2026-10-12T20:30:00Z,jazz,\n")
    expect run_command("import later.csv bad.csv")
      == refusal(2, "bad.csv, line 4: the token is empty; nothing was imported")
    expect run_command("import later.csv gone.csv")
      == refusal(1, `"gone.csv": no such file or folder`)
    expect files_in("audience") == before
  })
}

test "whatever fails, an import happens completely or not at all" with scenarios {
  set_time_limit(120s)
  with_monday(() => check_all_or_nothing("import later.csv", reads: state_reads))
}

test "an import removes the half-saved files of one that was killed" with scenarios {
  operation = each(1..=max_file_operations)
  with_monday(() => {
    _ = output_of("-s direct init")
    _ = output_of("-s direct import monday.csv later.csv")
    _ = run_interrupted("import later.csv", operation, () => scenarios.kill())
    _ = output_of("import later.csv")
    expect files_in("audience/sketches") == files_in("direct/sketches")
  })
}
