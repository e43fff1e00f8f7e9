// Logs that another program changes while they're imported.
import file_details
import io
import server/scenarios { CommandResult, write_file }
import /src/logs
import ./helpers/commands { output_of, refusal }
import ./helpers/faults { max_file_operations, run_interrupted }
import ./helpers/machine { files_in, with_machine }
import ./helpers/samples { with_monday }

// Each of these takes several reads.
const jazz_log = "time,show,token\n" + "2026-10-05T20:00:00Z,jazz,aaaaaaaa\n".repeat(1000)
const news_log = "time,show,token\n" + "2026-10-06T18:00:00Z,news,bbbbbbbb\n".repeat(1000)

const log_changed = "log.csv changed while it was read; nothing was imported"

const cut_at_old_size = "log.csv, line 797: {logs.Problem.cut_short.message}; nothing was imported"

// What another program may do to log.csv, which starts as `jazz_log`.
table LogEdit   | keeps_bytes: Bool {
  appended_to   | true
  renamed       | true
  renamed_over  | true
  rewritten     | true
  first_token   | false
  last_token    | false
  shifted       | false
  copied_over   | false
  cut_at_a_line | false
  emptied       | false
}

// The time of the last change is put back, so only the bytes can tell.
fn LogEdit.apply(self) {
  log = io.open_to_write("log.csv")
  modified = log.stat().modified
  match self {
    :appended_to => log.add("2026-10-05T20:00:00Z,jazz,late\n")
    :renamed => {
      io.rename("log.csv", "rotated.csv")
      io.save("log.csv", news_log)
    }
    :renamed_over => io.save("log.csv", news_log)
    :rewritten => log.write_at(0, jazz_log)
    :first_token => log.write_at(45, "b")
    :last_token => log.write_at(jazz_log.size - 2, "b")
    :shifted => log.write_at(0, news_log.replace("news", "the late news"))
    :copied_over => {
      log.resize(0)
      log.add(news_log)
    }
    :cut_at_a_line => log.resize(jazz_log.size - 35 * 500)
    :emptied => log.resize(0)
  }

  file_details.set_metadata(log, modified: modified)
}

test "a log that's overwritten as it's read isn't spliced with the new one" with scenarios {
  operation = each(1..=max_file_operations)
  with_machine(() => {
    _ = output_of("init")
    write_file("log.csv", jazz_log)
    ended = run_interrupted("import log.csv", operation, () => {
      io.open_to_write("log.csv").write_at(0, news_log)
    }) else return

    if ended.exit_code == 0 {
      expect output_of("count all") == "1 listener (exact)\n"
    } else {
      expect ended == refusal(1, log_changed)
      expect output_of("count all") == "0 listeners (exact)\n"
    }
  })
}

test "whenever a log changes, it's imported as it was, as it became or not at all" with scenarios {
  set_time_limit(120s)
  (change, operation) = (each(LogEdit.all), each(1..=max_file_operations))
  with_monday(() => {
    before = files_in("audience")
    write_file("log.csv", jazz_log)
    ended = run_interrupted("import later.csv log.csv", operation, () => change.apply()) else return
    if ended.exit_code != 0 {
      // A longer log that's written after the size is taken, and before the first read, can't be
      // told from an append. So it's read up to the old size, which is in the middle of a line.
      expect ended == refusal(1, log_changed)
        or (change is :shifted and ended == refusal(2, cut_at_old_size))
      expect not change.keeps_bytes and files_in("audience") == before
      return
    }

    for (folder, log) in [("with_old", "-"), ("with_new", "log.csv")] {
      _ = output_of("-s {folder} init")
      _ = output_of("-s {folder} import monday.csv later.csv {log}", jazz_log)
    }

    expect [files_in("with_old"), files_in("with_new")].has(files_in("audience"))
  })
}

test "no kind of change to a log's bytes always goes unnoticed" with scenarios {
  change = each(LogEdit.all.filter(kind => not kind.keeps_bytes))
  with_monday(() => {
    for operation in 1..=max_file_operations {
      write_file("log.csv", jazz_log)
      ended = run_interrupted("import log.csv", operation, () => change.apply())
      if ended == refusal(1, log_changed) { return }
      expect ended is not none
    }
  })
}

test "once a log is being read, an append or a rename makes no difference" with scenarios {
  change = each(LogEdit.all.filter(kind => kind.keeps_bytes))
  with_machine(() => {
    _ = output_of("init")

    // Reading has begun once a change to the first line is noticed.
    var operation = 1
    loop {
      write_file("log.csv", jazz_log)
      probe = run_interrupted("import log.csv", operation, () => LogEdit.first_token.apply())
      if probe?.exit_code != 0 { break }
      operation += 1
    }

    _ = output_of("-s fresh init")
    write_file("log.csv", jazz_log)
    expect run_interrupted("-s fresh import log.csv", operation, () => change.apply())
      == CommandResult { stdout: "read 1,000 connections, which changed 6 sketches\n" }
    expect output_of("-s fresh count jazz") == "1 listener (exact)\n"
  })
}
