// The `listeners` command, which drives a store of audience sketches.
import cli
import io
import scan
import system
import ./bounds
import ./counts
import ./logs
import ./query
import ./ranking
import ./returning
import ./shows
import ./sketch { Capacity }
import ./store
import ./store_folder

// Estimates distinct listeners, and the overlap between shows, from sketches of connection logs.
data Options {
  store: cli.File?,  // the store's folder (default: audience)
  command: Command,
}

Options is cli.Cli { store as "-s --store FOLDER", command as "COMMAND" }

type Command =
  | init(Init)                          // create an empty store
  | import_logs(logs: Logs)             // add CSV logs with the columns time, show and token
  | count(query: Words, Count)          // count listeners: all, a and b, (a or b) during 2026-10
  | returning(query: Words, Returning)  // print new, returning and lost listeners, as CSV
  | ranking(Ranking)                    // rank the shows by their listeners
  | shows                               // list the shows, and when they were recorded
  | verify                              // check every file of the store for damage

Command is cli.Cli { import_logs as "import" }

type Logs = List<cli.FileOrDash> where it.size > 0
type Words = List<Text> where it.size > 0

data Init {
  hashes: Capacity = 4096,  // how many hashes each sketch keeps
}

data Count {
  from: Text?,     // the first month, week, day or hour, as in 2026-10, 2026-W41 or 2026-10-05T20
  through: Text?,  // the last one; both are in UTC, unless an offset such as -04:00 follows
  explain: Bool,   // list the sketches that were read
}

Count is cli.Cli { from as "--from WHEN", through as "--through WHEN" }

data Returning {
  from: Text,     // the first month, week, day or hour to report
  through: Text,  // the last one, of the same kind and offset
}

Returning is cli.Cli { from as "--from WHEN", through as "--through WHEN" }

data Ranking {
  from: Text?,     // the first month, week, day or hour, as in 2026-10, 2026-W41 or 2026-10-05T20
  through: Text?,  // the last one; both are in UTC, unless an offset such as -04:00 follows
}

Ranking is cli.Cli { from as "--from WHEN", through as "--through WHEN" }

data BadLog { name: Text, invalid: logs.InvalidLog }

fn import_logs(folder: Path, files: Logs) -> Text {
  var incoming = store.new_batch(folder)
  for file in files { read_log(file, connection => incoming.add(connection)) }
  imported = store.import_batch(folder, incoming)

  connections = imported.connections.with_noun("connection", "connections")
  "read {connections}, which changed {imported.changed_sketches.with_noun("sketch", "sketches")}\n"
}

fn read_log(file: cli.FileOrDash, handle: fn(logs.Connection)) {
  if file.path() is some(path) {
    log = io.open(path)
    logs.each_connection_in(log, handle) catch logs.InvalidLog(invalid) {
      fail BadLog { name: log.name, invalid }
    }
  } else {
    var input = io.stdin()
    logs.each_connection(() => input.next(), handle) catch logs.InvalidLog(invalid) {
      fail BadLog { name: input.name, invalid }
    }
  }
}

fn count_listeners(folder: Path, words: Words, options: Count) -> Text {
  asked = query.parse(words.join(" "))
  period = bounds.parse_period(options.from, options.through)
  store.with_reader(folder, opened => counts.answer(opened, asked.during(period), options.explain))
}

fn report_returning(folder: Path, words: Words, options: Returning) -> Text {
  asked = query.parse(words.join(" "))
  periods = bounds.parse_report_periods(options.from, options.through)
  store.with_reader(folder, opened => returning.report(opened, asked, periods))
}

fn rank_shows(folder: Path, options: Ranking) -> Text {
  period = bounds.parse_period(options.from, options.through)
  store.with_reader(folder, opened => ranking.tabulate(opened, period))
}

// Returns what to print.
fn run(folder: Path, command: Command) -> Text {
  match command {
    :init(init) => {
      store.create(folder, init.hashes)
      "created a store whose sketches keep {init.hashes.with_noun("hash", "hashes")}\n"
    }
    :import_logs(files) => import_logs(folder, files)
    :count(words, options) => count_listeners(folder, words, options)
    :returning(words, options) => report_returning(folder, words, options)
    :ranking(options) => rank_shows(folder, options)
    :shows => store.with_reader(folder, opened => shows.tabulate(opened.catalog))
    :verify => {
      files = store.with_reader(folder, opened => opened.verify())
      "the catalog and {files.with_noun("sketch file", "sketch files")} are intact\n"
    }
  }
}

table Exit  | code: u8 {
  failed    | 1
  bad_input | 2
  damaged   | 3
}

fn stop(exit: Exit, message: Str) -> u8 {
  io.report(exit.code, "listeners: {system.unquoted_line(message)}")
}

fn describe_damage(entries: [store_folder.Entry]) -> Text {
  "damaged or missing in the store: {entries.map(entry => entry.path()).join(", ")}"
}

fn stop_for_faults(faults: store.Faults) -> u8 {
  unreadable = faults.unreadable.map(e => "{e}")
  if faults.damaged.is_empty() { return stop(:failed, unreadable.join("; ")) }
  stop(:damaged, (unreadable + [describe_damage(faults.damaged)]).join("; "))
}

fn main() -> u8 {
  options = cli.read<Options>("listeners") catch e { return cli.report(e) }
  folder: Path = options.store?.path() else "audience"
  io.write_stdout(run(folder, options.command)) catch failure {
    return match failure {
      BadLog { name, invalid } => stop(
        :bad_input,
        "{name}, line {invalid.line}: {invalid.problem.message}; nothing was imported",
      )
      logs.ChangedLog(e) =>
        stop(:failed, "{e.name} changed while it was read; nothing was imported")
      bounds.BadBounds(e) => stop(:bad_input, e.message())
      scan.ParseError(e) => stop(:bad_input, "query, column {e.column}: {e.message}")
      counts.UnknownShow(e) => stop(:bad_input, "no log has named the show {e.label}")
      store_folder.NoStore(_) =>
        stop(:failed, "there's no store; run `init`, or name one with --store")
      store.StoreError(:exists) => stop(:failed, "that folder already holds a store")
      store.StoreError(:replaced) =>
        stop(:failed, "the store was replaced while the logs were read; nothing was imported")
      store_folder.Damaged(e) => stop(:damaged, describe_damage([e.entry]))
      store.Faults(faults) => stop_for_faults(faults)
      io.Error(e) => stop(:failed, "{e}")
    }
  }

  0
}
