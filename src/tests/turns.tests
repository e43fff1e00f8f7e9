// Commands that run at the same time, and which of them waits for which.
import sim
import server/scenarios { CommandResult, check_concurrent, run_command, write_file }
import ./helpers/commands { output_of, readers, refusal, state_reads, weekly_report }
import ./helpers/faults { max_file_operations }
import ./helpers/samples { other_log, with_monday }

// How a later command ended. It was prompt if it did so while the first was still paused.
data Follower { ended: CommandResult, was_prompt: Bool }

// Starts each of the later commands in turn, while the first is paused before one of its calls on
// files. Returns none if the first ended before that call.
fn run_behind(first: Str, operation: Int, later: [Text]) -> List<Follower>? {
  (_, started) = sim.pause_at_file_operation(
    operation,
    1m,
    () => run_command(first),
    _ => later.map(command => {
      process = scenarios.start_command(command)
      (process, process.wait_for_exit(300ms) is not none)
    }),
  )
  processes = try started
  expect operation < max_file_operations
  processes.map(((process, was_prompt)) => {
    exit_code = process.wait_for_exit(5s) else panic("a command never got its turn")
    ended = CommandResult { exit_code, stdout: process.stdout(), stderr: process.stderr() }
    Follower { ended, was_prompt }
  })
}

fn changes_to_disk() -> Int { scenarios.main_host().edit_disk(disk => disk.changes_tried) }

test "two commands at once act as if one ran after the other" with scenarios {
  set_time_limit(120s)
  commands = ["import later.csv", "import other.csv", "count jazz or news", "verify"]
  (first, second) = (each(commands), each(commands))
  with_monday(() => {
    write_file("other.csv", other_log)
    check_concurrent(first, second, reads: state_reads)
  })
}

test "an import that's waiting for its log holds up no other command" with scenarios {
  command = each("count all", "shows", "verify", "import later.csv")
  with_monday(() => {
    waiting = scenarios.start_command("import -")
    waiting.type_text("time,show,token\n")
    expect waiting.wait_for_exit(1s) is none
    expect scenarios.start_command(command).wait_for_exit(5s) == 0

    waiting.type_text("2026-10-05T21:45:00Z,jazz,token-eve\n")
    waiting.close_input()
    expect waiting.wait_for_exit(5s) == 0
    listeners = if command == "import later.csv" { 5 } else { 4 }
    expect output_of("count all") == "{listeners} listeners (exact)\n"
  })
}

test "no reader overtakes an import, whatever is under way" with scenarios {
  set_time_limit(120s)
  (first, operation) = (each(readers), each(1..=max_file_operations))
  with_monday(() => {
    followers = run_behind(first, operation, ["import later.csv"] + readers) else return
    (importer, later_readers) = (followers[0], followers[1..])
    expect importer.ended.exit_code == 0
    for at, reader in readers { expect later_readers[at].ended == run_command(reader) }
  })
}

test "no reader overtakes an `init` that's waiting to be refused" with scenarios {
  operation = each(1..=max_file_operations)
  with_monday(() => {
    followers = run_behind(weekly_report, operation, ["init", "shows"]) else return
    (init, shows) = (followers[0], followers[1])
    expect init.ended == refusal(1, "that folder already holds a store")
    expect init.was_prompt or not shows.was_prompt
  })
}

test "readers never wait for each other, and write nothing" with scenarios {
  (first, operation) = (each(readers), each(1..=max_file_operations))
  with_monday(() => {
    before = changes_to_disk()
    followers = run_behind(first, operation, readers) else return
    expect followers.all(reader => reader.ended.exit_code == 0 and reader.was_prompt)
    expect changes_to_disk() == before
  })
}
