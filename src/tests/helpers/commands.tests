// Runs commands, and reads what they print.
import server/scenarios { CommandResult, run_command }

pub fn output_of(arguments: Str, input: [u8] = []) -> Text {
  ended = run_command(arguments, input)
  expect (ended.exit_code, ended.stderr) == (0, "")
  ended.stdout
}

pub fn refusal(exit_code: Int, message: Str) -> CommandResult {
  CommandResult { exit_code, stderr: "listeners: {message}\n" }
}

pub const weekly_report = "returning jazz --from 2026-W41 --through 2026-W42"

// Each of the commands that only read.
pub const readers: List<Text> = ["count all", weekly_report, "ranking", "shows", "verify"]

// The checks of faults and races tell a store's states apart by what these print.
pub const state_reads: List<Text> = ["verify", "count jazz --explain", "count all --explain"]

pub const too_few = "unreliable: this rests on fewer than 100 hashes\n"

// The numbers of listeners in a count: an exact one, or an estimate and the ends of its range.
pub fn numbers_in(output: Str) -> List<Int> {
  numbers =
    output.lines()[0].replace(",", "").replace(")", "").words().filter_map(word => word.to_int())
  if output.contains("(exact)") { numbers } else { [numbers[0], numbers[2], numbers[3]] }
}

// The count, low and high of what `count` printed, and its quality.
pub fn columns_of(output: Str) -> (List<Int>, Text) {
  numbers = numbers_in(output)
  if output.contains("(exact)") { return (List.filled(3, numbers[0]), "exact") }
  (numbers, if output.contains("unreliable") { "unreliable" } else { "estimate" })
}
