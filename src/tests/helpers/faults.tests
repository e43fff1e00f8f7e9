// Damages a store's files, and interrupts its commands.
import io
import sim
import server/scenarios { CommandResult, run_command, write_file }
import /src/sketch
import ./commands { output_of }
import ./machine { as_another_program, files_in }

pub type Damage = removed | emptied | flipped | swapped

pub fn Damage.apply(self, path: Str) {
  var contents = scenarios.read_file_bytes(path) else panic("the file is there")
  contents[contents.size / 2] ^= 1
  match self {
    :removed => scenarios.remove_file(path)
    :emptied => write_file(path, "")
    :flipped => write_file(path, contents)
    :swapped => write_file(path, sketch.Sketch.empty().encode())
  }
}

// Damages each file that `--explain` lists for a count of this query.
pub fn Damage.apply_to_sources(self, asked: Str) {
  sources = output_of("count {asked} --explain")
  for name, _ in files_in("audience/sketches") {
    if sources.contains(name[..12]) { @apply("audience/sketches/{name}") }
  }
}

// No command in these tests makes this many calls on files.
pub const max_file_operations = 200

// Pauses a command just before one of its calls on files, while another program does something.
// Returns none if it ended before that call.
pub fn run_interrupted(
  arguments: Str,
  operation: Int,
  meanwhile: concurrent fn() fails io.Error,
) -> CommandResult? {
  (ended, interruption) = sim.pause_at_file_operation(
    operation,
    1m,
    () => run_command(arguments),
    _ => as_another_program(() => meanwhile()),
  )
  if interruption is none { return none }
  expect operation < max_file_operations
  ended
}
