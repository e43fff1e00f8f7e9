// A simulated machine that runs the real main, and ways to look at its disk.
import io
import server/scenarios
import /src/main

pub const monday_log = """
  time,show,token
  2026-10-05T18:05:00Z,news,token-ann
  2026-10-05T18:10:00Z,news,token-bob
  2026-10-05T20:00:00Z,jazz,token-ann
  2026-10-05T20:59:59Z,jazz,token-ann
  2026-10-05T21:00:00Z,jazz,token-cat

  """

// One row comes late for an hour that's in Monday's log.
pub const later_log = """
  time,show,token
  2026-10-12T20:30:00Z,jazz,token-bob
  2026-10-05T21:30:00Z,jazz,token-dan

  """

pub fn with_machine(scene: fn()) {
  scenarios.run(
    main.main,
    autostart: false,
    files: [("monday.csv", monday_log), ("later.csv", later_log)],
    scene,
  )
}

pub fn as_another_program(act: fn() fails io.Error) {
  scenarios.main_host().run_function(() => act() catch e { panic("{e}") })
}

pub fn files_in(folder: Str) -> Map<Text, List<u8>> {
  scenarios.main_host().edit_disk(disk => {
    var found = Map<Text, List<u8>>()
    for path, contents in disk.files {
      if path.strip_prefix("{folder}/") is some(name) { found[name] = contents }
    }

    found
  })
}

// Unlike `files_in`, this has empty folders too.
pub fn entries_in(folder: Path) -> List<Text> {
  var names = List<Text>()
  as_another_program(() => { names = io.walk(folder, _ => true).map(entry => entry.name) })
  names
}
