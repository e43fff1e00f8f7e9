// The logs and stores that several subjects' tests start from.
import server/scenarios { write_file }
import ./commands { output_of }
import ./machine { with_machine }

// Runs a scene on a store that has imported Monday's log.
pub fn with_monday(scene: fn()) {
  with_machine(() => {
    expect output_of("init") == "created a store whose sketches keep 4,096 hashes\n"
    expect output_of("import monday.csv") == "read 5 connections, which changed 12 sketches\n"
    scene()
  })
}

pub const other_log = "time,show,token\n2026-10-05T21:45:00Z,jazz,token-eve\n"

pub const autumn_log = """
  time,show,token
  2026-09-29T20:00:00Z,jazz,e1
  2026-09-29T20:00:00Z,jazz,e2
  2026-09-29T20:00:00Z,jazz,e3
  2026-10-01T02:00:00Z,jazz,e4
  2026-10-01T18:00:00Z,news,e3
  2026-10-01T18:00:00Z,news,e4
  2026-10-01T18:00:00Z,news,e5
  2026-10-01T18:00:00Z,news,e6
  2026-10-01T18:00:00Z,news,e7
  2026-10-01T18:00:00Z,news,e8
  2026-10-06T20:00:00Z,jazz,e2
  2026-10-06T20:00:00Z,jazz,e3
  2026-10-06T20:00:00Z,jazz,e9
  2026-10-08T18:00:00Z,news,e5
  2026-10-08T18:00:00Z,news,e9
  2026-10-08T18:00:00Z,news,e10
  2026-10-08T18:00:00Z,news,e11
  2026-10-08T18:00:00Z,news,e12
  2026-10-20T20:00:00Z,jazz,e1
  2026-10-20T20:00:00Z,jazz,e9
  2026-10-22T18:00:00Z,news,e2
  2026-10-22T18:00:00Z,news,e5
  2026-10-22T18:00:00Z,news,e6
  2026-10-22T18:00:00Z,news,e10

  """

pub fn with_autumn(scene: fn()) {
  with_machine(() => {
    _ = output_of("init --hashes 4")
    expect output_of("import -", autumn_log) == "read 24 connections, which changed 36 sketches\n"
    scene()
  })
}

// Each has a show, and the numbers of its first and last listeners, who all connect in one hour.
pub fn hour_log(prefix: Str, audiences: [(Str, Int, Int)]) -> Text {
  var log = "time,show,token\n"
  for (show, first, last) in audiences {
    for number in first..=last { log.add("2026-10-05T20:00:00Z,{show},{prefix}{number}\n") }
  }

  log
}

// Each has an hour and a show, and the numbers of its first listener and of the one after its last.
pub type Broadcast = (Text, Text, Int, Int)

pub fn broadcast_log(broadcasts: [Broadcast]) -> Text {
  var log = "time,show,token\n"
  for (hour, show, first, end) in broadcasts {
    for number in first..end { log.add("{hour}:30:00Z,{show},listener-{number}\n") }
  }

  log
}

// The first release wrote these files, from `first_broadcasts`. A station has no logs to rebuild
// its store from, so never make them again: every later release has to read them as they are.
const first_catalog: [u8] = embed "../../../test/first_store/catalog"
const first_sketches = embed "../../../test/first_store/sketches/"

pub const first_broadcasts: List<Broadcast> = [
  ("2026-12-31T20", "jazz", 0, 100),
  ("2026-12-31T21", "jazz", 50, 200),
  ("2027-01-01T08", "news", 150, 260),
  ("2027-01-04T20", "jazz", 0, 40),
  ("2027-01-04T23", "Café Hour", 30, 35),
]

pub fn with_first_store(scene: fn()) {
  with_machine(() => {
    write_file("audience/catalog", first_catalog)
    for (name, contents) in first_sketches { write_file("audience/sketches/{name}", contents) }
    scene()
  })
}
