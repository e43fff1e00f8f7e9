// The logs and stores that several subjects' tests start from.
import server/scenarios { write_file }
import ./commands { output_of }
import ./machine { with_machine }

// Runs a scene on a store that has imported Monday's log.
pub fn with_monday(scene: fn()) {
  with_machine(() => {
    expect output_of("init") == "created a store whose sketches keep 4,096 hashes\n"
    expect output_of("import monday.csv") == "read 5 connections, which changed 12 sketches\n"
    scene()
  })
}

pub const other_log = "time,show,token\n2026-10-05T21:45:00Z,jazz,token-eve\n"

pub const autumn_log = """
  time,show,token
  2026-09-29T20:00:00Z,jazz,e1
  2026-09-29T20:00:00Z,jazz,e2
  2026-09-29T20:00:00Z,jazz,e3
  2026-10-01T02:00:00Z,jazz,e4
  2026-10-01T18:00:00Z,news,e3
  2026-10-01T18:00:00Z,news,e4
  2026-10-01T18:00:00Z,news,e5
  2026-10-01T18:00:00Z,news,e6
  2026-10-01T18:00:00Z,news,e7
  2026-10-01T18:00:00Z,news,e8
  2026-10-06T20:00:00Z,jazz,e2
  2026-10-06T20:00:00Z,jazz,e3
  2026-10-06T20:00:00Z,jazz,e9
  2026-10-08T18:00:00Z,news,e5
  2026-10-08T18:00:00Z,news,e9
  2026-10-08T18:00:00Z,news,e10
  2026-10-08T18:00:00Z,news,e11
  2026-10-08T18:00:00Z,news,e12
  2026-10-20T20:00:00Z,jazz,e1
  2026-10-20T20:00:00Z,jazz,e9
  2026-10-22T18:00:00Z,news,e2
  2026-10-22T18:00:00Z,news,e5
  2026-10-22T18:00:00Z,news,e6
  2026-10-22T18:00:00Z,news,e10

  """

pub fn with_autumn(scene: fn()) {
  with_machine(() => {
    _ = output_of("init --hashes 4")
    expect output_of("import -", autumn_log) == "read 24 connections, which changed 36 sketches\n"
    scene()
  })
}

// An hour of a show, and the numbers of its listeners, which include both `first` and `last`.
pub data Broadcast { hour: Text = "2026-10-05T20", show: Text, first: Int = 1, last: Int }

// A listener's token is the prefix, followed by their number.
pub fn broadcast_log(prefix: Str, broadcasts: [Broadcast]) -> Text {
  var log = "time,show,token\n"
  for Broadcast { hour, show, first, last } in broadcasts {
    for number in first..=last { log.add("{hour}:30:00Z,{show},{prefix}{number}\n") }
  }

  log
}

// The first release wrote these files, from `first_broadcasts`. A station has no logs to rebuild
// its store from, so never make them again: every later release has to read them as they are.
const first_catalog: [u8] = embed "../../../test/first_store/catalog"
const first_sketches = embed "../../../test/first_store/sketches/"

pub const first_broadcasts: List<Broadcast> = [
  Broadcast { hour: "2026-12-31T20", show: "jazz", first: 0, last: 99 },
  Broadcast { hour: "2026-12-31T21", show: "jazz", first: 50, last: 199 },
  Broadcast { hour: "2027-01-01T08", show: "news", first: 150, last: 259 },
  Broadcast { hour: "2027-01-04T20", show: "jazz", first: 0, last: 39 },
  Broadcast { hour: "2027-01-04T23", show: "Café Hour", first: 30, last: 34 },
]

pub fn with_first_store(scene: fn()) {
  with_machine(() => {
    write_file("audience/catalog", first_catalog)
    for (name, contents) in first_sketches { write_file("audience/sketches/{name}", contents) }
    scene()
  })
}
