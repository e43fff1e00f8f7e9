fn read_all(log: [u8]) -> List<(Text, Text, Hash)> {
  var unread: List<u8>? = copy log, connections = List<(Text, Text, Hash)>()
  each_connection(
    () => unread.take(),
    connection => {
      label = calendar.Span.around(connection.hour, :hour).label()
      connections.push((label, "{connection.show}", connection.listener))
    },
  )

  connections
}

expect read_all("").is_empty()
expect read_all("time,show,token\n").is_empty()

test "columns are found by name, whatever else the log has" {
  log =
    "\u{feff}token,bitrate,show,time\r\n\r\n ann ,128,\"Rock, Café\",2026-10-05T20:15:00-04:00\r\n"
  expect read_all(log) == [("2026-10-06T00", "Rock, Café", sketch.hash_token("ann"))]
}

test "other columns may share a name" {
  expect read_all("time,show,token,note,note\n2026-10-05T20:15:00Z,jazz,ann,a,b\n")
    == [("2026-10-05T20", "jazz", sketch.hash_token("ann"))]
}

table Column | heading: Str | cell: Str {
  time       | "time"       | "2026-10-05T20:15:00Z"
  show       | "show"       | "jazz"
  token      | "token"      | "ann"
  note       | "note"       | "late"
  unnamed    | ""           | "128"
}

test "a log is read just when it has each of its three columns once" (
  before: List<Column>,
  after: List<Column>,
) {
  needed: List<Column> = [:time, :show, :token]
  others = (before + after).filter(column => not needed.has(column))
  columns = each(before + [:token] + after, others + needed + others)
  header = columns.map(column => column.heading).join(",")
  log = "{header}\n{columns.map(column => column.cell).join(",")}\n"
  if needed.all(column => columns.count(other => other == column) == 1) {
    expect read_all(log) == [("2026-10-05T20", "jazz", sketch.hash_token("ann"))]
  } else {
    expect read_all(log) fails InvalidLog { line: 1, problem: :bad_header }
  }
}

test "a leap second counts in the day that it ends" {
  expect read_all("time,show,token\n2016-12-31T23:59:60Z,jazz,ann\n")
    == [("2016-12-31T23", "jazz", sketch.hash_token("ann"))]
}

type Year = Int where 1 <= it < 9999
type OffsetMinutes = Int where -24 * 60 < it < 24 * 60

// These are the two minutes of a year that may have a leap second.
test "all of a minute counts in its hour, at any offset" (year: Year, offset: OffsetMinutes) {
  hour = "{year.zero_pad(4)}-{each("06-30", "12-31")}T23"
  last_minute = time.parse("{hour}:59:00Z") else panic("that's a timestamp")
  local_minute = time.format(last_minute + 1m * offset).first_bytes(16)
  sign = if offset < 0 { "-" } else { "+" }
  zone = "{sign}{(offset.abs() / 60).zero_pad(2)}:{(offset.abs() % 60).zero_pad(2)}"
  for seconds in ["00", "00.60", "59", "59.9999999999", "60", "60.9999999999"] {
    expect read_all("time,show,token\n{local_minute}:{seconds}{zone},jazz,ann\n")
      == [(hour, "jazz", sketch.hash_token("ann"))]
  }
}

test "a log needs its header" {
  expect read_all("2026-10-05T20:15:00Z,jazz,ann\n") fails InvalidLog {
    line: 1,
    problem: :bad_header,
  }

  expect read_all("\ntime,show\n") fails InvalidLog { line: 2, problem: :bad_header }
  expect read_all("time,show,token,show\n") fails InvalidLog { line: 1, problem: :bad_header }
}

fn problem_with(row: [u8]) -> Problem? {
  _ = read_all(concat(["time,show,token\n", row])) catch InvalidLog { line: 2, problem } {
    return problem
  }

  none
}

test "a doubtful row is refused" {
  expect problem_with("2026-10-05T20:15:00Z,jazz,ann\n") is none
  expect problem_with("2026-10-05T20:15:00Z,jazz,an") == :cut_short
  expect problem_with("2026-10-05T20:15:00Z,jazz, \n") == :no_token
  expect problem_with("2026-10-05T20:15:00Z,,ann\n") == :bad_show
  expect problem_with("2026-10-05T20:15:00Z,\u{1b}[2J,ann\n") == :bad_show
  expect problem_with("2026-10-05T20:15:00,jazz,ann\n") == :bad_time
  expect problem_with("0000-10-05T20:15:00Z,jazz,ann\n") == :bad_time
  expect problem_with("9999-12-31T23:15:00-01:00,jazz,ann\n") == :bad_time
  expect problem_with("2026-10-05T20:15:00Z,jazz\n") == :not_csv
  expect problem_with("2026-10-05T20:15:00Z,jazz,\"ann\nbob\"\n") == :not_csv
  expect problem_with(concat(["2026-10-05T20:15:00Z,jazz,", [0xff], "\n"])) == :not_csv
}

test "a damaged log is read or refused, without a panic" (position: u16, byte: u8) {
  var log = copy "time,show,token\n2026-10-05T20:15:00Z,\"jazz\",ann\n".bytes
  log[Int(position) % log.size] = byte
  connections = read_all(log) catch InvalidLog(_) { return }
  expect connections.size <= 1
}
