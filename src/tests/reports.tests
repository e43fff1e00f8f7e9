// The reports that `returning` prints.
import server/scenarios { CommandResult, check_concurrent, run_command, write_file }
import ./helpers/commands { columns_of, numbers_in, output_of, refusal, state_reads, weekly_report }
import ./helpers/faults { Damage }
import ./helpers/machine { with_machine }
import ./helpers/model {
  Airtime, Heard, Joiner, Question, Row, SmallCapacity, plus_every_show, with_rows,
}
import ./helpers/samples { Broadcast, broadcast_log, with_autumn, with_monday }

const report_header = "period,measure,count,low,high,quality\n"
const measures: List<Text> = ["listeners", "new", "returning", "lost"]

const four_days_log = """
  time,show,token
  2026-10-04T19:00:00Z,jazz,k1
  2026-10-04T19:00:00Z,jazz,k2
  2026-10-04T09:00:00Z,news,k3
  2026-10-05T18:00:00Z,news,k1
  2026-10-05T20:00:00Z,jazz,k3
  2026-10-05T20:00:00Z,jazz,k4
  2026-10-05T21:00:00Z,folk,k4
  2026-10-05T08:00:00Z,talk,k5
  2026-10-06T18:00:00Z,news,k2
  2026-10-06T19:00:00Z,soul,k6
  2026-10-06T20:00:00Z,jazz,k7
  2026-10-06T22:00:00Z,punk,k4
  2026-10-06T23:00:00Z,punk,k8
  2026-10-06T07:00:00Z,talk,k5
  2026-10-07T18:00:00Z,folk,k1
  2026-10-07T21:00:00Z,soul,k9
  2026-10-07T17:00:00Z,talk,k8

  """

// Each lists some periods around the airtimes. The first is the one before a report's.
table Stride    | periods: Str {
  hours         | "2026-12-31T22 2026-12-31T23 2027-01-01T00 2027-01-01T01"
  days          | "2026-12-31 2027-01-01 2027-01-02 2027-01-03 2027-01-04"
  western_days  | "2026-12-30-05:00 2026-12-31-05:00 2027-01-01-05:00 2027-01-02-05:00"
  weeks         | "2026-W52 2026-W53 2027-W01 2027-W02"
  months        | "2026-11 2026-12 2027-01 2027-02"
  western_month | "2026-12-04:00 2027-01-04:00"
}

fn report_of(question: Question, stride: Stride) -> Text {
  periods = stride.periods.words().list()
  output_of(
    "returning '{question.text()}' --from {periods[1]} --through {periods[periods.size - 1]}"
  )
}

fn lines_from_counts(asked: Str, previous: Str, period: Str) -> Text {
  queries = [
    "({asked}) during {period}",
    "({asked}) during {period} except ({asked}) during ..{previous}",
    "({asked}) during {period} and ({asked}) during ..{previous}",
    "({asked}) during {previous} except ({asked}) during {period}",
  ]
  counts = queries.map(text => columns_of(output_of("count '{text}'")))
  var lines = ""
  for at, (numbers, quality) in counts {
    limits = if measures[at] is "new" | "returning" { counts[0].0 } else { numbers }
    shown = List.filled_by(3, column => "{min(numbers[column], limits[column])}")
    lines.add("{period},{measures[at]},{shown.join(",")},{quality}\n")
  }

  lines
}

test "a report has four lines for each period, even one with no logs" with scenarios {
  with_autumn(() => {
    expect output_of("returning jazz --from 2026-W41 --through 2026-W43") == """
      period,measure,count,low,high,quality
      2026-W41,listeners,3,3,3,exact
      2026-W41,new,1,1,1,exact
      2026-W41,returning,2,2,2,exact
      2026-W41,lost,2,2,2,exact
      2026-W42,listeners,0,0,0,exact
      2026-W42,new,0,0,0,unreliable
      2026-W42,returning,0,0,0,unreliable
      2026-W42,lost,3,3,3,exact
      2026-W43,listeners,2,2,2,exact
      2026-W43,new,0,0,0,unreliable
      2026-W43,returning,2,2,2,unreliable
      2026-W43,lost,0,0,0,exact

      """
    expect output_of("returning all --from 2026-W43 --through 2026-W43") == """
      period,measure,count,low,high,quality
      2026-W43,listeners,5,4,9,unreliable
      2026-W43,new,0,0,9,unreliable
      2026-W43,returning,5,2,9,unreliable
      2026-W43,lost,0,0,0,unreliable

      """
    expect output_of(
      "returning jazz during 2026-09-30.. --from 2026-09-04:00 --through 2026-10-04:00"
    ) == """
      period,measure,count,low,high,quality
      2026-09-04:00,listeners,1,1,1,exact
      2026-09-04:00,new,1,1,1,exact
      2026-09-04:00,returning,0,0,0,exact
      2026-09-04:00,lost,0,0,0,exact
      2026-10-04:00,listeners,4,4,4,exact
      2026-10-04:00,new,4,4,4,exact
      2026-10-04:00,returning,0,0,0,exact
      2026-10-04:00,lost,1,1,1,exact

      """
  })
}

test "a report can join many shows, or many evenings" with scenarios {
  days = "--from 2026-10-04 --through 2026-10-07"
  evenings = [4, 5, 6, 7].map(day => "all during 2026-10-0{day}T18..2026-10-0{day}T23")
  with_machine(() => {
    expect output_of("init --hashes 3") == "created a store whose sketches keep 3 hashes\n"
    write_file("log.csv", four_days_log)
    expect output_of("import log.csv - log.csv", four_days_log)
      == "read 51 connections, which changed 58 sketches\n"
    expect run_command("init") == refusal(1, "that folder already holds a store")
    expect output_of("returning jazz or news or folk or talk or soul or punk {days}") == """
      period,measure,count,low,high,quality
      2026-10-04,listeners,3,3,3,exact
      2026-10-04,new,3,3,3,exact
      2026-10-04,returning,0,0,0,exact
      2026-10-04,lost,0,0,0,exact
      2026-10-05,listeners,4,4,4,exact
      2026-10-05,new,2,2,2,exact
      2026-10-05,returning,2,2,2,exact
      2026-10-05,lost,1,1,1,exact
      2026-10-06,listeners,6,6,6,exact
      2026-10-06,new,3,2,3,unreliable
      2026-10-06,returning,3,3,4,unreliable
      2026-10-06,lost,2,2,2,exact
      2026-10-07,listeners,3,3,3,exact
      2026-10-07,new,0,0,1,unreliable
      2026-10-07,returning,3,2,3,unreliable
      2026-10-07,lost,5,5,5,exact

      """
    expect output_of("returning {evenings.join(" or ")} {days}") == """
      period,measure,count,low,high,quality
      2026-10-04,listeners,2,2,2,exact
      2026-10-04,new,2,2,2,exact
      2026-10-04,returning,0,0,0,exact
      2026-10-04,lost,0,0,0,exact
      2026-10-05,listeners,3,3,3,exact
      2026-10-05,new,2,2,2,exact
      2026-10-05,returning,1,1,1,exact
      2026-10-05,lost,1,1,1,exact
      2026-10-06,listeners,5,3,12,unreliable
      2026-10-06,new,3,2,9,unreliable
      2026-10-06,returning,2,1,2,unreliable
      2026-10-06,lost,3,2,3,unreliable
      2026-10-07,listeners,2,2,2,exact
      2026-10-07,new,0,0,1,unreliable
      2026-10-07,returning,2,1,2,unreliable
      2026-10-07,lost,5,3,12,unreliable

      """
    expect output_of("verify") == "the catalog and 21 sketch files are intact\n"
  })
}

test "a report needs two bounds that match, in order and not too far apart" with scenarios {
  (options, complaint) = each(
    ("--from 2026-W41 --through 2026-10-25", "of one kind"),
    ("--from 2026-10-04:00 --through 2026-11-05:00", "the same offset"),
    ("--from 2026-11 --through 2026-10", "--from is after --through"),
    ("--from 2026-01-01 --through 2028-09-27", "more than 1,000 periods"),
    ("--from 2026-10.. --through 2026-11", "expected a time"),
    ("--from 2026-10", "--through"),
    ("--through 2026-10", "--from"),
  )
  with_autumn(() => {
    ended = run_command("returning jazz {options}")
    expect ended is CommandResult { exit_code: 2, stdout: "", .. }
    expect ended.stderr.lines()[0].contains(complaint)
  })
}

test "a report can have 1,000 periods" with scenarios {
  with_autumn(() => {
    lines = output_of("returning jazz --from 2026-01-01+00:00 --through 2028-09-26").lines()
    expect lines.size == 4001 and lines[4000] == "2028-09-26,lost,0,0,0,exact"
  })
}

test "a report has plain digits, and calls a count an estimate when `count` does" with scenarios {
  with_machine(() => {
    _ = output_of("init --hashes 128")
    _ = output_of("import -", broadcast_log("u", [Broadcast { show: "jazz", last: 2000 }]))
    numbers = numbers_in(output_of("count jazz")).map(number => "{number}").join(",")
    expect output_of("returning jazz --from 2026-10 --through 2026-10").lines()[1..3]
      == ["2026-10,listeners,{numbers},estimate", "2026-10,new,{numbers},estimate"]
  })
}

test "a report reaches both ends of the calendar" with scenarios {
  // Each has a period, and its listeners, new, returning and lost.
  (period, counts) = each(
    ("0001-01-01T00", [2, 2, 0, 0]),
    ("0001-01-01T00+05:00", [0, 0, 0, 0]),
    ("0001-01-01T00-01:00", [0, 0, 0, 2]),
    ("0001-01-01T00-12:00", [1, 0, 1, 0]),
    ("0001-W01", [2, 2, 0, 0]),
    ("0001-01", [2, 2, 0, 0]),
    ("0001-01-05:00", [1, 0, 1, 1]),
    ("9999-12-31T23-05:00", [0, 0, 0, 0]),
    ("9999-W52", [1, 0, 1, 0]),
    ("9999-12", [1, 0, 1, 0]),
  )
  log = broadcast_log("listener-", [
    Broadcast { hour: "0001-01-01T00", show: "jazz", first: 0, last: 1 },
    Broadcast { hour: "0001-01-01T12", show: "jazz", first: 0, last: 0 },
    Broadcast { hour: "9999-12-31T23", show: "jazz", first: 0, last: 0 },
  ])
  with_machine(() => {
    _ = output_of("init")
    _ = output_of("import -", log)
    var expected: Text = report_header
    for at, count in counts {
      expected.add("{period},{measures[at]},{count},{count},{count},exact\n")
    }

    expect output_of("returning all --from {period} --through {period}") == expected
  })
}

test "a report that fails prints none of its table" with scenarios {
  damage = each(Damage.all)
  with_monday(() => {
    _ = output_of("import later.csv")
    expect run_command("returning jazz or nwes --from 2020-01 --through 2020-01")
      == refusal(2, "no log has named the show nwes")

    damage.apply_to_sources("jazz during 2026-W42")
    _ = output_of("returning jazz --from 2026-W41 --through 2026-W41")
    expect run_command(weekly_report) is CommandResult { exit_code: 3, stdout: "", .. }
    expect run_command(weekly_report) == run_command("count jazz")
  })
}

test "a report sees all of an import or none of it" with scenarios {
  (first, second) = each((weekly_report, "import later.csv"), ("import later.csv", weekly_report))
  with_monday(() => check_concurrent(first, second, reads: state_reads))
}

test "each line of a report is what `count` gives, lowered to the period's listeners" (
  drawn: [Row; 24],
  question: Question,
  stride: Stride,
  capacity: SmallCapacity,
) with scenarios {
  periods = stride.periods.words().list()
  with_rows(plus_every_show(drawn), capacity, () => {
    var expected: Text = report_header
    for at in 1..periods.size {
      expected.add(lines_from_counts(question.text(), periods[at - 1], periods[at]))
    }

    expect report_of(question, stride) == expected
  })
}

test "new and returning never outnumber listeners, and add up to them if all are exact" (
  drawn: [Row; 24],
  question: Question,
  stride: Stride,
  capacity: SmallCapacity,
) with scenarios {
  with_rows(plus_every_show(drawn), capacity, () => {
    report = report_of(question, stride)
    for lines in report.lines()[1..].chunks(4) {
      numbers = lines.map(line => line.split(',').filter_map(cell => cell.to_int()))
      (listeners, new, back) = (numbers[0], numbers[1], numbers[2])
      for column in 0..3 { expect max(new[column], back[column]) <= listeners[column] }
      if lines[..3].all(line => line.ends_with(",exact")) {
        expect new[0] + back[0] == listeners[0]
      }
    }
  })
}

test "lowering never takes a line of a report below its floor" (
  drawn: [Row; 24],
  question: Question,
  capacity: SmallCapacity,
) with scenarios {
  hour = Airtime.friday_first.hour
  current = Question.during(question, :just(:friday_first))
  earlier = Question.during(question, :until(:thursday_last))
  with_rows(plus_every_show(drawn), capacity, () => {
    report = output_of("returning '{question.text()}' --from {hour} --through {hour}")
    for (at, joiner) in [(2, Joiner.only_first), (3, Joiner.both)] {
      measured = Question.chain(joiner, current, earlier, none)
      (floor, _) = measured.floor_and_ceiling(Heard.ever(drawn), capacity)
      numbers = report.lines()[at].split(',').filter_map(cell => cell.to_int())
      expect numbers.size == 3 and numbers.all(number => number >= floor)
    }
  })
}
