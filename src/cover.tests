fn named(name: Str) -> Period {
  calendar.When.parse(name)?.period() else panic("that's a period")
}

fn labels(recorded: [Hour], from: Str, through: Str) -> Text {
  period = Period { start: named(from).start, end: named(through).end }
  fewest_spans(recorded, period).map(span => span.label()).join(" ")
}

test "a show that's always on needs hours and days only at the edges" {
  recorded = List.filled_by(5 * 168, index => Hour(named("2026-W40").start + index))
  expect labels(recorded, "2026-10-03T22", "2026-10-20T00")
    == "2026-10-03T22 2026-10-03T23 2026-10-04 2026-W41 2026-W42 2026-10-19 2026-10-20T00"
}

test "a span may stick out only where nothing was recorded" {
  recorded =
    ["2026-10-07T20", "2026-10-09T20", "2026-10-09T21"].map(name => Hour(named(name).start))
  expect labels(recorded, "2026-10-06", "2026-10-10") == "2026-W41"
  expect labels(recorded, "2026-10-07T21", "2026-10-09T21") == "2026-10-09"
  expect labels(recorded, "2026-10-06", "2026-10-09T20") == "2026-10-07 2026-10-09T20"
  expect labels(recorded, "2026-10-08", "2026-10-08") == ""
}

test "the first and last hours of the calendar are covered" {
  expect labels([Hour(calendar.all_time.end - 1), 0], "0001-01-01", "9999-12-31")
    == "9999-W52 0001-W01"
}
