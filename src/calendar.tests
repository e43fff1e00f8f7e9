fn hour_at(timestamp: Str) -> Hour {
  hour_of(time.parse(timestamp) else panic("that's a timestamp")) else panic("that's in range")
}

fn hours_from(timestamp: Str, hours: Int) -> Period {
  Period { start: hour_at(timestamp), end: hour_at(timestamp) + hours }
}

fn hours_in(text: Str) -> Period? { When.parse(text)?.period() }

test "a moment belongs to its UTC hour, day and ISO week" {
  hour = hour_at("2026-12-31T21:59:59-05:00")
  expect Span.around(hour, :hour).label() == "2027-01-01T02"
  expect Span.around(hour, :day).label() == "2027-01-01"
  expect Span.around(hour, :week).label() == "2026-W53"
  expect Span.around(hour_at("1969-12-31T23:59:59.5Z"), :hour).label() == "1969-12-31T23"
  expect hour_at("0001-01-01T00:00:00Z") == 0
  expect hour_at("9999-12-31T23:59:59Z") == end_of_time - 1
}

test "periods are read in UTC or at an offset" {
  expect hours_in("2026-W41") == hours_from("2026-10-05T00:00:00Z", 168)
  expect hours_in("2026-10-05") == hours_from("2026-10-05T00:00:00Z", 24)
  expect hours_in("2026-10-05T20") == hours_from("2026-10-05T20:00:00Z", 1)
  expect hours_in("2026-10-05-04:00") == hours_from("2026-10-05T00:00:00-04:00", 24)
  expect hours_in("2026-10-05T00+02:00") == hours_from("2026-10-04T22:00:00Z", 1)
}

test "a month has all of its days, in UTC or at an offset" {
  expect hours_in("2026-10") == hours_from("2026-10-01T00:00:00Z", 31 * 24)
  expect hours_in("2026-10-04:00") == hours_from("2026-10-01T00:00:00-04:00", 31 * 24)
  expect hours_in("2026-11+13:00") == hours_from("2026-11-01T00:00:00+13:00", 30 * 24)
  expect hours_in("2028-02") == hours_from("2028-02-01T00:00:00Z", 29 * 24)
  expect hours_in("2100-02") == hours_from("2100-02-01T00:00:00Z", 28 * 24)
  expect hours_in("0001-01") == hours_from("0001-01-01T00:00:00Z", 31 * 24)
  expect hours_in("9999-12") == hours_from("9999-12-01T00:00:00Z", 31 * 24)
}

test "anything but a whole hour, day, week or month is refused" {
  text = each(
    "",
    "2026",
    "2026-02-30",
    "2027-W53",
    "2026-W00",
    "2026-W1",
    "2026-10-05T24",
    "2026-10-05T",
    "2026-10-05T20:00",
    "2026-10-05T20:15:00",
    "2026-10-05+05:30",
    "0000-12-31",
    "0000-12",
    "2026-00",
    "2026-13",
    "2026-1",
    "2026-10-",
    "2026-10:00",
    "2026-10T20",
    "2026-10-24:00",
  )
  expect hours_in(text) is none
}

test "a span's label reads back as its hours" (hour: Hour, level: Level) {
  span = Span.around(hour, level)
  expect hours_in(span.label()) == Period { start: span.start, end: span.end() }
}

fn named(text: Str) -> When { When.parse(text) else panic("that's a time") }

test "each period is followed by the next of its kind, at the same offset" {
  (first, second) = each(
    ("2026-12-31T23+09:00", "2027-01-01T00+09:00"),
    ("2028-02-28-00:00", "2028-02-29"),
    ("2026-W52+00:00", "2026-W53"),
    ("2027-W52", "2028-W01"),
    ("2026-12-04:00", "2027-01-04:00"),
    ("9999-W51-23:00", "9999-W52-23:00"),
    ("0001-01+23:00", "0001-02+23:00"),
  )
  expect named(first).plus(1).label() == second
  expect named(second).period_before() == named(first).period()
}

test "a time's label reads back" (hour: Hour, unit: Unit, offset: Offset) {
  number = if unit is :span(level) { hour / level.hours } else { hour % (9999 * 12) }
  expect named(When { unit, number, offset }.label()) == When { unit, number, offset }
}
