fn hours_of(text: Str) -> List<Period> { parse(text).audiences().map(audience => audience.hours) }

fn named(text: Str) -> Period { When.parse(text)?.period() else panic("that's a time") }

test "a malformed or ambiguous query is refused" {
  text = each("", "()", "jazz and", "and", "Blues Hour", "(jazz", "jazz)", `"jazz`, "a or b and c")
  expect parse(text) fails scan.ParseError { .. }
}

test "a period includes both of its ends, and may leave one out" {
  (october, november, always) = (named("2026-10"), named("2026-11"), calendar.all_time)
  expect hours_of("a during 2026-10") == [october]
  expect hours_of("a during 2026-10..2026-11") == [Period { ..october, end: november.end }]
  expect hours_of("a during 2026-10..") == [Period { ..october, end: always.end }]
  expect hours_of("a during ..2026-10") == [Period { ..always, end: october.end }]
  expect hours_of("a during 2026-10-31..2026-10") == [named("2026-10-31")]
}

test "`during` binds tightest, and narrows everything inside it" {
  expect parse("a or b during 2026-10") == parse("a or (b during 2026-10)")
  expect parse(`(a or all)during 2026-10`) == parse(`"a"during 2026-10 or all during 2026-10`)
  expect parse("(a during ..2026-10) during 2026-10-31..") == parse("a during 2026-10-31")
}

test "a malformed or reversed period is refused" {
  period = each(
    "",
    "..",
    "May",
    "2026-10..May",
    "May..2026-10",
    "2026-10...2026-11",
    "2026-10..2026-11..",
    "2026-10 ..2026-11",
    "2026-10.. 2026-11",
    "2026-11..2026-10",
    "(2026-10)",
    `"2026-10"`,
    "2026-10 during 2026-10",
  )
  expect parse("jazz during {period}") fails scan.ParseError { .. }
}

expect parse("jazz during2026-10") fails scan.ParseError { .. }

test "periods don't count toward a query's depth" {
  expect parse("(".repeat(999) + "a" + ") during 2026-10".repeat(999)) == parse("a during 2026-10")
}
