fn answer(text: Str) -> List<sketch.Hash> {
  sketches = Map<Audience, Sketch>.of_pairs([
    (Audience { scope: :station }, Sketch.of([1, 2, 3, 4, 5], 9)),
    (Audience { scope: :show("jazz") }, Sketch.of([1, 2, 3], 9)),
    (Audience { scope: :show("news") }, Sketch.of([2, 3, 4], 9)),
    (Audience { scope: :show("Blues Hour") }, Sketch.of([3, 5], 9)),
  ])
  parse(text).evaluate(sketches).hashes
}

expect answer(" jazz ") == [1, 2, 3]
expect answer("jazz or news") == [1, 2, 3, 4]
expect answer("jazz and news") == [2, 3]
expect answer("news except jazz") == [4]
expect answer("all except jazz except news") == [5]
expect answer("all except(jazz except news)") == [2, 3, 4, 5]
expect answer(`(jazz or "Blues Hour") except news`) == [1, 5]

test "a malformed or ambiguous query is refused" {
  text = each("", "()", "jazz and", "and", "Blues Hour", "(jazz", "jazz)", `"jazz`, "a or b and c")
  expect parse(text) fails scan.ParseError { .. }
}

test "no query overflows the stack" {
  expect parse("(".repeat(100_000)) fails scan.ParseError { .. }
  expect answer("jazz" + " and news".repeat(100_000)) == [2, 3]
}

test "a first operand can have more listeners than are kept as candidates" {
  size = max_candidates + each(0, 1)
  sketches = Map<Audience, Sketch>.of_pairs([
    (Audience { scope: :show("jazz") }, Sketch.of(List.filled_by(size, at => Hash(at)), size)),
    (Audience { scope: :show("news") }, Sketch.of([1, 2, size], size)),
  ])
  expect parse("jazz and news").evaluate(sketches).hashes[..] == [1, 2]
  expect parse("jazz except news").evaluate(sketches).hashes.size == size - 2
}

test "any show can be named" (name: Text) {
  expect parse(Scope.show(name).label()) == :audience(Audience { scope: :show(name) })
}

expect Scope.show("all").label() == `"all"`
expect Scope.show(`12" Mix`).label() == `"12"" Mix"`
expect Scope.show("late-café").label() == "late-café"

fn hours_of(text: Str) -> List<Period> { parse(text).audiences().map(audience => audience.hours) }

fn named(text: Str) -> Period { When.parse(text)?.period() else panic("that's a time") }

test "a period includes both of its ends, and may leave one out" {
  (october, november, always) = (named("2026-10"), named("2026-11"), calendar.all_time)
  expect hours_of("a during 2026-10") == [october]
  expect hours_of("a during 2026-10..2026-11") == [Period { ..october, end: november.end }]
  expect hours_of("a during 2026-10..") == [Period { ..october, end: always.end }]
  expect hours_of("a during ..2026-10") == [Period { ..always, end: october.end }]
  expect hours_of("a during 2026-10-31..2026-10") == [named("2026-10-31")]
}

test "`during` binds tightest, and narrows everything inside it" {
  expect parse("a or b during 2026-10") == parse("a or (b during 2026-10)")
  expect parse(`(a or all)during 2026-10`) == parse(`"a"during 2026-10 or all during 2026-10`)
  expect parse("(a during ..2026-10) during 2026-10-31..") == parse("a during 2026-10-31")
}

test "a show called during needs no quotes" {
  expect Scope.show("during").label() == "during"
  expect parse("during during 2026-10 or during") == parse(`"during" during 2026-10 or "during"`)
}

test "a malformed or reversed period is refused" {
  period = each(
    "",
    "..",
    "May",
    "2026-10..May",
    "May..2026-10",
    "2026-10...2026-11",
    "2026-10..2026-11..",
    "2026-10 ..2026-11",
    "2026-10.. 2026-11",
    "2026-11..2026-10",
    "(2026-10)",
    `"2026-10"`,
    "2026-10 during 2026-10",
  )
  expect parse("jazz during {period}") fails scan.ParseError { .. }
}

expect parse("jazz during2026-10") fails scan.ParseError { .. }

test "periods don't count toward a query's depth" {
  expect parse("(".repeat(999) + "a" + ") during 2026-10".repeat(999)) == parse("a during 2026-10")
}
