fn answer(text: Str) -> List<sketch.Hash> {
  sketches = Map<Segment, Sketch>.of_pairs([
    (Segment { audience: :station }, Sketch.of([1, 2, 3, 4, 5], 9)),
    (Segment { audience: :show("jazz") }, Sketch.of([1, 2, 3], 9)),
    (Segment { audience: :show("news") }, Sketch.of([2, 3, 4], 9)),
    (Segment { audience: :show("Blues Hour") }, Sketch.of([3, 5], 9)),
  ])
  parse(text).evaluate(sketches).hashes
}

expect answer(" jazz ") == [1, 2, 3]
expect answer("jazz or news") == [1, 2, 3, 4]
expect answer("jazz and news") == [2, 3]
expect answer("news except jazz") == [4]
expect answer("all except jazz except news") == [5]
expect answer("all except(jazz except news)") == [2, 3, 4, 5]
expect answer(`(jazz or "Blues Hour") except news`) == [1, 5]

test "a malformed or ambiguous query is refused" {
  text = each("", "()", "jazz and", "and", "Blues Hour", "(jazz", "jazz)", `"jazz`, "a or b and c")
  expect parse(text) fails scan.ParseError { .. }
}

test "no query overflows the stack" {
  expect parse("(".repeat(100_000)) fails scan.ParseError { .. }
  expect answer("jazz" + " and news".repeat(100_000)) == [2, 3]
}

test "any show can be named" (name: Text) {
  expect parse(Audience.show(name).label()) == :segment(Segment { audience: :show(name) })
}

expect Audience.show("all").label() == `"all"`
expect Audience.show(`12" Mix`).label() == `"12"" Mix"`
expect Audience.show("late-café").label() == "late-café"
