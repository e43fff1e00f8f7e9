fn answer(text: Str) -> List<sketch.Hash> {
  sketches = Map<Audience, Sketch>.of_pairs([
    (Audience { scope: :station }, Sketch.of([1, 2, 3, 4, 5], 9)),
    (Audience { scope: :show("jazz") }, Sketch.of([1, 2, 3], 9)),
    (Audience { scope: :show("news") }, Sketch.of([2, 3, 4], 9)),
    (Audience { scope: :show("Blues Hour") }, Sketch.of([3, 5], 9)),
  ])
  parse(text).evaluate(sketches).hashes
}

expect answer(" jazz ") == [1, 2, 3]
expect answer("jazz or news") == [1, 2, 3, 4]
expect answer("jazz and news") == [2, 3]
expect answer("news except jazz") == [4]
expect answer("all except jazz except news") == [5]
expect answer("all except(jazz except news)") == [2, 3, 4, 5]
expect answer(`(jazz or "Blues Hour") except news`) == [1, 5]

test "no query overflows the stack" {
  expect parse("(".repeat(100_000)) fails scan.ParseError { .. }
  expect answer("jazz" + " and news".repeat(100_000)) == [2, 3]
}

test "a first operand can have more listeners than are kept as candidates" {
  size = max_candidates + each(0, 1)
  sketches = Map<Audience, Sketch>.of_pairs([
    (Audience { scope: :show("jazz") }, Sketch.of(List.filled_by(size, at => Hash(at)), size)),
    (Audience { scope: :show("news") }, Sketch.of([1, 2, size], size)),
  ])
  expect parse("jazz and news").evaluate(sketches).hashes[..] == [1, 2]
  expect parse("jazz except news").evaluate(sketches).hashes.size == size - 2
}
