// A sketch that kept `kept` hashes, of listeners who each had a chance of one in `one_in`.
fn sample_of(kept: Size, one_in: Int) -> Sketch {
  var hashes = List.filled_by(kept, index => sketch.Hash(index))
  hashes.push(hash_space / one_in)
  Sketch.of(hashes, kept)
}

fn sketch_of(trial: Int, from: Int, to: Int) -> Sketch {
  Sketch.of(List.filled_by(to - from, index => sketch.hash_token("{trial}/{from + index}")), 128)
}

expect count(Sketch.empty()).describe() == "0 listeners (exact)\n"
expect count(Sketch.of([4, 4], 1)).describe() == "1 listener (exact)\n"

expect count(sample_of(100, 16)).describe()
  == "about 1,600 listeners (estimate from 100 hashes, 95% range 1,317 to 1,943)\n"

expect count(sample_of(99, 16))
  .describe()
  .ends_with(")\nunreliable: this rests on fewer than 100 hashes\n")

test "an overlap with no hashes may still have listeners" {
  overlap = sketch.combine(:intersection, sample_of(5, 16), Sketch.of([9], 5))
  expect count(overlap) == :unreliable(Estimate { listeners: 0, low: 0, high: 73, hashes: 0 })
}

test "an estimate lies in its range" (hashes: List<sketch.Hash>, extra_room: u8) {
  estimate = scale_up(Sketch.of(hashes, Int(extra_room) + 1))
  expect estimate.hashes <= estimate.low <= estimate.listeners <= estimate.high
}

test "estimates are unbiased, and about 95% of ranges hold the true count" {
  set_time_limit(120s)
  (operation, truth) = each(
    (sketch.Operation.union, 1900),
    (sketch.Operation.intersection, 100),
    (sketch.Operation.difference, 900),
  )
  trials = 400
  var hits = 0, total = 0
  for trial in 0..trials {
    estimate =
      scale_up(sketch.combine(operation, sketch_of(trial, 0, 1000), sketch_of(trial, 900, 1900)))
    if estimate.low <= truth <= estimate.high { hits += 1 }
    total += estimate.listeners
  }

  // Chance alone moves the share of hits by about 1%, and the overlap's mean by about 1.3%.
  expect 92 * trials <= 100 * hits <= 99 * trials
  expect 96 * truth * trials <= 100 * total <= 104 * truth * trials
}
