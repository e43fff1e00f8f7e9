// The digest of "abc" is the first example in FIPS 180.
expect hash_token("abc") == 0x2e9e_05af_e3c0_73fa

test "a sketch keeps the smallest hashes, once each" {
  sketch = Sketch.of([9, 2, 7, 2, 5], 2)
  expect sketch.hashes == [2, 5]
  expect sketch.cutoff == 7
  expect not sketch.is_exact()
}

test "a sketch that's just full has discarded nothing" {
  expect Sketch.of([3, 1, 3, 2, 1], 3).is_exact()
  expect Sketch.of([], 1) == Sketch.empty()
}

test "discarding the largest possible hash is noticed" {
  expect not Sketch.of([0, hash_space - 1], 1).is_exact()
}
