// The digest of "abc" is the first example in FIPS 180.
expect hash_token("abc") == 0x2e9e_05af_e3c0_73fa

test "a sketch keeps the smallest hashes, once each" {
  sketch = Sketch.of([9, 2, 7, 2, 5], 2)
  expect sketch.hashes[..] == [2, 5]
  expect sketch.cutoff == 7
  expect not sketch.is_exact()
}

test "a sketch that's just full has discarded nothing" {
  expect Sketch.of([3, 1, 3, 2, 1], 3).is_exact()
  expect Sketch.of([], 1) == Sketch.empty()
}

test "discarding the largest possible hash is noticed" {
  expect not Sketch.of([0, hash_space - 1], 1).is_exact()
}

test "sketches combine below the lower cutoff" {
  jazz = Sketch.of([1, 3, 5, 7], 3)
  news = Sketch.of([3, 4, 7], 3)
  expect combine(:union, jazz, news) == Sketch { hashes: Frozen.of([1, 3, 4, 5]), cutoff: 7 }
  expect combine(:intersection, jazz, news) == Sketch { hashes: Frozen.of([3]), cutoff: 7 }
  expect combine(:difference, jazz, news) == Sketch { hashes: Frozen.of([1, 5]), cutoff: 7 }

  // Jazz discarded 7, which mustn't pass for someone who only heard the news.
  expect combine(:difference, news, jazz) == Sketch { hashes: Frozen.of([4]), cutoff: 7 }
}

// These are small, so that sets overlap and sketches overflow.
type SmallHash = Int where 0 <= it < 12
type SmallCapacity = Int where 1 <= it <= 6

test "any number of merges match one direct build" (
  logs: List<List<SmallHash>>,
  capacity: SmallCapacity,
) {
  var merged = Sketch.empty(), everyone = List<Hash>()
  for log in logs {
    hashes = log.map(hash => Hash(hash))
    merged = merge(merged, Sketch.of(hashes, capacity), capacity)
    everyone.extend(hashes)
  }

  expect merged == Sketch.of(everyone, capacity)
}

// A sketch of up to 400 hashes, so that one can be far larger than another, or empty.
data Spread { first: Stride, step: Stride, size: Length, capacity: Length }
type Stride = Int where 1 <= it <= 40
type Length = Int where 0 <= it <= 20

fn Spread.sketch(self) -> Sketch {
  Sketch.of(
    List.filled_by(@size * @size, at => Hash(@first + at * @step)),
    @capacity * @capacity + 1,
  )
}

test "sketches of any sizes combine as sets do" (one: Spread, other: Spread, operation: Operation) {
  (left, right) = (one.sketch(), other.sketch())
  cutoff = min(left.cutoff, right.cutoff)
  (in_left, in_right) = (Set.of(left.hashes[..]), Set.of(right.hashes[..]))
  expected = match operation {
    :union => in_left.union(in_right)
    :intersection => in_left.intersection(in_right)
    :difference => in_left.difference(in_right)
  }

  combined = combine(operation, left, right)
  expect combined.cutoff == cutoff
  expect combined.hashes[..] == expected.keys().filter(hash => hash < cutoff).sorted()
}

test "a saved sketch reads back" (listeners: List<Hash>, capacity: SmallCapacity) {
  sketch = Sketch.of(listeners, capacity)
  expect Sketch.decode(sketch.encode()) == sketch
}

test "hashes that are out of order, repeated or past the cutoff aren't a sketch" {
  hashes: List<Hash> = [2, each(1, 2, 9)]
  expect Sketch.decode(bytes.encode(SavedSketch { hashes, cutoff: 9 })) is none
}
