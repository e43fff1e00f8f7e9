// A sketch stands for a set of listeners by the smallest of their hashes. It's known elsewhere as a
// k-minimum-values or theta sketch.
import bytes { Bytes }
import sha256

// Hashes have 62 bits, so that a cutoff above all of them still fits in an Int.
pub const hash_space = 1 << 62

pub type Hash = Int where 0 <= it < hash_space
pub type Cutoff = Int where 1 <= it <= hash_space

// The most hashes that a stored sketch keeps.
pub type Capacity = Int where it >= 1

// Stored sketches can't be hashed again, so this must never change.
pub fn hash_token(token: [u8]) -> Hash {
  first_word = sha256.sha256(token).be64(0) else panic("a digest has 32 bytes")
  Int(first_word >> 2)
}

// Holds every hash of its set that's below the cutoff. Any others have been discarded. Copies share
// their hashes, since a report passes hundreds of sketches on for each of its lines.
pub type Sketch { pub readonly hashes: Frozen<List<Hash>>, pub readonly cutoff: Cutoff }
  claim is_increasing(@hashes)
  claim every hash in @hashes { hash < @cutoff }

pub spec fn is_increasing(hashes: [Hash]) -> Bool {
  every j in 0..hashes.size {
    every i in 0..j { hashes[i] < hashes[j] }
  }
}

// Whether this holds the smallest distinct hashes of `listeners`, as many as fit, and is cut off at
// the smallest one that didn't.
pub spec fn Sketch.is_sketch_of(self, listeners: [Hash], capacity: Int) -> Bool {
  (every hash in @hashes { listeners.has(hash) })
    and (every hash in listeners { hash >= @cutoff or @hashes.has(hash) })
    and @hashes.size <= capacity
    and (@cutoff == hash_space or (@hashes.size == capacity and listeners.has(@cutoff)))
}

// Whether there are no more different listeners than `capacity`.
pub spec fn fits(listeners: [Hash], capacity: Int) -> Bool {
  opaque

  any different: List<Hash> {
    different.size <= capacity and every hash in listeners { different.has(hash) }
  }
}

pub fn Sketch.empty() -> Sketch { Sketch { hashes: Frozen.of([]), cutoff: hash_space } }

// Builds a sketch directly from hashes, which may repeat and come in any order.
pub fn Sketch.of(listeners: [Hash], capacity: Capacity) -> Sketch {
  claim result.is_sketch_of(listeners, capacity)

  var hashes = listeners.sorted()
  hashes.dedup()
  Sketch { hashes: Frozen.of(hashes), cutoff: hash_space }.trimmed(capacity)
}

// Whether no hash has been discarded.
pub fn Sketch.is_exact(self) -> Bool { @cutoff == hash_space }

pub fn Sketch.holds(self, hash: Int) -> Bool {
  claim result == any held in @hashes { held == hash }

  at = @hashes.partition_point(held => held < hash)
  at < @hashes.size and @hashes[at] == hash
}

pub type Operation = union | intersection | difference

pub table includes(operation: Operation, in_left: Bool, in_right: Bool) -> Bool {
  :union        | false | false => false
  :union        | _     | _     => true
  :intersection | true  | true  => true
  :difference   | true  | false => true
  _             | _     | _     => false
}

// The claims below rely on the table, so it's checked against the usual definitions.
pub proof fn operations_are_those_of_sets(in_left: Bool, in_right: Bool) {
  claim includes(:union, in_left, in_right) == (in_left or in_right)
  claim includes(:intersection, in_left, in_right) == (in_left and in_right)
  claim includes(:difference, in_left, in_right) == (in_left and not in_right)
}

// Above the lower cutoff, one side no longer knows who listened, so the result stops there.
pub fn combine(operation: Operation, left: Sketch, right: Sketch) -> Sketch {
  claim result.cutoff == min(left.cutoff, right.cutoff)
  claim every hash: Hash {
    result.hashes.has(hash)
      == (hash < result.cutoff
        and includes(operation, left.hashes.has(hash), right.hashes.has(hash)))
  }

  cutoff = min(left.cutoff, right.cutoff)
  if operation is :intersection {
    is_left_smaller = left.hashes.size <= right.hashes.size
    return if is_left_smaller { looked_up(left, right) } else { looked_up(right, left) }
  }

  if right.hashes.is_empty() and left.cutoff == cutoff { return left }

  var hashes = List<Hash>(), left_at = 0, right_at = 0
  spec var done = 0
  loop {
    invariant every i in 0..left.hashes.size { (i < left_at) == (left.hashes[i] < done) }
    invariant every i in 0..right.hashes.size { (i < right_at) == (right.hashes[i] < done) }

    // Every hash below `done` has been decided.
    invariant every hash: Hash {
      hashes.has(hash)
        == (hash < done and includes(operation, left.hashes.has(hash), right.hashes.has(hash)))
    }

    next_left: Int = left.hashes.get(left_at) else hash_space
    next_right: Int = right.hashes.get(right_at) else hash_space
    next = min(next_left, next_right)
    if next >= cutoff { break }
    if includes(operation, next == next_left, next == next_right) { hashes.push(next) }
    if next == next_left { left_at += 1 }
    if next == next_right { right_at += 1 }
    spec done = next + 1
  }

  Sketch { hashes: Frozen.of(hashes), cutoff }
}

// The intersection, without going through all of the larger sketch.
fn looked_up(few: Sketch, many: Sketch) -> Sketch {
  claim result.cutoff == min(few.cutoff, many.cutoff)
  claim every hash: Hash {
    result.hashes.has(hash) == (few.hashes.has(hash) and many.hashes.has(hash))
  }

  shared = few.hashes.filter(hash => many.holds(hash))
  Sketch { hashes: Frozen.of(shared), cutoff: min(few.cutoff, many.cutoff) }
}

pub fn merge(left: Sketch, right: Sketch, capacity: Capacity) -> Sketch {
  combine(:union, left, right).trimmed(capacity)
}

fn Sketch.trimmed(take self, capacity: Capacity) -> Sketch {
  if @hashes.size <= capacity { return self }
  Sketch { hashes: Frozen.of(copy @hashes[..capacity]), cutoff: @hashes[capacity] }
}

// A Sketch isn't saved as it is, since a reader would test its order on every pair of hashes.
data SavedSketch { hashes: List<Hash>, cutoff: Cutoff }

SavedSketch is Bytes { is_saved = true }

pub fn Sketch.encode(self) -> List<u8> {
  bytes.encode(SavedSketch { hashes: @hashes, cutoff: @cutoff })
}

pub fn Sketch.decode(contents: [u8]) -> Sketch? {
  SavedSketch { hashes, cutoff } = try bytes.try_decode<SavedSketch>(contents)
  for at, hash in hashes {
    if hash >= cutoff or (at > 0 and hash <= hashes[at - 1]) { return none }
  }

  Sketch { hashes: Frozen.of(hashes), cutoff }
}

pub proof fn a_saved_sketch_reads_back(saved: Sketch) {
  claim Sketch.decode(saved.encode()) == saved
}

// A merged sketch is identical to one built directly from the same connections.
pub proof fn merging_matches_building(
  first: [Hash],
  second: [Hash],
  both: [Hash],
  capacity: Capacity,
) {
  require every hash: Hash { both.has(hash) == (first.has(hash) or second.has(hash)) }
  claim merge(Sketch.of(first, capacity), Sketch.of(second, capacity), capacity)
    == Sketch.of(both, capacity)

  left = Sketch.of(first, capacity)
  right = Sketch.of(second, capacity)
  merging_sketches_the_union(left, right, first, second, both, capacity)
  a_set_has_one_sketch(merge(left, right, capacity), Sketch.of(both, capacity), both, capacity)
}

pub proof fn merging_sketches_the_union(
  left: Sketch,
  right: Sketch,
  first: [Hash],
  second: [Hash],
  both: [Hash],
  capacity: Capacity,
) {
  require left.is_sketch_of(first, capacity), right.is_sketch_of(second, capacity)
  require every hash: Hash { both.has(hash) == (first.has(hash) or second.has(hash)) }
  claim merge(left, right, capacity).is_sketch_of(both, capacity)

  union = combine(:union, left, right)
  lower = if left.cutoff <= right.cutoff { left } else { right }
  pigeonhole(lower.hashes, hash => hash, union.hashes)
}

pub proof fn a_set_has_one_sketch(
  one: Sketch,
  other: Sketch,
  listeners: [Hash],
  capacity: Capacity,
) {
  require one.is_sketch_of(listeners, capacity), other.is_sketch_of(listeners, capacity)
  claim one == other

  if one.cutoff < other.cutoff { pigeonhole(one.hashes, hash => hash, other.hashes) }
  if other.cutoff < one.cutoff { pigeonhole(other.hashes, hash => hash, one.hashes) }
}

pub proof fn exact_just_when_all_fit(sample: Sketch, listeners: [Hash], capacity: Capacity) {
  require sample.is_sketch_of(listeners, capacity)
  claim sample.is_exact() == fits(listeners, capacity)

  if not sample.is_exact() {
    prove every different: List<Hash> {
      if every hash in listeners { different.has(hash) } { different.size > capacity }
    } by {
      pigeonhole(sample.hashes, hash => hash, different)
    }
  }
}
