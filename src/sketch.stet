// A sketch stands for a set of listeners by the smallest of their hashes. It's known elsewhere as a
// k-minimum-values or theta sketch.
import sha256

// Hashes have 62 bits, so that a cutoff above all of them still fits in an Int.
pub const hash_space = 1 << 62

pub type Hash = Int where 0 <= it < hash_space
pub type Cutoff = Int where 1 <= it <= hash_space

// The most hashes that a stored sketch keeps.
pub type Capacity = Int where it >= 1

// Stored sketches can't be hashed again, so this must never change.
pub fn hash_token(token: [u8]) -> Hash {
  first_word = sha256.sha256(token).be64(0) else panic("a digest has 32 bytes")
  Int(first_word >> 2)
}

// Holds every hash of its set that's below the cutoff. Any others have been discarded.
pub type Sketch { pub readonly hashes: List<Hash>, pub readonly cutoff: Cutoff }
  claim is_increasing(@hashes)
  claim every hash in @hashes { hash < @cutoff }

pub spec fn is_increasing(hashes: [Hash]) -> Bool {
  every j in 0..hashes.size {
    every i in 0..j { hashes[i] < hashes[j] }
  }
}

// Whether this holds the smallest distinct hashes of `listeners`, as many as fit, and is cut off at
// the smallest one that didn't.
pub spec fn Sketch.is_sketch_of(self, listeners: [Hash], capacity: Int) -> Bool {
  (every hash in @hashes { listeners.has(hash) })
    and (every hash in listeners { hash >= @cutoff or @hashes.has(hash) })
    and @hashes.size <= capacity
    and (@cutoff == hash_space or (@hashes.size == capacity and listeners.has(@cutoff)))
}

pub fn Sketch.empty() -> Sketch { Sketch { hashes: [], cutoff: hash_space } }

// Builds a sketch directly from hashes, which may repeat and come in any order.
pub fn Sketch.of(listeners: [Hash], capacity: Capacity) -> Sketch {
  claim result.is_sketch_of(listeners, capacity)

  var hashes = listeners.sorted()
  hashes.dedup()
  Sketch { hashes, cutoff: hash_space }.trimmed(capacity)
}

// Whether no hash has been discarded.
pub fn Sketch.is_exact(self) -> Bool { @cutoff == hash_space }

fn Sketch.trimmed(take self, capacity: Capacity) -> Sketch {
  if @hashes.size <= capacity { return self }
  Sketch { hashes: copy @hashes[..capacity], cutoff: @hashes[capacity] }
}
