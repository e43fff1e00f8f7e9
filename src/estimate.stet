// Turns a sketch into a number of listeners, and says how far that number can be trusted.
import ./limits { Limits }
import ./sketch { Sketch, hash_space }

// With fewer hashes than this, an estimate can be off by more than a fifth.
const min_reliable_hashes = 100

// A normal variable is within this many standard deviations of its mean 95% of the time.
const deviations = 1.96

pub type Count = exact(Int) | estimated(Estimate) | unreliable(Estimate)

// `low` and `high` are the ends of a 95% confidence interval.
pub data Estimate { listeners: Int, low: Int, high: Int, hashes: Int }

pub fn count(sample: Sketch) -> Count {
  claim (result is :exact(_)) == (sample.cutoff == hash_space)
  claim if result is :exact(listeners) { listeners == sample.hashes.size }
  claim (result is :unreliable(_)) == (sample.cutoff < hash_space and sample.hashes.size < 100)

  if sample.is_exact() { return :exact(sample.hashes.size) }
  estimate = scale_up(sample)
  if sample.hashes.size < min_reliable_hashes {
    :unreliable(estimate)
  } else {
    :estimated(estimate)
  }
}

// Every listener had the same chance of a hash below the cutoff, so the number of hashes is about
// binomial. The range is its score interval with a continuity correction. Unlike a margin of two
// standard errors, that doesn't shrink to nothing when an overlap has no hashes at all.
fn scale_up(sample: Sketch) -> Estimate {
  hashes = sample.hashes.size
  rate = F64(sample.cutoff) / F64(hash_space)
  low = if hashes == 0 { 0.0 } else { interval_end(F64(hashes) - 0.5, rate, -deviations) }
  high = interval_end(F64(hashes) + 0.5, rate, deviations)
  Estimate {
    listeners: nearest_possible(F64(hashes) / rate, hashes),
    low: nearest_possible(low, hashes),
    high: nearest_possible(high, hashes),
    hashes,
  }
}

// Solves n * rate - seen = score * sqrt(n * rate * (1 - rate)) for n.
fn interval_end(seen: F64, rate: F64, score: F64) -> F64 {
  half_spread = score * (1.0 - rate).sqrt() / 2.0
  (half_spread + (seen + half_spread * half_spread).sqrt()).powi(2) / rate
}

// Each hash that was kept is a listener, and no set has more hashes than exist.
fn nearest_possible(listeners: F64, hashes: Size) -> Int {
  listeners.round().to_int_clamped(hashes, hash_space)
}

// The numbers of listeners that a count prints.
pub spec fn Count.numbers(self) -> [Int] {
  match self {
    :exact(listeners) => [listeners]
    :estimated(guess) | :unreliable(guess) => [guess.listeners, guess.low, guess.high]
  }
}

// An estimate is still called one when its floor and ceiling meet.
pub fn Count.within(self, certain: Limits) -> Count {
  claim self is :exact(_) or result.numbers() == @numbers().map(number => certain.nearest(number))

  match self {
    :exact(_) => self
    :estimated(estimate) => :estimated(estimate.within(certain))
    :unreliable(estimate) => :unreliable(estimate.within(certain))
  }
}

fn Estimate.within(self, certain: Limits) -> Estimate {
  // A range that held the true count still does.
  claim every truth: Int {
    if certain.allows(truth) and @low <= truth <= @high { result.low <= truth <= result.high }
  }

  Estimate {
    listeners: certain.nearest(@listeners),
    low: certain.nearest(@low),
    high: certain.nearest(@high),
    hashes: @hashes,
  }
}

pub fn Count.listeners(self) -> Int {
  claim result == @numbers()[0]

  match self {
    :exact(listeners) => listeners
    :estimated(guess) | :unreliable(guess) => guess.listeners
  }
}

// What has to be said beside the number, where there's no room for a whole sentence.
pub fn Count.caveat(self) -> Text? {
  match self {
    :exact(_) => none
    :estimated(estimate) => "(estimate, {estimate.range()})"
    :unreliable(estimate) => "(unreliable estimate, {estimate.range()})"
  }
}

pub fn Count.describe(self) -> Text {
  match self {
    :exact(listeners) => "{listeners.with_noun("listener", "listeners")} (exact)\n"
    :estimated(estimate) => estimate.describe()
    :unreliable(estimate) =>
      estimate.describe() + "unreliable: this rests on fewer than {min_reliable_hashes} hashes\n"
  }
}

fn Estimate.describe(self) -> Text {
  listeners = @listeners.with_noun("listener", "listeners")
  "about {listeners} (estimate from {@hashes.with_noun("hash", "hashes")}, {@range()})\n"
}

fn Estimate.range(self) -> Text { "95% range {@low.with_commas()} to {@high.with_commas()}" }
