// What the sketches make certain about a count. A sample stops at the lowest of their cutoffs, but
// the hashes that any of them holds above it are listeners too.
//
// This file says what a floor and a ceiling mean, one hash at a time. The code in limits/ works
// them out quickly, and is proved to agree with it.
part limits/counting, limits/judging, proofs/limits

import ./calendar { Period }
import ./history { Listen }
import ./query { Audience, Query }
import ./sketch { Hash, Operation, Sketch, hash_space }
import ./truth { Facts }

// The fewest listeners that a query can have, and the most, if the sketches set any limit to that.
pub type Limits { pub readonly floor: Int, pub readonly ceiling: Int? }
  claim if @ceiling is some(most) { @floor <= most }

// Whether a query asks for a listener, as far as the sketches can tell.
type Verdict = no | unknown | yes

// Stands for anyone whom no sketch holds. It's above every hash, so any cutoff may have hidden it.
const stranger = hash_space

pub spec fn Limits.allows(self, listeners: Int) -> Bool {
  @floor <= listeners and if @ceiling is some(most) { listeners <= most }
}

// Whether the true count is neither below the floor nor above the ceiling.
pub spec fn Limits.are_true(self, asked: Query, past: [Listen]) -> Bool {
  opaque

  every people: List<Hash> {
    if asked.is_answered_by(people, past) { @allows(people.size) }
  }
}

pub fn Limits.nearest(self, listeners: Int) -> Int {
  claim @allows(result)
  claim if @allows(listeners) { result == listeners }
  claim if listeners < @floor { result == @floor }
  claim if @ceiling is some(most) and listeners > most { result == most }

  raised = max(listeners, @floor)
  if @ceiling is some(most) { min(raised, most) } else { raised }
}

// Whether these are the floor and the ceiling that the sketches give the query.
pub spec fn Limits.come_from(self, asked: Query, sketches: Map<Audience, Sketch>) -> Bool {
  opaque

  any held: List<Int> {
    lists_relevant_hashes(held, asked, sketches) and @are_counted_from(held, asked, sketches)
  }
}

spec fn Limits.are_counted_from(
  self,
  held: [Int],
  asked: Query,
  sketches: Map<Audience, Sketch>,
) -> Bool {
  @floor == held.count(hash => verdict_on(asked, hash, sketches) is :yes)
    and (@ceiling is none) == (verdict_on(asked, stranger, sketches) is not :no)
    and if @ceiling is some(most) {
      most == held.count(hash => verdict_on(asked, hash, sketches) is not :no)
    }
}

// What the sketches say of one hash.
spec fn verdict_on(asked: Query, hash: Int, sketches: Map<Audience, Sketch>) -> Verdict {
  match asked {
    :audience(Audience { scope: :station, hours }) if has_heard(hash, hours, sketches) => :yes
    :audience(show) => shows_verdict(sketches.get(show) else Sketch.empty(), hash)
    :combined(operation, first, rest) => chain_verdict(
      operation,
      verdict_on(first, hash, sketches),
      rest.count(operand => verdict_on(operand, hash, sketches) is :yes),
      rest.count(operand => verdict_on(operand, hash, sketches) is :no),
      rest.size,
    )
  }
}

// Whether someone who's in one of the audiences has certainly heard the station in these hours.
spec fn has_heard(hash: Int, hours: Period, sketches: Map<Audience, Sketch>) -> Bool {
  all_lie_within(sketches, hours) or any audience, sample in sketches {
    audience.hours.lies_within(hours) and holds(sample, hash)
  }
}

pub spec fn all_lie_within(sketches: Map<Audience, Sketch>, hours: Period) -> Bool {
  every audience, _ in sketches { audience.hours.lies_within(hours) }
}

spec fn shows_verdict(show: Sketch, hash: Int) -> Verdict {
  if holds(show, hash) { return :yes }
  if show.cutoff == hash_space or hash < show.cutoff { :no } else { :unknown }
}

// Of the `others`, which are the operands after the first, `ayes` say yes and `noes` say no.
spec fn chain_verdict(
  operation: Operation,
  first: Verdict,
  ayes: Int,
  noes: Int,
  others: Int,
) -> Verdict {
  (is_yes, is_no) = match operation {
    :union => (first is :yes or ayes > 0, first is :no and noes == others)
    :intersection => (first is :yes and ayes == others, first is :no or noes > 0)
    :difference => (first is :yes and noes == others, first is :no or ayes > 0)
  }

  if is_yes { :yes } else if is_no { :no } else { :unknown }
}

pub spec fn has_operands(sketches: Map<Audience, Sketch>, asked: Query) -> Bool {
  every audience: Audience {
    if asked.names(audience) { sketches.has(audience) }
  }
}

spec fn holds(sample: Sketch, hash: Int) -> Bool {
  any held in sample.hashes { held == hash }
}

spec fn is_held(hash: Int, sketches: Map<Audience, Sketch>) -> Bool {
  any _, sample in sketches { holds(sample, hash) }
}

spec fn is_increasing(hashes: [Int]) -> Bool {
  every j in 0..hashes.size {
    every i in 0..j { hashes[i] < hashes[j] }
  }
}

// Whether these are held hashes, once each, and any that's left out would count toward no limit.
spec fn lists_relevant_hashes(held: [Int], asked: Query, sketches: Map<Audience, Sketch>) -> Bool {
  is_increasing(held) and (every hash in held { is_held(hash, sketches) }) and every hash: Int {
    if is_held(hash, sketches) and counts_toward_a_limit(asked, hash, sketches) { held.has(hash) }
  }
}

spec fn counts_toward_a_limit(asked: Query, hash: Int, sketches: Map<Audience, Sketch>) -> Bool {
  verdict_on(asked, hash, sketches) is :yes
    or (verdict_on(asked, hash, sketches) is :unknown
      and verdict_on(asked, stranger, sketches) is :no)
}
