// What the sketches make certain about a count. A sample stops at the lowest of their cutoffs, but
// the hashes that any of them holds above it are listeners too.
part proofs/limits

import ./calendar { Period }
import ./history { Listen }
import ./query { Audience, Query }
import ./sketch { Hash, Operation, Sketch, hash_space }
import ./truth { Facts }

// The fewest listeners that a query can have, and the most, if the sketches set any limit to that.
pub type Limits { pub readonly floor: Int, pub readonly ceiling: Int? }
  claim if @ceiling is some(most) { @floor <= most }

// Whether a query asks for a listener, as far as the sketches can tell.
type Verdict = no | unknown | yes

// Stands for anyone whom no sketch holds. It's above every hash, so any cutoff may have hidden it.
const stranger = hash_space

// Each level of a query holds a verdict for every hash that's being judged. So only this many are
// judged at a time, or a deep query of many shows would take gigabytes.
const block_size = 4096

// `sketches` has each audience that the query names, and no other.
pub fn Limits.of(asked: Query, sketches: Map<Audience, Sketch>) -> Limits {
  proved require has_operands(sketches, asked)
  claim result.come_from(asked, sketches)
  claim every facts: Facts {
    if query.are_samples(sketches, facts.past) { result.are_true(asked, facts.past) }
  } by {
    the_limits_are_true(result, asked, sketches, facts)
  }

  has_ceiling = rules_out_strangers(asked, sketches)
  held = relevant_hashes(asked, has_ceiling, sketches)
  var floor = 0, possible = 0, start = 0
  while start < held.size {
    invariant floor == held[..start].count(hash => verdict_on(asked, hash, sketches) is :yes)
    invariant possible == held[..start].count(hash => verdict_on(asked, hash, sketches) is not :no)

    end = min(start + block_size, held.size)
    verdicts = judge(asked, held[start..end], List.filled(end - start, true), sketches)
    floor += verdicts.count(verdict => verdict is :yes)
    possible += verdicts.count(verdict => verdict is not :no)
    start = end
  }

  Limits { floor, ceiling: if has_ceiling { possible } else { none } }
}

pub spec fn Limits.allows(self, listeners: Int) -> Bool {
  @floor <= listeners and if @ceiling is some(most) { listeners <= most }
}

// Whether the true count is neither below the floor nor above the ceiling.
pub spec fn Limits.are_true(self, asked: Query, past: [Listen]) -> Bool {
  opaque

  every people: List<Hash> {
    if asked.is_answered_by(people, past) { @allows(people.size) }
  }
}

pub fn Limits.nearest(self, listeners: Int) -> Int {
  claim @allows(result)
  claim if @allows(listeners) { result == listeners }
  claim if listeners < @floor { result == @floor }
  claim if @ceiling is some(most) and listeners > most { result == most }

  raised = max(listeners, @floor)
  if @ceiling is some(most) { min(raised, most) } else { raised }
}

fn rules_out_strangers(asked: Query, sketches: Map<Audience, Sketch>) -> Bool {
  proved require has_operands(sketches, asked)
  claim result == (verdict_on(asked, stranger, sketches) is :no)

  judge(asked, [stranger], [true], sketches)[0] is :no
}

// The hashes that may count toward the floor or the ceiling. For `and` and `except`, those of the
// first operand will usually do. In a report, that's one period's and not all of the past's.
fn relevant_hashes(asked: Query, has_ceiling: Bool, sketches: Map<Audience, Sketch>) -> List<Int> {
  proved require has_operands(sketches, asked)
  proved require has_ceiling == (verdict_on(asked, stranger, sketches) is :no)
  claim lists_relevant_hashes(result, asked, sketches)

  if asked is :combined(:intersection | :difference, first, _)
      and (not has_ceiling or rules_out_strangers(first, sketches)) {
    prove every hash: Int {
      if is_held(hash, sketches) and counts_toward_a_limit(asked, hash, sketches) {
        is_known_to(first, hash, sketches)
      }
    } by {
      an_outsider_is_like_a_stranger(first, hash, sketches)
    }

    return hashes_known_to(first, sketches)
  }

  hashes_known_to(asked, sketches)
}

// The hashes of the audiences that a query names, and of those within the hours of an `all` in it.
fn hashes_known_to(asked: Query, sketches: Map<Audience, Sketch>) -> List<Int> {
  claim is_increasing(result)
  claim every hash: Int { result.has(hash) == is_known_to(asked, hash, sketches) }

  named = asked.audiences()
  stations = named.keys().filter(audience => audience.scope is :station)
  var held = List<Int>()
  for audience, sample in sketches {
    invariant every hash: Int {
      held.has(hash) == any done, kept in sketches {
        not _rest.has(done) and draws_on(asked, done) and holds(kept, hash)
      }
    }

    is_drawn_on =
      named.has(audience) or stations.any(station => audience.hours.lies_within(station.hours))
    prove is_drawn_on == draws_on(asked, audience)
    if is_drawn_on { held.extend(sample.hashes) }
  }

  held.sort()
  held.dedup()
  held
}

// The hashes are judged together, since each show is likely to hold only a few of them. Only the
// verdicts that are `needed` have to be right.
fn judge(
  asked: Query,
  hashes: [Int],
  needed: [Bool],
  sketches: Map<Audience, Sketch>,
) -> List<Verdict> {
  proved require has_operands(sketches, asked), is_increasing(hashes), needed.size == hashes.size
  claim result.size == hashes.size
  claim every at, hash in hashes {
    if needed[at] { result[at] == verdict_on(asked, hash, sketches) }
  }

  match asked {
    :audience(station) if station.scope is :station =>
      judge_station(station, hashes, needed, sketches)
    :audience(show) => judge_show(sketches[show], hashes, needed)
    :combined(operation, first, rest) => {
      var verdicts = judge(first, hashes, needed, sketches)
      for done, operand in rest {
        invariant every at, hash in hashes {
          if needed[at] {
            verdicts[at] == chain_verdict(
              operation,
              verdict_on(first, hash, sketches),
              rest[..done].count(other => verdict_on(other, hash, sketches) is :yes),
              rest[..done].count(other => verdict_on(other, hash, sketches) is :no),
              done,
            )
          }
        }

        open = still_needed(operation, verdicts, needed)
        verdicts = join_all(operation, verdicts, judge(operand, hashes, open, sketches))
      }

      verdicts
    }
  }
}

// No later operand can change a yes in a chain of `or`, or a no in any other.
fn final_verdict(operation: Operation) -> Verdict {
  if operation is :union { :yes } else { :no }
}

simd fn still_needed(operation: Operation, so_far: [Verdict], needed: [Bool]) -> List<Bool> {
  proved require so_far.size == needed.size
  claim result.size == so_far.size
  claim every at, verdict in so_far {
    result[at] == (needed[at] and verdict != final_verdict(operation))
  }

  settled = final_verdict(operation)
  var open = copy needed
  for at, verdict in so_far { open[at] = open[at] & (verdict != settled) }
  open
}

// Whoever heard a show also heard the station, but only in the same hours.
fn judge_station(
  station: Audience,
  hashes: [Int],
  needed: [Bool],
  sketches: Map<Audience, Sketch>,
) -> List<Verdict> {
  proved require sketches.has(station), is_increasing(hashes), needed.size == hashes.size
  claim result.size == hashes.size
  claim every at, hash in hashes {
    not needed[at]
      or result[at]
        == if has_heard(hash, station.hours, sketches) {
          :yes
        } else {
          shows_verdict(sketches[station], hash)
        }
  }

  if sketches.all((audience, _) => audience.hours.lies_within(station.hours)) {
    return List.filled(hashes.size, Verdict.yes)
  }

  var verdicts = judge_show(sketches[station], hashes, needed)
  for audience, sample in sketches {
    invariant every at, hash in hashes {
      not needed[at]
        or verdicts[at]
          == if any done, kept in sketches {
            not _rest.has(done) and done.hours.lies_within(station.hours) and holds(kept, hash)
          } {
            :yes
          } else {
            shows_verdict(sketches[station], hash)
          }
    }

    if audience.hours.lies_within(station.hours)
        and not sample.hashes.is_empty()
        and audience != station {
      confirm_held(edit verdicts, sample, hashes, still_needed(:union, verdicts, needed))
    }
  }

  verdicts
}

fn judge_show(show: Sketch, hashes: [Int], needed: [Bool]) -> List<Verdict> {
  proved require is_increasing(hashes), needed.size == hashes.size
  claim result.size == hashes.size
  claim every at, hash in hashes {
    if needed[at] { result[at] == shows_verdict(show, hash) }
  }

  decided = hashes.partition_point(hash => show.is_exact() or hash < show.cutoff)
  var verdicts = List.filled(decided, Verdict.no)
  verdicts.grow_to(hashes.size, :unknown)
  confirm_held(edit verdicts, show, hashes, needed)
  verdicts
}

// Says yes of each needed hash that the sketch holds.
fn confirm_held(edit verdicts: List<Verdict>, sample: Sketch, hashes: [Int], needed: [Bool]) {
  proved require is_increasing(hashes), verdicts.size == hashes.size, needed.size == hashes.size
  claim verdicts.size == hashes.size
  claim every at, hash in hashes {
    verdicts[at] == if needed[at] and holds(sample, hash) { :yes } else { (old verdicts)[at] }
  }

  (some(first), some(last)) = (hashes.first(), hashes.last()) else return
  start = sample.hashes.partition_point(held => held < first)
  end = sample.hashes.partition_point(held => held <= last)

  // Whichever side has fewer hashes is looked up in the other. But if the sketch has very few,
  // looking them up is quicker than counting the other side.
  reach = hashes.partition_point(hash => hash < sample.cutoff)
  if end - start > reach / 64 and needed[..reach].count(is_needed => is_needed) < end - start {
    for at in 0..reach {
      if needed[at] and sample.holds(hashes[at]) { verdicts[at] = :yes }
    }

    return
  }

  for next in start..end {
    invariant every at, hash in hashes {
      verdicts[at]
        == if needed[at] and any i in start..next { sample.hashes[i] == hash } {
          :yes
        } else {
          (old verdicts)[at]
        }
    }

    held = sample.hashes[next]
    at = hashes.partition_point(hash => hash < held)
    if hashes[at] == held and needed[at] { verdicts[at] = :yes }
  }
}

fn join_all(operation: Operation, take left: List<Verdict>, right: [Verdict]) -> List<Verdict> {
  proved require left.size == right.size
  claim result.size == right.size
  claim every at, other in right { result[at] == joined(operation, (old left)[at], other) }

  for at, other in right { left[at] = joined(operation, left[at], other) }
  left
}

table joined(operation: Operation, left: Verdict, right: Verdict) -> Verdict {
  :union        | :yes | _    => :yes
  :union        | _    | :yes => :yes
  :union        | :no  | :no  => :no
  :intersection | :no  | _    => :no
  :intersection | _    | :no  => :no
  :intersection | :yes | :yes => :yes
  :difference   | :no  | _    => :no
  :difference   | _    | :yes => :no
  :difference   | :yes | :no  => :yes
  _             | _    | _    => :unknown
}

// Whether these are the floor and the ceiling that the sketches give the query.
pub spec fn Limits.come_from(self, asked: Query, sketches: Map<Audience, Sketch>) -> Bool {
  opaque

  any held: List<Int> {
    lists_relevant_hashes(held, asked, sketches) and @are_counted_from(held, asked, sketches)
  }
}

spec fn Limits.are_counted_from(
  self,
  held: [Int],
  asked: Query,
  sketches: Map<Audience, Sketch>,
) -> Bool {
  @floor == held.count(hash => verdict_on(asked, hash, sketches) is :yes)
    and (@ceiling is none) == (verdict_on(asked, stranger, sketches) is not :no)
    and if @ceiling is some(most) {
      most == held.count(hash => verdict_on(asked, hash, sketches) is not :no)
    }
}

// What the sketches say of one hash.
spec fn verdict_on(asked: Query, hash: Int, sketches: Map<Audience, Sketch>) -> Verdict {
  match asked {
    :audience(Audience { scope: :station, hours }) if has_heard(hash, hours, sketches) => :yes
    :audience(show) => shows_verdict(sketches.get(show) else Sketch.empty(), hash)
    :combined(operation, first, rest) => chain_verdict(
      operation,
      verdict_on(first, hash, sketches),
      rest.count(operand => verdict_on(operand, hash, sketches) is :yes),
      rest.count(operand => verdict_on(operand, hash, sketches) is :no),
      rest.size,
    )
  }
}

// Whether someone who's in one of the audiences has certainly heard the station in these hours.
spec fn has_heard(hash: Int, hours: Period, sketches: Map<Audience, Sketch>) -> Bool {
  all_lie_within(sketches, hours) or any audience, sample in sketches {
    audience.hours.lies_within(hours) and holds(sample, hash)
  }
}

pub spec fn all_lie_within(sketches: Map<Audience, Sketch>, hours: Period) -> Bool {
  every audience, _ in sketches { audience.hours.lies_within(hours) }
}

spec fn shows_verdict(show: Sketch, hash: Int) -> Verdict {
  if holds(show, hash) { return :yes }
  if show.cutoff == hash_space or hash < show.cutoff { :no } else { :unknown }
}

// Of the `others`, which are the operands after the first, `ayes` say yes and `noes` say no.
spec fn chain_verdict(
  operation: Operation,
  first: Verdict,
  ayes: Int,
  noes: Int,
  others: Int,
) -> Verdict {
  (is_yes, is_no) = match operation {
    :union => (first is :yes or ayes > 0, first is :no and noes == others)
    :intersection => (first is :yes and ayes == others, first is :no or noes > 0)
    :difference => (first is :yes and noes == others, first is :no or ayes > 0)
  }

  if is_yes { :yes } else if is_no { :no } else { :unknown }
}

pub spec fn has_operands(sketches: Map<Audience, Sketch>, asked: Query) -> Bool {
  every audience: Audience {
    if asked.names(audience) { sketches.has(audience) }
  }
}

spec fn holds(sample: Sketch, hash: Int) -> Bool {
  any held in sample.hashes { held == hash }
}

spec fn is_held(hash: Int, sketches: Map<Audience, Sketch>) -> Bool {
  any _, sample in sketches { holds(sample, hash) }
}

spec fn is_increasing(hashes: [Int]) -> Bool {
  every j in 0..hashes.size {
    every i in 0..j { hashes[i] < hashes[j] }
  }
}

// Whether the hash is held by a sketch that the query's verdicts draw on.
spec fn is_known_to(asked: Query, hash: Int, sketches: Map<Audience, Sketch>) -> Bool {
  any audience, sample in sketches { draws_on(asked, audience) and holds(sample, hash) }
}

spec fn draws_on(asked: Query, audience: Audience) -> Bool {
  asked.names(audience) or any station: Audience {
    asked.names(station) and station.scope is :station and audience.hours.lies_within(station.hours)
  }
}

// Whether these are held hashes, once each, and any that's left out would count toward no limit.
spec fn lists_relevant_hashes(held: [Int], asked: Query, sketches: Map<Audience, Sketch>) -> Bool {
  is_increasing(held) and (every hash in held { is_held(hash, sketches) }) and every hash: Int {
    if is_held(hash, sketches) and counts_toward_a_limit(asked, hash, sketches) { held.has(hash) }
  }
}

spec fn counts_toward_a_limit(asked: Query, hash: Int, sketches: Map<Audience, Sketch>) -> Bool {
  verdict_on(asked, hash, sketches) is :yes
    or (verdict_on(asked, hash, sketches) is :unknown
      and verdict_on(asked, stranger, sketches) is :no)
}
