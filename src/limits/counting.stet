// Works out a floor and a ceiling, by counting the verdicts on the hashes that can move them.
part of limits

// Each level of a query holds a verdict for every hash that's being judged. So only this many are
// judged at a time, or a deep query of many shows would take gigabytes.
const block_size = 4096

// `sketches` has each audience that the query names, and no other.
pub fn Limits.of(asked: Query, sketches: Map<Audience, Sketch>) -> Limits {
  proved require has_operands(sketches, asked)
  claim result.come_from(asked, sketches)
  claim every facts: Facts {
    if query.are_samples(sketches, facts.past) { result.are_true(asked, facts.past) }
  } by {
    the_limits_are_true(result, asked, sketches, facts)
  }

  has_ceiling = rules_out_strangers(asked, sketches)
  held = relevant_hashes(asked, has_ceiling, sketches)
  var floor = 0, possible = 0, start = 0
  while start < held.size {
    invariant floor == held[..start].count(hash => verdict_on(asked, hash, sketches) is :yes)
    invariant possible == held[..start].count(hash => verdict_on(asked, hash, sketches) is not :no)

    end = min(start + block_size, held.size)
    verdicts = judge(asked, held[start..end], List.filled(end - start, true), sketches)
    floor += verdicts.count(verdict => verdict is :yes)
    possible += verdicts.count(verdict => verdict is not :no)
    start = end
  }

  Limits { floor, ceiling: if has_ceiling { possible } else { none } }
}

fn rules_out_strangers(asked: Query, sketches: Map<Audience, Sketch>) -> Bool {
  proved require has_operands(sketches, asked)
  claim result == (verdict_on(asked, stranger, sketches) is :no)

  judge(asked, [stranger], [true], sketches)[0] is :no
}

// The hashes that may count toward the floor or the ceiling. For `and` and `except`, those of the
// first operand will usually do. In a report, that's one period's and not all of the past's.
fn relevant_hashes(asked: Query, has_ceiling: Bool, sketches: Map<Audience, Sketch>) -> List<Int> {
  proved require has_operands(sketches, asked)
  proved require has_ceiling == (verdict_on(asked, stranger, sketches) is :no)
  claim lists_relevant_hashes(result, asked, sketches)

  if asked is :combined(:intersection | :difference, first, _)
      and (not has_ceiling or rules_out_strangers(first, sketches)) {
    prove every hash: Int {
      if is_held(hash, sketches) and counts_toward_a_limit(asked, hash, sketches) {
        is_known_to(first, hash, sketches)
      }
    } by {
      an_outsider_is_like_a_stranger(first, hash, sketches)
    }

    return hashes_known_to(first, sketches)
  }

  hashes_known_to(asked, sketches)
}

// The hashes of the audiences that a query names, and of those within the hours of an `all` in it.
fn hashes_known_to(asked: Query, sketches: Map<Audience, Sketch>) -> List<Int> {
  claim is_increasing(result)
  claim every hash: Int { result.has(hash) == is_known_to(asked, hash, sketches) }

  named = asked.audiences()
  stations = named.keys().filter(audience => audience.scope is :station)
  var held = List<Int>()
  for audience, sample in sketches {
    invariant every hash: Int {
      held.has(hash) == any done, kept in sketches {
        not _rest.has(done) and draws_on(asked, done) and holds(kept, hash)
      }
    }

    is_drawn_on =
      named.has(audience) or stations.any(station => audience.hours.lies_within(station.hours))
    prove is_drawn_on == draws_on(asked, audience)
    if is_drawn_on { held.extend(sample.hashes) }
  }

  held.sort()
  held.dedup()
  held
}

// Whether the hash is held by a sketch that the query's verdicts draw on.
spec fn is_known_to(asked: Query, hash: Int, sketches: Map<Audience, Sketch>) -> Bool {
  any audience, sample in sketches { draws_on(asked, audience) and holds(sample, hash) }
}

spec fn draws_on(asked: Query, audience: Audience) -> Bool {
  asked.names(audience) or any station: Audience {
    asked.names(station) and station.scope is :station and audience.hours.lies_within(station.hours)
  }
}
