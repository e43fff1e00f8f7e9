// Why the true count is never below a floor or above a ceiling, and how an exact count of a first
// operand bounds them.
part of limits

spec fn is_listener(hash: Hash, sketches: Map<Audience, Sketch>, past: [Listen]) -> Bool {
  any audience, _ in sketches { audience.listeners(past).has(hash) }
}

// No verdict is ever wrong about someone who's in one of the audiences.
proof fn verdicts_are_right(
  asked: Query,
  hash: Hash,
  sketches: Map<Audience, Sketch>,
  facts: Facts,
) {
  require has_operands(sketches, asked), query.are_samples(sketches, facts.past)
  require is_listener(hash, sketches, facts.past)
  claim if verdict_on(asked, hash, sketches) is :yes { asked.selects(hash, facts.past) }
  claim if verdict_on(asked, hash, sketches) is :no { not asked.selects(hash, facts.past) }

  if asked is :combined(_, first, rest) {
    verdicts_are_right(first, hash, sketches, facts)
    prove every operand in rest {
      (if verdict_on(operand, hash, sketches) is :yes { operand.selects(hash, facts.past) })
        and (if verdict_on(operand, hash, sketches) is :no {
          not operand.selects(hash, facts.past)
        })
    } by {
      verdicts_are_right(operand, hash, sketches, facts)
    }
  }
}

// What's certain of a stranger is certain of every hash that no sketch holds.
proof fn a_stranger_stands_for_the_rest(asked: Query, hash: Hash, sketches: Map<Audience, Sketch>) {
  require not is_held(hash, sketches)
  claim verdict_on(asked, stranger, sketches) is :unknown
    or verdict_on(asked, stranger, sketches) == verdict_on(asked, hash, sketches)

  if asked is :combined(_, first, rest) {
    a_stranger_stands_for_the_rest(first, hash, sketches)
    prove every operand in rest {
      verdict_on(operand, stranger, sketches) is :unknown
        or verdict_on(operand, stranger, sketches) == verdict_on(operand, hash, sketches)
    } by {
      a_stranger_stands_for_the_rest(operand, hash, sketches)
    }
  }
}

// A query never says yes of a hash that only other sketches hold, and is as sure of it as of a
// stranger.
proof fn an_outsider_is_like_a_stranger(asked: Query, hash: Int, sketches: Map<Audience, Sketch>) {
  spec is_outsider = is_held(hash, sketches) and not is_known_to(asked, hash, sketches)
  claim if is_outsider { is_judged_as_a_stranger(asked, hash, sketches) }

  if is_outsider and asked is :combined(_, first, rest) {
    an_outsider_is_like_a_stranger(first, hash, sketches)
    prove is_judged_as_a_stranger(first, hash, sketches)
    prove every operand in rest { is_judged_as_a_stranger(operand, hash, sketches) } by {
      an_outsider_is_like_a_stranger(operand, hash, sketches)
    }
  }
}

spec fn is_judged_as_a_stranger(asked: Query, hash: Int, sketches: Map<Audience, Sketch>) -> Bool {
  verdict = verdict_on(asked, hash, sketches)
  strangers = verdict_on(asked, stranger, sketches)
  verdict is not :yes and (strangers is :unknown or strangers == verdict)
}

proof fn only_listeners_are_selected(
  asked: Query,
  hash: Hash,
  sketches: Map<Audience, Sketch>,
  facts: Facts,
) {
  require has_operands(sketches, asked)
  claim if asked.selects(hash, facts.past) { is_listener(hash, sketches, facts.past) }

  if asked is :combined(_, first, rest) {
    only_listeners_are_selected(first, hash, sketches, facts)
    prove every operand in rest {
      if operand.selects(hash, facts.past) { is_listener(hash, sketches, facts.past) }
    } by {
      only_listeners_are_selected(operand, hash, sketches, facts)
    }
  }
}

proof fn the_limits_are_true(
  certain: Limits,
  asked: Query,
  sketches: Map<Audience, Sketch>,
  facts: Facts,
) {
  require has_operands(sketches, asked), query.are_samples(sketches, facts.past)
  require certain.come_from(asked, sketches)
  claim certain.are_true(asked, facts.past)

  prove every people: List<Hash> {
    if asked.is_answered_by(people, facts.past) { certain.allows(people.size) }
  } by {
    prove every held: List<Int> {
      if lists_relevant_hashes(held, asked, sketches)
          and certain.are_counted_from(held, asked, sketches) {
        certain.allows(people.size)
      }
    } by {
      the_floor_is_true(asked, people, held, sketches, facts)
      if verdict_on(asked, stranger, sketches) is :no {
        the_ceiling_is_true(asked, people, held, sketches, facts)
      }
    }
  }
}

proof fn the_floor_is_true(
  asked: Query,
  people: [Hash],
  held: [Int],
  sketches: Map<Audience, Sketch>,
  facts: Facts,
) {
  require has_operands(sketches, asked), query.are_samples(sketches, facts.past)
  require asked.is_answered_by(people, facts.past)
  require lists_relevant_hashes(held, asked, sketches)
  claim held.count(hash => verdict_on(asked, hash, sketches) is :yes) <= people.size

  certain = held.filter(hash => verdict_on(asked, hash, sketches) is :yes)
  prove every hash in certain { 0 <= hash < hash_space and people.has(hash) } by {
    verdicts_are_right(asked, hash, sketches, facts)
  }

  pigeonhole(certain, hash => Hash(hash), people)
}

proof fn the_ceiling_is_true(
  asked: Query,
  people: [Hash],
  held: [Int],
  sketches: Map<Audience, Sketch>,
  facts: Facts,
) {
  require has_operands(sketches, asked), query.are_samples(sketches, facts.past)
  require asked.is_answered_by(people, facts.past)
  require verdict_on(asked, stranger, sketches) is :no
  require lists_relevant_hashes(held, asked, sketches)
  claim people.size <= held.count(hash => verdict_on(asked, hash, sketches) is not :no)

  possible = held.filter(hash => verdict_on(asked, hash, sketches) is not :no)
  prove every hash in people { possible.has(hash) } by {
    only_listeners_are_selected(asked, hash, sketches, facts)
    verdicts_are_right(asked, hash, sketches, facts)
    if not is_held(hash, sketches) { a_stranger_stands_for_the_rest(asked, hash, sketches) }
  }

  pigeonhole(people, hash => Int(hash), possible)
}

// Whether the query's sketches discarded nothing, and none of its audiences says yes to everyone.
pub spec fn is_complete(asked: Query, sketches: Map<Audience, Sketch>) -> Bool {
  every audience: Audience {
    if asked.names(audience) {
      (audience.scope is :show(_) or not all_lie_within(sketches, audience.hours))
        and sketches.get(audience) is some(sample)
        and sample.cutoff == hash_space
    }
  }
}

proof fn complete_sketches_are_certain(asked: Query, hash: Int, sketches: Map<Audience, Sketch>) {
  require is_complete(asked, sketches)
  claim verdict_on(asked, hash, sketches) is not :unknown
  claim is_held(hash, sketches) or verdict_on(asked, hash, sketches) is :no

  if asked is :combined(_, first, rest) {
    complete_sketches_are_certain(first, hash, sketches)
    prove every operand in rest {
      verdict_on(operand, hash, sketches) is not :unknown
        and (is_held(hash, sketches) or verdict_on(operand, hash, sketches) is :no)
    } by {
      complete_sketches_are_certain(operand, hash, sketches)
    }
  }
}

// A first operand's exact count is a floor for `or`, and a ceiling for `and` and `except`.
pub proof fn an_exact_operand_sets_a_limit(
  certain: Limits,
  asked: Query,
  people: [Hash],
  sketches: Map<Audience, Sketch>,
  facts: Facts,
) {
  require has_operands(sketches, asked), query.are_samples(sketches, facts.past)
  require certain.come_from(asked, sketches)
  require asked is :combined(_, first, _)
    and is_complete(first, sketches)
    and first.is_answered_by(people, facts.past)
  claim if asked is :combined(:union, _, _) {
    people.size <= certain.floor
  } else {
    certain.ceiling is some(most) and most <= people.size
  }

  :combined(operation, first, _) = asked else return
  complete_sketches_are_certain(first, stranger, sketches)
  prove every held: List<Int> {
    if lists_relevant_hashes(held, asked, sketches)
        and certain.are_counted_from(held, asked, sketches) {
      if operation is :union {
        people.size <= certain.floor
      } else {
        certain.ceiling is some(most) and most <= people.size
      }
    }
  } by {
    if operation is :union {
      sure = held.filter(hash => verdict_on(asked, hash, sketches) is :yes)
      prove every hash in people { sure.has(hash) } by {
        only_listeners_are_selected(first, hash, sketches, facts)
        verdicts_are_right(first, hash, sketches, facts)
        complete_sketches_are_certain(first, hash, sketches)
        prove held.has(hash) and verdict_on(asked, hash, sketches) is :yes
      }

      pigeonhole(people, hash => Int(hash), sure)
    } else {
      possible = held.filter(hash => verdict_on(asked, hash, sketches) is not :no)
      prove every hash in possible { 0 <= hash < hash_space and people.has(hash) } by {
        complete_sketches_are_certain(first, hash, sketches)
        verdicts_are_right(first, hash, sketches, facts)
      }

      pigeonhole(possible, hash => Hash(hash), people)
    }
  }
}
