// Why the true count is never below a floor or above a ceiling, and how an exact count of a first
// operand bounds them.
part of limits

// No verdict is ever wrong about someone who heard the station.
proof fn verdicts_are_right(
  asked: Query,
  hash: Hash,
  sketches: Map<Audience, Sketch>,
  facts: Facts,
  period: Period,
) {
  require has_operands(sketches, asked), query.are_samples(sketches, facts.past, period)
  require history.listeners(facts.past, :station, period).has(hash)
  claim if verdict_on(asked, hash, sketches) is :yes { asked.selects(hash, facts.past, period) }
  claim if verdict_on(asked, hash, sketches) is :no { not asked.selects(hash, facts.past, period) }

  if asked is :combined(_, first, rest) {
    verdicts_are_right(first, hash, sketches, facts, period)
    prove every operand in rest {
      (if verdict_on(operand, hash, sketches) is :yes { operand.selects(hash, facts.past, period) })
        and (if verdict_on(operand, hash, sketches) is :no {
          not operand.selects(hash, facts.past, period)
        })
    } by {
      verdicts_are_right(operand, hash, sketches, facts, period)
    }
  }
}

// What's certain of a stranger is certain of every hash that no sketch holds.
proof fn a_stranger_stands_for_the_rest(asked: Query, hash: Hash, sketches: Map<Audience, Sketch>) {
  require not is_held(hash, sketches)
  claim verdict_on(asked, stranger, sketches) is :unknown
    or verdict_on(asked, stranger, sketches) == verdict_on(asked, hash, sketches)

  if asked is :combined(_, first, rest) {
    a_stranger_stands_for_the_rest(first, hash, sketches)
    prove every operand in rest {
      verdict_on(operand, stranger, sketches) is :unknown
        or verdict_on(operand, stranger, sketches) == verdict_on(operand, hash, sketches)
    } by {
      a_stranger_stands_for_the_rest(operand, hash, sketches)
    }
  }
}

proof fn only_listeners_are_selected(asked: Query, hash: Hash, facts: Facts, period: Period) {
  claim if asked.selects(hash, facts.past, period) {
    history.listeners(facts.past, :station, period).has(hash)
  }

  if asked is :combined(_, first, rest) {
    only_listeners_are_selected(first, hash, facts, period)
    prove every operand in rest {
      if operand.selects(hash, facts.past, period) {
        history.listeners(facts.past, :station, period).has(hash)
      }
    } by {
      only_listeners_are_selected(operand, hash, facts, period)
    }
  }
}

proof fn the_limits_are_true(
  certain: Limits,
  asked: Query,
  sketches: Map<Audience, Sketch>,
  facts: Facts,
  period: Period,
) {
  require has_operands(sketches, asked), query.are_samples(sketches, facts.past, period)
  require certain.come_from(asked, sketches)
  claim certain.are_true(asked, facts.past, period)

  prove every people: List<Hash> {
    if asked.is_answered_by(people, facts.past, period) { certain.allows(people.size) }
  } by {
    prove every held: List<Int> {
      if lists_held(held, sketches) and certain.are_counted_from(held, asked, sketches) {
        certain.allows(people.size)
      }
    } by {
      the_floor_is_true(asked, people, held, sketches, facts, period)
      if verdict_on(asked, stranger, sketches) is :no {
        the_ceiling_is_true(asked, people, held, sketches, facts, period)
      }
    }
  }
}

proof fn the_floor_is_true(
  asked: Query,
  people: [Hash],
  held: [Int],
  sketches: Map<Audience, Sketch>,
  facts: Facts,
  period: Period,
) {
  require has_operands(sketches, asked), query.are_samples(sketches, facts.past, period)
  require asked.is_answered_by(people, facts.past, period)
  require lists_held(held, sketches)
  claim held.count(hash => verdict_on(asked, hash, sketches) is :yes) <= people.size

  certain = held.filter(hash => verdict_on(asked, hash, sketches) is :yes)
  prove every hash in certain { 0 <= hash < hash_space and people.has(hash) } by {
    verdicts_are_right(asked, hash, sketches, facts, period)
  }

  pigeonhole(certain, hash => Hash(hash), people)
}

proof fn the_ceiling_is_true(
  asked: Query,
  people: [Hash],
  held: [Int],
  sketches: Map<Audience, Sketch>,
  facts: Facts,
  period: Period,
) {
  require has_operands(sketches, asked), query.are_samples(sketches, facts.past, period)
  require asked.is_answered_by(people, facts.past, period)
  require verdict_on(asked, stranger, sketches) is :no
  require lists_held(held, sketches)
  claim people.size <= held.count(hash => verdict_on(asked, hash, sketches) is not :no)

  possible = held.filter(hash => verdict_on(asked, hash, sketches) is not :no)
  prove every hash in people { possible.has(hash) } by {
    only_listeners_are_selected(asked, hash, facts, period)
    verdicts_are_right(asked, hash, sketches, facts, period)
    if not is_held(hash, sketches) { a_stranger_stands_for_the_rest(asked, hash, sketches) }
  }

  pigeonhole(people, hash => Int(hash), possible)
}

// Whether the query names only shows, and their sketches discarded nothing.
pub spec fn is_complete(asked: Query, sketches: Map<Audience, Sketch>) -> Bool {
  every audience: Audience {
    if asked.names(audience) {
      audience is :show(_)
        and sketches.get(audience) is some(sample)
        and sample.cutoff == hash_space
    }
  }
}

proof fn complete_sketches_are_certain(asked: Query, hash: Int, sketches: Map<Audience, Sketch>) {
  require is_complete(asked, sketches)
  claim verdict_on(asked, hash, sketches) is not :unknown
  claim is_held(hash, sketches) or verdict_on(asked, hash, sketches) is :no

  if asked is :combined(_, first, rest) {
    complete_sketches_are_certain(first, hash, sketches)
    prove every operand in rest {
      verdict_on(operand, hash, sketches) is not :unknown
        and (is_held(hash, sketches) or verdict_on(operand, hash, sketches) is :no)
    } by {
      complete_sketches_are_certain(operand, hash, sketches)
    }
  }
}

// A first operand's exact count is a floor for `or`, and a ceiling for `and` and `except`.
pub proof fn an_exact_operand_sets_a_limit(
  certain: Limits,
  asked: Query,
  people: [Hash],
  sketches: Map<Audience, Sketch>,
  facts: Facts,
  period: Period,
) {
  require has_operands(sketches, asked), query.are_samples(sketches, facts.past, period)
  require certain.come_from(asked, sketches)
  require asked is :combined(_, first, _)
    and is_complete(first, sketches)
    and first.is_answered_by(people, facts.past, period)
  claim if asked is :combined(:union, _, _) {
    people.size <= certain.floor
  } else {
    certain.ceiling is some(most) and most <= people.size
  }

  :combined(operation, first, _) = asked else return
  complete_sketches_are_certain(first, stranger, sketches)
  prove every held: List<Int> {
    if lists_held(held, sketches) and certain.are_counted_from(held, asked, sketches) {
      if operation is :union {
        people.size <= certain.floor
      } else {
        certain.ceiling is some(most) and most <= people.size
      }
    }
  } by {
    if operation is :union {
      sure = held.filter(hash => verdict_on(asked, hash, sketches) is :yes)
      prove every hash in people { sure.has(hash) } by {
        only_listeners_are_selected(first, hash, facts, period)
        verdicts_are_right(first, hash, sketches, facts, period)
        complete_sketches_are_certain(first, hash, sketches)
        prove held.has(hash) and verdict_on(asked, hash, sketches) is :yes
      }

      pigeonhole(people, hash => Int(hash), sure)
    } else {
      possible = held.filter(hash => verdict_on(asked, hash, sketches) is not :no)
      prove every hash in possible { 0 <= hash < hash_space and people.has(hash) } by {
        complete_sketches_are_certain(first, hash, sketches)
        verdicts_are_right(first, hash, sketches, facts, period)
      }

      pigeonhole(possible, hash => Hash(hash), people)
    }
  }
}
