// Why no count contradicts an exact count of its first operand.
part of counts

proof fn an_exact_count_agrees(
  counted: Count,
  asked: Query,
  sample: Sketch,
  facts: Facts,
  capacity: Int,
) {
  require asked.is_sampled_by(sample, facts.past), sample.is_exact()
  require counted is :exact(total) and total == sample.hashes.size
  claim agrees_with_first(counted, asked, facts.past, capacity)

  :combined(operation, first, _) = asked else return
  prove every people: List<Hash> {
    if first.is_answered_by(people, facts.past) {
      if operation is :union {
        sample.hashes.size >= people.size
      } else {
        sample.hashes.size <= people.size
      }
    }
  } by {
    if operation is :union {
      pigeonhole(people, hash => hash, sample.hashes)
    } else {
      pigeonhole(sample.hashes, hash => hash, people)
    }
  }
}

proof fn an_estimate_agrees(
  counted: Count,
  certain: Limits,
  asked: Query,
  sketches: Map<Audience, Sketch>,
  facts: Facts,
  capacity: sketch.Capacity,
) {
  require limits.has_operands(sketches, asked), are_sketches(sketches, facts.past, capacity)
  require not all_fit(asked, facts.past, capacity), certain.come_from(asked, sketches)
  require every number in counted.numbers() { certain.allows(number) }
  claim agrees_with_first(counted, asked, facts.past, capacity)

  :combined(operation, first, _) = asked else return
  if not all_fit(first, facts.past, capacity) { return }

  // If the station fitted in a sketch, so would any audience within its hours. They aren't all
  // within them, or the count would be exact.
  prove every audience: Audience {
    if first.names(audience) and audience.scope is :station {
      not limits.all_lie_within(sketches, audience.hours)
    }
  }

  prove every audience, sample in sketches {
    if first.names(audience) { sample.is_exact() }
  } by {
    sketch.exact_just_when_all_fit(sample, audience.listeners(facts.past), capacity)
  }

  prove every people: List<Hash> {
    if first.is_answered_by(people, facts.past) {
      if operation is :union {
        people.size <= certain.floor
      } else {
        certain.ceiling is some(most) and most <= people.size
      }
    }
  } by {
    limits.an_exact_operand_sets_a_limit(certain, asked, people, sketches, facts)
  }
}
