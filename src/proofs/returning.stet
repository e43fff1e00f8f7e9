// What the lines of a report mean, and why the exact ones are true and add up.
part of returning

type Measure = listeners | new | returning | lost

// Whom a line should count. It's put in terms of connections, and not of the queries that are run.
spec fn Measure.includes(self, hash: Hash, asked: Query, when: When, past: [Listen]) -> Bool {
  is_current = asked.selects(hash, history.during(past, when.period()))
  is_previous = asked.selects(hash, history.during(past, when.period_before()))
  is_earlier = asked.selects(hash, history.during(past, Period.before(when.period().start)))
  match self {
    :listeners => is_current
    :new => is_current and not is_earlier
    :returning => is_current and is_earlier
    :lost => is_previous and not is_current
  }
}

spec fn Measure.is_listed_by(
  self,
  people: [Hash],
  asked: Query,
  when: When,
  past: [Listen],
) -> Bool {
  people.all_distinct(hash => hash)
    and every hash: Hash { people.has(hash) == @includes(hash, asked, when, past) }
}

spec fn Figures.is_exact(self) -> Bool { @quality is :exact }

spec fn Figures.is_just(self, total: Int) -> Bool {
  @count == total and @low == total and @high == total
}

spec fn Figures.is_at_most(self, other: Figures) -> Bool {
  @count <= other.count and @low <= other.low and @high <= other.high
}

// Whether the line has the true count, if it's called exact.
spec fn Figures.counts(self, kind: Measure, asked: Query, when: When, past: [Listen]) -> Bool {
  not @is_exact() or any people: List<Hash> {
    kind.is_listed_by(people, asked, when, past) and @is_just(people.size)
  }
}

spec fn Turnover.is_true(self, asked: Query, when: When, past: [Listen]) -> Bool {
  opaque

  @listeners.counts(:listeners, asked, when, past)
    and @new.counts(:new, asked, when, past)
    and @returning.counts(:returning, asked, when, past)
    and @lost.counts(:lost, asked, when, past)
    and adds_up(@new, @returning, @listeners)
}

spec fn adds_up(new: Figures, returning: Figures, listeners: Figures) -> Bool {
  if new.is_exact() and returning.is_exact() and listeners.is_exact() {
    new.count + returning.count == listeners.count
  }
}

proof fn exact_parts_add_up(
  new: Figures,
  returning: Figures,
  listeners: Figures,
  asked: Query,
  when: When,
  facts: Facts,
) {
  require new.counts(:new, asked, when, facts.past)
  require returning.counts(:returning, asked, when, facts.past)
  require listeners.counts(:listeners, asked, when, facts.past)
  claim adds_up(new, returning, listeners)

  prove every everyone: List<Hash> {
    every newcomers: List<Hash> {
      every regulars: List<Hash> {
        if Measure.listeners.is_listed_by(everyone, asked, when, facts.past)
            and Measure.new.is_listed_by(newcomers, asked, when, facts.past)
            and Measure.returning.is_listed_by(regulars, asked, when, facts.past) {
          newcomers.size + regulars.size == everyone.size
        }
      }
    }
  } by {
    pigeonhole(newcomers + regulars, hash => hash, everyone)
    pigeonhole(everyone, hash => hash, newcomers + regulars)
  }
}

proof fn merging_extends_an_audience(
  earlier: Sketch,
  current: Sketch,
  audience: Audience,
  period: Period,
  capacity: Capacity,
) {
  require period.start <= period.end

  spec before = audience.during(Period.before(period.start))
  spec inside = audience.during(period)
  spec both = audience.during(Period.before(period.end))
  claim every facts: Facts {
    if earlier.is_sketch_of(before.listeners(facts.past), capacity)
        and current.is_sketch_of(inside.listeners(facts.past), capacity) {
      sketch.merge(earlier, current, capacity).is_sketch_of(both.listeners(facts.past), capacity)
    }
  } by {
    sketch.merging_sketches_the_union(
      earlier,
      current,
      before.listeners(facts.past),
      inside.listeners(facts.past),
      both.listeners(facts.past),
      capacity,
    )
  }
}
