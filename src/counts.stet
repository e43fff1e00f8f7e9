// Counts a query's listeners in a store. That's what `count` prints, and each line of a report or a
// ranking is a count too.
part proofs/counts

import codec
import unicode
import ./catalog { Catalog }
import ./estimate { Count }
import ./history { Listen }
import ./limits { Limits }
import ./query { Audience, Query }
import ./sketch { Hash, Sketch }
import ./store { Store }
import ./truth { Facts }

pub data UnknownShow { label: Text }

// With `explain`, the count is followed by a line for each sketch behind it.
pub fn answer(opened: Store, asked: Query, explain: Bool) -> Text {
  claim never uses files except [files.read]

  description = count(opened, asked).describe()
  if not explain { return description }
  sources = asked.audiences().keys().flat_map(audience => list_sources(opened.catalog, audience))
  description + unicode.format_table(sources, [])
}

// On a store that's true to its connections, the count is too. A caller that has some of the
// audiences' sketches already, as a report does, passes them in `known` to save reading them again.
pub fn count(opened: Store, asked: Query, known: Map<Audience, Sketch> = Map()) -> Count {
  claim every facts: Facts {
    if succeeds and store.files_match(facts) and are_true(opened.catalog, known, facts) {
      is_true_count(result, asked, facts.past, opened.catalog.capacity)
        and (result is :exact(_)) == all_fit(asked, facts.past, opened.catalog.capacity)
    }
  }

  claim every facts: Facts {
    if succeeds and store.files_match(facts) and are_true(opened.catalog, known, facts) {
      result is :exact(_) or is_within_limits(result, asked, facts.past, opened.catalog.capacity)
    }
  }

  claim every facts: Facts {
    if succeeds and store.files_match(facts) and are_true(opened.catalog, known, facts) {
      agrees_with_first(result, asked, facts.past, opened.catalog.capacity)
    }
  }

  capacity = opened.catalog.capacity
  sketches = sketches_for(opened, asked, known)
  listeners = asked.evaluate(sketches)
  prove every facts: Facts {
    if are_sketches(sketches, facts.past, capacity) {
      query.are_samples(sketches, facts.past)
        and asked.is_sampled_by(listeners, facts.past)
        and listeners.is_exact() == all_fit(asked, facts.past, capacity)
    }
  } by {
    prove query.are_samples(sketches, facts.past)
    prove every audience, sample in sketches {
      sample.is_exact() == sketch.fits(audience.listeners(facts.past), capacity)
    } by {
      sketch.exact_just_when_all_fit(sample, audience.listeners(facts.past), capacity)
    }
  }

  counted = estimate.count(listeners)
  if counted is :exact(_) {
    prove every facts: Facts {
      if are_sketches(sketches, facts.past, capacity) {
        agrees_with_first(counted, asked, facts.past, capacity)
      }
    } by {
      an_exact_count_agrees(counted, asked, listeners, facts, capacity)
    }

    return counted
  }

  certain = Limits.of(asked, sketches)
  prove every audience: Audience { sketches.has(audience) == asked.names(audience) }
  prove every number in counted.within(certain).numbers() { certain.allows(number) }
  prove every facts: Facts {
    if are_sketches(sketches, facts.past, capacity) {
      agrees_with_first(counted.within(certain), asked, facts.past, capacity)
    }
  } by {
    an_estimate_agrees(counted.within(certain), certain, asked, sketches, facts, capacity)
  }

  counted.within(certain)
}

// Returns the sketch of each of the query's audiences, and only reads those that aren't `known`.
pub fn sketches_for(
  opened: Store,
  asked: Query,
  known: Map<Audience, Sketch>,
) -> Map<Audience, Sketch> {
  claim if succeeds {
    every audience: Audience { result.has(audience) == asked.names(audience) }
  }

  claim every facts: Facts {
    if succeeds and store.files_match(facts) and are_true(opened.catalog, known, facts) {
      are_sketches(result, facts.past, opened.catalog.capacity)
    }
  }

  audiences = asked.audiences()
  var sketches = Map<Audience, Sketch>()
  for audience in audiences {
    // A misspelled name mustn't pass for a show that nobody heard.
    if audience.scope is :show(_) and not opened.catalog.files.has(audience.scope) {
      fail UnknownShow { label: audience.scope.label() }
    }

    sketches[audience] = known.get(audience) else opened.merged(audience.scope, audience.hours)
  }

  sketches
}

// Whether the catalog is true to the connections, and so are the sketches that are kept in memory.
pub spec fn are_true(saved: Catalog, known: Map<Audience, Sketch>, facts: Facts) -> Bool {
  saved.is_true_to(facts) and are_sketches(known, facts.past, saved.capacity)
}

// An exact count is the number of different listeners that the query asks for. An estimate rests on
// all of those who are below the cutoff of an audience that it names, and on nobody else. It's
// scaled up from them, and then kept within its limits.
spec fn is_true_count(counted: Count, asked: Query, past: [Listen], capacity: Int) -> Bool {
  any estimate.count(sample) returned scaled {
    (if scaled is :exact(_) {
      counted == scaled
    } else {
      any Limits.of(_, _) returned certain { counted == scaled.within(certain) }
    })
      and asked.is_sampled_by(sample, past)
      and has_cutoff(asked, sample.cutoff, past, capacity)
      and match counted {
        :exact(total) => sample.is_exact() and total == sample.hashes.size
        :estimated(guess) => guess.hashes == sample.hashes.size and guess.hashes >= 100
        :unreliable(guess) => guess.hashes == sample.hashes.size and guess.hashes < 100
      }
  }
}

// The floor and the ceiling come from the direct sketches of just the audiences that the query
// names. The true count lies between them, and so do the estimate and both ends of its range.
spec fn is_within_limits(counted: Count, asked: Query, past: [Listen], capacity: Int) -> Bool {
  Limits.of.calls.size == 1
    and any Limits.of(_, sketches) returned certain {
      are_sketches(sketches, past, capacity)
        and (every audience: Audience { sketches.has(audience) == asked.names(audience) })
        and certain.come_from(asked, sketches)
        and (every number in counted.numbers() { certain.allows(number) })
        and certain.are_true(asked, past)
    }
}

// If `a` has an exact count, `a or b` prints no less, and `a and b` and `a except b` no more.
spec fn agrees_with_first(counted: Count, asked: Query, past: [Listen], capacity: Int) -> Bool {
  opaque

  :combined(operation, first, _) = asked else return true
  every people: List<Hash> {
    if all_fit(first, past, capacity) and first.is_answered_by(people, past) {
      every number in counted.numbers() {
        if operation is :union { number >= people.size } else { number <= people.size }
      }
    }
  }
}

// Whether the query names an audience whose sketch, if it's built directly, has this cutoff.
spec fn has_cutoff(asked: Query, cutoff: Int, past: [Listen], capacity: Int) -> Bool {
  any audience: Audience {
    asked.names(audience) and any direct: Sketch {
      direct.is_sketch_of(audience.listeners(past), capacity) and direct.cutoff == cutoff
    }
  }
}

// Whether no audience that the query names had more different listeners than a sketch keeps.
pub spec fn all_fit(asked: Query, past: [Listen], capacity: Int) -> Bool {
  every audience: Audience {
    if asked.names(audience) { sketch.fits(audience.listeners(past), capacity) }
  }
}

pub spec fn are_sketches(sketches: Map<Audience, Sketch>, past: [Listen], capacity: Int) -> Bool {
  every audience, sample in sketches { sample.is_sketch_of(audience.listeners(past), capacity) }
}

fn list_sources(saved: Catalog, audience: Audience) -> List<List<Text>> {
  saved.cover(audience.scope, audience.hours)
    .map(((span, digest)) => [audience.scope.label(), span.label(), codec.hex(digest[..6])])
}
