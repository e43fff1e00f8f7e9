// The report of new, returning and lost listeners.
part proofs/returning

import ./calendar { Period, When }
import ./counts
import ./estimate { Count }
import ./history { Listen }
import ./query { Audience, Query }
import ./sketch { Capacity, Hash, Sketch }
import ./store { Store }
import ./truth { Facts }

type Quality = exact | estimate | unreliable

// The columns of one line.
data Figures { count: Int, low: Int, high: Int, quality: Quality }

fn Figures.of(counted: Count) -> Figures {
  match counted {
    :exact(count) => Figures { count, low: count, high: count, quality: :exact }
    :estimated(guess) | :unreliable(guess) => Figures {
      count: guess.listeners,
      low: guess.low,
      high: guess.high,
      quality: if counted is :unreliable(_) { :unreliable } else { :estimate },
    }
  }
}

fn Figures.at_most(self, limit: Figures) -> Figures {
  Figures {
    count: min(@count, limit.count),
    low: min(@low, limit.low),
    high: min(@high, limit.high),
    quality: @quality,
  }
}

fn Figures.cells(self) -> Text { "{@count},{@low},{@high},{@quality.name}" }

// The lines of one period.
type Turnover { listeners: Figures, new: Figures, returning: Figures, lost: Figures }
  claim @new.is_at_most(@listeners) and @returning.is_at_most(@listeners)

// Each line is estimated by itself, so a part can come out larger than the whole.
fn Turnover.lowered(
  listeners: Figures,
  new: Figures,
  returning: Figures,
  lost: Figures,
) -> Turnover {
  Turnover { listeners, new: new.at_most(listeners), returning: returning.at_most(listeners), lost }
}

// Leaves just the sketches that it used in `known`.
fn Turnover.of(
  opened: Store,
  asked: Query,
  when: When,
  edit known: Map<Audience, Sketch>,
) -> Turnover {
  claim every facts: Facts {
    if succeeds and store.files_match(facts) and counts.are_true(opened.catalog, old known, facts) {
      counts.are_true(opened.catalog, known, facts) and result.is_true(asked, when, facts.past)
    }
  }

  current = asked.during(when.period())
  earlier = asked.during(Period.before(when.period().start))
  previous = asked.during(when.period_before())
  known = counts.sketches_for(opened, :combined(:union, current, [earlier, previous]), known)

  listeners = measure(opened, current, known)
  new = measure(opened, :combined(:difference, current, [earlier]), known)
  returning = measure(opened, :combined(:intersection, current, [earlier]), known)
  lost = measure(opened, :combined(:difference, previous, [current]), known)

  prove every facts: Facts {
    if store.files_match(facts) and counts.are_true(opened.catalog, old known, facts) {
      listeners.counts(:listeners, asked, when, facts.past)
        and new.counts(:new, asked, when, facts.past)
        and returning.counts(:returning, asked, when, facts.past)
        and lost.counts(:lost, asked, when, facts.past)
        and if new.is_exact() or returning.is_exact() { listeners.is_exact() }
    }
  }

  turnover = Turnover.lowered(listeners, new, returning, lost)
  prove every facts: Facts {
    if store.files_match(facts) and counts.are_true(opened.catalog, old known, facts) {
      turnover.is_true(asked, when, facts.past)
    }
  } by {
    // Exact parts add up to the whole, so neither of them is lowered.
    exact_parts_add_up(new, returning, listeners, asked, when, facts)
  }

  turnover
}

fn measure(opened: Store, asked: Query, known: Map<Audience, Sketch>) -> Figures {
  claim every facts: Facts {
    if succeeds and store.files_match(facts) and counts.are_true(opened.catalog, known, facts) {
      result.is_exact() == counts.all_fit(asked, facts.past, opened.catalog.capacity)
        and if result.is_exact() {
          any people: List<Hash> {
            asked.is_answered_by(people, facts.past) and result.is_just(people.size)
          }
        }
    }
  }

  Figures.of(counts.count(opened, asked, known))
}

// Merges a period's sketches with those of the time before it. Otherwise the next period would read
// all of that time again.
fn carry_forward(
  edit known: Map<Audience, Sketch>,
  asked: Query,
  period: Period,
  capacity: Capacity,
) {
  require period.start <= period.end
  claim every facts: Facts {
    if counts.are_sketches(old known, facts.past, capacity) {
      counts.are_sketches(known, facts.past, capacity)
    }
  }

  for audience in asked.audiences() {
    earlier = known[audience.during(Period.before(period.start))]
    current = known[audience.during(period)]
    merged = sketch.merge(earlier, current, capacity)
    proof merging_extends_an_audience(earlier, current, audience, period, capacity)
    known[audience.during(Period.before(period.end))] = merged
  }
}

fn turnovers(opened: Store, asked: Query, periods: [When]) -> List<Turnover> {
  claim if succeeds { result.size == periods.size }
  claim every facts: Facts {
    if succeeds and store.files_match(facts) and opened.catalog.is_true_to(facts) {
      every at, turnover in result { turnover.is_true(asked, periods[at], facts.past) }
    }
  }

  var found = List<Turnover>(), known = Map<Audience, Sketch>()
  for done, when in periods {
    invariant found.size == done
    invariant every facts: Facts {
      if store.files_match(facts) and opened.catalog.is_true_to(facts) {
        counts.are_true(opened.catalog, known, facts)
          and every at, turnover in found { turnover.is_true(asked, periods[at], facts.past) }
      }
    }

    found.push(Turnover.of(opened, asked, when, edit known))
    carry_forward(edit known, asked, when.period(), opened.catalog.capacity)
  }

  found
}

fn Turnover.lines(self, period: Str) -> Text {
  """
    {period},listeners,{@listeners.cells()}
    {period},new,{@new.cells()}
    {period},returning,{@returning.cells()}
    {period},lost,{@lost.cells()}

    """
}

pub fn report(opened: Store, asked: Query, periods: [When]) -> Text {
  claim never uses files except [files.read]

  var csv = "period,measure,count,low,high,quality\n"
  for at, turnover in turnovers(opened, asked, periods) {
    csv.add(turnover.lines(periods[at].label()))
  }

  csv
}
