// The table of shows, in order of their listeners.
import unicode
import ./calendar { Period, Span }
import ./counts
import ./estimate { Count }
import ./history { Listen }
import ./query { Audience, Query, Scope }
import ./sketch { Hash }
import ./store { Store }
import ./truth { Facts }

data Line { scope: Scope, counted: Count }

// Whether the line has the true count, if it's called exact.
spec fn Line.is_true(self, period: Period, past: [Listen]) -> Bool {
  :exact(total) = @counted else return true
  any people: List<Hash> {
    people.size == total and people.all_distinct(hash => hash) and every hash: Hash {
      people.has(hash) == history.listeners(past, @scope, period).has(hash)
    }
  }
}

spec fn was_heard(scope: Scope, period: Period, past: [Listen]) -> Bool {
  any listen in past { history.is_counted(listen.show, listen.hour, scope, period) }
}

fn Line.of(opened: Store, scope: Scope, period: Period) -> Line {
  claim if succeeds { result.scope == scope }
  claim every facts: Facts {
    if succeeds and store.files_match(facts) and opened.catalog.is_true_to(facts) {
      result.is_true(period, facts.past)
        and (result.counted is not :exact(0)) == was_heard(scope, period, facts.past)
    }
  }

  asked = Query.audience(Audience { scope }).during(period)
  counted = counts.count(opened, asked)
  spec audience = Audience { scope }.during(period)
  prove every facts: Facts {
    if store.files_match(facts) and opened.catalog.is_true_to(facts) and counted is not :exact(0) {
      was_heard(scope, period, facts.past)
    }
  } by {
    prove not audience.listeners(facts.past).is_empty()
    prove audience.listeners(facts.past).has(audience.listeners(facts.past)[0])
  }

  prove every facts: Facts {
    if store.files_match(facts) and opened.catalog.is_true_to(facts) and counted is :exact(total) {
      any people: List<Hash> {
        asked.is_answered_by(people, facts.past) and people.size == total
      }
    }
  }

  prove every facts: Facts {
    every hash: Hash {
      asked.selects(hash, facts.past) == history.listeners(facts.past, scope, period).has(hash)
    }
  }

  Line { scope, counted }
}

// The sort is stable, so shows with the same number stay in the catalog's order.
fn ranked_shows(opened: Store, period: Period) -> List<Line> {
  // No show is listed twice, or above one with a larger number.
  claim if succeeds {
    result.all_distinct(line => line.scope) and every below in 0..result.size {
      every above in 0..below {
        result[above].counted.listeners() >= result[below].counted.listeners()
      }
    }
  }

  // Every show that had a listener in the period is listed, and nothing else is.
  claim every facts: Facts {
    if succeeds and store.files_match(facts) and opened.catalog.is_true_to(facts) {
      (every listen in facts.past {
        if period.contains(listen.hour) {
          any line in result { line.scope == :show(listen.show) }
        }
      })
        and every line in result {
          line.scope is :show(_)
            and was_heard(line.scope, period, facts.past)
            and line.is_true(period, facts.past)
        }
    }
  }

  shows = opened.catalog.shows()
  var lines = List<Line>()
  for at, show in shows {
    // Each line is for a different show, among those that are done.
    invariant lines.all_distinct(line => line.scope)
    invariant every line in lines { shows[..at].has(line.scope) }
    invariant every facts: Facts {
      if store.files_match(facts) and opened.catalog.is_true_to(facts) {
        (every done in shows[..at] {
          if was_heard(done, period, facts.past) {
            any line in lines { line.scope == done }
          }
        })
          and every line in lines {
            was_heard(line.scope, period, facts.past) and line.is_true(period, facts.past)
          }
      }
    }

    next = Line.of(opened, show, period)
    if next.counted is not :exact(0) { lines.push(next) }
  }

  prove every facts: Facts {
    if opened.catalog.is_true_to(facts) {
      every listen in facts.past { shows.has(:show(listen.show)) }
    }
  } by {
    prove every listen in facts.past { shows.has(:show(listen.show)) } by {
      prove opened.catalog.get(:show(listen.show), Span.around(listen.hour, :hour)) is not none
    }
  }

  ranked = lines.sorted_by(line => -line.counted.listeners())

  // Sorting moves the lines, but repeats none.
  prove ranked.all_distinct(line => line.scope)
  ranked
}

// An estimate mustn't pass for an exact count, even on the noticeboard.
fn Line.cells(self) -> List<Text> {
  claim result.size == if @counted is :exact(_) { 2 } else { 3 }

  var cells: List<Text> = [@scope.label(), @counted.listeners().with_commas()]
  if @counted.caveat() is some(caveat) { cells.push(caveat) }
  cells
}

pub fn tabulate(opened: Store, period: Period) -> Text {
  claim never uses files except [files.read]

  var rows: List<List<Text>> = [["show", "listeners"]]
  for line in ranked_shows(opened, period) { rows.push(line.cells()) }
  rows.push(Line.of(opened, :station, period).cells())
  unicode.format_table(rows, [:left, :right])
}
