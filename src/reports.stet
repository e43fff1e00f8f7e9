// What the commands that only read a store print.
import codec
import unicode
import ./calendar { Period, Span }
import ./catalog { Catalog }
import ./estimate
import ./query { Audience, Query }
import ./sketch
import ./store { Store }

pub data UnknownShow { label: Text }

// With `explain`, the count is followed by a line for each sketch behind it.
pub fn answer(opened: Store, asked: Query, period: Period, explain: Bool) -> Text {
  report = count(opened, asked, period).report()
  if not explain { return report }
  sources =
    asked.audiences().keys().flat_map(audience => list_sources(opened.catalog, audience, period))
  report + unicode.format_table(sources, [])
}

fn count(opened: Store, asked: Query, period: Period) -> estimate.Count {
  var sketches = Map<Audience, sketch.Sketch>()
  for audience in asked.audiences() {
    // A misspelled name mustn't pass for a show that nobody heard.
    if audience is :show(_) and not opened.catalog.files.has(audience) {
      fail UnknownShow { label: audience.label() }
    }

    sketches[audience] = opened.merged(audience, period)
  }

  estimate.count(asked.evaluate(sketches))
}

fn list_sources(saved: Catalog, audience: Audience, period: Period) -> List<List<Text>> {
  saved.cover(audience, period)
    .map(((span, digest)) => [audience.label(), span.label(), codec.hex(digest[..6])])
}

pub fn list_shows(saved: Catalog) -> Text {
  var rows: List<List<Text>> = [["show", "hours", "first", "last"]]
  for audience in saved.files.keys().filter(audience => audience is :show(_)) {
    hours = saved.recorded_hours(audience)
    (some(first), some(last)) =
      (hours.min(), hours.max()) else panic("a show is only entered with an hour")
    rows.push([
      audience.label(),
      hours.size.with_commas(),
      Span.around(first, :hour).label(),
      Span.around(last, :hour).label(),
    ])
  }

  unicode.format_table(rows, [:left, :right])
}
