// What the commands that only read a store print.
import codec
import unicode
import ./calendar { Period }
import ./estimate
import ./query { Query }
import ./store { Store }

pub data UnknownShow { label: Text }

// With `explain`, the count is followed by a line for each sketch behind it.
pub fn answer(opened: Store, asked: Query, period: Period, explain: Bool) -> Text {
  var sources = List<List<Text>>()
  listeners = asked.evaluate(audience => {
    // A misspelled name mustn't pass for a show that nobody heard.
    if audience is :show(_) and not opened.catalog.files.has(audience) {
      fail UnknownShow { label: audience.label() }
    }

    files = opened.catalog.cover(audience, period)
    for (span, digest) in files {
      sources.push([audience.label(), span.label(), codec.hex(digest[..6])])
    }

    opened.merged(files.map(((_, digest)) => digest))
  })

  count = estimate.count(listeners).report()
  if explain { count + unicode.format_table(sources, []) } else { count }
}
