// The table of shows, in order of their listeners.
import unicode
import ./calendar { Period }
import ./estimate { Count }
import ./query { Audience, Query, Segment }
import ./reports
import ./store { Store }

data Line { audience: Audience, counted: Count }

fn Line.of(opened: Store, audience: Audience, period: Period) -> Line {
  asked = Query.segment(Segment { audience }).during(period)
  Line { audience, counted: reports.count(opened, asked, Map()) }
}

// The sort is stable, so shows with the same number stay in the catalog's order.
fn ranked_shows(opened: Store, period: Period) -> List<Line> {
  opened.catalog.shows()
    .map(show => Line.of(opened, show, period))
    .filter(line => line.counted.listeners() > 0)
    .sorted_by(line => -line.counted.listeners())
}

// An estimate mustn't pass for an exact count, even on the noticeboard.
fn Line.cells(self) -> List<Text> {
  var cells: List<Text> = [@audience.label(), @counted.listeners().with_commas()]
  if @counted.caveat() is some(caveat) { cells.push(caveat) }
  cells
}

pub fn report(opened: Store, period: Period) -> Text {
  claim never uses files except [files.read]

  var rows: List<List<Text>> = [["show", "listeners"]]
  for line in ranked_shows(opened, period) { rows.push(line.cells()) }
  rows.push(Line.of(opened, :station, period).cells())
  unicode.format_table(rows, [:left, :right])
}
