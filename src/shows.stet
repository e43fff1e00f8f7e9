// The table that `shows` prints, of each show and when it was recorded.
import unicode
import ./calendar { Span }
import ./catalog { Catalog }

pub fn tabulate(saved: Catalog) -> Text {
  var rows: List<List<Text>> = [["show", "hours", "first", "last"]]
  for scope in saved.shows() {
    hours = saved.recorded_hours(scope)
    (some(first), some(last)) =
      (hours.min(), hours.max()) else panic("a show is only entered with an hour")
    rows.push([
      scope.label(),
      hours.size.with_commas(),
      Span.around(first, :hour).label(),
      Span.around(last, :hour).label(),
    ])
  }

  unicode.format_table(rows, [:left, :right])
}
