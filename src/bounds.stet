// Reads a command's --from and --through.
import ./calendar { Period, When }

const max_periods = 1000

pub type BadBounds = not_a_time(Text) | reversed | mixed_units | mixed_offsets | too_many

pub fn BadBounds.message(self) -> Text {
  match self {
    :not_a_time(text) =>
      "expected a time like 2026-10, 2026-W41, 2026-10-05 or 2026-10-05T20, not {text}"
    :reversed => "--from is after --through"
    :mixed_units => "--from and --through have to be of one kind: hours, days, weeks or months"
    :mixed_offsets => "--from and --through have to have the same offset"
    :too_many => "a report can't have more than {max_periods.with_commas()} periods"
  }
}

// Returns the hours of a count or a ranking.
pub fn parse_period(from: Text?, through: Text?) -> Period {
  first = from.map(text => parse_when(text))
  last = through.map(text => parse_when(text))
  Period.between(first, last) else fail BadBounds.reversed
}

// Returns each hour, day, week or month of a report.
pub fn parse_report_periods(from: Str, through: Str) -> List<When> {
  first = parse_when(from)
  last = parse_when(through)
  if first.unit != last.unit { fail BadBounds.mixed_units }
  if first.offset != last.offset { fail BadBounds.mixed_offsets }
  if first.number > last.number { fail BadBounds.reversed }
  periods = last.number - first.number + 1
  if periods > max_periods { fail BadBounds.too_many }
  List.filled_by(periods, index => first.plus(index))
}

fn parse_when(text: Str) -> When { When.parse(text) else fail BadBounds.not_a_time(text) }
