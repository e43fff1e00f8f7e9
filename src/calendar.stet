// Hours, days and ISO weeks in UTC, and the periods that a query can ask about.
import time

// Hours are counted from the start of the year 1. That was a Monday, so every day starts at a
// multiple of 24 and every week at a multiple of 168.
pub type Hour = Int where 0 <= it < end_of_time

const days_before_1970 = 719_162
const end_of_time = 3_652_059 * 24  // This is the end of the year 9999.

pub table Level | hours: Int {
  hour          | 1
  day           | 24
  week          | 168
}

// One whole hour, day or week.
pub data Span { level: Level, start: Hour } where start % level.hours == 0

// The hours from `start` up to `end`, which isn't one of them.
pub data Period { start: Int, end: Int }

pub const all_time = Period { start: 0, end: end_of_time }
const no_time = Period { start: 0, end: 0 }

// A month can be asked about, but isn't a level, since it has no sketch of its own.
pub type Unit = span(Level) | month

// An hour, day, week or month as a user names it, on a clock that's `offset` hours ahead of UTC.
// Those of each unit are numbered from the start of the calendar.
pub type When { pub readonly unit: Unit, pub readonly number: Ordinal, pub readonly offset: Offset }

pub type Ordinal = Int where 0 <= it < end_of_time
pub type Offset = Int where -23 <= it <= 23

pub fn hour_of(moment: Moment) -> Hour? {
  Hour.of(moment.micros().floor_div(3_600_000_000) + days_before_1970 * 24)
}

pub fn Span.around(hour: Hour, level: Level) -> Span {
  claim result.level == level and result.contains(hour)

  Span { level, start: hour - hour % level.hours }
}

pub fn Span.end(self) -> Int { @start + @level.hours }

pub fn Span.period(self) -> Period { Period { start: @start, end: @end() } }

pub fn Span.contains(self, hour: Hour) -> Bool { @start <= hour < @end() }

pub fn Period.contains(self, hour: Hour) -> Bool { @start <= hour < @end }

// Returns the hours that are in both. Results with the same hours are equal, even empty ones.
pub fn Period.overlap(self, other: Period) -> Period {
  claim every hour: Hour {
    result.contains(hour) == (@contains(hour) and other.contains(hour))
  }

  shared = Period { start: max(@start, other.start), end: min(@end, other.end) }
  if shared.start < shared.end { shared } else { no_time }
}

pub fn Period.before(end: Int) -> Period { Period { start: 0, end } }

pub fn Period.lies_within(self, other: Period) -> Bool {
  @start >= @end or (other.start <= @start and @end <= other.end)
}

// Returns none if the bounds cross. A lone bound can lie outside the calendar, and then the period
// is just empty.
pub fn Period.between(from: When?, through: When?) -> Period? {
  start = (from?.period() else all_time).start
  end = (through?.period() else all_time).end
  if from is not none and through is not none and start >= end { return none }
  Period { start, end }
}

// Returns the span's name, in a form that `When.parse` reads.
pub fn Span.label(self) -> Text {
  date = time.Date.from_day_number(@start / 24 - days_before_1970)
  match @level {
    :hour => "{date}T{(@start % 24).zero_pad(2)}"
    :day => "{date}"
    :week => {
      (year, week) = date.iso_week()
      "{year.zero_pad(4)}-W{week.zero_pad(2)}"
    }
  }
}

// Reads a month (2026-10), a week (2026-W41), a day (2026-10-05) or an hour (2026-10-05T20). It's
// in UTC unless an offset of whole hours follows, as in 2026-10-05-04:00.
pub fn When.parse(text: [u8]) -> When? {
  has_offset = text.size > 6 and text.ends_with(":00")
  name_size = if has_offset { text.size - 6 } else { text.size }
  offset = if has_offset { try parse_offset(text[name_size..name_size + 3]) } else { 0 }
  if parse_month(text[..name_size]) is some(number) { return When { unit: :month, number, offset } }
  span = try parse_span(text[..name_size])
  When { unit: :span(span.level), number: span.start / span.level.hours, offset }
}

pub fn When.period(self) -> Period {
  Period { start: @unit.start_of(@number) - @offset, end: @unit.start_of(@number + 1) - @offset }
}

// Returns the period of the same unit that's just before this one. West of UTC, even the first that
// has a name comes after a few hours of the calendar.
pub fn When.period_before(self) -> Period {
  Period { start: @unit.start_of(@number - 1) - @offset, end: @period().start }
}

pub fn When.plus(self, periods: Size) -> When { When { ..self, number: @number + periods } }

// Returns the name that `When.parse` reads, with no offset if that's zero.
pub fn When.label(self) -> Text {
  name = match @unit {
    :span(level) => Span.around(@unit.start_of(@number), level).label()
    :month => "{(@number / 12 + 1).zero_pad(4)}-{(@number % 12 + 1).zero_pad(2)}"
  }

  if @offset == 0 { return name }
  "{name}{if @offset < 0 { "-" } else { "+" }}{@offset.abs().zero_pad(2)}:00"
}

fn Unit.start_of(self, number: Int) -> Int {
  if self is :span(level) { return number * level.hours }

  // The month after the calendar's last has no date.
  first_day =
    time.Date.of(number.floor_div(12) + 1, number.floor_mod(12) + 1, 1) else return end_of_time
  (first_day.day_number() + days_before_1970) * 24
}

fn parse_month(text: [u8]) -> Size? {
  named = try time.YearMonth.parse(text)
  Size.of((named.year - 1) * 12 + named.month - 1)
}

fn parse_span(text: [u8]) -> Span? {
  if text.cut_bytes("-W") is (year, some(week)) { return parse_week(year, week) }
  (date, clock) = text.cut('T')
  midnight = try hour_of((try time.Date.parse(date)).start_of_day())
  digits = clock else return Span.around(midnight, :day)
  Span.around(midnight + try parse_hours(digits), :hour)
}

fn parse_week(year_digits: [u8], week_digits: [u8]) -> Span? {
  if year_digits.size != 4 or week_digits.size != 2 { return none }
  year = try year_digits.parse_digits(10)
  week = try week_digits.parse_digits(10)

  // January 4 is always in week 1.
  date = try (try time.Date.of(year, 1, 4)).plus_days((week - 1) * 7)
  if date.iso_week() != (year, week) { return none }
  Span.around(try hour_of(date.start_of_day()), :week)
}

fn parse_offset(text: [u8]) -> Int? {
  if text.strip_prefix("+") is some(digits) { return parse_hours(digits) }
  parse_hours(try text.strip_prefix("-")).map(hours => -hours)
}

fn parse_hours(digits: [u8]) -> Int? {
  hours = try digits.parse_digits(10)
  if digits.size == 2 and hours < 24 { hours } else { none }
}
