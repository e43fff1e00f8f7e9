// Chooses which hours, days and weeks to read for a period.
import ./calendar { Hour, Period, Span }

// Whether the spans hold every recorded hour of the period, and no other recorded hour.
pub spec fn is_cover(spans: [Span], recorded: [Hour], period: Period) -> Bool {
  every hour in recorded {
    period.contains(hour) == any span in spans { span.contains(hour) }
  }
}

// A span may stick out of the period where nothing was recorded. So one week's file answers for
// Tuesday to Saturday, if the show is only on air on Wednesday and Friday.
pub fn fewest_spans(recorded: [Hour], period: Period) -> List<Span> {
  claim is_cover(result, recorded, period)
  claim result.all_distinct(span => span)
  claim every span in result {
    any hour in recorded {
      period.contains(hour) and span == widest_span(hour, widened(period, recorded))
    }
  }

  reach = widened(period, recorded)
  var spans = Set<Span>()
  for at, hour in recorded {
    invariant every done in recorded[..at] {
      not period.contains(done) or spans.has(widest_span(done, reach))
    }

    invariant every span in spans {
      any done in recorded { period.contains(done) and span == widest_span(done, reach) }
    }

    if period.contains(hour) { spans.add(widest_span(hour, reach)) }
  }

  spans.keys()
}

// Stretches a period in both directions until it meets a recorded hour.
fn widened(period: Period, recorded: [Hour]) -> Period {
  claim every hour in recorded { result.contains(hour) == period.contains(hour) }
  claim result.start == 0 or any hour in recorded { hour == result.start - 1 }
  claim result.end == Int.max_value() or any hour in recorded { hour == result.end }

  last_before = recorded.filter(hour => hour < period.start).max()
  first_after = recorded.filter(hour => hour >= period.end).min()
  Period {
    start: if last_before is some(hour) { hour + 1 } else { 0 },
    end: first_after else Int.max_value(),
  }
}

fn widest_span(hour: Hour, reach: Period) -> Span {
  claim result.contains(hour)
  claim if reach.contains(hour) { fits(result, reach) }

  week = Span.around(hour, :week)
  day = Span.around(hour, :day)
  if fits(week, reach) { week } else if fits(day, reach) { day } else { Span.around(hour, :hour) }
}

fn fits(span: Span, period: Period) -> Bool {
  period.start <= span.start and span.end() <= period.end
}

pub proof fn no_cover_is_smaller(recorded: [Hour], period: Period, other: [Span]) {
  require is_cover(other, recorded, period)
  claim fewest_spans(recorded, period).size <= other.size

  // Growing each of the other cover's spans as far as it can go yields all of ours.
  reach = widened(period, recorded)
  ours = fewest_spans(recorded, period)
  grown = other.map(span => widest_span(span.start, reach))
  prove every hour in recorded {
    every span in other {
      if span.contains(hour) { widest_span(span.start, reach) == widest_span(hour, reach) }
    }
  }

  pigeonhole(ours, span => span, grown)
}
