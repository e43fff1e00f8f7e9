// The report of new, returning and lost listeners.
import ./calendar { Period, When }
import ./estimate { Count }
import ./query { Query, Segment }
import ./reports
import ./store { Store }
import ./sketch { Capacity, Sketch }

const max_periods = 1000

pub table BadBounds | message: Str {
  mixed_units       | "--from and --through have to be of one kind: hours, days, weeks or months"
  mixed_offsets     | "--from and --through have to have the same offset"
  reversed          | "--from is after --through"
  too_many          | "a report can't have more than 1,000 periods"
}

pub fn periods_between(first: When, last: When) -> List<When> {
  if first.unit != last.unit { fail BadBounds.mixed_units }
  if first.offset != last.offset { fail BadBounds.mixed_offsets }
  if first.number > last.number { fail BadBounds.reversed }
  periods = last.number - first.number + 1
  if periods > max_periods { fail BadBounds.too_many }
  List.filled_by(periods, index => first.plus(index))
}

type Quality = exact | estimate | unreliable

// The columns of one line.
data Figures { count: Int, low: Int, high: Int, quality: Quality }

fn Figures.of(counted: Count) -> Figures {
  match counted {
    :exact(count) => Figures { count, low: count, high: count, quality: :exact }
    :estimated(guess) | :unreliable(guess) => Figures {
      count: guess.listeners,
      low: guess.low,
      high: guess.high,
      quality: if counted is :unreliable(_) { :unreliable } else { :estimate },
    }
  }
}

fn Figures.at_most(self, limit: Figures) -> Figures {
  Figures {
    count: min(@count, limit.count),
    low: min(@low, limit.low),
    high: min(@high, limit.high),
    quality: @quality,
  }
}

fn Figures.cells(self) -> Text { "{@count},{@low},{@high},{@quality.name}" }

// The lines of one period.
type Turnover { listeners: Figures, new: Figures, returning: Figures, lost: Figures }

// Leaves just the sketches that it used in `known`.
fn Turnover.of(
  opened: Store,
  asked: Query,
  when: When,
  edit known: Map<Segment, Sketch>,
) -> Turnover {
  current = asked.during(when.period())
  earlier = asked.during(Period.before(when.period().start))
  previous = asked.during(when.period_before())
  known = reports.sketches_for(opened, :combined(:union, current, [earlier, previous]), known)

  listeners = measure(opened, current, known)
  new = measure(opened, :combined(:difference, current, [earlier]), known)
  returning = measure(opened, :combined(:intersection, current, [earlier]), known)
  lost = measure(opened, :combined(:difference, previous, [current]), known)

  // Each is estimated by itself, so a part can come out larger than the whole.
  Turnover { listeners, new: new.at_most(listeners), returning: returning.at_most(listeners), lost }
}

fn measure(opened: Store, asked: Query, known: Map<Segment, Sketch>) -> Figures {
  Figures.of(reports.count(opened, asked, known))
}

// Merges a period's sketches with those of the time before it. Otherwise the next period would read
// all of that time again.
fn carry_forward(
  edit known: Map<Segment, Sketch>,
  asked: Query,
  period: Period,
  capacity: Capacity,
) {
  for segment in asked.segments() {
    earlier = known[segment.during(Period.before(period.start))]
    merged = sketch.merge(earlier, known[segment.during(period)], capacity)
    known[segment.during(Period.before(period.end))] = merged
  }
}

fn Turnover.lines(self, period: Str) -> Text {
  """
    {period},listeners,{@listeners.cells()}
    {period},new,{@new.cells()}
    {period},returning,{@returning.cells()}
    {period},lost,{@lost.cells()}

    """
}

pub fn report(opened: Store, asked: Query, periods: [When]) -> Text {
  claim never uses files except [files.read]

  var csv = "period,measure,count,low,high,quality\n"
  var known = Map<Segment, Sketch>()
  for when in periods {
    csv.add(Turnover.of(opened, asked, when, edit known).lines(when.label()))
    carry_forward(edit known, asked, when.period(), opened.catalog.capacity)
  }

  csv
}
