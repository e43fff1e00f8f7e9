// Gathers the connections of one import into a sketch for each show's hour, and merges those into
// days, weeks and the whole station.
import ./calendar { Hour, Level, Span }
import ./logs { Connection }
import ./query { Audience }
import ./sketch { Capacity, Hash, Sketch }

pub type Batch {
  capacity: Capacity,
  hours: Map<(Text, Hour), OpenHour>,
  pub readonly connections: Int = 0,
}

// Hashes wait in `pending` until a sketch's worth has come. So merges are rare, and the memory
// that an hour takes doesn't grow with its connections.
type OpenHour { merged: Sketch, pending: List<Hash> = [] }

pub data SealedHour { show: Text, hour: Hour, listeners: Sketch }

pub fn Batch.new(capacity: Capacity) -> Batch { Batch { capacity, hours: Map() } }

pub fn Batch.add(edit self, connection: Connection) {
  @connections += 1
  edit open =
    @hours.get_or_insert((connection.show, connection.hour), OpenHour { merged: Sketch.empty() })
  if connection.listener >= open.merged.cutoff { return }
  open.pending.push(connection.listener)
  if open.pending.size >= @capacity { open.flush(@capacity) }
}

fn OpenHour.flush(edit self, capacity: Capacity) {
  @merged = sketch.merge(@merged, Sketch.of(@pending, capacity), capacity)
  @pending = []
}

// Returns the sealed hours of each week, so that a caller can work on one week at a time.
pub fn Batch.seal(take self) -> Map<Span, List<SealedHour>> {
  var weeks = Map<Span, List<SealedHour>>()
  for (show, hour), edit open in @hours {
    open.flush(@capacity)
    sealed = SealedHour { show, hour, listeners: replace(edit open.merged, Sketch.empty()) }
    weeks.get_or_insert(Span.around(hour, :week), []).push(sealed)
  }

  weeks
}

// Returns the sketch of every hour, day and week that these hours are part of, both for their
// shows and for the station.
pub fn roll_up(hours: [SealedHour], capacity: Capacity) -> Map<(Audience, Span), Sketch> {
  var sketches = Map<(Audience, Span), Sketch>()
  for sealed in hours {
    for audience in [Audience.show(sealed.show), Audience.station] {
      for level in Level.all {
        edit merged =
          sketches.get_or_insert((audience, Span.around(sealed.hour, level)), Sketch.empty())
        merged = sketch.merge(merged, sealed.listeners, capacity)
      }
    }
  }

  sketches
}
