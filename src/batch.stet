// Gathers the connections of one import into a sketch for each show's hour, and merges those into
// days, weeks and the whole station.
import ./calendar { Hour, Level, Span }
import ./history { Listen }
import ./logs { Connection }
import ./query { Audience }
import ./sketch { Capacity, Hash, Sketch }

pub type Batch {
  pub readonly capacity: Capacity,
  hours: Map<(Text, Hour), OpenHour>,
  pub readonly connections: Int = 0,
  pub readonly added: ProofOnly<List<Listen>> = proof_only([]),
}
  claim every listen in @added { @hours.has((listen.show, listen.hour)) }
  claim every key, open in @hours {
    heard = heard_in(@added, key.0, key.1)
    not heard.is_empty() and open.stands_for(heard, @capacity)
  }

// Hashes wait in `pending` until a sketch's worth has come. So merges are rare, and the memory
// that an hour takes doesn't grow with its connections.
type OpenHour { merged: Sketch, pending: List<Hash> = [] }

// Whether `merged` is the sketch of these listeners, but for the ones that are pending.
spec fn OpenHour.stands_for(self, listeners: [Hash], capacity: Int) -> Bool {
  (every hash in @pending { listeners.has(hash) })
    and (every hash in @merged.hashes { listeners.has(hash) })
    and (every hash in listeners {
      hash >= @merged.cutoff or @merged.hashes.has(hash) or @pending.has(hash)
    })
    and @merged.hashes.size <= capacity
    and (@merged.is_exact() or (@merged.hashes.size == capacity and listeners.has(@merged.cutoff)))
}

spec fn heard_in(added: [Listen], show: Text, hour: Hour) -> [Hash] {
  added.filter(listen => listen.show == show and listen.hour == hour).map(listen => listen.listener)
}

pub data SealedHour { show: Text, hour: Hour, listeners: Sketch }

// Whether someone in the history heard this show's hour, and this is the sketch of all who did.
pub spec fn SealedHour.is_hour_of(self, added: [Listen], capacity: Int) -> Bool {
  heard = heard_in(added, @show, @hour)
  not heard.is_empty() and @listeners.is_sketch_of(heard, capacity)
}

pub fn Batch.new(capacity: Capacity) -> Batch { Batch { capacity, hours: Map() } }

pub fn Batch.add(edit self, connection: Connection) {
  claim @capacity == old @capacity
  claim @added == old @added + [Listen.of(connection)]

  @connections += 1
  spec before = heard_in(@added, connection.show, connection.hour)
  @added = proof_only(@added + [Listen.of(connection)])
  edit open =
    @hours.get_or_insert((connection.show, connection.hour), OpenHour { merged: Sketch.empty() })
  open.add(connection.listener, @capacity, proof_only(before))
}

fn OpenHour.add(edit self, listener: Hash, capacity: Capacity, heard: ProofOnly<List<Hash>>) {
  proved require @stands_for(heard, capacity)
  claim @stands_for(heard + [listener], capacity)

  if listener >= @merged.cutoff { return }
  @pending.push(listener)
  if @pending.size >= capacity {
    @merged = @merged_with_pending(capacity, proof_only(heard + [listener]))
    @pending = []
  }
}

fn OpenHour.merged_with_pending(self, capacity: Capacity, heard: ProofOnly<List<Hash>>) -> Sketch {
  proved require @stands_for(heard, capacity)
  claim result.is_sketch_of(heard, capacity)

  fresh = Sketch.of(@pending, capacity)
  spec settled = heard.filter(hash => hash >= @merged.cutoff or @merged.hashes.has(hash))
  proof sketch.merging_sketches_the_union(@merged, fresh, settled, @pending, heard, capacity)
  sketch.merge(@merged, fresh, capacity)
}

// Returns the sealed hours of each week, so that a caller can work on one week at a time.
pub fn Batch.seal(take self) -> Map<Span, List<SealedHour>> {
  // Each sealed hour is the sketch of its connections, and no connection's hour is left out.
  claim every _, hours in result {
    every sealed in hours { sealed.is_hour_of(old @added, old @capacity) }
  }

  claim every listen in old @added { has_in_week(result, listen.show, listen.hour) }

  Batch { capacity, hours: open_hours, added, .. } = take self
  var weeks = Map<Span, List<SealedHour>>()
  entries = open_hours.into_list()
  spec keys = entries.map(entry => entry.0)
  for at, ((show, hour), open) in take entries {
    invariant every key in keys[..at] { has_in_week(weeks, key.0, key.1) }

    listeners = open.merged_with_pending(capacity, proof_only(heard_in(added, show, hour)))
    weeks.get_or_insert(Span.around(hour, :week), []).push(SealedHour { show, hour, listeners })
  }

  weeks
}

pub spec fn has_hour(hours: [SealedHour], show: Text, hour: Hour) -> Bool {
  any sealed in hours { sealed.show == show and sealed.hour == hour }
}

pub spec fn has_in_week(weeks: Map<Span, List<SealedHour>>, show: Text, hour: Hour) -> Bool {
  weeks.get(Span.around(hour, :week)) is some(hours) and has_hour(hours, show, hour)
}

// Returns the sketch of every hour, day and week that these hours are part of, both for their
// shows and for the station.
pub fn roll_up(hours: [SealedHour], capacity: Capacity) -> Map<(Audience, Span), Sketch> {
  var sketches = Map<(Audience, Span), Sketch>()
  for sealed in hours {
    for audience in [Audience.show(sealed.show), Audience.station] {
      for level in Level.all {
        edit merged =
          sketches.get_or_insert((audience, Span.around(sealed.hour, level)), Sketch.empty())
        merged = sketch.merge(merged, sealed.listeners, capacity)
      }
    }
  }

  sketches
}
