// Gathers the connections of one import into a sketch for each show's hour, and merges those into
// days, weeks and the whole station.
import ./calendar { Hour, Level, Span }
import ./history {
  Listen, Slot, is_counted, is_right_for, an_untouched_slot_stays_right, merging_keeps_a_slot_right,
}
import ./logs { Connection }
import ./query { Scope }
import ./sketch { Capacity, Hash, Sketch }

pub type Batch {
  pub readonly capacity: Capacity,
  hours: Map<(Text, Hour), OpenHour>,
  pub readonly connections: Int = 0,
  pub readonly added: ProofOnly<List<Listen>> = proof_only([]),
}
  // Dropping hashes early and holding others back loses nothing that a direct build would keep.
  claim every listen in @added { @hours.has((listen.show, listen.hour)) }
  claim every key, open in @hours {
    heard = heard_in(@added, key.0, key.1)
    not heard.is_empty() and open.stands_for(heard, @capacity)
  }

// Hashes wait in `pending` until a sketch's worth has come. So merges are rare, and the memory
// that an hour takes doesn't grow with its connections.
type OpenHour { merged: Sketch, pending: List<Hash> = [] }

// Whether `merged` is the sketch of these listeners, but for the ones that are pending.
spec fn OpenHour.stands_for(self, heard: [Hash], capacity: Int) -> Bool {
  (every hash in @pending { heard.has(hash) })
    and (every hash in @merged.hashes { heard.has(hash) })
    and (every hash in heard {
      hash >= @merged.cutoff or @merged.hashes.has(hash) or @pending.has(hash)
    })
    and @merged.hashes.size <= capacity
    and (@merged.is_exact() or (@merged.hashes.size == capacity and heard.has(@merged.cutoff)))
}

spec fn heard_in(added: [Listen], show: Text, hour: Hour) -> [Hash] {
  added.filter(listen => listen.show == show and listen.hour == hour).map(listen => listen.listener)
}

pub data SealedHour { show: Text, hour: Hour, listeners: Sketch }

// Whether someone in the history heard this show's hour, and this is the sketch of all who did.
pub spec fn SealedHour.is_hour_of(self, added: [Listen], capacity: Int) -> Bool {
  heard = heard_in(added, @show, @hour)
  not heard.is_empty() and @listeners.is_sketch_of(heard, capacity)
}

pub fn Batch.new(capacity: Capacity) -> Batch { Batch { capacity, hours: Map() } }

pub fn Batch.add(edit self, connection: Connection) {
  claim @capacity == old @capacity
  claim @added == old @added + [Listen.of(connection)]

  @connections += 1
  spec before = heard_in(@added, connection.show, connection.hour)
  @added = proof_only(@added + [Listen.of(connection)])
  edit open =
    @hours.get_or_insert((connection.show, connection.hour), OpenHour { merged: Sketch.empty() })
  open.add(connection.listener, @capacity, proof_only(before))
}

fn OpenHour.add(edit self, listener: Hash, capacity: Capacity, heard: ProofOnly<List<Hash>>) {
  proved require @stands_for(heard, capacity)
  claim @stands_for(heard + [listener], capacity)

  if listener >= @merged.cutoff { return }
  @pending.push(listener)
  if @pending.size >= capacity {
    @merged = @merged_with_pending(capacity, proof_only(heard + [listener]))
    @pending = []
  }
}

fn OpenHour.merged_with_pending(self, capacity: Capacity, heard: ProofOnly<List<Hash>>) -> Sketch {
  proved require @stands_for(heard, capacity)
  claim result.is_sketch_of(heard, capacity)

  fresh = Sketch.of(@pending, capacity)
  spec settled = heard.filter(hash => hash >= @merged.cutoff or @merged.hashes.has(hash))
  proof sketch.merging_sketches_the_union(@merged, fresh, settled, @pending, heard, capacity)
  sketch.merge(@merged, fresh, capacity)
}

// Returns the sealed hours of each week, so that a caller can work on one week at a time.
pub fn Batch.seal(take self) -> Map<Span, List<SealedHour>> {
  claim is_sealed(result, old @added, old @capacity)

  Batch { capacity, hours: open_hours, added, .. } = take self
  var weeks = Map<Span, List<SealedHour>>()
  entries = open_hours.into_list()
  spec keys = entries.map(entry => entry.0)
  for at, ((show, hour), open) in take entries {
    invariant every key in keys[..at] { has_in_week(weeks, key.0, key.1) }
    invariant every _, hours in weeks {
      every sealed in hours { sealed.is_hour_of(added, capacity) }
    }

    merged = open.merged_with_pending(capacity, proof_only(heard_in(added, show, hour)))
    weeks.get_or_insert(Span.around(hour, :week), [])
      .push(SealedHour { show, hour, listeners: merged })
  }

  weeks
}

// Whether each sealed hour is the sketch of its connections, and no connection's hour is left out.
pub spec fn is_sealed(weeks: Map<Span, List<SealedHour>>, added: [Listen], capacity: Int) -> Bool {
  (every _, hours in weeks {
    every sealed in hours { sealed.is_hour_of(added, capacity) }
  }) and every listen in added { has_in_week(weeks, listen.show, listen.hour) }
}

spec fn has_hour(hours: [SealedHour], show: Text, hour: Hour) -> Bool {
  any sealed in hours { sealed.show == show and sealed.hour == hour }
}

spec fn has_in_week(weeks: Map<Span, List<SealedHour>>, show: Text, hour: Hour) -> Bool {
  weeks.get(Span.around(hour, :week)) is some(hours) and has_hour(hours, show, hour)
}

spec fn SealedHour.connections(self, added: [Listen]) -> [Listen] {
  added.filter(listen => listen.show == @show and listen.hour == @hour)
}

// The connections that were made in these hours.
pub spec fn made_in(hours: [SealedHour], added: [Listen]) -> [Listen] {
  claim every listen in result { added.has(listen) }
  claim every listen in added {
    if has_hour(hours, listen.show, listen.hour) { result.has(listen) }
  }

  hours.flat_map(sealed => sealed.connections(added))
}

pub spec fn is_roll_up(sketches: Map<Slot, Sketch>, past: [Listen], capacity: Int) -> Bool {
  every slot: Slot { is_right_for(sketches.get(slot), slot, past, capacity) }
}

// Returns the sketch of every hour, day and week that these hours are part of, both for their
// shows and for the station.
pub fn roll_up(
  hours: [SealedHour],
  capacity: Capacity,
  added: ProofOnly<List<Listen>>,
) -> Map<Slot, Sketch> {
  proved require every sealed in hours { sealed.is_hour_of(added, capacity) }
  claim is_roll_up(result, made_in(hours, added), capacity)

  var sketches = Map<Slot, Sketch>()
  for at, sealed in hours {
    invariant is_roll_up(sketches, made_in(hours[..at], added), capacity)

    spec before = made_in(hours[..at], added)
    spec fresh = sealed.connections(added)
    slots = sealed.slots()
    prove every slot: Slot {
      is_right_for(if slots.has(slot) { sealed.listeners } else { none }, slot, fresh, capacity)
    } by {
      an_hour_is_right_for_its_slots(sealed, slot, added, capacity)
    }

    for done, slot in slots {
      invariant every other: Slot {
        past = if slots[..done].has(other) { before + fresh } else { before }
        is_right_for(sketches.get(other), other, past, capacity)
      }

      proof merging_keeps_a_slot_right(
        sketches.get(slot),
        sealed.listeners,
        slot,
        before,
        fresh,
        capacity,
      )
      edit merged = sketches.get_or_insert(slot, Sketch.empty())
      merged = sketch.merge(merged, sealed.listeners, capacity)
    }

    prove every slot: Slot {
      is_right_for(sketches.get(slot), slot, before + fresh, capacity)
    } by {
      if not slots.has(slot) {
        an_untouched_slot_stays_right(sketches.get(slot), slot, before, fresh, capacity)
      }
    }

    prove made_in(hours[..at + 1], added) == before + fresh
  }

  sketches
}

fn SealedHour.slots(self) -> List<Slot> {
  claim every slot: Slot {
    result.has(slot) == is_counted(@show, @hour, slot.0, slot.1.period())
  }

  claim result.all_distinct(slot => slot)

  var slots = List<Slot>()
  for scope in [Scope.show(@show), Scope.station] {
    for level in Level.all { slots.push((scope, Span.around(@hour, level))) }
  }

  slots
}

proof fn an_hour_is_right_for_its_slots(
  sealed: SealedHour,
  slot: Slot,
  added: [Listen],
  capacity: Capacity,
) {
  require sealed.is_hour_of(added, capacity)

  spec counts = is_counted(sealed.show, sealed.hour, slot.0, slot.1.period())
  claim is_right_for(
    if counts { sealed.listeners } else { none },
    slot,
    sealed.connections(added),
    capacity,
  )

  found = history.listeners_in(sealed.connections(added), slot)
  if found.first() is some(hash) { prove found.has(hash) }
}
