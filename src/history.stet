// The words that claims use for what really happened. A history lists every connection. The program
// never keeps one, and the claims say how its sketches stand for it.
import ./calendar { Hour, Period, Span }
import ./logs { Connection }
import ./query { Scope }
import ./sketch { Capacity, Hash, Sketch }

// One connection, as a history has it.
pub data Listen { show: Text, hour: Hour, listener: Hash }

pub fn Listen.of(connection: Connection) -> Listen {
  Listen { show: connection.show, hour: connection.hour, listener: connection.listener }
}

// Whether this show's hour counts toward a scope during a period.
pub spec fn is_counted(show: Text, hour: Hour, scope: Scope, period: Period) -> Bool {
  period.contains(hour) and match scope {
    :station => true
    :show(name) => name == show
  }
}

// Everyone who heard the show, or the station, during the period, once for each connection.
pub spec fn listeners(past: [Listen], scope: Scope, period: Period) -> [Hash] {
  opaque

  claim every listen in past {
    if is_counted(listen.show, listen.hour, scope, period) { result.has(listen.listener) }
  }

  claim every hash in result {
    any listen in past {
      listen.listener == hash and is_counted(listen.show, listen.hour, scope, period)
    }
  }

  past
    .filter(listen => is_counted(listen.show, listen.hour, scope, period))
    .map(listen => listen.listener)
}

// The connections that were made in a period.
pub spec fn during(past: [Listen], period: Period) -> [Listen] {
  past.filter(listen => period.contains(listen.hour))
}

// What one sketch counts.
pub type Slot = (Scope, Span)

pub spec fn listeners_in(past: [Listen], slot: Slot) -> [Hash] {
  listeners(past, slot.0, slot.1.period())
}

// Whether this is what a slot should hold: the sketch that's built directly from its connections,
// or nothing if it had none.
pub spec fn is_right_for(kept: Sketch?, slot: Slot, past: [Listen], capacity: Int) -> Bool {
  opaque

  heard = listeners_in(past, slot)
  match kept {
    some(sample) => not heard.is_empty() and sample.is_sketch_of(heard, capacity)
    none => heard.is_empty()
  }
}

pub proof fn merging_keeps_a_slot_right(
  kept: Sketch?,
  added: Sketch,
  slot: Slot,
  before: [Listen],
  fresh: [Listen],
  capacity: Capacity,
) {
  require is_right_for(kept, slot, before, capacity), is_right_for(added, slot, fresh, capacity)

  spec stored = kept else Sketch.empty()
  claim is_right_for(sketch.merge(stored, added, capacity), slot, before + fresh, capacity)

  first = listeners_in(before, slot)
  second = listeners_in(fresh, slot)
  both = listeners_in(before + fresh, slot)
  sketch.merging_sketches_the_union(stored, added, first, second, both, capacity)
}

pub proof fn an_untouched_slot_stays_right(
  kept: Sketch?,
  slot: Slot,
  before: [Listen],
  fresh: [Listen],
  capacity: Capacity,
) {
  require is_right_for(kept, slot, before, capacity), is_right_for(none, slot, fresh, capacity)
  claim is_right_for(kept, slot, before + fresh, capacity)
}

pub proof fn a_slot_is_kept_if_heard(
  kept: Sketch?,
  slot: Slot,
  past: [Listen],
  capacity: Capacity,
) {
  require is_right_for(kept, slot, past, capacity)
  claim (kept is not none) == any listen in past {
    is_counted(listen.show, listen.hour, slot.0, slot.1.period())
  }
}

pub spec fn has_same_connections(one: [Listen], other: [Listen]) -> Bool {
  (every listen in one { other.has(listen) }) and (every listen in other { one.has(listen) })
}

pub proof fn order_and_repeats_are_ignored(
  kept: Sketch?,
  slot: Slot,
  one: [Listen],
  other: [Listen],
  capacity: Capacity,
) {
  require has_same_connections(one, other), is_right_for(kept, slot, one, capacity)
  claim is_right_for(kept, slot, other, capacity)
}

pub proof fn only_one_sketch_is_right(
  one: Sketch?,
  other: Sketch?,
  slot: Slot,
  past: [Listen],
  capacity: Capacity,
) {
  require is_right_for(one, slot, past, capacity), is_right_for(other, slot, past, capacity)
  claim one == other

  if one is some(first) and other is some(second) {
    sketch.a_set_has_one_sketch(first, second, listeners_in(past, slot), capacity)
  }
}
