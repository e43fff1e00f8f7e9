// What it means for a store to be true to the connections that were imported. Only proofs use this.
import ./batch
import ./calendar { Hour, Period, Span }
import ./catalog { Catalog, Digest }
import ./history { Listen, Slot, is_counted }
import ./query { Scope }
import ./sketch { Capacity, Hash, Sketch }

// What no catalog can tell by itself: every connection that was imported, and what each file holds.
pub spec data Facts { past: List<Listen>, files: SpecMap<Digest, Sketch> }

pub spec fn Facts.plus(self, fresh: [Listen]) -> Facts {
  Facts { past: @past + fresh, files: @files }
}

pub spec fn Facts.sketch_in(self, file: Digest?) -> Sketch? { @files.get(try file) }

// Whether a slot's file holds the sketch that's built directly from the slot's connections, or
// else it has neither a file nor connections.
pub spec fn Facts.agree_with(self, slot: Slot, file: Digest?, capacity: Int) -> Bool {
  kept = @sketch_in(file)
  (kept is none) == (file is none) and history.is_right_for(kept, slot, @past, capacity)
}

// What a catalog should hold depends on which connections were imported, and not on their order or
// on how many times each was.
pub proof fn order_and_repeats_are_ignored(catalog: Catalog, one: Facts, other: Facts) {
  require identical(one.files, other.files) and history.has_same_connections(one.past, other.past)
  require catalog.is_true_to(one)
  claim catalog.is_true_to(other)

  prove every slot: Slot {
    other.agree_with(slot, catalog.get(slot.0, slot.1), catalog.capacity)
  } by {
    file = catalog.get(slot.0, slot.1)
    history.order_and_repeats_are_ignored(
      one.sketch_in(file),
      slot,
      one.past,
      other.past,
      catalog.capacity,
    )
  }
}

pub proof fn a_new_catalog_is_true(capacity: Capacity, facts: Facts) {
  require facts.past.is_empty()
  claim Catalog.new(capacity).is_true_to(facts)
}

// A store's sketches are the same however its logs were split, ordered or repeated. So importing a
// log twice changes none of them.
pub proof fn the_same_connections_give_the_same_sketches(
  one: Catalog,
  its_facts: Facts,
  other: Catalog,
  other_facts: Facts,
  slot: Slot,
) {
  require one.is_true_to(its_facts), other.is_true_to(other_facts), one.capacity == other.capacity
  require history.has_same_connections(its_facts.past, other_facts.past)

  spec first = its_facts.sketch_in(one.get(slot.0, slot.1))
  spec second = other_facts.sketch_in(other.get(slot.0, slot.1))
  claim first == second

  history.order_and_repeats_are_ignored(first, slot, its_facts.past, other_facts.past, one.capacity)
  history.only_one_sketch_is_right(first, second, slot, other_facts.past, one.capacity)
}

pub proof fn a_merged_slot_is_right(
  saved: Catalog,
  facts: Facts,
  slot: Slot,
  added: Sketch,
  fresh: [Listen],
) {
  require saved.is_true_to(facts), history.is_right_for(added, slot, fresh, saved.capacity)

  spec file = saved.get(slot.0, slot.1)
  spec merged = sketch.merge(facts.sketch_in(file) else Sketch.empty(), added, saved.capacity)
  claim history.is_right_for(merged, slot, facts.past + fresh, saved.capacity)

  history.merging_keeps_a_slot_right(
    facts.sketch_in(file),
    added,
    slot,
    facts.past,
    fresh,
    saved.capacity,
  )
}

pub proof fn an_untouched_slot_agrees(saved: Catalog, facts: Facts, slot: Slot, fresh: [Listen]) {
  require saved.is_true_to(facts)

  spec file = saved.get(slot.0, slot.1)
  claim if history.is_right_for(none, slot, fresh, saved.capacity) {
    facts.plus(fresh).agree_with(slot, file, saved.capacity)
  }

  if history.is_right_for(none, slot, fresh, saved.capacity) {
    history.an_untouched_slot_stays_right(
      facts.sketch_in(file),
      slot,
      facts.past,
      fresh,
      saved.capacity,
    )
  }
}

pub proof fn a_roll_up_is_whole(
  sketches: Map<Slot, Sketch>,
  entries: Map<Slot, Digest>,
  past: [Listen],
  capacity: Capacity,
) {
  require batch.is_roll_up(sketches, past, capacity)
  require every slot: Slot { entries.has(slot) == sketches.has(slot) }
  claim catalog.is_whole(entries)

  prove every slot: Slot {
    entries.has(slot) == any listen in past {
      is_counted(listen.show, listen.hour, slot.0, slot.1.period())
    }
  } by {
    history.a_slot_is_kept_if_heard(sketches.get(slot), slot, past, capacity)
  }

  prove every slot, _ in entries { catalog.is_supported(slot, entries) } by {
    if past.first_where(listen => is_counted(listen.show, listen.hour, slot.0, slot.1.period()))
        is some(listen) {
      prove entries.has((slot.0, Span.around(listen.hour, :hour)))
    }
  }
}

// The listeners of the spans whose files are among `digests`.
pub spec fn Facts.listeners_behind(
  self,
  scope: Scope,
  files: [(Span, Digest)],
  digests: [Digest],
) -> [Hash] {
  opaque

  claim every hash: Hash {
    result.has(hash) == any file in files {
      digests.has(file.1) and history.listeners_in(@past, (scope, file.0)).has(hash)
    }
  }

  files
    .filter(file => digests.has(file.1))
    .flat_map(file => history.listeners_in(@past, (scope, file.0)))
}

pub proof fn merging_adds_a_file(
  saved: Catalog,
  facts: Facts,
  scope: Scope,
  files: [(Span, Digest)],
  digests: [Digest],
  at: Size,
  merged: Sketch,
  loaded: Sketch,
) {
  require saved.is_true_to(facts), every file in files { saved.get(scope, file.0) == file.1 }
  require at < digests.size,
    facts.files.get(digests[at]) == loaded,
    any file in files { file.1 == digests[at] }

  spec before = facts.listeners_behind(scope, files, digests[..at])
  spec after = facts.listeners_behind(scope, files, digests[..at + 1])

  require merged.is_sketch_of(before, saved.capacity)

  claim sketch.merge(merged, loaded, saved.capacity).is_sketch_of(after, saved.capacity)

  // Spans with different listeners share a file if they differ only in what was discarded.
  fresh = facts.listeners_behind(scope, files, [digests[at]])
  prove every file in files {
    if file.1 == digests[at] {
      loaded.is_sketch_of(history.listeners_in(facts.past, (scope, file.0)), saved.capacity)
    }
  }

  sketch.merging_sketches_the_union(merged, loaded, before, fresh, after, saved.capacity)
}

pub proof fn a_cover_has_the_periods_listeners(
  saved: Catalog,
  facts: Facts,
  scope: Scope,
  period: Period,
  files: [(Span, Digest)],
  digests: [Digest],
) {
  require saved.is_true_to(facts),
    saved.is_covered_by(files, scope, period),
    every file in files { digests.has(file.1) }
  claim every hash: Hash {
    facts.listeners_behind(scope, files, digests).has(hash)
      == history.listeners(facts.past, scope, period).has(hash)
  }

  // Each connection's hour is in the catalog, so the cover has decided it rightly.
  prove every listen in facts.past {
    is_counted(listen.show, listen.hour, scope, period)
      == any file in files { is_counted(listen.show, listen.hour, scope, file.0.period()) }
  }
}
