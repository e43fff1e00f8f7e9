// A store is a catalog and the sketches that it names. A sketch's file is named by its digest, so
// it never changes, and equal sketches share one. An import saves new files beside the old ones,
// and takes effect all at once when it replaces the catalog.
import codec
import file_changes { SaveBatch }
import io
import sha256
import ./batch { Batch, SealedHour }
import ./calendar { Period, Span }
import ./catalog { Catalog, Digest }
import ./history { Listen, Slot }
import ./query { Scope }
import ./sketch { Capacity, Sketch }
import ./store_folder { Access, Damaged, Entry, StoreFolder }
import ./truth { Facts }

pub type StoreError = exists | replaced

pub type Store { folder: StoreFolder, pub readonly catalog: Catalog }

// The claims suppose that a digest names one sketch: each file that's read or written is as the
// facts have it.
pub spec fn files_match(facts: Facts) -> Bool {
  (every Store.load(_, digest) returned loaded { facts.files.get(digest) == loaded })
    and (every NewFiles.save(_, saved, _, _, _) returned digest {
      facts.files.get(digest) == saved
    })
}

// Whether a catalog that was true to its history is now true to that and to these connections.
spec fn has_imported(before: Catalog, after: Catalog, added: [Listen]) -> Bool {
  after.capacity == before.capacity and every facts: Facts {
    if files_match(facts) and before.is_true_to(facts) { after.is_true_to(facts.plus(added)) }
  }
}

pub fn create(path: Path, capacity: Capacity) {
  // Nothing is put in a folder until it's known to hold no store.
  claim before io.make_folders(made, _) { identical(made, path) }
  claim before io.Folder.make_folders(_, _, _, _) { StoreFolder.holds_store returned false }
  claim before io.Folder.save(_, _, _, _, _) { StoreFolder.holds_store returned false }
  claim never uses files except [
    files.read,
    io.make_folders,
    io.Folder.open_to_edit,
    io.Folder.lock,
    io.Folder.make_folders,
    io.Folder.save,
  ]

  folder = StoreFolder.open_or_make(path)
  if folder.holds_store() { fail StoreError.exists }
  folder.create_store(Catalog.new(capacity).encode())
}

pub fn with_reader<R: Owned, E>(path: Path, work: fn(Store) -> R fails E) -> R {
  with_store(path, :reading, store => work(store))
}

fn with_store<R: Owned, E>(path: Path, access: Access, work: fn(edit Store) -> R fails E) -> R {
  // Whoever holds the lock never waits for input, whose writer might be waiting for the lock.
  claim never uses Stdin

  folder = StoreFolder.open(path, access)
  saved = Catalog.decode(folder.read_catalog()) else fail Damaged { entry: :catalog }
  var store = Store { folder, catalog: saved }
  work(edit store)
}

fn Store.load(self, digest: Digest) -> Sketch {
  // A damaged file is never counted.
  claim if succeeds {
    any io.Folder.read(_, _, _) returned contents {
      sha256.sha256(contents) == digest and Sketch.decode(contents) == result
    }
  }

  damaged = Damaged { entry: :sketch(digest) }
  contents = @folder.read_sketch(digest)
  if sha256.sha256(contents) != digest { fail damaged }
  Sketch.decode(contents) else fail damaged
}

// Returns the sketch of a scope during a period, reading each file of its cover once.
pub fn Store.merged(self, scope: Scope, period: Period) -> Sketch {
  claim every facts: Facts {
    if succeeds and files_match(facts) and @catalog.is_true_to(facts) {
      result.is_sketch_of(history.listeners(facts.past, scope, period), @catalog.capacity)
    }
  }

  claim before Store.load(_, digest) {
    any file in @catalog.cover(scope, period) { file.1 == digest }
  }

  claim Store.load.calls.size <= @catalog.cover(scope, period).size

  files = @catalog.cover(scope, period)
  digests = Set.of(files.map(file => file.1)).keys()
  var merged = Sketch.empty()
  for at, digest in digests {
    invariant every facts: Facts {
      if files_match(facts) and @catalog.is_true_to(facts) {
        merged.is_sketch_of(facts.listeners_behind(scope, files, digests[..at]), @catalog.capacity)
      }
    }

    loaded = @load(digest)
    spec so_far = merged
    merged = sketch.merge(merged, loaded, @catalog.capacity)
    prove every facts: Facts {
      if files_match(facts) and @catalog.is_true_to(facts) {
        merged.is_sketch_of(
          facts.listeners_behind(scope, files, digests[..at + 1]),
          @catalog.capacity,
        )
      }
    } by {
      truth.merging_adds_a_file(@catalog, facts, scope, files, digests, at, so_far, loaded)
    }
  }

  prove every facts: Facts {
    if files_match(facts) and @catalog.is_true_to(facts) {
      merged.is_sketch_of(history.listeners(facts.past, scope, period), @catalog.capacity)
    }
  } by {
    truth.a_cover_has_the_periods_listeners(@catalog, facts, scope, period, files, digests)
  }

  merged
}

// A file that can't be read isn't called damaged, since its bytes may be intact.
pub data Faults { damaged: List<Entry>, unreadable: List<io.Error> }

// Reads every sketch's file, and returns how many there are. It fails with all of their faults.
pub fn Store.verify(self) -> Int {
  // Whatever goes wrong, every file is tried, and the store only passes if it has its folder of
  // sketches and all of them load.
  claim every slot: Slot {
    if @catalog.get(slot.0, slot.1) is some(file) { Store.load(digest: file) called }
  }

  claim succeeds == (@folder.sketches is not none and Store.load never failed)

  digests = @catalog.digests()
  var damaged = List<Entry>(), unreadable = List<io.Error>()
  if @folder.sketches is none { damaged.push(:sketches) }
  for digest in digests {
    _ = @load(digest) catch failure {
      match failure {
        Damaged(e) => damaged.push(e.entry)
        io.Error(e) => unreadable.push(e)
      }
    }
  }

  if not damaged.is_empty() or not unreadable.is_empty() { fail Faults { damaged, unreadable } }
  digests.size
}

pub data Imported { connections: Int, changed_sketches: Int }

// Returns an empty batch for this store. No lock is held while the caller fills it.
pub fn new_batch(path: Path) -> Batch {
  with_reader(path, store => {
    _ = store.folder.require_sketches()  // Without it, there's no use in reading the logs.
    Batch.new(store.catalog.capacity)
  })
}

pub fn import_batch(path: Path, take incoming: Batch) -> Imported {
  // Only one folder is opened by its path, and every change is made through what's open.
  claim io.Folder.open_to_edit.calls.size <= 1

  // The catalog is replaced once, and only after all of the new files have been saved.
  claim before Store.commit(_) { Store.save_merged returned _ }
  claim Store.commit.calls.size <= 1
  claim if succeeds { Store.commit returned _ }

  // The catalog that's saved is the one that was read, with all of the batch added.
  claim before Store.commit(store) {
    any Catalog.decode(_) returned some(opened) {
      has_imported(opened, store.catalog, incoming.added)
    }
  }

  // Until then, it only adds sketches.
  claim never uses files except [
    files.read,
    io.Folder.lock,
    io.Folder.open_to_edit,
    file_changes.save_many,
    NewFiles.save,
    Store.commit,
  ]

  capacity = incoming.capacity
  connections = incoming.connections
  added = incoming.added
  weeks = incoming.seal()
  with_store(path, :writing, store => {
    // The store may have been removed and created again since the batch was begun.
    if store.catalog.capacity != capacity { fail StoreError.replaced }

    changed_sketches = store.save_merged(weeks, added)
    store.commit()
    Imported { connections, changed_sketches }
  })
}

// Saves each sketch that the weeks change, and returns how many they did. They're entered in the
// catalog, but only in memory.
fn Store.save_merged(
  edit self,
  weeks: Map<Span, List<SealedHour>>,
  added: ProofOnly<List<Listen>>,
) -> Int {
  proved require batch.is_sealed(weeks, added, @catalog.capacity)
  claim if succeeds { has_imported(old @catalog, @catalog, added) }

  var new_files = NewFiles {}
  file_changes.save_many(saves => @save_weeks(weeks, edit new_files, edit saves, added))
  new_files.changed_sketches
}

fn Store.save_weeks(
  edit self,
  weeks: Map<Span, List<SealedHour>>,
  edit new_files: NewFiles,
  edit saves: SaveBatch,
  added: ProofOnly<List<Listen>>,
) {
  proved require batch.is_sealed(weeks, added, @catalog.capacity)
  claim if succeeds { has_imported(old @catalog, @catalog, added) }

  spec var done: List<Listen> = []
  for _, hours in weeks {
    invariant has_imported(old @catalog, @catalog, done)

    // The weeks that are done hold all the connections that aren't in those to come.
    invariant every listen in added {
      done.has(listen) or _rest.has(Span.around(listen.hour, :week))
    }

    @save_week(hours, edit new_files, edit saves, added)
    spec done = done + batch.made_in(hours, added)
  }

  prove every facts: Facts {
    if @catalog.is_true_to(facts.plus(done)) { @catalog.is_true_to(facts.plus(added)) }
  } by {
    truth.order_and_repeats_are_ignored(@catalog, facts.plus(done), facts.plus(added))
  }
}

fn Store.save_week(
  edit self,
  hours: [SealedHour],
  edit new_files: NewFiles,
  edit saves: SaveBatch,
  added: ProofOnly<List<Listen>>,
) {
  proved require every sealed in hours { sealed.is_hour_of(added, @catalog.capacity) }
  claim if succeeds {
    has_imported(old @catalog, @catalog, batch.made_in(hours, added))
  }

  capacity = @catalog.capacity
  spec fresh = batch.made_in(hours, added)
  sketches = batch.roll_up(hours, capacity, added)
  entries = @merged_entries(sketches, edit new_files, edit saves, proof_only(fresh))
  proof truth.a_roll_up_is_whole(sketches, entries, fresh, capacity)
  spec before = @catalog
  @catalog.put_all(entries)
  prove every facts: Facts {
    if files_match(facts) and before.is_true_to(facts) { @catalog.is_true_to(facts.plus(fresh)) }
  } by {
    prove every slot: Slot {
      facts.plus(fresh).agree_with(slot, @catalog.get(slot.0, slot.1), capacity)
    } by {
      truth.an_untouched_slot_agrees(before, facts, slot, fresh)
    }
  }
}

// Merges each sketch with the one that its slot has now, and returns the files of the results.
fn Store.merged_entries(
  self,
  sketches: Map<Slot, Sketch>,
  edit new_files: NewFiles,
  edit saves: SaveBatch,
  fresh: ProofOnly<List<Listen>>,
) -> Map<Slot, Digest> {
  proved require batch.is_roll_up(sketches, fresh, @catalog.capacity)
  claim every facts: Facts {
    if succeeds and files_match(facts) and @catalog.is_true_to(facts) {
      every slot, digest in result {
        facts.plus(fresh).agree_with(slot, digest, @catalog.capacity)
      }
    }
  }

  claim if succeeds {
    every slot: Slot { result.has(slot) == sketches.has(slot) }
  }

  _ = @folder.require_sketches()  // If it's lost, that's the damage to name, and not a file in it.
  var entries = Map<Slot, Digest>()
  for slot, added in sketches {
    invariant every other: Slot {
      entries.has(other) == (sketches.has(other) and not _rest.has(other))
    }

    invariant every facts: Facts {
      if files_match(facts) and @catalog.is_true_to(facts) {
        every done, digest in entries {
          facts.plus(fresh).agree_with(done, digest, @catalog.capacity)
        }
      }
    }

    current = @catalog.get(slot.0, slot.1)
    stored = if current is some(digest) { @load(digest) } else { Sketch.empty() }
    merged = sketch.merge(stored, added, @catalog.capacity)
    prove every facts: Facts {
      if files_match(facts) and @catalog.is_true_to(facts) {
        history.is_right_for(merged, slot, facts.past + fresh, @catalog.capacity)
      }
    } by {
      truth.a_merged_slot_is_right(@catalog, facts, slot, added, fresh)
    }

    entries[slot] = new_files.save(merged, current, @folder, edit saves)
  }

  entries
}

type NewFiles { written: Set<Digest> = Set(), changed_sketches: Int = 0 }

// Returns the file that holds the sketch. It's only written if it isn't the `current` one.
fn NewFiles.save(
  edit self,
  merged: Sketch,
  current: Digest?,
  folder: StoreFolder,
  edit saves: SaveBatch,
) -> Digest {
  claim if succeeds { result == sha256.sha256(merged.encode()) }
  claim before SaveBatch.stage(name: name) { name == codec.hex(sha256.sha256(merged.encode())) }
  claim never uses files except [SaveBatch.stage]

  contents = merged.encode()
  digest = sha256.sha256(contents)
  if current == digest { return digest }
  @changed_sketches += 1
  if not @written.has(digest) {
    folder.stage_sketch(digest, contents, edit saves)
    @written.add(digest)
  }

  digest
}

// The catalog is saved even if it's unchanged. An import that was killed may have put it there
// without syncing it, and a power cut would then bring back one that needs the files removed here.
fn Store.commit(self) {
  claim before io.Folder.save(data: contents) { contents == @catalog.encode() }
  claim io.Folder.save.calls.size <= 1
  claim if succeeds { io.Folder.save returned _ }

  // A sketch's file is only removed once a catalog that doesn't need it has been saved.
  claim before io.Folder.remove(path: name) {
    io.Folder.save returned _ and every slot: Slot {
      if @catalog.get(slot.0, slot.1) is some(digest) { codec.hex(digest) != name }
    }
  }

  claim never uses files except [files.read, io.Folder.save, io.Folder.remove, io.Folder.sync]

  @folder.replace_catalog(@catalog.encode())
  @folder.remove_sketches_except(@catalog.digests())
}
