// A store is a folder that holds a file `catalog` and a folder `sketches`. A sketch's file is named
// by its digest, so it never changes, and equal sketches share one. An import saves new files
// beside the old ones, and takes effect all at once when it replaces the catalog.
import codec
import file_changes { SaveBatch, SaveOptions }
import io
import sha256
import ./batch { Batch }
import ./catalog { Catalog, Digest }
import ./calendar { Span }
import ./history { Listen, Slot, is_counted }
import ./sketch { Capacity, Sketch }

pub type StoreError = no_store | exists | damaged(files: List<Text>)

pub type Store { folder: Path, pub readonly catalog: Catalog }

pub fn create(folder: Path, capacity: Capacity) {
  io.make_folders(folder)
  _lock = io.lock("{folder}/")
  io.make_folders("{folder}/sketches")

  // Sketches that have lost their catalog count too, since the next import would remove them.
  if io.exists("{folder}/catalog") or not io.list_names("{folder}/sketches").is_empty() {
    fail StoreError.exists
  }

  io.save("{folder}/catalog", Catalog.new(capacity).encode())
}

pub fn with_reader<R: Owned, E>(folder: Path, work: fn(Store) -> R fails E) -> R {
  with_store(folder, shared: true, store => work(store))
}

// Readers share the lock, and an import has it alone.
fn with_store<R: Owned, E>(folder: Path, shared: Bool, work: fn(edit Store) -> R fails E) -> R {
  _lock = io.lock("{folder}/", shared: shared) catch io.Error { reason: :missing, .. } {
    fail StoreError.no_store
  }

  contents = io.read("{folder}/catalog") catch io.Error { reason: :missing, .. } {
    fail StoreError.no_store
  }

  saved = Catalog.decode(contents) else fail StoreError.damaged(["catalog"])
  var store = Store { folder, catalog: saved }
  work(edit store)
}

fn Store.load(self, digest: Digest) -> Sketch {
  name = codec.hex(digest)
  damaged = StoreError.damaged(["sketches/{name}"])
  contents = io.read("{@folder}/sketches/{name}") catch io.Error { reason: :missing, .. } {
    fail damaged
  }

  if sha256.sha256(contents) != digest { fail damaged }
  Sketch.decode(contents) else fail damaged
}

// Merges the sketches in these files, reading each file once.
pub fn Store.merged(self, files: [Digest]) -> Sketch {
  var merged = Sketch.empty()
  for digest in Set.of(files) {
    merged = sketch.merge(merged, @load(digest), @catalog.capacity)
  }

  merged
}

// Reads every sketch's file, and returns how many there are. It fails with all that are damaged.
pub fn Store.verify(self) -> Int {
  digests = @catalog.digests()
  var damaged = List<Text>()
  for digest in digests {
    _ = @load(digest) catch StoreError(:damaged(files)) { damaged.extend(files) }
  }

  if not damaged.is_empty() { fail StoreError.damaged(damaged) }
  digests.size
}

pub data Imported { connections: Int, changed_sketches: Int }

// Imports the connections that `fill` adds to a batch, or none of them if it fails.
pub fn import_batch<E>(folder: Path, fill: fn(edit Batch) fails E) -> Imported {
  with_store(folder, shared: false, store => {
    var incoming = Batch.new(store.catalog.capacity)
    fill(edit incoming)
    connections = incoming.connections
    changed_sketches = store.save_merged(incoming)
    store.commit()
    Imported { connections, changed_sketches }
  })
}

// Saves each sketch that the batch changes, and returns how many it did. They're entered in the
// catalog, but only in memory.
fn Store.save_merged(edit self, take incoming: Batch) -> Int {
  require incoming.capacity == @catalog.capacity

  added = incoming.added
  weeks = incoming.seal()
  var new_files = NewFiles { folder: io.Folder.open_to_edit("{@folder}/sketches") }
  file_changes.save_many(saves => {
    for _, hours in weeks {
      sketches = batch.roll_up(hours, @catalog.capacity, added)
      entries = @merged_entries(sketches, edit new_files, edit saves)
      proof a_roll_up_is_whole(sketches, entries, batch.made_in(hours, added), @catalog.capacity)
      @catalog.put_all(entries)
    }
  })

  new_files.changed_sketches
}

// Merges each sketch with the one that its slot has now, and returns the files of the results.
fn Store.merged_entries(
  self,
  sketches: Map<Slot, Sketch>,
  edit new_files: NewFiles,
  edit saves: SaveBatch,
) -> Map<Slot, Digest> {
  claim if succeeds {
    every slot: Slot { result.has(slot) == sketches.has(slot) }
  }

  var entries = Map<Slot, Digest>()
  for slot, added in sketches {
    invariant every other: Slot {
      entries.has(other) == (sketches.has(other) and not _rest.has(other))
    }

    current = @catalog.get(slot.0, slot.1)
    stored = if current is some(digest) { @load(digest) } else { Sketch.empty() }
    entries[slot] =
      new_files.save(sketch.merge(stored, added, @catalog.capacity), current, edit saves)
  }

  entries
}

type NewFiles { folder: io.Folder, written: Set<Digest> = Set(), changed_sketches: Int = 0 }

// Returns the file that holds the sketch. It's only written if it isn't the `current` one.
fn NewFiles.save(edit self, merged: Sketch, current: Digest?, edit saves: SaveBatch) -> Digest {
  contents = merged.encode()
  digest = sha256.sha256(contents)
  if current == digest { return digest }
  @changed_sketches += 1
  if not @written.has(digest) {
    saves.stage(@folder, codec.hex(digest), SaveOptions { mode: 0o666 }, add => add(contents))
    @written.add(digest)
  }

  digest
}

// The catalog is saved even if it's unchanged. An import that was killed may have put it there
// without syncing it, and a power cut would then bring back one that needs the files removed here.
fn Store.commit(self) {
  io.save("{@folder}/catalog", @catalog.encode())
  in_use = Set.of(@catalog.digests().map(digest => codec.hex(digest)))
  for name in io.list_names("{@folder}/sketches") {
    if is_sketch_name(name) and not in_use.has(name) {
      io.remove("{@folder}/sketches/{name}", durable: false)
    }
  }

  _ = file_changes.remove_temps("{@folder}/sketches")
  io.sync("{@folder}/sketches")
}

fn is_sketch_name(name: Str) -> Bool { name.size == 64 and codec.from_hex(name) is not none }

proof fn a_roll_up_is_whole(
  sketches: Map<Slot, Sketch>,
  entries: Map<Slot, Digest>,
  past: [Listen],
  capacity: Capacity,
) {
  require batch.is_roll_up(sketches, past, capacity)
  require every slot: Slot { entries.has(slot) == sketches.has(slot) }
  claim catalog.is_whole(entries)

  prove every slot: Slot {
    entries.has(slot) == any listen in past {
      is_counted(listen.show, listen.hour, slot.0, slot.1.period())
    }
  } by {
    history.a_slot_is_kept_if_heard(sketches.get(slot), slot, past, capacity)
  }

  prove every slot, _ in entries { catalog.is_supported(slot, entries) } by {
    if past.first_where(listen => is_counted(listen.show, listen.hour, slot.0, slot.1.period()))
        is some(listen) {
      prove entries.has((slot.0, Span.around(listen.hour, :hour)))
      prove entries.has((slot.0, Span.around(listen.hour, :day)))
      prove entries.has((slot.0, Span.around(listen.hour, :week)))
    }
  }
}
