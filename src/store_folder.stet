// Where a store's files are, and whose turn it is to use them. What they hold is up to store.stet.
import codec
import file_changes { SaveBatch, SaveOptions }
import file_trees
import io
import ./catalog { Digest }
import ./held_folder { HeldFolder }

// All that a store's folder holds.
pub type Entry = catalog | sketches | sketch(Digest)

const catalog_name = "catalog"
const sketches_name = "sketches"

fn sketch_name(digest: Digest) -> Text { codec.hex(digest) }

fn is_sketch_name(name: Str) -> Bool { name.size == 64 and codec.from_hex(name) is not none }

pub fn Entry.path(self) -> Text {
  match self {
    :catalog => catalog_name
    :sketches => sketches_name
    :sketch(digest) => "{sketches_name}/{sketch_name(digest)}"
  }
}

pub data NoStore {}
pub data Damaged { entry: Entry }

// What a command has come to do. Readers go side by side, and a writer has the store to itself.
pub type Access = reading | writing

// A store's folder, open and locked until this is dropped. `sketches` is none if that was missing
// when the turn began.
pub type StoreFolder { root: HeldFolder, _turn: Turn, pub readonly sketches: io.Folder? }

pub fn StoreFolder.open(path: Path, access: Access) -> StoreFolder {
  root = open_root(path, access) catch io.Error { reason: :missing, .. } { fail NoStore {} }
  StoreFolder.locked(root, access)
}

// Opens the folder for writing, and first makes it if it isn't there.
pub fn StoreFolder.open_or_make(path: Path) -> StoreFolder {
  io.make_folders(path)
  StoreFolder.locked(open_root(path, :writing), :writing)
}

fn open_root(path: Path, access: Access) -> HeldFolder {
  match access {
    :reading => HeldFolder.open_to_read(path)
    :writing => HeldFolder.open_to_edit(path)
  }
}

fn StoreFolder.locked(take root: HeldFolder, access: Access) -> StoreFolder {
  turn = wait_for_turn(root, access)
  sketches = root.subfolder(sketches_name)
  StoreFolder { root, _turn: turn, sketches }
}

// The locks that a command holds.
type Turn { _gate: io.Lock?, _store: io.Lock }

// Shared locks that keep overlapping would keep a writer out for ever. So everyone first passes a
// gate, which a writer keeps shut behind it. The gate is a lock on the folder of sketches, since
// every release's stores have that, and a reader mustn't create a file.
fn wait_for_turn(root: HeldFolder, access: Access) -> Turn {
  match access {
    :reading => {
      gate = root.subfolder(sketches_name)?.lock(shared: true)
      drop(gate)  // This unlocks the gate, so that a writer can shut it while the reader works.
      Turn { _gate: none, _store: root.handle.lock(shared: true) }
    }
    :writing => {
      gate = root.subfolder(sketches_name)?.lock()
      Turn { _gate: gate, _store: root.handle.lock() }
    }
  }
}

// Sketches that have lost their catalog count too, since the next import would remove them.
pub fn StoreFolder.holds_store(self) -> Bool {
  @root.handle.exists(catalog_name) or @has_sketch_files()
}

fn StoreFolder.has_sketch_files(self) -> Bool {
  @sketches is some(sketches) and not sketches.list_names().is_empty()
}

// The catalog comes last, since it's what makes the folder a store.
pub fn StoreFolder.create_store(self, empty_catalog: [u8]) {
  @root.make_subfolder(sketches_name)
  @root.save(catalog_name, empty_catalog)
}

// Returns `sketches`, for work that can't do without it.
pub fn StoreFolder.require_sketches(self) -> read io.Folder {
  @sketches else fail Damaged { entry: :sketches }
}

pub fn StoreFolder.read_catalog(self) -> List<u8> {
  @root.read(catalog_name) catch io.Error { reason: :missing, .. } {
    @root.check_in_place()
    if @has_sketch_files() { fail Damaged { entry: :catalog } }
    fail NoStore {}
  }
}

// Fails if `sketches` has been moved away, since the new catalog's files went with it.
pub fn StoreFolder.replace_catalog(self, contents: [u8]) {
  @root.check_holds(sketches_name, @require_sketches())
  @root.save(catalog_name, contents)
}

// Changes go through `sketches`, so that they can't reach another store's files. But a read starts
// from the root, since a sketch's file may be a link to anywhere in the store.
pub fn StoreFolder.read_sketch(self, digest: Digest) -> List<u8> {
  entry = Entry.sketch(digest)
  @root.read(entry.path()) catch io.Error { reason: :missing | :not_folder, .. } {
    // A store that's been taken away since it was opened isn't a damaged one.
    @root.check_in_place()
    if @sketches is some(sketches) { @root.check_holds(sketches_name, sketches) }
    fail Damaged { entry }
  }
}

pub fn StoreFolder.stage_sketch(self, digest: Digest, contents: [u8], edit saves: SaveBatch) {
  options = SaveOptions { mode: 0o666 }
  saves.stage(@require_sketches(), sketch_name(digest), options, add => add(contents))
}

// Half-saved files go too, but any that no import wrote are left alone.
pub fn StoreFolder.remove_sketches_except(self, needed: Set<Digest>) {
  sketches = @require_sketches()
  in_use = Set.of(needed.map(digest => sketch_name(digest)))
  for name in sketches.list_names() {
    is_ours = is_sketch_name(name) or file_trees.is_unfinished(name)
    if is_ours and not in_use.has(name) { sketches.remove(name, durable: false) }
  }

  sketches.sync()
}
