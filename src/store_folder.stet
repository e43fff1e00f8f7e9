// A store's folder, held open. Its path may come to name another store at any moment, so that's
// kept in this module, and no file is ever opened or changed through it.
import file_details
import io

pub type StoreFolder { path: Path, root: io.Folder }

// What a command has come to do. Readers go side by side, and a writer has the store to itself.
pub type Access = reading | writing

pub fn StoreFolder.open(path: Path, access: Access) -> StoreFolder {
  root = match access {
    :reading => io.Folder.open_to_read(path)
    :writing => io.Folder.open_to_edit(path)
  }

  StoreFolder { path, root }
}

// Fails unless the path still names this folder.
pub fn StoreFolder.check_in_place(self) {
  if not is_same(io.stat(@path), @root.stat()) { fail io.error(@path, :changed) }
}

// Fails unless this is still its folder of sketches.
pub fn StoreFolder.check_holds(self, sketches: io.Folder) {
  if not is_same(@sketches()?.stat(), sketches.stat()) { fail io.error(@path, :changed) }
}

fn is_same(one: io.Stat?, other: io.Stat?) -> Bool {
  one is some(first) and other is some(second) and first.is_same_file(second)
}

// The locks that a command holds, until this is dropped.
pub type Turn { _gate: io.Lock?, _store: io.Lock }

// Shared locks that keep overlapping would keep a writer out for ever. So everyone first passes a
// gate, which a writer keeps shut behind it. The gate is a lock on the folder of sketches, since
// every release's stores have that, and a reader mustn't create a file.
pub fn StoreFolder.wait_for_turn(self, access: Access) -> Turn {
  match access {
    :reading => {
      gate = @sketches()?.lock(shared: true)
      drop(gate)  // This unlocks the gate, so that a writer can shut it while the reader works.
      Turn { _gate: none, _store: @root.lock(shared: true) }
    }
    :writing => {
      gate = @sketches()?.lock()
      Turn { _gate: gate, _store: @root.lock() }
    }
  }
}

pub fn StoreFolder.has_catalog(self) -> Bool { @root.exists("catalog") }

pub fn StoreFolder.read(self, name: Str) -> List<u8> {
  @root.read(name) catch io.Error { reason: :link, .. } { @root.read(@resolved(name)) }
}

pub fn StoreFolder.save_catalog(self, contents: [u8]) { @root.save(@followed("catalog"), contents) }

pub fn StoreFolder.make_sketches(self) { @root.make_folders(@followed("sketches")) }

// Returns none if there's no folder of sketches.
pub fn StoreFolder.sketches(self) -> io.Folder? {
  @root.subfolder(@followed("sketches")) catch io.Error { reason: :missing | :not_folder, .. } {
    return none
  }
}

fn StoreFolder.followed(self, name: Str) -> Text {
  if @root.stat(name)?.kind == :link { @resolved(name) } else { name }
}

// An open folder follows no link, so this finds the name that one leads to, inside the store.
fn StoreFolder.resolved(self, name: Str) -> Text {
  target = file_details.resolve_inside_text(@path, name, :follow) catch e {
    fail @root.error(name, e.reason)
  }

  @check_in_place()
  target
}
