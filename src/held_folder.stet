// A folder that's held open. Its path may come to name another folder at any moment, so that's kept
// in this module, and no file is ever opened or changed through it.
import file_details
import io

pub type HeldFolder { path: Path, pub readonly handle: io.Folder }

pub fn HeldFolder.open_to_read(path: Path) -> HeldFolder {
  HeldFolder { path, handle: io.Folder.open_to_read(path) }
}

pub fn HeldFolder.open_to_edit(path: Path) -> HeldFolder {
  HeldFolder { path, handle: io.Folder.open_to_edit(path) }
}

// Fails unless the path still names this folder.
pub fn HeldFolder.check_in_place(self) {
  if not is_same(io.stat(@path), @handle.stat()) { fail io.error(@path, :changed) }
}

// Fails unless the name still leads to the subfolder that was opened by it.
pub fn HeldFolder.check_holds(self, name: Str, opened: io.Folder) {
  if not is_same(@subfolder(name)?.stat(), opened.stat()) { fail io.error(@path, :changed) }
}

fn is_same(one: io.Stat?, other: io.Stat?) -> Bool {
  one is some(first) and other is some(second) and first.is_same_file(second)
}

pub fn HeldFolder.read(self, name: Str) -> List<u8> {
  @handle.read(name) catch io.Error { reason: :link, .. } { @handle.read(@resolved(name)) }
}

pub fn HeldFolder.save(self, name: Str, contents: [u8]) { @handle.save(@followed(name), contents) }

pub fn HeldFolder.make_subfolder(self, name: Str) { @handle.make_folders(@followed(name)) }

// Opens the folder that has this name now, if there is one.
pub fn HeldFolder.subfolder(self, name: Str) -> io.Folder? {
  @handle.subfolder(@followed(name)) catch io.Error { reason: :missing | :not_folder, .. } {
    return none
  }
}

fn HeldFolder.followed(self, name: Str) -> Text {
  if @handle.stat(name)?.kind == :link { @resolved(name) } else { name }
}

// The handle follows no link, so this finds the name that one leads to, inside the folder.
fn HeldFolder.resolved(self, name: Str) -> Text {
  target = file_details.resolve_inside_text(@path, name, :follow) catch e {
    fail @handle.error(name, e.reason)
  }

  @check_in_place()
  target
}
