// A file that one run at a time reads and saves. The system unlocks it however the run ends.
//
// The lock is on the file itself, so it holds by whichever path or symbolic link it's named. A save
// puts a new file at that name, so `io.save` would leave it unlocked. This locks the new one first.
import file_details
import io
import system

pub type LockedFile {
  path: Path,
  file: io.File,
  contents: List<u8>,  // As we found them, or last saved them.
}

// A save would leave the file's other names with the old contents, and with no lock.
pub data HardLinked { name: Text }

pub HardLinked is Shown {
  fn text(self) -> LogLine { "it has more than one hard link" }
}

fn refuse_hard_links(file: io.File) {
  if file_details.metadata_of(file).links > 1 { fail HardLinked { name: file.name } }
}

// Creates the file if it's missing. Fails with :busy, and doesn't wait, if another run has it.
pub fn open(path: Path) -> LockedFile {
  file = io.open_to_write(path)
  refuse_hard_links(file)
  file.lock(0s)
  locked = LockedFile { path, contents: file.read_all(), file }

  // Another run may have saved since we opened it, and let go of this old version.
  if not locked.is_current() { fail io.error(path, :busy) }
  locked
}

pub fn LockedFile.text(self) -> Text { @contents.utf8() else fail io.error(@path, :not_utf8) }

// After a kill or a power cut, the file has either its old contents or all of the new. Fails
// with :changed, and leaves the file alone, if something else has changed, replaced or removed it.
pub fn LockedFile.save(edit self, contents: [u8]) {
  target = file_details.resolve_link(@path)
  name = target.name() else fail io.error(@path, :invalid)
  folder = match Disk.open_to_change(:path(target)) {
    :ok(handle) => handle
    :failed(reason) => fail io.error(@path, reason)
  }

  draft = match Disk.draft(folder, name.bytes, :writable, none) {
    :ok(handle) => io.File.of(handle, @file.name)
    :failed(reason) => fail io.error(@path, reason)
  }

  @publish(draft, contents) catch e {
    _ = Disk.unlink(draft.handle)
    fail e
  }

  @file = draft
  @contents = contents
  io.sync_parent(target)
}

fn LockedFile.publish(self, draft: io.File, contents: [u8]) {
  draft.lock(0s)
  draft.add(contents)
  draft.sync()

  // Other programs ignore our lock, and a write can keep both the size and the time. A change that
  // comes after this is lost, so the slow work goes before it.
  if @file.read_all() != @contents or not @is_current() { fail io.error(@path, :changed) }
  refuse_hard_links(@file)
  match Disk.publish(draft.handle, even_if_canceled: true, stays_open: true) {
    :done => {}
    :failed(reason) => fail io.error(@path, reason)
    :timed_out | :canceled | :malformed => fail io.error(@path, :other)
  }
}

fn LockedFile.is_current(self) -> Bool {
  io.stat(@path) is some(named) and named.is_same_file(@file.stat())
}
