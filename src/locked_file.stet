// A file that one run at a time reads and saves. The system unlocks it however the run ends.
//
// The lock is on the file itself, so it holds by whichever path or link the file is named. A save
// puts a new file at that name, so `io.save` would leave it unlocked. This locks the new one first.
import file_details
import io
import system

pub type LockedFile { path: Path, file: io.File }

// Creates the file if it's missing. Fails with :busy, and doesn't wait, if another run has it.
pub fn open(path: Path) -> LockedFile {
  locked = LockedFile { path, file: io.open_to_write(path) }
  locked.file.lock(0s)

  // Another run may have saved since we opened it, and let go of this old version.
  if not locked.is_current() { fail io.error(path, :busy) }
  locked
}

pub fn LockedFile.read_text(self) -> Text {
  @file.read_all().into_text() else fail io.error(@path, :not_utf8)
}

// After a kill or a power cut, the file has either its old contents or all of the new.
pub fn LockedFile.save(edit self, contents: [u8]) {
  target = file_details.resolve_link(@path)
  name = target.name() else fail io.error(@path, :invalid)
  folder = match Disk.open_to_change(:path(target)) {
    :ok(handle) => handle
    :failed(reason) => fail io.error(@path, reason)
  }

  draft = match Disk.draft(folder, name.bytes, :writable, none) {
    :ok(handle) => io.File.of(handle, @file.name)
    :failed(reason) => fail io.error(@path, reason)
  }

  @publish(draft, contents) catch e {
    _ = Disk.unlink(draft.handle)
    fail e
  }

  @file = draft
  io.sync_parent(target)
}

fn LockedFile.publish(self, draft: io.File, contents: [u8]) {
  draft.lock(0s)
  draft.add(contents)
  draft.sync()

  // Our lock doesn't cover a file that an editor has put there, so another run may be using that.
  if not @is_current() { fail io.error(@path, :changed) }
  match Disk.publish(draft.handle, even_if_canceled: true, stays_open: true) {
    :done => {}
    :failed(reason) => fail io.error(@path, reason)
    :timed_out | :canceled | :malformed => fail io.error(@path, :other)
  }
}

fn LockedFile.is_current(self) -> Bool {
  io.stat(@path) is some(named) and named.is_same_file(@file.stat())
}
