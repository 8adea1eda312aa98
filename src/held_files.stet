// A file that one sitting has to itself, and that's always either its old text or its new.
//
// A sitting holds a file by a lock, which the system drops if the sitting is killed. A save puts a
// new file in the old one's place, so it locks the new file first. The locks are shared ones, since
// that takes two handles for a moment, and since a file that can only be read allows no other kind.
import file_changes { SaveOptions }
import file_details
import io
import system { OpenFile }
import tasks

pub type HeldFile { path: Path, locked: io.File, was_missing: Bool }

// Two sittings that start together may each see the other's lock, so they step back and try again.
const lock_tries = 3

fn set_lock(path: Path, file: OpenFile, kind: system.Lock) {
  if Disk.lock(file, 0, 1, kind) is :failed(reason) { fail io.error(path, reason) }
}

fn is_named(path: Path, file: io.File) -> Bool {
  io.stat(path) is some(named) and named.is_same_file(file.stat())
}

fn open_alone(path: Path) -> io.File {
  for _ in 0..lock_tries {
    file = file_details.open_regular_file(path)
    set_lock(path, file.handle, :shared)
    match Disk.is_locked(file.handle, 0, 1) {
      // Another sitting may have saved since the file was opened, and so let go of it.
      :unlocked => if is_named(path, file) { return file }
      :locked => {}
      :failed(reason) => fail io.error(path, reason)
    }

    _ = take file
    _ = tasks.sleep(1ms * (1 + Random.below(20)))
  }

  fail io.error(path, :busy)
}

// A missing file is created empty, so that there's something to lock.
fn create_if_missing(path: Path) -> Bool {
  is_missing = io.stat(path) is none
  if is_missing { _ = io.open_to_write(path, durable: false) }
  is_missing
}

// Fails with :busy if another sitting holds the file.
pub fn HeldFile.open(take path: Path) -> HeldFile {
  was_missing = create_if_missing(path)
  HeldFile { locked: open_alone(path), path, was_missing }
}

pub fn HeldFile.read(self) -> List<u8> { @locked.read_all() }

// Takes back the file that `open` created, if it did.
pub fn HeldFile.abandon(take self) {
  if @was_missing { io.remove(file_details.resolve_link(@path)) }
}

pub fn HeldFile.save(edit self, text: Str) {
  path = @path

  // If an editor has replaced the file or removed it, another sitting may have it by now.
  if not is_named(path, @locked) { self = HeldFile.open(path) }

  options = SaveOptions { mode: 0o666 }
  file_details.with_parent(file_details.resolve_link(path), (folder, name) => {
    file_changes.with_uncommitted_file_in(folder, name, options, pending => {
      set_lock(path, pending.file, :shared)
      pending.file.write_at(0, text)
      pending.file.sync()
      pending.commit_unsynced()

      // The pending file is about to be closed, so another handle takes over its lock. That comes
      // before the new name is synced, so that the file is still held if the sync fails.
      saved = io.open(path)
      set_lock(path, saved.handle, :shared)
      @locked = saved
      pending.commit()
    })
  })
}
