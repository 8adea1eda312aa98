// A file that one sitting has to itself, and that's always either its old text or its new.
//
// A sitting holds a file by a lock, which the system drops if the sitting is killed. A save puts a
// new file in the old one's place, so it locks the new file first. The locks are shared ones, since
// that takes two handles for a moment, and since a file that can only be read allows no other kind.
import file_changes { SaveOptions }
import file_details
import io
import system { OpenFile }
import tasks

// `locked` is none while nothing has the name.
pub type HeldFile { path: Path, locked: io.File? = none }

// Two sittings that start together may each see the other's lock, so they step back and try again.
const lock_tries = 3

fn set_lock(path: Path, file: OpenFile, kind: system.Lock) {
  if Disk.lock(file, 0, 1, kind) is :failed(reason) { fail io.error(path, reason) }
}

fn is_named(path: Path, file: io.File) -> Bool {
  io.stat(path) is some(named) and named.is_same_file(file.stat())
}

fn open_alone(path: Path) -> io.File {
  for _ in 0..lock_tries {
    file = file_details.open_regular_file(path)
    set_lock(path, file.handle, :shared)
    match Disk.is_locked(file.handle, 0, 1) {
      // Another sitting may have saved since the file was opened, and so let go of it.
      :unlocked => if is_named(path, file) { return file }
      :locked => {}
      :failed(reason) => fail io.error(path, reason)
    }

    _ = take file
    _ = tasks.sleep(1ms * (1 + Random.below(20)))
  }

  fail io.error(path, :busy)
}

// Holds the file that has the name now, which is a new one if an editor has replaced it.
fn HeldFile.hold(edit self) {
  if @locked is some(file) and is_named(@path, file) { return }
  @locked = if io.stat(@path) is none { none } else { open_alone(@path) }
}

// Fails with :busy if another sitting holds the file. A missing one is held once it's written.
pub fn HeldFile.open(take path: Path) -> HeldFile {
  var held = HeldFile { path }
  held.hold()
  held
}

// A missing file reads as empty.
pub fn HeldFile.read(self) -> List<u8> {
  if @locked is some(file) { file.read_all() } else { [] }
}

// Saves over whatever has the name now, unless another sitting holds that.
pub fn HeldFile.save(edit self, text: Str) {
  @hold()
  @write(text)
}

// Replaces the file that was found. If there was none, it fails rather than replace a new one.
pub fn HeldFile.write(edit self, text: Str) {
  path = @path
  options = SaveOptions {
    mode: 0o666,
    overwrite: if @locked is none { :nothing } else { :writable },
  }

  file_details.with_parent(file_details.resolve_link(path), (folder, name) => {
    file_changes.with_uncommitted_file_in(folder, name, options, pending => {
      set_lock(path, pending.file, :shared)
      pending.file.write_at(0, text)
      pending.file.sync()
      pending.commit_unsynced()

      // The pending file is about to be closed, so another handle takes over its lock. That comes
      // before the new name is synced, so that the file is still held if the sync fails.
      saved = io.open(path)
      set_lock(path, saved.handle, :shared)
      @locked = saved
      pending.commit()
    })
  })
}
