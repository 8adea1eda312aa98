// A file that one sitting has to itself, and that's always either its old text or its new.
//
// A sitting holds a file by a lock, which the system drops if the sitting is killed. A save puts a
// new file in the old one's place, so it locks the new file first, and then keeps that very handle,
// since opening another could fail. That rules out std's saves, which close theirs. The locks are
// shared ones, since a file that can only be read allows no other kind.
import file_details
import io
import system { OpenFile }
import tasks

// A file that began as a draft needs its folder to stay open for as long as it does.
type Locked { file: io.File, folder: OpenFile? = none }

pub type HeldFile {
  path: Path,
  locked: Locked,
  in_doubt: Locked? = none,  // a draft whose rename failed, and which may have the name even so
  was_missing: Bool,
}

// Two sittings that start together may each see the other's lock, so they step back and try again.
const lock_tries = 3

// A lock covers a range of bytes. Every sitting uses the first byte, which needn't exist.
const lock_start = 0
const lock_size = 1

fn lock(path: Path, file: io.File) {
  if Disk.lock(file.handle, lock_start, lock_size, :shared) is :failed(reason) {
    fail io.error(path, reason)
  }
}

fn is_locked_by_another(path: Path, file: io.File) -> Bool {
  match Disk.is_locked(file.handle, lock_start, lock_size) {
    :locked => true
    :unlocked => false
    :failed(reason) => fail io.error(path, reason)
  }
}

fn is_named(path: Path, file: io.File) -> Bool {
  io.stat(path) is some(named) and named.is_same_file(file.stat())
}

// Returns none if another sitting is in the way. That closes the file, and so drops this lock too.
fn try_to_open_alone(path: Path) -> io.File? {
  file = file_details.open_regular_file(path)

  // Each sitting locks before it looks, so two can't both miss each other.
  lock(path, file)
  if is_locked_by_another(path, file) { return none }

  // Another sitting may have saved since the file was opened, and so let go of it.
  if not is_named(path, file) { return none }
  file
}

fn open_alone(path: Path) -> io.File {
  for _ in 0..lock_tries {
    if try_to_open_alone(path) is some(file) { return file }
    _ = tasks.sleep(1ms * (1 + Random.below(20)))
  }

  fail io.error(path, :busy)
}

// A missing file is created empty, so that there's something to lock.
fn create_if_missing(path: Path) -> Bool {
  is_missing = io.stat(path) is none
  if is_missing { _ = io.open_to_write(path, durable: false) }
  is_missing
}

// Fails with :busy if another sitting holds the file.
pub fn HeldFile.open(take path: Path) -> HeldFile {
  was_missing = create_if_missing(path)
  HeldFile { locked: Locked { file: open_alone(path) }, path, was_missing }
}

pub fn HeldFile.read(self) -> List<u8> { @locked.file.read_all() }

// Takes back the file that `open` created, if it did.
pub fn HeldFile.abandon(take self) {
  if @was_missing { io.remove(file_details.resolve_link(@path)) }
}

// Opens the folder that the target is in. It has to be readable, or a rename couldn't be synced.
fn open_folder(target: Path) -> OpenFile {
  folder = match Disk.open_to_change(:path(target)) {
    :ok(opened) => opened
    :failed(reason) => fail io.error(target, reason)
  }

  if FileControl.reopen(folder) is :failed(reason) { fail io.error(target, reason) }
  folder
}

// A `:writable` draft takes the permissions of the file that it replaces, so a private file stays
// private. This mode is used only if there's no such file, and then less the umask, as is usual.
const new_file_mode = 0o666

// Writes the text to a hidden file beside the target, ready to take its place.
fn write_draft(target: Path, text: Str) -> Locked {
  name = target.name() else fail io.error(target, :invalid)
  folder = open_folder(target)
  file = match Disk.draft(folder, name.bytes, :writable, new_file_mode) {
    :ok(opened) => io.File.of(opened, target.display())
    :failed(reason) => fail io.error(target, reason)
  }

  {
    lock(target, file)
    file.write_at(0, text)
    file.sync()
  } catch e {
    _ = Disk.unlink(file.handle)  // If this fails too, the next save removes it.
    fail e
  }

  Locked { file, folder }
}

// Renames the draft to its target, and leaves it open, since closing it would drop its lock.
//
// Disk.publish has to be told whether to go on if its task is canceled. Nothing cancels a sitting's
// task, but the draft is whole and synced by now, so there would be no reason to stop.
fn publish(draft: io.File) {
  match Disk.publish(draft.handle, even_if_canceled: true, stays_open: true) {
    :done => {}
    :failed(reason) => fail draft.error(reason)
    else => fail draft.error(:other)
  }
}

// Makes `locked` the file that has the name now, and lets go of nothing until that's known.
fn HeldFile.follow_name(edit self) {
  // `is_named` may fail, so the draft stays in `in_doubt`, and locked, until it has answered.
  if edit @in_doubt is some(draft) and is_named(@path, draft.file) {
    swap(edit @locked, edit draft)
  }

  @in_doubt = none  // This closes whichever of the two wasn't chosen.

  // If an editor has replaced the file or removed it, another sitting may have it by now.
  if not is_named(@path, @locked.file) { self = HeldFile.open(@path) }
}

pub fn HeldFile.save(edit self, text: Str) {
  @follow_name()
  target = file_details.resolve_link(@path)
  draft = write_draft(target, text)
  publish(draft.file) catch e {
    _ = Disk.unlink(draft.file.handle)  // This removes only its hidden name, if it still has that.
    @in_doubt = draft
    fail e
  }

  @locked = draft

  // Some disks can't sync a folder, and make a name last by syncing its file.
  @locked.file.sync()
  io.sync_parent(target)
}
