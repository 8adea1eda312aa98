import system { FakeDisk }

with Fs, Disk, FileInfo, FileControl = FakeDisk.new()

fn holding(text: Str) -> HeldFile {
  var held = HeldFile.open("bar.txt")
  held.save(text)
  held
}

test "a file is held through its saves, and until it's dropped" {
  var held = holding("one")
  expect HeldFile.open("./bar.txt") fails io.Error { reason: :busy, .. }
  held.save("two")
  expect HeldFile.open("bar.txt") fails io.Error { reason: :busy, .. }
  _ = take held
  expect HeldFile.open("bar.txt").read() == "two".bytes
  expect io.list_names(".") == ["bar.txt"]
}

test "a missing file is held from the start, so a second sitting can't write it" {
  var first = HeldFile.open("bar.txt")
  expect first.read().is_empty()
  expect HeldFile.open("bar.txt") fails io.Error { reason: :busy, .. }
  first.save("first")
  expect io.read_text("bar.txt") == "first"
}

test "a file that's abandoned is removed only if it was missing" {
  was_there = each(true, false)
  if was_there { io.save("bar.txt", "") }
  HeldFile.open("bar.txt").abandon()
  expect io.exists("bar.txt") == was_there
}

test "a link is followed, and is the same file as the one that it leads to" {
  file_details.make_symlink("bar.txt", "link.txt")
  var held = HeldFile.open("link.txt")
  for text in ["one", "two"] {
    held.save(text)
    expect io.read_text("bar.txt") == text
    expect HeldFile.open("bar.txt") fails io.Error { reason: :busy, .. }
  }
}

test "a file that can only be read is held, and isn't replaced" {
  io.save("bar.txt", "mine")
  file_details.chmod("bar.txt", 0o444)
  var held = HeldFile.open("bar.txt")
  expect held.read() == "mine".bytes
  expect held.save("new") fails io.Error { reason: :denied, .. }
  expect HeldFile.open("bar.txt") fails io.Error { reason: :busy, .. }
}

test "a file isn't replaced in a folder that can't be read, and so can't be synced" {
  io.make_folders("drop")
  io.save("drop/bar.txt", "mine")
  file_details.chmod("drop", 0o300)
  var held = HeldFile.open("drop/bar.txt")
  expect held.save("new") fails io.Error { reason: :denied, .. }
  expect io.read_text("drop/bar.txt") == "mine"
}

// A save makes fewer calls than this, so failing each of these in turn leaves none out. They
// include its writes, which the fake disk may tear, and its syncs and its rename.
const call_limit = 32

test "a save's calls are within the limit" {
  var held = holding("old")
  Fs.failing_calls = [call_limit]
  held.save("new")
  expect not Fs.failing_calls.is_empty()
}

test "whichever calls fail, in one save and in the next, the file is whole and still held" {
  var held = holding("old")
  handles = Fs.open_count()
  keeps_failing = each(false, true)
  for text in ["new", "newer"] {
    before = io.read_text("bar.txt")
    Fs.failing_calls = [each(0..=call_limit)]
    if keeps_failing { Fs.failing_calls += List.filled(call_limit, 0) }
    var is_saved = true
    held.save(text) catch _ { is_saved = false }
    Fs.failing_calls = []

    after = io.read_text("bar.txt")
    expect after == text or (after == before and not is_saved)
    expect HeldFile.open("bar.txt") fails io.Error { reason: :busy, .. }
  }

  held.save("newest")
  expect io.read_text("bar.txt") == "newest" and io.list_names(".") == ["bar.txt"]
  expect HeldFile.open("bar.txt") fails io.Error { reason: :busy, .. }
  expect Fs.open_count() == handles
}

test "a file is still held after a rename that was made, though it was said to fail" {
  var held = holding("old")
  Disk.publish.answer_next(each(:failed(:other), :timed_out))
  Disk.unlink.answer_next(:failed(:missing))
  expect held.save("new") fails io.Error { .. }
  [draft, "bar.txt"] = io.list_names(".") else panic("the draft is left")
  io.rename("./{draft}", "bar.txt")
  expect HeldFile.open("bar.txt") fails io.Error { reason: :busy, .. }

  Fs.failing_calls = [each(0..=call_limit)]
  held.save("newer") catch _ {}
  Fs.failing_calls = []
  expect HeldFile.open("bar.txt") fails io.Error { reason: :busy, .. }
  held.save("newest")
  expect io.read_text("bar.txt") == "newest"
}

test "a file that's been replaced or removed is taken back, but not from another sitting" {
  var held = holding("mine")
  if each(true, false) { io.save("bar.txt", "edited") } else { io.remove("bar.txt") }
  if each(true, false) {
    _other = holding("theirs")
    expect held.save("mine again") fails io.Error { reason: :busy, .. }
    expect io.read_text("bar.txt") == "theirs"
  }

  held.save("mine again")
  expect io.read_text("bar.txt") == "mine again"
  expect HeldFile.open("bar.txt") fails io.Error { reason: :busy, .. }
}
