import codec
import system { FakeDisk }

with Fs, Disk, FileInfo, FileControl = FakeDisk.new()

test "a file stays locked through its saves, by any name, until it's dropped" {
  io.make_folders("real")
  file_details.make_symlink("real/file", "link")
  var file = if each(true, false) { open("link") } else { open("real/file") }
  expect file.text() == ""
  for contents in ["one", "two"] {
    file.save(contents)
    expect open("link") fails io.Error { reason: :busy, .. }
    expect open("real/file") fails io.Error { reason: :busy, .. }
  }

  _ = take file
  expect open("link").text() == "two" and io.read_text("real/file") == "two"
}

test "a save that fails leaves the old contents, and nothing beside them" {
  Fs.files["file"] = copy "old".bytes
  var file = open("file")
  Fs.free_bytes = 2
  expect file.save("new") fails io.Error { reason: :full, .. }
  expect io.read_text("file") == "old" and io.list_names(".") == ["file"]
}

test "a save doesn't overwrite a file that something else has put there" {
  var file = open("file")
  io.save("file", "theirs")
  expect file.save("ours") fails io.Error { reason: :changed, .. }
  expect io.read_text("file") == "theirs"
}

test "a power cut leaves the old contents or the new, and the new if the save had returned" {
  io.save("file", "old")
  var file = open("file"), is_saved = true
  Disk.power_loss_after = each(0..10)
  file.save("new") catch _ { is_saved = false }
  Disk.restart(each(0..10))
  expect io.read_text("file") == "new" or (io.read_text("file") == "old" and not is_saved)
}

test "a save succeeds just when the file still holds what was last read or saved" (
  found: List<u8>,
  saves: List<List<u8>>,
  at: u8,
  removed: u8,
  added: List<u8>,
) {
  io.save("file", codec.hex(found))
  var file = open("file")
  for contents in saves { file.save(contents) }

  // Another program replaces a stretch in place, and puts the time back as `cp -p` does.
  ours = io.read("file")
  start = min(at, ours.size)
  end = min(start + each(0, added.size, removed), ours.size)
  theirs = concat([ours[..start], added, ours[end..]])
  was = file_details.metadata("file", follow: true) else panic("it's there")
  writer = io.open_to_write("file")
  writer.write_at(0, theirs)
  writer.resize(theirs.size)
  file_details.set_times("file", was.modified, was.accessed)

  if theirs == ours {
    file.save("new")
    expect io.read_text("file") == "new"
  } else {
    expect file.save("new") fails io.Error { reason: :changed, .. }
    expect io.read("file") == theirs and io.list_names(".") == ["file"]
  }
}

test "reading or touching the file does no harm" {
  var file = open("file")
  file.save("one")
  expect io.read_text("file") == "one"
  file_details.chmod("file", 0o600)
  io.open_to_write("file").write_at(0, "one")
  file.save("two")
  expect io.read_text("file") == "two"
}
