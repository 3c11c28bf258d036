import system { FakeDisk }

with Fs, Disk, FileInfo, FileControl = FakeDisk.new()

test "a file stays locked through its saves, by any name, until it's dropped" {
  io.make_folders("real")
  file_details.make_symlink("real/file", "link")
  var file = if each(true, false) { open("link") } else { open("real/file") }
  expect file.read_text() == ""
  for contents in ["one", "two"] {
    file.save(contents)
    expect open("link") fails io.Error { reason: :busy, .. }
    expect open("real/file") fails io.Error { reason: :busy, .. }
  }

  _ = take file
  expect open("link").read_text() == "two" and io.read_text("real/file") == "two"
}

test "a save that fails leaves the old contents, and nothing beside them" {
  Fs.files["file"] = copy "old".bytes
  var file = open("file")
  Fs.free_bytes = 2
  expect file.save("new") fails io.Error { reason: :full, .. }
  expect io.read_text("file") == "old" and io.list_names(".") == ["file"]
}

test "a save doesn't overwrite a file that something else has put there" {
  var file = open("file")
  io.save("file", "theirs")
  expect file.save("ours") fails io.Error { reason: :changed, .. }
  expect io.read_text("file") == "theirs"
}

test "a power cut leaves the old contents or the new, and the new if the save had returned" {
  io.save("file", "old")
  var file = open("file"), is_saved = true
  Disk.power_loss_after = each(0..10)
  file.save("new") catch _ { is_saved = false }
  Disk.restart(each(0..10))
  expect io.read_text("file") == "new" or (io.read_text("file") == "old" and not is_saved)
}
