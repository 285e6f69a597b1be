import system { FakeDisk }

with Fs, Disk, FileInfo, FileControl = FakeDisk.new()

// The fake disk names no mounts, as Linux does, so these tests give those answers themselves.
fn name_next_mount(mount: Int) {
  FileInfo.id_of.answer_next(:ok(unix.FileIdentity { mount, created: none }))
}

test "the mount decides, and not the device, which a bind mount shares and a subvolume doesn't" {
  io.make_folders("shelf/1")
  has_own_device = each(false, true)
  if has_own_device { Fs.mount("shelf/1") }
  shelf = io.Folder.open_to_edit("shelf")

  name_next_mount(7)
  name_next_mount(8)
  expect open_folder(shelf, "1") fails Mounted { .. }

  name_next_mount(7)
  name_next_mount(7)
  expect open_folder(shelf, "1") succeeds
}

test "a folder isn't opened if its mount can't be told" {
  io.make_folders("shelf/1")
  shelf = io.Folder.open_to_edit("shelf")
  if each(false, true) { name_next_mount(7) }
  FileInfo.id_of.answer_next(:failed(:busy))
  expect open_folder(shelf, "1") fails io.Error { reason: :busy, .. }
}
