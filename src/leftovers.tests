import system { FakeDisk }

with Fs, Disk, FileInfo, FileControl = FakeDisk.new()

test "unlocking a folder follows none of its links" {
  io.make_folders("work/locked")
  io.make_folders("outside")
  io.save("outside/file", "kept")
  file_details.chmod("outside", 0o555)
  file_details.make_symlink("/here/outside", "work/locked/link")
  file_details.chmod("work/locked", 0)

  remove("work")
  expect not io.exists("work") and io.read_text("outside/file") == "kept"
  expect file_details.metadata("outside", follow: false)?.mode == 0o555
}

test "a link in a folder's place is replaced, and not followed" {
  io.make_folders("outside/inner")
  file_details.make_symlink("/here/outside", "work")

  reclaim_folder("work")
  expect io.list_names("work") == [] and io.list_names("outside") == ["inner"]
}
