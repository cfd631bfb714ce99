import system { FakeDisk }

with Fs, Disk, FileInfo, FileControl = FakeDisk.new()

fn survey(start: Str, max_folders: Size = 100) -> List<Text>? {
  for folder in ["installed", "shared/a/deep", "shared/b", "shared/c"] {
    io.make_folders(any_path(folder))
  }

  bounds = Bounds { installed: "/here/installed", workspace: "/here/work", max_folders }
  (try folders_leading_back(start, bounds)).keys().sorted()
}

test "only the folders on a way back need stand-ins" {
  expect survey("/here/shared") == []
  file_details.make_symlink(
    each("../../../installed", "../../../installed/new"),
    "shared/a/deep/in",
  )
  file_details.make_symlink("../a/deep", "shared/b/over")
  expect survey("/here/shared")
    == ["/here/shared", "/here/shared/a", "/here/shared/a/deep", "/here/shared/b"]
}

test "a link that leads nowhere isn't a way back" {
  io.make_folders("shared")
  file_details.make_symlink(each("link", "gone", "gone/deeper"), "shared/link")
  expect survey("/here/shared") == []
}

test "a large folder is only given up on if it has a way back" {
  expect survey("/here/shared", max_folders: 2) == []
  expect survey("/here", max_folders: 2) is none
}

test "a folder above the installed one leads back, even if it can't be listed" {
  expect survey("/here") == ["/here"]
  file_details.chmod("/here", 0o311)
  expect survey("/here") == ["/here"]
}

fn has_neighbors(max_folders: Size) -> Bool {
  bounds = Bounds {
    installed: "/here/installed",
    workspace: "/here/records/work",
    max_folders,
    uncounted: "/here/records",
  }

  plan_neighbors(bounds) is not none
}

test "the limit on neighbors counts each folder once, but not the add-ons or the records" {
  for folder in ["installed/fur", "records/work", "records/run-1", "lib/deep", "/far/away"] {
    io.make_folders(any_path(folder))
  }

  file_details.make_symlink("/far", "lib/out")
  file_details.make_symlink("lib", "alias")
  expect has_neighbors(max_folders: 4) and not has_neighbors(max_folders: 3)
}
