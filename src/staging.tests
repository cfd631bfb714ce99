import system { FakeDisk }

fn installed_disk() -> FakeDisk {
  var disk = FakeDisk.new()
  for path in ["installed/fur/main.py", "installed/fur/data/tips", "installed/clay.so", "outside"] {
    disk.files[path] = path.bytes
  }

  disk
}

with Fs, Disk, FileInfo, FileControl = installed_disk()

fn new_stage() -> Stage {
  io.make_folders("work")
  Stage.new("installed", "work", io.list_names("installed"))
}

fn installed_now() -> Fingerprint {
  io.walk("installed", _ => true).map(entry => (entry.name, entry.stat))
}

test "each trial's folder has links to just its add-ons" {
  var stage = new_stage()
  expect stage.prepare(Set.of(["fur", "clay.so"])) == "/here/work/addons"
  expect io.list("work/addons").map(entry => (entry.name, entry.stat.kind))
    == [("clay.so", :link), ("fur", :link)]
  expect io.read_text("work/addons/fur/data/tips") == "installed/fur/data/tips"

  _ = stage.prepare(Set.of(["clay.so"]))
  expect io.list_names("work/addons") == ["clay.so"]
  _ = stage.prepare(Set())
  expect io.list_names("work/addons") == []
}

test "what a trial writes reaches neither the installed add-ons nor the next trial" {
  before = installed_now()
  var stage = new_stage()
  both: Addons = Set.of(["fur", "clay.so"])
  _ = stage.prepare(both)
  io.open_to_write("work/addons/clay.so").add("damage")
  io.save("work/addons/fur/cache", "stale")
  io.remove("work/addons/fur/main.py")
  io.save("work/addons/index", "stale")
  io.save("work/copies/index", "stale")
  expect installed_now() == before

  _ = stage.prepare(both)
  expect io.read_text("work/addons/clay.so") == "installed/clay.so"
  expect io.list_names("work/addons/fur") == ["data", "main.py"]
  expect io.list_names("work/addons") == ["clay.so", "fur"]
  expect io.list_names("work/copies") == ["clay.so", "fur"]
}

test "no link leads back into the installed folder" {
  io.save("installed-too", "")
  file_details.make_symlink("/here/installed/clay.so", "installed/fur/absolute")
  file_details.make_symlink("../../installed/clay.so", "installed/fur/roundabout")
  file_details.make_symlink("..", "installed/fur/top")
  file_details.make_symlink("../../installed-too", "installed/fur/neighbor")
  file_details.make_symlink("../outside", "installed/elsewhere")
  var stage = new_stage()
  _ = stage.prepare(Set.of(["fur", "elsewhere"]))

  expect io.real_path("work/addons/fur/absolute") == "/here/work/copies/clay.so"
  expect io.real_path("work/addons/fur/roundabout") == "/here/work/copies/clay.so"
  expect io.real_path("work/addons/fur/top") == "/here/work/copies"
  expect io.real_path("work/addons/fur/neighbor") == "/here/installed-too"
  expect io.real_path("work/addons/elsewhere") == "/here/outside"
}

test "what can't be copied is listed, and the rest is still copied" {
  file_details.make_symlink("/here/installed/new", "installed/fur/broken")
  file_details.chmod("installed/fur/data", 0)
  file_details.chmod("installed/clay.so", 0)
  var stage = new_stage()
  _ = stage.prepare(Set.of(["fur"]))

  expect io.list_names("work/addons/fur") == ["main.py"]
  expect stage.uncopied
    == Map.of_pairs([("clay.so", :denied), ("fur/data", :denied), ("fur/broken", :missing)])
}

test "a full disk is an error, and not a smaller add-on" {
  Fs.free_bytes = 0
  expect new_stage() fails io.Error { reason: :full, .. }
}
