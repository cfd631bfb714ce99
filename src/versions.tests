import system { FakeDisk }
import ./paths

fn app_disk() -> FakeDisk {
  var disk = FakeDisk.new()
  for path in [
    "bin/wrapper",
    "app/lib/core",
    "app/addons/clay",
    "app/addons/fur/data/tips",
    "app/records/work/file",
    "store/wax-1/main",
    "store/wax-2/main",
  ] {
    disk.files[path] = "1.0".bytes
  }

  disk
}

with Fs, Disk, FileInfo, FileControl = app_disk()

fn relink(target: Path, link: Path) {
  io.remove(link)
  file_details.make_symlink(target, link)
}

// The add-on wax is a link, by way of another, to one of its versions.
fn install_wax() {
  relink("wax-1", "store/wax")
  relink("/here/store/wax", "app/addons/wax")
}

fn new_tracker(watched: Path = "app") -> Tracker {
  sources = Sources {
    program: "bin/wrapper",
    watched: [watched],
    installed: "app/addons",
    addons: io.list_names("app/addons"),
    records: "app/records",
  }

  Tracker.new(sources, "app/records/work")
}

fn changed_since(tracker: Tracker, watched: Path = "app") -> List<Text> {
  before = tracker.versions()
  now = new_tracker(watched).versions()
  var names = io.list_names("app/addons").filter(name => not before.has_same_addon(now, name))
  if not before.has_same_program(now) { names.push("program") }
  names
}

type Edit = write | replace | remove | write_and_undo

// The file keeps its size and its modification time, unless it's removed.
fn tamper(path: Path, how: Edit) {
  before = file_details.metadata(path, follow: false) else panic("the file is there")
  match how {
    :write => io.open_to_write(path).write_at(0, "2")
    :replace => io.save(path, "2.0")
    :remove => return io.remove(path)
    :write_and_undo => for digit in ["2", "1"] { io.open_to_write(path).write_at(0, digit) }
  }

  file_details.set_times(path, before.modified, before.accessed)
}

test "any change to a file shows in what it's a part of, and in nothing else" {
  install_wax()
  tracker = new_tracker()
  expect changed_since(tracker) == []

  (path, owner) = each(
    ("bin/wrapper", "program"),
    ("app/lib/core", "program"),
    ("app/addons/fur/data/tips", "fur"),
    ("store/wax-1/main", "wax"),
    ("store/wax-2/main", ""),
    ("app/records/work/file", ""),
  )

  tamper(any_path(path), each(Edit.all))
  expect changed_since(tracker).join(" ") == owner
}

test "a file that's added shows, even once it has been removed again" {
  tracker = new_tracker()
  (path, owner) = each(("app/new", "program"), ("app/addons/fur/data/new", "fur"))
  io.save(any_path(path), "")
  if each(false, true) { io.remove(any_path(path)) }
  expect changed_since(tracker).join(" ") == owner
}

test "the add-ons and the records aren't part of a watched path" {
  watched = any_path(each(".", "app/", "app/addons", "app/addons/clay", "app/records"))
  tracker = new_tracker(watched)
  tamper("app/addons/clay", :replace)
  io.save("app/addons/glaze", "")
  io.make_folders("app/records/run-1")
  expect changed_since(tracker, watched) == ["clay", "glaze"]
}

test "wherever an add-on links to, each file there counts but the launcher's own" {
  workspace = "workspace-{"0f".repeat(16)}"
  temporary = each("temporary-addons", "shelf")
  mine = ["dev/fur", "run-007/fur", "run-9", "{temporary}/mine/fur"]
  for path in mine { Fs.write_file("store/rec/{path}", "1.0") }
  if temporary == "shelf" { relink("shelf", "store/rec/temporary-addons") }

  target = "/here/store" + each("", "/rec", "/rec/dev", "/rec/dev/fur", "/rec/{temporary}")
  relink(any_path(target), "app/addons/wax")
  sources = Sources {
    program: "bin/wrapper",
    watched: [],
    installed: "app/addons",
    addons: ["wax"],
    records: "store/rec",
  }

  var tracker = Tracker.new(sources, "app/records/work")
  before = tracker.versions()
  for path in ["run-1", "rescued-1", "{temporary}/{workspace}"] {
    io.make_folders(any_path("store/rec/{path}"))
    io.save(any_path("store/rec/{path}/file"), "")
  }

  io.save(any_path("store/rec/{temporary}/{workspace}.ledger"), "")
  tracker.drop_changed()
  expect before.has_same_addon(tracker.versions(), "wax")

  edited = "/here/store/rec/{mine[each(0..4)]}"
  tamper(any_path(edited), each(Edit.all))
  now = Tracker.new(sources, "app/records/work").versions()
  expect before.has_same_addon(now, "wax") == (paths.part_below(edited, target) is none)
}

test "a link that's made again, or leads elsewhere, has changed" {
  install_wax()
  tracker = new_tracker()
  if each(false, true) { install_wax() } else { relink("wax-2", "store/wax") }
  expect changed_since(tracker) == ["wax"]
}

test "what was another version during a trial has changed, though it's put back" {
  install_wax()
  var tracker = new_tracker("store/wax/main")
  relink("wax-2", "store/wax")
  tracker.drop_swapped("bin/wrapper")
  relink("wax-1", "store/wax")
  expect changed_since(tracker, "store/wax/main") == ["wax", "program"]
}

test "a program that another has hidden on PATH for a time has changed" {
  var tracker = new_tracker()
  tracker.drop_swapped("bin/wrapper")
  expect changed_since(tracker) == []
  tracker.drop_swapped("local/wrapper")
  expect changed_since(tracker) == ["program"]
}

test "a second look drops just what has changed" {
  var tracker = new_tracker()
  tamper("app/addons/fur/data/tips", :write)
  tracker.drop_changed()
  expect tracker.versions().addons.keys() == ["clay"] and tracker.versions().program is not none
}

test "a folder that can't be looked through counts as changed, if the program could enter it" {
  mode = each(0, 0o400, 0o100)
  file_details.chmod("app/lib", mode)
  file_details.chmod("app/addons/fur/data", mode)
  expect changed_since(new_tracker()).join(" ") == if mode == 0o100 { "fur program" } else { "" }
}
