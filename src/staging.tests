import system { FakeDisk }

fn installed_disk() -> FakeDisk {
  var disk = FakeDisk.new()
  for path in ["installed/fur/main.py", "installed/fur/data/tips", "installed/clay.so", "outside"] {
    disk.files[path] = path.bytes
  }

  disk
}

with Fs, Disk, FileInfo, FileControl = installed_disk()

fn new_stage() -> Stage {
  io.make_folders("work")
  Stage.new("installed", "work", "work", io.list_names("installed"))
}

// What a program can see of one file or folder.
data Seen { path: Text, mode: Int, modified: system.FileTime, contents: List<u8>? }

// Describes all that's below a folder, as a program that follows links finds it.
fn seen_in(folder: Str, prefix: Str = "") -> List<Seen> {
  var seen = List<Seen>()
  for name in io.list_names(system.any_path(folder)) {
    path = system.any_path("{folder}/{name}")
    found = file_details.metadata(path, follow: true) else panic("{folder}/{name} is a broken link")
    contents = if found.kind is :file { some(io.read(path)) } else { none }
    seen.push(Seen { path: prefix + name, mode: found.mode, modified: found.modified, contents })
    if found.kind is :folder { seen += seen_in("{folder}/{name}", "{prefix}{name}/") }
  }

  seen
}

fn installed_now() -> List<(Text, io.Stat)> {
  io.walk("installed", _ => true).map(entry => (entry.name, entry.stat))
}

test "each trial's folder has links to just its add-ons" {
  var stage = new_stage()
  expect stage.prepare(Set.of(["fur", "clay.so"])) == "/here/work/trial/installed"
  expect io.list("work/trial/installed").map(entry => (entry.name, entry.stat.kind))
    == [("clay.so", :link), ("fur", :link)]
  expect io.read_text("work/trial/installed/fur/data/tips") == "installed/fur/data/tips"

  _ = stage.prepare(Set.of(["clay.so"]))
  expect io.list_names("work/trial/installed") == ["clay.so"]
  _ = stage.prepare(Set())
  expect io.list_names("work/trial/installed") == []
}

test "what a trial writes reaches neither the installed add-ons nor the next trial" {
  before = installed_now()
  var stage = new_stage()
  both: Addons = Set.of(["fur", "clay.so"])
  _ = stage.prepare(both)
  io.open_to_write("work/trial/installed/clay.so").add("damage")
  io.save("work/trial/installed/fur/cache", "stale")
  io.remove("work/trial/installed/fur/main.py")
  io.save("work/trial/installed/index", "stale")
  io.save("work/trial/.copies-work/index", "stale")
  expect installed_now() == before

  _ = stage.prepare(both)
  expect io.read_text("work/trial/installed/clay.so") == "installed/clay.so"
  expect io.list_names("work/trial/installed/fur") == ["data", "main.py"]
  expect io.list_names("work/trial/installed") == ["clay.so", "fur"]
  expect io.list_names("work/trial/.copies-work") == ["clay.so", "fur"]
}

table Victim | path: Str {
  top_file   | "clay.so"
  inner_file | "fur/main.py"
  deep_file  | "fur/data/tips"
  top_folder | "fur"
  subfolder  | "fur/data"
  all_links  | "."
  all_copies | "fur/.."
  parent     | ".."
  workspace  | "../.."
}

type Damage =
  | append
  | forge
  | change_mode
  | lock
  | make_read_only
  | remove
  | add_file
  | swap_for_link

// Does what an add-on might, as far as the damage before it allows.
fn inflict(damage: Damage, victim: Victim, folder: Str = "work/trial/installed") {
  path = system.any_path(io.real_path(system.any_path("{folder}/{victim.path}")))
  before = file_details.metadata(path, follow: false) else return
  match damage {
    :append => io.open_to_write(path).add("more")
    :forge => {
      io.open_to_write(path).write_at(0, "X")
      file_details.set_times(path, before.modified, before.accessed)
    }
    :change_mode => file_details.chmod(path, before.mode ^ 0o011)
    :lock => file_details.chmod(path, 0)
    :make_read_only => file_details.chmod(path, 0o555)
    :remove => io.remove_tree(path)
    :add_file => io.save("{path}/cache", "")
    :swap_for_link => {
      io.remove_tree(path)
      file_details.make_symlink("/here/work/nowhere", path)
    }
  }
}

// Runs a trial for each list of deeds.
fn expect_fresh_addons_after(trials: [List<(Damage, Victim)>]) {
  installed = seen_in("installed")
  both: Addons = Set.of(["fur", "clay.so"])
  var stage = new_stage()
  _ = stage.prepare(both)
  for deeds in trials {
    for (damage, victim) in deeds {
      inflict(damage, victim) catch _ {}
    }

    expect seen_in(stage.prepare(both)) == installed and seen_in("installed") == installed
    expect io.list_names("work") == ["spare", "targets", "trial"]
    expect io.list_names("work/trial") == [".copies-work", "installed", "outside", "work"]
    expect io.read_text("work/trial/outside") == "outside"
    expect io.list_names("work/trial/.copies-work") == ["clay.so", "fur"]
  }
}

test "each kind of damage is undone, every time" {
  deed = (each(Damage.all), each(Victim.all))
  expect_fresh_addons_after([[deed], [deed]])
}

test "damage to an add-on that isn't in the trial is undone too" {
  installed = seen_in("installed")
  var stage = new_stage()
  _ = stage.prepare(Set())
  io.save("work/trial/.copies-work/fur", "in the way")
  victim = each(Victim.top_file, :inner_file, :top_folder, :subfolder, :all_copies)
  inflict(each(Damage.all), victim, "work/spare/.copies-work") catch _ {}

  expect seen_in(stage.prepare(Set.of(["fur", "clay.so"]))) == installed
  expect io.list_names("work/spare/.copies-work") == []
}

test "damage by way of a link to an add-on that's left out is undone too" {
  file_details.make_symlink(each("fur", "fur/data"), "installed/brush")
  installed = seen_in("installed")
  var stage = new_stage()
  folder = stage.prepare(Set.of(["brush"]))
  way = each(".", "..", "../..")
  inflict(each(Damage.all), :all_links, "{folder}/brush/{way}") catch _ {}

  expect seen_in(stage.prepare(Set.of(["brush"])))
    == installed.filter(seen => seen.path.starts_with("brush"))
  expect seen_in(stage.prepare(Set.of(["brush", "fur", "clay.so"]))) == installed
  expect io.list_names("work/trial") == [".copies-work", "installed", "outside", "work"]
}

type Deeds = List<(Damage, Victim)> where it.size <= 4
type Trials = List<Deeds> where it.size <= 3

test "whatever the trials do, the next finds the add-ons as they're installed" (trials: Trials) {
  expect_fresh_addons_after(trials.map(deeds => copy deeds[..]))
}

table Installed | name: Str {
  clay          | "clay.so"
  fur           | "fur"
  fur_alias     | "fur-alias"
  wax           | "wax"
}

type Choice = List<Installed> where it.size <= 4
type Choices = List<Choice> where it.size <= 4

test "from inside an add-on, the add-on folder has just the trial's add-ons too" (
  choices: Choices,
) {
  io.make_folders("installed/wax")
  file_details.make_symlink("..", "installed/wax/top")
  file_details.make_symlink("../..", "installed/wax/up")
  file_details.make_symlink("../fur/data", "installed/wax/shared")
  file_details.make_symlink("../main.py", "installed/fur/data/main")
  file_details.make_symlink("fur", "installed/fur-alias")
  var stage = new_stage()
  for choice in choices {
    addons: Addons = Set.of(choice.map(addon => copy addon.name))
    folder = stage.prepare(addons)
    for (addon, way) in [("fur", ".."), ("wax", ".."), ("wax", "top"), ("wax", "up/installed")] {
      if not addons.has(addon) { continue }
      expect Set.of(io.list_names(system.any_path("{folder}/{addon}/{way}"))) == addons
    }

    // What an add-on has a link to is part of it, whether or not its owner is in the trial.
    for (addon, way) in [("fur-alias", "data/main"), ("wax", "shared/main")] {
      if not addons.has(addon) { continue }
      expect io.read_text(system.any_path("{folder}/{addon}/{way}")) == "installed/fur/main.py"
    }
  }
}

// Each link is an add-on or is in one, and `up` leads from where it ends to the add-on folder.
table Shortcut | path: Str      | target: Str           | up: Str {
  alias        | "brush"        | "fur"                 | ".."
  second_alias | "comb"         | "/here/installed/fur" | ".."
  other_alias  | "polish"       | "wax"                 | ".."
  into         | "bristle"      | "fur/data"            | "../.."
  inner_alias  | "wax/fur"      | "../fur"              | ".."
  inner_into   | "wax/tips"     | "../fur/data"         | "../.."
  back         | "fur/data/wax" | "../../wax"           | ".."
}

type Shortcuts = List<Shortcut> where it.size <= 5
type Subsets = List<u8> where it.size <= 4

// Each bit of a subset says whether one add-on is in that trial.
test "however add-ons link to each other, the links work, and going up finds just the trial's" (
  shortcuts: Shortcuts,
  subsets: Subsets,
) {
  io.make_folders("installed/wax")
  io.save("installed/wax/main.py", "wax")
  laid = Shortcut.all.filter(shortcut => shortcuts.has(shortcut))
  for link in laid {
    file_details.make_symlink(system.any_path(link.target), below("installed", link.path))
  }

  var stage = new_stage()
  for subset in subsets {
    var addons: Addons = Set()
    for at, name in io.list_names("installed") {
      if ((subset >> at) & 1) == 1 { addons.add(name) }
    }

    folder = stage.prepare(addons)
    for name in addons { expect_same_files("installed/{name}", "{folder}/{name}", 3) }
    for link in laid.filter(link => addons.has(link.path.cut('/').0)) {
      up = "{folder}/{link.path}/{link.up}"
      expect io.read_text(system.any_path("{up}/../outside")) == "outside"
      for name in addons { expect_same_files("installed/{name}", "{up}/{name}", 1) }

      // The folder that it came up from has to have some name there, if the trial has none for it.
      own = io.real_path(system.any_path(up.trim_suffix("/..")))
      is_own = addons.any(name => io.real_path(system.any_path("{folder}/{name}")) == own)
      for name in io.list_names(system.any_path(up)).filter(name => not addons.has(name)) {
        expect io.real_path(system.any_path("{up}/{name}")) == own
        expect not is_own and name.starts_with(".")
      }
    }
  }
}

test "an add-on finds what's beside the installed folder" {
  var stage = new_stage()
  folder = stage.prepare(Set.of(["fur"]))
  expect io.read_text(system.any_path("{folder}/{each("..", "fur/../..")}/outside")) == "outside"
}

// Most of these are names that a launcher might want for itself.
table Neighbor | name: Str {
  lib          | "lib"
  hidden       | ".config"
  addons       | "addons"
  copies       | "copies"
  spares       | "spares"
  targets      | "targets"
  clock        | "clock"
  trial        | "trial"
}

type Rounds = List<(Neighbor, Choice)> where it.size <= 4

// A neighbor is added before each trial, as the program might add one.
test "every way up finds the neighbors of the day, and the trial's add-ons under their folder's name" (
  rounds: Rounds,
) {
  io.make_folders("installed/wax")
  file_details.make_symlink("fur", "installed/fur-alias")
  var stage = new_stage(), present = Set<Text>()
  for (neighbor, choice) in rounds {
    io.make_folders(system.any_path(neighbor.name))
    io.save(system.any_path("{neighbor.name}/mesh"), neighbor.name)
    present.add(neighbor.name)
    addons: Addons = Set.of(choice.map(addon => copy addon.name))
    folder = stage.prepare(addons)
    inner = addons.filter(addon => addon != "clay.so").map(addon => "{folder}/{addon}/../..")
    for up in inner + ["{folder}/.."] {
      for name in present {
        expect io.read_text(system.any_path("{up}/{name}/mesh")) == name
      }

      expect Set.of(io.list_names(system.any_path("{up}/installed"))) == addons
    }
  }
}

test "the neighbors are those of the folder that really holds the add-ons, and none from higher up" {
  io.make_folders("app/plugins")
  io.save("app/version", "2")
  file_details.make_symlink("app/plugins", "alias")
  io.make_folders("work")
  var stage = Stage.new("alias", "work", "work", [])
  folder = stage.prepare(Set())
  expect io.list_names(system.any_path("{folder}/..")) == [".copies-work", "plugins", "version"]
  expect not io.exists(system.any_path("{folder}/../../outside"))
}

test "a neighbor isn't protected, but a way back that a trial leaves in it is redirected" {
  io.make_folders("lib")
  before = installed_now()
  var stage = new_stage()
  lib = "{stage.prepare(Set.of(["fur"]))}/../lib"
  io.save(system.any_path("{lib}/cache"), "")
  expect io.list_names("lib") == ["cache"]

  file_details.make_symlink("/here/installed", "lib/back")
  _ = stage.prepare(Set.of(["fur"]))
  io.save(system.any_path("{lib}/back/made"), "")
  expect installed_now() == before
}

test "a file that's made beside the add-on folder is found by either way up, until the next trial" {
  var stage = new_stage()
  folder = stage.prepare(Set.of(["fur"]))
  io.save(system.any_path("{folder}/../note"), "")
  expect io.exists(system.any_path("{folder}/fur/../../note"))
  expect not io.exists(system.any_path("{stage.prepare(Set())}/../note"))
}

test "a neighbor that can't be looked up doesn't hide a way back through another" {
  io.make_folders("lib")
  file_details.make_symlink("/here/installed", "lib/back")
  before = installed_now()
  var stage = new_stage()

  // One such name, as of another user's mount, fails the listing of the whole folder.
  Fs.list_with_stat.answer_next(:failed(:denied))
  io.save(system.any_path("{stage.prepare(Set())}/../lib/back/made"), "")
  expect installed_now() == before
}

test "no neighbors are offered if there's no telling where they lead" {
  var stage = new_stage()
  if each(false, true) {
    file_details.chmod("/here", 0o311)
  } else {
    Fs.list_with_stat.answer_next(:failed(:other))
  }

  _ = stage.prepare(Set.of(["fur"]))
  expect stage.lacks_neighbors and io.list_names("work/trial") == [".copies-work", "installed"]
}

type Permissions = Int where 0 <= it <= 0o777
type Modes = List<(Permissions, u16)> where it.size <= 5

test "every trial finds the modes and times that are installed" (modes: Modes) {
  paths = ["fur", "fur/data", "fur/data/tips", "fur/main.py", "clay.so"]
  for at, (mode, seconds) in modes {
    path = system.any_path("installed/{paths[at]}")
    time = system.FileTime.from_seconds(seconds)
    file_details.set_times(path, time, time)
    file_details.chmod(path, mode | 0o500)  // What the user can't read isn't copied.
  }

  var stage = new_stage()
  for _ in 0..2 {
    expect seen_in(stage.prepare(Set.of(["fur", "clay.so"]))) == seen_in("installed")
    _ = stage.prepare(Set())
  }
}

test "the add-on folder is as private as the installed one" {
  mode = each(0o700, 0o750, 0o775)
  file_details.chmod("installed", mode)
  var stage = new_stage()
  _ = stage.prepare(Set.of(["fur"]))
  for folder in ["work/trial/installed", "work/trial/installed/fur/.."] {
    real = system.any_path(io.real_path(system.any_path(folder)))
    expect file_details.metadata(real, follow: true)?.mode == mode
  }
}

// A disk whose clock only ticks every 2 seconds.
type SlowClock {}

SlowClock is FileInfo {
  forward id_of, open_parent, read_folder, read_names, read_link_in, disk_space, get_attribute
  forward read_attributes, check_access, has_writer_in, real_path_of, take_cause, forget_causes
  forward are_new_files_private

  fn stat(self, at: system.At, follow: Bool) -> FileInfo.stat {
    answer = FileInfo.stat(at, follow)
    if answer is :ok(found) { :ok(at_last_tick(found)) } else { answer }
  }

  fn stat_of(self, file: system.OpenFile) -> FileInfo.stat_of {
    answer = FileInfo.stat_of(file)
    if answer is :ok(found) { :ok(at_last_tick(found)) } else { answer }
  }
}

fn at_last_tick(found: unix.Metadata) -> unix.Metadata {
  unix.Metadata { ..found, changed: system.FileTime.from_seconds(found.changed.seconds / 2 * 2) }
}

test "damage that comes right after the copying is undone too" {
  deed = (Damage.forge, Victim.inner_file)
  with FileInfo = SlowClock {} { expect_fresh_addons_after([[deed], [deed]]) }
}

test "an add-on that a trial left alone isn't copied again" {
  var stage = new_stage()
  _ = stage.prepare(Set.of(["fur", "clay.so"]))
  before = io.stat("work/trial/.copies-work/fur/main.py")
  _ = seen_in("work/trial/installed")
  inflict(:forge, :top_file)
  Fs.denied = ["installed/fur/main.py"]

  _ = stage.prepare(Set.of(["fur", "clay.so"]))
  expect io.stat("work/trial/.copies-work/fur/main.py") == before and stage.uncopied.is_empty()
}

test "no link leads back into the installed folder" {
  io.save("installed-too", "")
  file_details.make_symlink("/here/installed/clay.so", "installed/fur/absolute")
  file_details.make_symlink("../../installed/clay.so", "installed/fur/roundabout")
  file_details.make_symlink("..", "installed/fur/top")
  file_details.make_symlink("../../installed-too", "installed/fur/neighbor")
  file_details.make_symlink("../outside", "installed/elsewhere")
  var stage = new_stage()
  _ = stage.prepare(Set.of(["fur", "elsewhere"]))
  expect io.real_path("work/trial/installed/fur/absolute")
    == "/here/work/trial/.copies-work-1/.copies-work-0-clay.so"
  expect io.real_path("work/trial/installed/fur/roundabout")
    == "/here/work/trial/.copies-work-1/.copies-work-0-clay.so"

  _ = stage.prepare(Set.of(["fur", "elsewhere", "clay.so"]))
  expect io.real_path("work/trial/installed/fur/absolute")
    == "/here/work/trial/.copies-work/clay.so"
  expect io.real_path("work/trial/installed/fur/roundabout")
    == "/here/work/trial/.copies-work/clay.so"
  expect io.real_path("work/trial/installed/fur/top") == "/here/work/trial/.copies-work"
  expect io.real_path("work/trial/installed/fur/neighbor") == "/here/installed-too"
  expect io.real_path("work/trial/installed/elsewhere") == "/here/outside"
}

test "a link to a folder above the installed one leads to all but the originals" {
  (target, rest) = each(("../..", ""), ("/", "/here"))
  file_details.make_symlink(system.any_path(target), "installed/fur/up")
  before = installed_now()
  var stage = new_stage()
  _ = stage.prepare(Set.of(["fur", "clay.so"]))

  up = "work/trial/installed/fur/up{rest}"
  io.save(system.any_path("{up}/installed/made"), "")
  io.save(system.any_path("{up}/made"), "")
  expect installed_now() == before
  expect io.read_text(system.any_path("{up}/installed/clay.so")) == "installed/clay.so"
  expect io.real_path(system.any_path("{up}/outside")) == "/here/outside"

  _ = stage.prepare(Set.of(["fur", "clay.so"]))
  expect io.list_names(system.any_path(up)) == ["installed", "outside", "work"]
  expect io.list_names(system.any_path("{up}/installed")) == ["clay.so", "fur"]
}

test "a link is left out if it leads above the installed folder, to one that can't be listed" {
  file_details.make_symlink("../..", "installed/fur/up")
  file_details.chmod("/here", 0o311)
  stage = new_stage()

  expect io.list_names("work/trial/.copies-work/fur") == ["data", "main.py"]
  expect stage.uncopied == Map.of_pairs([("fur/up", :denied)])
}

test "a link is withheld if there's no telling where it leads" {
  io.make_folders("shared")
  file_details.make_symlink("../shared", "installed/wax")
  io.make_folders("work")
  Fs.list_with_stat.answer_next(:failed(:other))
  stage = Stage.new("installed", "work", "work", ["wax"])

  expect stage.withheld == Set.of(["wax"]) and stage.absent == Set.of(["wax"])
  expect io.list_names("work/trial/.copies-work") == [] and stage.uncopied.is_empty()
}

// Where a generated link is, and where it leads. Nothing is named "new".
table Holder | path: Str {
  installed  | "installed"
  addon      | "installed/fur"
  here       | "."
  shared     | "shared"
  deep       | "shared/deep"
  other      | "installed-too"
}

table Target    | path: Str {
  root          | "/"
  here          | "/here"
  installed     | "/here/installed"
  addon         | "/here/installed/fur"
  addon_file    | "/here/installed/clay.so"
  new_in_addon  | "/here/installed/fur/new"
  shared        | "/here/shared"
  deep          | "/here/shared/deep"
  new_in_shared | "/here/shared/new"
  other         | "/here/installed-too"
  link_in_other | "/here/installed-too/link0"
  roundabout    | "/here/shared/../installed"
  parent        | ".."
  outside_file  | "/here/outside"
}

type Links = List<(Holder, Target)> where it.size <= 5

// Goes everywhere that names and links lead from `folder`, and writes all that it can there.
fn scribble(folder: Str, edit visited: Set<Text>) {
  real = io.real_path(system.any_path(folder))
  if visited.has(real) or real == "/dev" { return }
  visited.add(real)
  for name in io.list_names(system.any_path(real)) + ["scribble"] {
    path = system.any_path("{real}/{name}")
    if (io.stat(path) catch _ { none })?.kind == :folder {
      scribble("{real}/{name}", edit visited)
    } else {
      io.open_to_write(path).add("scribble") catch _ {}
    }
  }
}

// Expects each file that can be read in a few steps from `original` to be the same from `staged`.
fn expect_same_files(original: Str, staged: Str, steps: Int) {
  found = (io.stat(system.any_path(original)) catch _ { none }) else return
  if found.kind is :file {
    expect io.read(system.any_path(staged)) == io.read(system.any_path(original))
  }

  if found.kind is not :folder or steps == 0 { return }
  for name in io.list_names(system.any_path(original)) {
    if name != "work" {
      expect_same_files("{original}/{name}", "{staged}/{name}", steps - 1)
    }
  }
}

fn lay(links: [(Holder, Target)]) {
  for folder in ["shared/deep", "installed-too"] {
    io.make_folders(system.any_path(folder))
    io.save(system.any_path("{folder}/brush"), folder)
  }

  for at, (holder, target) in links {
    link = system.any_path("{holder.path}/link{at}")
    file_details.make_symlink(system.any_path(target.path), link)
  }
}

fn expect_safe_and_whole(links: [(Holder, Target)]) {
  lay(links)
  before = installed_now()
  var stage = new_stage(), visited = Set<Text>()
  folder = stage.prepare(Set.of(io.list_names("installed")).difference(stage.absent))
  expect_same_files("installed", folder, 4)
  for up in ["{folder}/..", "{folder}/fur/../.."] { expect_same_files("/here", up, 3) }
  for start in [folder, "{folder}/..", "{folder}/fur/../.."] { scribble(start, edit visited) }
  expect installed_now() == before
}

test "no way out of an add-on and back again reaches the installed folder" {
  out = each(Target.shared, :here)
  expect_safe_and_whole([(:other, :new_in_addon), (:addon, out), (:deep, each(Target.all))])
}

test "however links are laid, a trial can read the same files, and can't change the installed ones" (
  links: Links,
) {
  expect_safe_and_whole(links)
}

// Whether names and links lead from `folder` to fur's main.py, other than through the workspace.
fn leads_to_fur(folder: Str, edit visited: Set<Text>) -> Bool {
  real = io.real_path(system.any_path(folder))
  if visited.has(real) or real == "/here/work" { return false }
  visited.add(real)
  for name in io.list_names(system.any_path(real)) {
    found = (io.stat(system.any_path("{real}/{name}")) catch _ { none }) else continue
    if name == "main.py" { return true }
    if found.kind is :folder and leads_to_fur("{real}/{name}", edit visited) { return true }
  }

  false
}

test "however links are laid, no neighbor leads to an add-on that isn't in the trial" (
  links: Links,
) {
  lay(links)
  var stage = new_stage()
  for addon in ["fur", "clay.so"] {
    var visited = Set<Text>()
    expect leads_to_fur("{stage.prepare(Set.of([addon]))}/..", edit visited) == (addon == "fur")
  }
}

test "however links are laid, nothing that the launcher made is taken for the program's" (
  links: Links,
) {
  lay(links)
  var stage = new_stage()
  names = stage.candidates(io.list_names("installed"))
  for addons in [names, names.filter(name => name != "fur"), []] {
    _ = stage.prepare(Set.of(addons))
    ledger = rescue.Ledger { run: 1, trial: 1, layout: stage.layout() }
    expect rescue.move_strays("work", ledger, "shared") == rescue.Outcome {}
  }
}

test "what can't be copied is listed, and the rest is still copied" {
  file_details.make_symlink("/here/installed/new", "installed/fur/broken")
  file_details.chmod("installed/fur/data", 0)
  file_details.chmod("installed/clay.so", 0)
  var stage = new_stage()
  _ = stage.prepare(Set.of(["fur"]))

  expect io.list_names("work/trial/installed/fur") == ["main.py"]
  expect stage.uncopied
    == Map.of_pairs([("clay.so", :denied), ("fur/data", :denied), ("fur/broken", :missing)])
  expect stage.absent == Set.of(["clay.so"])
}

test "an add-on that leads to nothing among the copies is absent" {
  file_details.make_symlink("gone", "installed/broken")
  file_details.make_symlink("loop", "installed/loop")
  file_details.make_pipe("installed/pipe", 0o644)
  file_details.chmod("installed/clay.so", 0)
  file_details.make_symlink("clay.so", "installed/alias-of-clay")
  file_details.make_symlink("fur", "installed/alias-of-fur")
  stage = new_stage()

  expect stage.absent == Set.of(["broken", "loop", "pipe", "clay.so", "alias-of-clay"])
  expect Set.of(stage.uncopied.keys()) == stage.absent
}

test "a trial can't have an add-on that was damaged and then uninstalled" {
  var stage = new_stage()
  _ = stage.prepare(Set.of(["clay.so"]))
  inflict(:append, :top_file)
  io.remove("installed/clay.so")
  expect stage.prepare(Set.of(["clay.so"])) fails io.Error { reason: :missing, .. }
}

test "a full disk is an error, and not a smaller add-on" {
  Fs.free_bytes = 0
  expect new_stage() fails io.Error { reason: :full, .. }
}
