// Whatever a trial does to its add-ons is undone before the next.
import file_details
import io
import system
import unix
import ../trials { Addons }
import ./helpers { installed_disk, installed_now, new_stage, seen_in }

with Fs, Disk, FileInfo, FileControl = installed_disk()

table Victim | path: Str {
  top_file   | "clay.so"
  inner_file | "fur/main.py"
  deep_file  | "fur/data/tips"
  top_folder | "fur"
  subfolder  | "fur/data"
  all_links  | "."
  all_copies | "fur/.."
  parent     | ".."
  workspace  | "../.."
}

type Damage =
  | append
  | forge
  | change_mode
  | lock
  | make_read_only
  | remove
  | add_file
  | swap_for_link

// Does what an add-on might, as far as the damage before it allows.
fn inflict(damage: Damage, victim: Victim, folder: Str = "work/trial/installed") {
  path = system.any_path(io.real_path(system.any_path("{folder}/{victim.path}")))
  before = file_details.metadata(path, follow: false) else return
  match damage {
    :append => io.open_to_write(path).add("more")
    :forge => {
      io.open_to_write(path).write_at(0, "X")
      file_details.set_times(path, before.modified, before.accessed)
    }
    :change_mode => file_details.chmod(path, before.mode ^ 0o011)
    :lock => file_details.chmod(path, 0)
    :make_read_only => file_details.chmod(path, 0o555)
    :remove => io.remove_tree(path)
    :add_file => io.save("{path}/cache", "")
    :swap_for_link => {
      io.remove_tree(path)
      file_details.make_symlink("/here/work/nowhere", path)
    }
  }
}

// Runs a trial for each list of deeds.
fn expect_fresh_addons_after(trials: [List<(Damage, Victim)>]) {
  installed = seen_in("installed")
  both: Addons = Set.of(["fur", "clay.so"])
  var stage = new_stage()
  _ = stage.prepare(both)
  for deeds in trials {
    for (damage, victim) in deeds {
      inflict(damage, victim) catch _ {}
    }

    expect seen_in(stage.prepare(both)) == installed and seen_in("installed") == installed
    expect io.list_names("work") == ["spare", "targets", "trial"]
    expect io.list_names("work/trial") == [".copies-work", "installed", "outside", "work"]
    expect io.read_text("work/trial/outside") == "outside"
    expect io.list_names("work/trial/.copies-work") == ["clay.so", "fur"]
  }
}

test "what a trial writes reaches neither the installed add-ons nor the next trial" {
  before = installed_now()
  var stage = new_stage()
  both: Addons = Set.of(["fur", "clay.so"])
  _ = stage.prepare(both)
  io.open_to_write("work/trial/installed/clay.so").add("damage")
  io.save("work/trial/installed/fur/cache", "stale")
  io.remove("work/trial/installed/fur/main.py")
  io.save("work/trial/installed/index", "stale")
  io.save("work/trial/.copies-work/index", "stale")
  expect installed_now() == before

  _ = stage.prepare(both)
  expect io.read_text("work/trial/installed/clay.so") == "installed/clay.so"
  expect io.list_names("work/trial/installed/fur") == ["data", "main.py"]
  expect io.list_names("work/trial/installed") == ["clay.so", "fur"]
  expect io.list_names("work/trial/.copies-work") == ["clay.so", "fur"]
}

test "each kind of damage is undone, every time" {
  deed = (each(Damage.all), each(Victim.all))
  expect_fresh_addons_after([[deed], [deed]])
}

test "damage to an add-on that isn't in the trial is undone too" {
  installed = seen_in("installed")
  var stage = new_stage()
  _ = stage.prepare(Set())
  io.save("work/trial/.copies-work/fur", "in the way")
  victim = each(Victim.top_file, :inner_file, :top_folder, :subfolder, :all_copies)
  inflict(each(Damage.all), victim, "work/spare/.copies-work") catch _ {}

  expect seen_in(stage.prepare(Set.of(["fur", "clay.so"]))) == installed
  expect io.list_names("work/spare/.copies-work") == []
}

test "damage by way of a link to an add-on that's left out is undone too" {
  file_details.make_symlink(each("fur", "fur/data"), "installed/brush")
  installed = seen_in("installed")
  var stage = new_stage()
  folder = stage.prepare(Set.of(["brush"]))
  way = each(".", "..", "../..")
  inflict(each(Damage.all), :all_links, "{folder}/brush/{way}") catch _ {}

  expect seen_in(stage.prepare(Set.of(["brush"])))
    == installed.filter(seen => seen.path.starts_with("brush"))
  expect seen_in(stage.prepare(Set.of(["brush", "fur", "clay.so"]))) == installed
  expect io.list_names("work/trial") == [".copies-work", "installed", "outside", "work"]
}

type Deeds = List<(Damage, Victim)> where it.size <= 4
type Trials = List<Deeds> where it.size <= 3

test "whatever the trials do, the next finds the add-ons as they're installed" (trials: Trials) {
  expect_fresh_addons_after(trials.map(deeds => copy deeds[..]))
}

// A disk whose clock only ticks every 2 seconds.
type SlowClock {}

SlowClock is FileInfo {
  forward id_of, open_parent, read_folder, read_names, read_link_in, disk_space, get_attribute
  forward read_attributes, check_access, has_writer_in, real_path_of, take_cause, forget_causes
  forward are_new_files_private

  fn stat(self, at: system.At, follow: Bool) -> FileInfo.stat {
    answer = FileInfo.stat(at, follow)
    if answer is :ok(found) { :ok(at_last_tick(found)) } else { answer }
  }

  fn stat_of(self, file: system.OpenFile) -> FileInfo.stat_of {
    answer = FileInfo.stat_of(file)
    if answer is :ok(found) { :ok(at_last_tick(found)) } else { answer }
  }
}

fn at_last_tick(found: unix.Metadata) -> unix.Metadata {
  unix.Metadata { ..found, changed: system.FileTime.from_seconds(found.changed.seconds / 2 * 2) }
}

test "damage that comes right after the copying is undone too" {
  deed = (Damage.forge, Victim.inner_file)
  with FileInfo = SlowClock {} { expect_fresh_addons_after([[deed], [deed]]) }
}

test "an add-on that a trial left alone isn't copied again" {
  var stage = new_stage()
  _ = stage.prepare(Set.of(["fur", "clay.so"]))
  before = io.stat("work/trial/.copies-work/fur/main.py")
  _ = seen_in("work/trial/installed")
  inflict(:forge, :top_file)
  Fs.denied = ["installed/fur/main.py"]

  _ = stage.prepare(Set.of(["fur", "clay.so"]))
  expect io.stat("work/trial/.copies-work/fur/main.py") == before and stage.uncopied().is_empty()
}

test "a trial can't have an add-on that was damaged and then uninstalled" {
  var stage = new_stage()
  _ = stage.prepare(Set.of(["clay.so"]))
  inflict(:append, :top_file)
  io.remove("installed/clay.so")
  expect stage.prepare(Set.of(["clay.so"])) fails io.Error { reason: :missing, .. }
}
