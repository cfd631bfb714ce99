// The copies are like the installed add-ons, and what they lack is listed.
import file_details
import io
import system
import ./helpers { installed_disk, new_stage, seen_in }

with Fs, Disk, FileInfo, FileControl = installed_disk()

type Permissions = Int where 0 <= it <= 0o777
type Modes = List<(Permissions, u16)> where it.size <= 5

test "every trial finds the modes and times that are installed" (modes: Modes) {
  paths = ["fur", "fur/data", "fur/data/tips", "fur/main.py", "clay.so"]
  for at, (mode, seconds) in modes {
    path = system.any_path("installed/{paths[at]}")
    time = system.FileTime.from_seconds(seconds)
    file_details.set_times(path, time, time)
    file_details.chmod(path, mode | 0o500)  // What the user can't read isn't copied.
  }

  var stage = new_stage()
  for _ in 0..2 {
    expect seen_in(stage.prepare(Set.of(["fur", "clay.so"]))) == seen_in("installed")
    _ = stage.prepare(Set())
  }
}

test "what can't be copied is listed, and the rest is still copied" {
  file_details.make_symlink("/here/installed/new", "installed/fur/broken")
  file_details.chmod("installed/fur/data", 0)
  file_details.chmod("installed/clay.so", 0)
  var stage = new_stage()
  _ = stage.prepare(Set.of(["fur"]))

  expect io.list_names("work/trial/installed/fur") == ["main.py"]
  expect stage.uncopied()
    == Map.of_pairs([("clay.so", :denied), ("fur/data", :denied), ("fur/broken", :missing)])
  expect stage.absent == Set.of(["clay.so"])
}

test "an add-on that leads to nothing among the copies is absent" {
  file_details.make_symlink("gone", "installed/broken")
  file_details.make_symlink("loop", "installed/loop")
  file_details.make_pipe("installed/pipe", 0o644)
  file_details.chmod("installed/clay.so", 0)
  file_details.make_symlink("clay.so", "installed/alias-of-clay")
  file_details.make_symlink("fur", "installed/alias-of-fur")
  stage = new_stage()

  expect stage.absent == Set.of(["broken", "loop", "pipe", "clay.so", "alias-of-clay"])
  expect Set.of(stage.uncopied().keys()) == stage.absent
}

test "a full disk is an error, and not a smaller add-on" {
  Fs.free_bytes = 0
  expect new_stage() fails io.Error { reason: :full, .. }
}
