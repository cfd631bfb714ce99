// What a trial finds beside its add-on folder.
import file_details
import io
import system
import ../staging { Stage }
import ../trials { Addons }
import ./helpers { Choice, installed_disk, installed_now, new_stage }

with Fs, Disk, FileInfo, FileControl = installed_disk()

test "an add-on finds what's beside the installed folder" {
  var stage = new_stage()
  folder = stage.prepare(Set.of(["fur"]))
  expect io.read_text(system.any_path("{folder}/{each("..", "fur/../..")}/outside")) == "outside"
}

// Most of these are names that a launcher might want for itself.
table Neighbor | name: Str {
  lib          | "lib"
  hidden       | ".config"
  addons       | "addons"
  copies       | "copies"
  spares       | "spares"
  targets      | "targets"
  clock        | "clock"
  trial        | "trial"
}

type Rounds = List<(Neighbor, Choice)> where it.size <= 4

// A neighbor is added before each trial, as the program might add one.
test "every way up finds the neighbors of the day, and the trial's add-ons under their folder's name" (
  rounds: Rounds,
) {
  io.make_folders("installed/wax")
  file_details.make_symlink("fur", "installed/fur-alias")
  var stage = new_stage(), present = Set<Text>()
  for (neighbor, choice) in rounds {
    io.make_folders(system.any_path(neighbor.name))
    io.save(system.any_path("{neighbor.name}/mesh"), neighbor.name)
    present.add(neighbor.name)
    addons: Addons = Set.of(choice.map(addon => copy addon.name))
    folder = stage.prepare(addons)
    inner = addons.filter(addon => addon != "clay.so").map(addon => "{folder}/{addon}/../..")
    for up in inner + ["{folder}/.."] {
      for name in present {
        expect io.read_text(system.any_path("{up}/{name}/mesh")) == name
      }

      expect Set.of(io.list_names(system.any_path("{up}/installed"))) == addons
    }
  }
}

test "the neighbors are those of the folder that really holds the add-ons, and none from higher up" {
  io.make_folders("app/plugins")
  io.save("app/version", "2")
  file_details.make_symlink("app/plugins", "alias")
  io.make_folders("work")
  var stage = Stage.new("alias", "work", "work", [])
  folder = stage.prepare(Set())
  expect io.list_names(system.any_path("{folder}/..")) == [".copies-work", "plugins", "version"]
  expect not io.exists(system.any_path("{folder}/../../outside"))
}

test "a neighbor isn't protected, but a way back that a trial leaves in it is redirected" {
  io.make_folders("lib")
  before = installed_now()
  var stage = new_stage()
  lib = "{stage.prepare(Set.of(["fur"]))}/../lib"
  io.save(system.any_path("{lib}/cache"), "")
  expect io.list_names("lib") == ["cache"]

  file_details.make_symlink("/here/installed", "lib/back")
  _ = stage.prepare(Set.of(["fur"]))
  io.save(system.any_path("{lib}/back/made"), "")
  expect installed_now() == before
}

test "a file that's made beside the add-on folder is found by either way up, until the next trial" {
  var stage = new_stage()
  folder = stage.prepare(Set.of(["fur"]))
  io.save(system.any_path("{folder}/../note"), "")
  expect io.exists(system.any_path("{folder}/fur/../../note"))
  expect not io.exists(system.any_path("{stage.prepare(Set())}/../note"))
}

test "a neighbor that can't be looked up doesn't hide a way back through another" {
  io.make_folders("lib")
  file_details.make_symlink("/here/installed", "lib/back")
  before = installed_now()
  var stage = new_stage()

  // One such name, as of another user's mount, fails the listing of the whole folder.
  Fs.list_with_stat.answer_next(:failed(:denied))
  io.save(system.any_path("{stage.prepare(Set())}/../lib/back/made"), "")
  expect installed_now() == before
}

test "no neighbors are offered if there's no telling where they lead" {
  var stage = new_stage()
  if each(false, true) {
    file_details.chmod("/here", 0o311)
  } else {
    Fs.list_with_stat.answer_next(:failed(:other))
  }

  _ = stage.prepare(Set.of(["fur"]))
  expect stage.lacks_neighbors() and io.list_names("work/trial") == [".copies-work", "installed"]
}
