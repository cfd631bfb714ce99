// An add-on that looks beside itself finds just the trial's add-ons, even by way of a link.
import file_details
import io
import system
import ../trials { Addons }
import ./helpers { Choice, expect_same_files, installed_disk, new_stage }

with Fs, Disk, FileInfo, FileControl = installed_disk()

type Choices = List<Choice> where it.size <= 4

test "from inside an add-on, the add-on folder has just the trial's add-ons too" (
  choices: Choices,
) {
  io.make_folders("installed/wax")
  file_details.make_symlink("..", "installed/wax/top")
  file_details.make_symlink("../..", "installed/wax/up")
  file_details.make_symlink("../fur/data", "installed/wax/shared")
  file_details.make_symlink("../main.py", "installed/fur/data/main")
  file_details.make_symlink("fur", "installed/fur-alias")
  var stage = new_stage()
  for choice in choices {
    addons: Addons = Set.of(choice.map(addon => copy addon.name))
    folder = stage.prepare(addons)
    for (addon, way) in [("fur", ".."), ("wax", ".."), ("wax", "top"), ("wax", "up/installed")] {
      if not addons.has(addon) { continue }
      expect Set.of(io.list_names(system.any_path("{folder}/{addon}/{way}"))) == addons
    }

    // What an add-on has a link to is part of it, whether or not its owner is in the trial.
    for (addon, way) in [("fur-alias", "data/main"), ("wax", "shared/main")] {
      if not addons.has(addon) { continue }
      expect io.read_text(system.any_path("{folder}/{addon}/{way}")) == "installed/fur/main.py"
    }
  }
}

// Each link is an add-on or is in one, and `up` leads from where it ends to the add-on folder.
table Shortcut | path: Str      | target: Str           | up: Str {
  alias        | "brush"        | "fur"                 | ".."
  second_alias | "comb"         | "/here/installed/fur" | ".."
  other_alias  | "polish"       | "wax"                 | ".."
  into         | "bristle"      | "fur/data"            | "../.."
  inner_alias  | "wax/fur"      | "../fur"              | ".."
  inner_into   | "wax/tips"     | "../fur/data"         | "../.."
  back         | "fur/data/wax" | "../../wax"           | ".."
}

type Shortcuts = List<Shortcut> where it.size <= 5
type Subsets = List<u8> where it.size <= 4

// Each bit of a subset says whether one add-on is in that trial.
test "however add-ons link to each other, the links work, and going up finds just the trial's" (
  shortcuts: Shortcuts,
  subsets: Subsets,
) {
  io.make_folders("installed/wax")
  io.save("installed/wax/main.py", "wax")
  laid = Shortcut.all.filter(shortcut => shortcuts.has(shortcut))
  for link in laid {
    file_details.make_symlink(
      system.any_path(link.target),
      system.any_path("installed/{link.path}"),
    )
  }

  var stage = new_stage()
  for subset in subsets {
    var addons: Addons = Set()
    for at, name in io.list_names("installed") {
      if ((subset >> at) & 1) == 1 { addons.add(name) }
    }

    folder = stage.prepare(addons)
    for name in addons { expect_same_files("installed/{name}", "{folder}/{name}", 3) }
    for link in laid.filter(link => addons.has(link.path.cut('/').0)) {
      up = "{folder}/{link.path}/{link.up}"
      expect io.read_text(system.any_path("{up}/../outside")) == "outside"
      for name in addons { expect_same_files("installed/{name}", "{up}/{name}", 1) }

      // The folder that it came up from has to have some name there, if the trial has none for it.
      own = io.real_path(system.any_path(up.trim_suffix("/..")))
      is_own = addons.any(name => io.real_path(system.any_path("{folder}/{name}")) == own)
      for name in io.list_names(system.any_path(up)).filter(name => not addons.has(name)) {
        expect io.real_path(system.any_path("{up}/{name}")) == own
        expect not is_own and name.starts_with(".")
      }
    }
  }
}
