// Links that lead out of the installed folder still work, and none leads back into it.
import file_details
import io
import system
import ../rescue
import ../staging { Stage }
import ./helpers { expect_same_files, installed_disk, installed_now, new_stage }

with Fs, Disk, FileInfo, FileControl = installed_disk()

test "no link leads back into the installed folder" {
  io.save("installed-too", "")
  file_details.make_symlink("/here/installed/clay.so", "installed/fur/absolute")
  file_details.make_symlink("../../installed/clay.so", "installed/fur/roundabout")
  file_details.make_symlink("..", "installed/fur/top")
  file_details.make_symlink("../../installed-too", "installed/fur/neighbor")
  file_details.make_symlink("../outside", "installed/elsewhere")
  var stage = new_stage()
  _ = stage.prepare(Set.of(["fur", "elsewhere"]))
  expect io.real_path("work/trial/installed/fur/absolute")
    == "/here/work/trial/.copies-work-1/.copies-work-0-clay.so"
  expect io.real_path("work/trial/installed/fur/roundabout")
    == "/here/work/trial/.copies-work-1/.copies-work-0-clay.so"

  _ = stage.prepare(Set.of(["fur", "elsewhere", "clay.so"]))
  expect io.real_path("work/trial/installed/fur/absolute")
    == "/here/work/trial/.copies-work/clay.so"
  expect io.real_path("work/trial/installed/fur/roundabout")
    == "/here/work/trial/.copies-work/clay.so"
  expect io.real_path("work/trial/installed/fur/top") == "/here/work/trial/.copies-work"
  expect io.real_path("work/trial/installed/fur/neighbor") == "/here/installed-too"
  expect io.real_path("work/trial/installed/elsewhere") == "/here/outside"
}

test "a link to a folder above the installed one leads to all but the originals" {
  (target, rest) = each(("../..", ""), ("/", "/here"))
  file_details.make_symlink(system.any_path(target), "installed/fur/up")
  before = installed_now()
  var stage = new_stage()
  _ = stage.prepare(Set.of(["fur", "clay.so"]))

  up = "work/trial/installed/fur/up{rest}"
  io.save(system.any_path("{up}/installed/made"), "")
  io.save(system.any_path("{up}/made"), "")
  expect installed_now() == before
  expect io.read_text(system.any_path("{up}/installed/clay.so")) == "installed/clay.so"
  expect io.real_path(system.any_path("{up}/outside")) == "/here/outside"

  _ = stage.prepare(Set.of(["fur", "clay.so"]))
  expect io.list_names(system.any_path(up)) == ["installed", "outside", "work"]
  expect io.list_names(system.any_path("{up}/installed")) == ["clay.so", "fur"]
}

test "a link is left out if it leads above the installed folder, to one that can't be listed" {
  file_details.make_symlink("../..", "installed/fur/up")
  file_details.chmod("/here", 0o311)
  stage = new_stage()

  expect io.list_names("work/trial/.copies-work/fur") == ["data", "main.py"]
  expect stage.uncopied() == Map.of_pairs([("fur/up", :denied)])
}

test "a link is withheld if there's no telling where it leads" {
  io.make_folders("shared")
  file_details.make_symlink("../shared", "installed/wax")
  io.make_folders("work")
  Fs.list_with_stat.answer_next(:failed(:other))
  stage = Stage.new("installed", "work", "work", ["wax"])

  expect stage.withheld() == Set.of(["wax"]) and stage.absent == Set.of(["wax"])
  expect io.list_names("work/trial/.copies-work") == [] and stage.uncopied().is_empty()
}

// Where a generated link is, and where it leads. Nothing is named "new".
table Holder | path: Str {
  installed  | "installed"
  addon      | "installed/fur"
  here       | "."
  shared     | "shared"
  deep       | "shared/deep"
  other      | "installed-too"
}

table Target    | path: Str {
  root          | "/"
  here          | "/here"
  installed     | "/here/installed"
  addon         | "/here/installed/fur"
  addon_file    | "/here/installed/clay.so"
  new_in_addon  | "/here/installed/fur/new"
  shared        | "/here/shared"
  deep          | "/here/shared/deep"
  new_in_shared | "/here/shared/new"
  other         | "/here/installed-too"
  link_in_other | "/here/installed-too/link0"
  roundabout    | "/here/shared/../installed"
  parent        | ".."
  outside_file  | "/here/outside"
}

type Links = List<(Holder, Target)> where it.size <= 5

// Goes everywhere that names and links lead from `folder`, and writes all that it can there.
fn scribble(folder: Str, edit visited: Set<Text>) {
  real = io.real_path(system.any_path(folder))
  if visited.has(real) or real == "/dev" { return }
  visited.add(real)
  for name in io.list_names(system.any_path(real)) + ["scribble"] {
    path = system.any_path("{real}/{name}")
    if (io.stat(path) catch _ { none })?.kind == :folder {
      scribble("{real}/{name}", edit visited)
    } else {
      io.open_to_write(path).add("scribble") catch _ {}
    }
  }
}

fn lay(links: [(Holder, Target)]) {
  for folder in ["shared/deep", "installed-too"] {
    io.make_folders(system.any_path(folder))
    io.save(system.any_path("{folder}/brush"), folder)
  }

  for at, (holder, target) in links {
    link = system.any_path("{holder.path}/link{at}")
    file_details.make_symlink(system.any_path(target.path), link)
  }
}

fn expect_safe_and_whole(links: [(Holder, Target)]) {
  lay(links)
  before = installed_now()
  var stage = new_stage(), visited = Set<Text>()
  folder = stage.prepare(Set.of(io.list_names("installed")).difference(stage.absent))
  expect_same_files("installed", folder, 4)
  for up in ["{folder}/..", "{folder}/fur/../.."] { expect_same_files("/here", up, 3) }
  for start in [folder, "{folder}/..", "{folder}/fur/../.."] { scribble(start, edit visited) }
  expect installed_now() == before
}

test "no way out of an add-on and back again reaches the installed folder" {
  out = each(Target.shared, :here)
  expect_safe_and_whole([(:other, :new_in_addon), (:addon, out), (:deep, each(Target.all))])
}

test "however links are laid, a trial can read the same files, and can't change the installed ones" (
  links: Links,
) {
  expect_safe_and_whole(links)
}

// Whether names and links lead from `folder` to fur's main.py, other than through the workspace.
fn leads_to_fur(folder: Str, edit visited: Set<Text>) -> Bool {
  real = io.real_path(system.any_path(folder))
  if visited.has(real) or real == "/here/work" { return false }
  visited.add(real)
  for name in io.list_names(system.any_path(real)) {
    found = (io.stat(system.any_path("{real}/{name}")) catch _ { none }) else continue
    if name == "main.py" { return true }
    if found.kind is :folder and leads_to_fur("{real}/{name}", edit visited) { return true }
  }

  false
}

test "however links are laid, no neighbor leads to an add-on that isn't in the trial" (
  links: Links,
) {
  lay(links)
  var stage = new_stage()
  for addon in ["fur", "clay.so"] {
    var visited = Set<Text>()
    expect leads_to_fur("{stage.prepare(Set.of([addon]))}/..", edit visited) == (addon == "fur")
  }
}

test "however links are laid, nothing that the launcher made is taken for the program's" (
  links: Links,
) {
  lay(links)
  var stage = new_stage()
  names = stage.candidates(io.list_names("installed"))
  for addons in [names, names.filter(name => name != "fur"), []] {
    _ = stage.prepare(Set.of(addons))
    ledger = rescue.Ledger { run: 1, trial: 1, layout: stage.layout() }
    expect rescue.move_strays("work", ledger, "shared") == rescue.Outcome {}
  }
}
