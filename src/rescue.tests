import system { FakeDisk }

with Fs, Disk, FileInfo, FileControl = FakeDisk.new()

// Makes a workspace in which trial and trial/addons/up stand in for the same folder.
fn lay_out() -> Ledger {
  for folder in ["top", "work/trial/addons/up"] { io.make_folders(system.any_path(folder)) }
  io.save("work/trial/addons/fur", "a copy")
  file_details.make_symlink("/here/prefs", "work/trial/prefs")
  layout = Layout {
    addon_folders: Set.of(["trial/addons"]),
    folders: Map.of_pairs([("trial", ""), ("trial/addons/up", ""), ("", "/higher-up")]),
    links: Map.of_pairs([("trial/prefs", "/here/prefs")]),
  }

  Ledger { run: 4, trial: 2, layout }
}

// Each file below `top`, with its contents.
fn rescued() -> List<Text> {
  io
    .walk("top", _ => true)
    .filter(entry => entry.stat.kind is :file)
    .map(entry => "{entry.name}: {io.read_text(at("top", entry.name))}")
}

test "the launcher's own files and empty folders aren't worth a folder" {
  ledger = lay_out()
  io.make_folders("work/trial/cache/empty")
  expect move_strays("work", ledger, "top") == Outcome {} and io.list_names("top") == []
}

test "a name that's taken isn't overwritten" {
  ledger = lay_out()
  name = each("dragon", "d".repeat(255))
  Fs.write_file("top/rescued-4/trial-2/{name}", "oldest")
  Fs.write_file("work/trial/{name}", "older")
  Fs.write_file("work/trial/addons/up/{name}", "new")
  expect move_strays("work", ledger, "top") == Outcome { shelter: "rescued-4" }
  expect Set.of(rescued()) == Set.of([
    "rescued-4/trial-2/{name}: oldest",
    "rescued-4/trial-2/{name.first_bytes(230)}-2: older",
    "rescued-4/trial-2/{name.first_bytes(230)}-3: new",
  ])
}

test "a link in the way of a rescue isn't followed" {
  ledger = lay_out()
  file_details.make_symlink(each("/here/work", "gone"), "top/rescued-4")
  io.save("work/trial/dragon", "art")
  expect move_strays("work", ledger, "top") == Outcome { shelter: "rescued-4-2" }
  expect rescued() == ["rescued-4-2/trial-2/dragon: art"]
}

test "a link in place of one of the launcher's folders is kept, and isn't followed" {
  ledger = lay_out()
  Fs.write_file("mine/addons/up/dragon", "art")
  io.remove_tree("work/trial")
  file_details.make_symlink("/here/mine", "work/trial")
  expect move_strays("work", ledger, "top").stuck.is_empty() and rescued() == []
  expect io.read_text("top/rescued-4/trial-2/higher-up/trial/addons/up/dragon") == "art"
}

test "locked folders are no obstacle, and a rescued one keeps its mode" {
  ledger = lay_out()
  Fs.write_file("work/trial/project/dragon", "art")
  mode = each(0, 0o300, 0o555)
  for folder in ["work/trial/project", "work/trial", "work"] {
    file_details.chmod(system.any_path(folder), mode)
  }

  expect move_strays("work", ledger, "top").stuck.is_empty()
  expect file_details.metadata("top/rescued-4/trial-2/project", follow: false)?.mode == mode
}

test "a file that can't be moved is named, and the others are still rescued" {
  ledger = lay_out()
  for name in ["dragon", "knight"] { Fs.write_file("work/trial/{name}", "art") }
  Fs.denied = ["work/trial/dragon"]
  expect move_strays("work", ledger, "top").stuck == Map.of_pairs([("trial/dragon", :denied)])
  expect rescued() == ["rescued-4/trial-2/knight: art"]
}
