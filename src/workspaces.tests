import system { FakeDisk }
import ./records { Records }

with Fs, Disk, FileInfo, FileControl = FakeDisk.new()

// Leaves what a killed launcher would, of this version or an older one.
fn abandon_copies() -> Path {
  has_ledger = each(false, true)
  name = if has_ledger { "workspace-{"0f".repeat(16)}" } else { "tmp-83-39-11~" }
  copies: Path = "top/temporary-addons/{name}/trial/.copies-{name}"
  io.make_folders("{copies}/fur")
  io.save("{copies}/fur/main", "")
  if has_ledger { io.save("top/temporary-addons/{name}.ledger", "") }
  copies
}

test "a workspace is removed afterward, and so is one that a killed launcher left" {
  _ = abandon_copies()
  with_new(RecordsFolder.open("top"), (edit workspace) => {
    io.save("{workspace.path()}/file", "")
    expect io.list_names("top/temporary-addons") is [own, ledger] and ledger == "{own}.ledger"
  })

  expect io.list_names("top/temporary-addons") == []
}

test "a workspace is removed even if the program has locked a folder in it" {
  mode = each(0, 0o555)
  does_work_fail = each(false, true)
  file_details.chmod(abandon_copies(), mode)
  with_new(RecordsFolder.open("top"), (edit workspace) => {
    io.make_folders("{workspace.path()}/copies/fur")
    file_details.chmod("{workspace.path()}/copies", mode)
    if does_work_fail { fail io.error(workspace.path(), :full) }
  }) catch io.Error { reason: :full, .. } {}

  expect io.list_names("top/temporary-addons") == []
}

test "launchers that run at once keep their own records and workspaces" {
  delay = each(0ms, 1ms, 500ms)
  locations = tasks.map_index(3, at => {
    _ = tasks.sleep(delay * at)
    records = Records.create(RecordsFolder.open("top"))
    with_new(RecordsFolder.open("top"), (edit workspace) => {
      io.save("{workspace.path()}/owner", "{at}")
      _ = tasks.sleep(2s)
      expect io.read_text("{workspace.path()}/owner") == "{at}"
    })

    copy records.location
  })

  expect locations.sorted() == ["/here/top/run-1", "/here/top/run-2", "/here/top/run-3"]
}

test "with no layout on record, a file outside the copies stays where it is" {
  copies = io.real_path(abandon_copies())
  (trial, _) = copies.cut_last('/')
  file_details.make_symlink("/here/prefs", system.any_path("{trial}/prefs"))
  Fs.write_file("{trial}/dragon", "art")
  for _ in 0..2 {
    with_new(RecordsFolder.open("top"), (edit _) => {})
  }

  expect io.list_names(system.any_path(trial)) == ["dragon"]
}

test "whichever disk call fails, no file is lost, and the next launch finishes the rescue" {
  layout = rescue.Layout { folders: Map.of_pairs([("", "")]) }
  var made = List<Int>()
  simulate(() => {
    with_new(RecordsFolder.open("top"), (edit workspace) => {
      for trial in 1..=2 {
        workspace.vacate()
        leftovers.remove(workspace.path())
        io.make_folders(workspace.path())
        workspace.begin_trial(Ledger { run: 1, trial, layout })
        io.open_to_write("{workspace.path()}/dragon").add("art")
        made.push(trial)
      }
    }) catch _ {}
  })

  with_new(RecordsFolder.open("top"), (edit _) => {})
  for trial in made {
    expect io.read_text("top/rescued-1/trial-{trial}/dragon") == "art"
  }

  expect io.list_names("top/temporary-addons") == []
}
