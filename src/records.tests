import system { FakeDisk }
import unix { FakeProcess }

with Fs, Disk, FileInfo, FileControl = FakeDisk.new(), Process = FakeProcess.new()

test "each run has its own folder, numbered after the latest" {
  io.make_folders("top/run-7")
  io.make_folders("top/run-notes")
  records = Records.create("top")
  records.save_trial(Trial { number: 1, addons: Set.of(["fur"]), outcome: :started }, "Ready\n")
  expect records.location == "/here/top/run-8"
  expect io.read_text("top/run-8/trial-001.txt")
    == "Trial 1, with 1 add-on: the program started.\n\nAdd-ons:\n  fur\n\nOutput:\nReady\n"
}

test "a workspace is removed afterward, and so is one that a killed launcher left" {
  io.make_folders("top/temporary-addons/abandoned/copies")
  with_workspace("top", workspace => {
    io.save("{workspace}/file", "")
    expect io.list_names("top/temporary-addons").size == 1
  })

  expect io.list_names("top/temporary-addons") == []
}

test "a workspace is removed even if the program has locked a folder in it" {
  mode = each(0, 0o555)
  does_work_fail = each(false, true)
  io.make_folders("top/temporary-addons/abandoned/copies/fur")
  file_details.chmod("top/temporary-addons/abandoned/copies", mode)
  with_workspace("top", workspace => {
    io.make_folders("{workspace}/copies/fur")
    file_details.chmod("{workspace}/copies", mode)
    if does_work_fail { fail io.error(workspace, :full) }
  }) catch io.Error { reason: :full, .. } {}

  expect io.list_names("top/temporary-addons") == []
}

test "launchers that run at once keep their own records and workspaces" {
  delay = each(0ms, 1ms, 500ms)
  locations = tasks.map_index(3, at => {
    _ = tasks.sleep(delay * at)
    records = Records.create("top")
    with_workspace("top", workspace => {
      io.save("{workspace}/owner", "{at}")
      _ = tasks.sleep(2s)
      expect io.read_text("{workspace}/owner") == "{at}"
    })

    copy records.location
  })

  expect locations.sorted() == ["/here/top/run-1", "/here/top/run-2", "/here/top/run-3"]
}

fn is_held(run: Int) -> Bool {
  _lock = io.lock("top/run-{run}/", 0s) catch io.Error { reason: :busy, .. } { return true }
  false
}

test "a run is held for as long as it goes on" {
  records = Records.create("top")
  expect is_held(1)
  _ = take records
  expect not is_held(1)
}

test "a run takes the next number if its folder is being removed before it's held" {
  FileControl.flock.answer_next(:failed(:busy))
  records = Records.create("top")
  expect records.location == "/here/top/run-2" and is_held(2)
}
