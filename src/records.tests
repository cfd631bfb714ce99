import system { FakeDisk }
import unix { FakeProcess }
import ./holds { is_held }

with Fs, Disk, FileInfo, FileControl = FakeDisk.new(), Process = FakeProcess.new()

test "each run has its own folder, numbered after the latest" {
  io.make_folders("top/run-7")
  io.make_folders("top/run-notes")
  records = Records.create(RecordsFolder.open("top"))
  records.save_trial(Trial { number: 1, addons: Set.of(["fur"]), outcome: :started }, "Ready\n")
  expect records.location == "/here/top/run-8"
  expect io.read_text("top/run-8/trial-001.txt")
    == "Trial 1, with 1 add-on: the program started.\n\nAdd-ons:\n  fur\n\nOutput:\nReady\n"
}

test "a run is held for as long as it goes on" {
  records = Records.create(RecordsFolder.open("top"))
  expect is_held(1)
  _ = take records
  expect not is_held(1)
}

test "a run takes the next number if its folder is being removed before it's held" {
  FileControl.flock.answer_next(:failed(:busy))
  records = Records.create(RecordsFolder.open("top"))
  expect records.location == "/here/top/run-2" and is_held(2)
}
