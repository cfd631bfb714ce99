import system { FakeDisk }

with Fs, Disk, FileInfo, FileControl = FakeDisk.new()

// A line from Linux, with the fields that matter replaced.
fn add_process(pid: Int, name: Str, state: Str, group: Int, ignored_signals: Int = 0) {
  Fs.write_file(
    "/proc/{pid}/stat",
    "{pid} ({name}) {state} 1 {group} 7 34816 7 4194304 94 0 0 0 0 0 0 0 20 0 1 0 5093 2990080 224 "
      + "18446744073709551615 94558 94559 140725 0 0 0 0 {ignored_signals} 65538 1 0 0 17 2 0 0 0 0 0\n",
  )
}

test "a group's followers are found, whatever their names" {
  add_process(10, "wrapper", "T", group: 10)
  add_process(11, "a) Z 1 (b", "S", group: 10, ignored_signals: 6)
  add_process(12, "helper", "R", group: 10, ignored_signals: 16386)
  add_process(13, "other", "S", group: 13)
  Fs.write_file("/proc/uptime", "")

  expect followers(10) == [
    Status { pid: 11, state: "S", group: 10, ignores_term: false },
    Status { pid: 12, state: "R", group: 10, ignores_term: true },
  ]
  expect status(10)?.is_paused() == true and status(14) is none
}
