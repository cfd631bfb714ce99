import system { FakeDisk }

with Fs, Disk, FileInfo, FileControl = FakeDisk.new()

// A line from Linux, with the fields that matter replaced. `masks` has the signals that are
// blocked, ignored and caught.
fn add_process(
  pid: Int,
  name: Str,
  parent: Int,
  session: Int,
  masks: Str = "0 6 65538",
  state: Str = "S",
) {
  Fs.write_file(
    "/proc/{pid}/stat",
    "{pid} ({name}) {state} {parent} {pid} {session} 34816 7 4194304 94 0 0 0 0 0 0 0 20 0 1 0 5093 "
      + "2990080 224 18446744073709551615 94558 94559 140725 0 0 0 {masks} 1 0 0 17 2 0 0 0 0 0\n",
  )
}

test "a process's status is read, whatever its name" {
  (masks, on_term) = each(
    ("0 6 65538", Response.dies),
    ("0 16386 65538", :ignores),
    ("0 0 16384", :handles),
    ("16384 0 0", :handles),
  )

  add_process(11, "a) Z 1 (b", parent: 10, session: 7, masks: masks, state: "T")
  expect status(11) == Status { pid: 11, state: "T", parent: 10, session: 7, on_term }
  expect status(11)?.is_paused() == true and status(14) is none
}

test "a leader's followers are found in any group or session" {
  add_process(10, "wrapper", parent: 9, session: 10, masks: "0 0 16384")
  add_process(15, "inner", parent: 10, session: 10)
  add_process(11, "tee", parent: 15, session: 10)
  add_process(12, "modeler", parent: 15, session: 12, masks: "0 0 16384")
  add_process(13, "sleep", parent: 12, session: 12)
  add_process(14, "orphan", parent: 9, session: 10, masks: "0 0 16384")
  add_process(16, "other", parent: 9, session: 16)
  Fs.write_file("/proc/uptime", "")

  found = followers(10)
  expect found.savers.map(process => process.pid).sorted() == [12, 13, 14]
  expect found.supports.map(process => process.pid) == [15, 11]
}
