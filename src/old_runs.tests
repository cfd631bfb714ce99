import file_details
import system { FakeDisk }
import tasks
import ./records { Records }
import ./records_folder { RecordsFolder }

with Fs, Disk, FileInfo, FileControl = FakeDisk.new()

fn add_folders(names: [Text]) {
  io.make_folders("top")
  for name in names {
    io.make_folders("top/{name}")
    io.save("top/{name}/report.txt", name)
  }
}

fn is_whole(name: Str) -> Bool { io.read_text("top/{name}/report.txt") == name }

test "the newest runs are those with the highest numbers" {
  add_folders(["run-0", "run-9", "run-10", "run-100", "run-5000000000"])
  clear("top", 3)
  expect io.list_names("top") == ["run-10", "run-100", "run-5000000000"]
}

test "a folder with any other name stays, and isn't counted" {
  other =
    each("run-2-saved", "run-", "run--1", "run-+1", "run-01", "run-09", "run-9 ", "Run-1", "1")
  add_folders(["run-1", "run-2", "run-3", other])
  clear("top", 2)
  expect io.list_names("top").size == 3 and ["run-2", "run-3", other].all(name => is_whole(name))
}

test "no link in an old run is followed" {
  add_folders(["run-1", "run-2", "mine"])
  file_details.make_symlink(each("../mine", "../run-2", ".."), "top/run-1/link")
  clear("top", 1)
  expect io.list_names("top") == ["mine", "run-2"] and is_whole("mine") and is_whole("run-2")
}

test "a read-only run stays whole, and the others are still removed" {
  add_folders(["run-1", "run-2", "run-3", "run-4"])
  file_details.chmod("top/run-2", each(0, 0o555))
  clear("top", 1)
  file_details.chmod("top/run-2", 0o700)
  expect io.list_names("top") == ["run-2", "run-4"] and is_whole("run-2")
}

type Kind = absent | finished | running | file | link
type Kinds = List<Kind> where it.size <= 14
type Few = Int where 1 <= it <= 6

test "just the finished runs with enough newer ones are removed" (kinds: Kinds, keep: Few) {
  add_folders(["mine"])
  var locks = List<io.Lock>()
  for number, kind in kinds {
    if kind is :finished | :running { add_folders(["run-{number}"]) }
    if kind is :running { locks.push(io.lock("top/run-{number}/", shared: true)) }
    if kind is :file { io.save("top/run-{number}", "") }
    if kind is :link { file_details.make_symlink("mine", "top/run-{number}") }
  }

  clear("top", keep)
  expect is_whole("mine")
  for number, kind in kinds {
    newer = kinds[number + 1..].count(other => other is :finished | :running)
    is_gone = kind is :absent or (kind is :finished and newer >= keep)
    expect (io.stat_no_follow("top/run-{number}") is none) == is_gone
    if kind is :finished | :running and not is_gone { expect is_whole("run-{number}") }
  }
}

test "launchers that start and clear at once never lose their own runs" {
  add_folders(["run-1"])
  simulate(only: [], () => {
    _ = tasks.map_index(3, at => {
      own = Records.create(RecordsFolder.open("top"))
      own.save_report("{at}")
      clear("top", 1)
      expect io.read_text(system.any_path("{own.location}/report.txt")) == "{at}"
      _ = take own
    })
  })

  expect not io.exists("top/run-1")
}

test "whichever disk call fails, the newest runs stay whole, and the next launch finishes the job" {
  add_folders(["run-1", "run-2", "run-3", "run-4", "mine"])
  simulate(() => clear("top", 2))
  expect ["run-3", "run-4", "mine"].all(name => is_whole(name))

  clear("top", 2)
  expect io.list_names("top") == ["mine", "run-3", "run-4"]
}
