import io
import system { FakeDisk }
import ./holds { is_held }
import ./records_folder { RecordsFolder }

with Fs, Disk, FileInfo, FileControl = FakeDisk.new()

test "notes read back, unless a byte is changed or they're cut short" (notes: Notes, pick: Size) {
  var file = encode(notes)
  expect decode(file) == notes

  at = pick % file.size
  expect decode(file[..at]) is none
  file[at] ^= 1
  expect decode(file) is none
}

fn usual() -> Setup {
  Setup {
    installed: "/addons",
    working_folder: "/here",
    program: "sculpt",
    arguments: [],
    variable: "A",
    criteria: Criteria { ready: "Ready", settle: 1s, timeout: 9s },
    watched: [],
  }
}

const abc: List<Text> = ["a", "b", "c"]

fn after_updating(updated: [Text]) -> Versions {
  Versions {
    program: some([]),
    addons: Map.of(abc, name => (copy name, version(updated.has(name)))),
  }
}

fn version(is_updated: Bool) -> versions.Version {
  if is_updated { [2; 32] } else { [1; 32] }
}

// Records and notes a run with a trial for each of these sets, whose add-ons are letters.
fn note_run(sets: [Text], setup: Setup, had_neighbors: Bool? = true) {
  run = Records.create(RecordsFolder.open("top"))
  var history = List<Trial>()
  for at, letters in sets {
    addons = Set.of(letters.char_list().map(letter => "{letter}"))
    history.push(Trial { number: at + 1, addons, outcome: :started, had_neighbors })
    run.save_trial(history[at], "")
  }

  save(run, setup, after_updating([]), history)
}

fn recalled(updated: [Text] = [], candidates: [Text] = abc) -> Earlier {
  var holds = Holds.new()
  recall("top", usual(), after_updating(updated), candidates, edit holds, () => true).earlier
}

test "a trial is reused unless it had an add-on that has changed, gone or become unreadable" {
  note_run(["abc", "", "a", "bc"], usual())
  expect recalled().trials.map(trial => trial.number) == [1, 2, 3, 4]
  expect recalled(["a"]).trials.map(trial => trial.number) == [2, 4]
  expect recalled(["a"], abc + ["d"]).changed == Set.of(["a", "d"])
  expect recalled([], ["a", "b"]).trials.map(trial => trial.number) == [2, 3]
}

test "a trial isn't reused if its record is gone, empty or another's" {
  note_run(["abc", "", "a"], usual())
  match each(0..3) {
    0 => io.remove("top/run-1/trial-003.txt")
    1 => io.save("top/run-1/trial-003.txt", "")
    else => io.copy_file("top/run-1/trial-001.txt", "top/run-1/trial-003.txt")
  }

  expect recalled().trials.map(trial => trial.number) == [1, 2]
}

test "with no trial left, a run is only built on to know the one add-on that has changed" {
  note_run(["abc"], usual())
  expect recalled(["a"]) == Earlier { changed: Set.of(["a"]) }
  expect recalled(["a", "b"]) == Earlier {} and recalled(["a"], ["a", "b"]) == Earlier {}
}

test "the run that's built on is the latest with notes and the same folders" {
  for _ in 0..10 { note_run(["a"], usual()) }
  _ = Records.create(RecordsFolder.open("top"))
  note_run(["a"], Setup { ..usual(), installed: "/others" })
  note_run(["a"], Setup { ..usual(), working_folder: "/there" })
  io.save("top/run-14", "")
  expect recalled().trials.first()?.run == 10

  io.save("top/run-10/{usual().file_name()}", "")
  expect recalled() == Earlier {}
}

test "two working folders that have no path aren't taken for the same" {
  setup = Setup { ..usual(), working_folder: none }
  note_run(["a"], setup)
  var holds = Holds.new()
  expect recall("top", setup, after_updating([]), abc, edit holds, () => true).earlier == Earlier {}
}

test "a run is held just if some of its trials are reused" {
  note_run(["a"], usual())
  var holds = Holds.new()
  updated: List<Text> = [each("a", "b")]
  _ = recall("top", usual(), after_updating(updated), abc, edit holds, () => true)
  expect is_held(1) == (updated == ["b"])
  _ = take holds
}

test "nothing is reused from a run that's being removed" {
  note_run(["a"], usual())
  _removing = io.lock("top/run-1/")
  expect recalled() == Earlier {}
}

test "if older notes don't say whether the trials had the neighbors, their report does" {
  note_run(["a"], usual(), had_neighbors: none)
  expect recalled() == Earlier {}
  io.save("top/run-1/report.txt", "Started with 0 of 1 add-on (trial 4).\n")
  expect recalled().trials.size == 1
  io.append_lines(
    "top/run-1/report.txt",
    "The trials ran without what's beside the add-on folder, since\n",
  )
  expect recalled() == Earlier {}
}
