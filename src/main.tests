// These tests run the real main on a simulated machine, whose programs follow a script. A program
// that really loads its add-ons is in test/.
import exec { Script }
import file_details
import server/scenarios { CommandResult, read_file, run_command, start_command, write_file }

with scenarios

const launch = "--addons addons --ready Ready --records records sculpt \{addons}"

fn works(code: Int = 0) -> Script {
  Script { steps: [:stdout("Ready\n"), :sleep(1m), :stdout("Bye\n")], code }
}

fn crashes() -> Script { Script { steps: [:stdout("oops\n")], code: 1 } }

// The program plays these scripts in turn, one for each trial.
fn with_tool(scripts: [Script], scene: fn()) {
  scenarios.run(main, autostart: false, files: [("addons/clay", ""), ("addons/fur", "")], () => {
    Exec.only_scripts = true
    for script in scripts { Exec.register_once("sculpt", script) }
    scene()
  })
}

test "a healthy program is started once, and left to run" {
  with_tool([works()], () => {
    result = run_command(launch)
    expect result.exit_code == 0 and Exec.calls.size == 1 and Exec.signals == []
    expect result.stdout
      == "Started with 2 of 2 add-ons (trial 1).\n\nThe records are in records/run-1\nBye\n"
  })
}

test "the records folder is given as it was typed" {
  with_tool([works()], () => {
    folder = each("./records", "records/", "addons/../records", "/here/records")
    result = run_command("--addons addons --ready Ready --records {folder} --env A sculpt")
    expect result.stdout.contains("\nThe records are in {folder}/run-1\n")
    expect read_file("records/run-1/report.txt") is not none
  })
}

test "a broken add-on is left out, explained and recorded" {
  // The trials have both, neither, both, clay, fur, fur and then clay again.
  with_tool([crashes(), works(), crashes(), works(), crashes(), crashes(), works()], () => {
    explanation = """
      Started with 1 of 2 add-ons (trial 7).

      Left out fur, which fails on its own.
        Trial 6, with only fur: the program exited with code 1 before it was ready.
          It last printed: oops
          It also failed in trial 5.
        Trial 3, with fur and all that were kept: the program exited with code 1 before it was ready.
          It last printed: oops
          It also failed in trial 1.

      """
    result = run_command(launch)
    expect result.exit_code == 0 and result.stdout.starts_with(explanation)
    expect read_file("records/run-1/report.txt") == explanation
    for number in [5, 6] {
      record = read_file("records/run-1/trial-00{number}.txt")
      expect record?.ends_with("Add-ons:\n  fur\n\nOutput:\noops\n") == true
    }
  })
}

test "a set that starts on its second try is kept, with a warning" {
  // The trials have both, neither and then both again.
  with_tool([crashes(), works(), works()], () => {
    expect run_command(launch).stdout == """
      Started with 2 of 2 add-ons (trial 3).

      The same add-ons started in trial 3 and failed in trial 1, so another run may come out differently.

      The records are in records/run-1
      Bye

      """
  })
}

test "an add-on that can't be read isn't counted as started, or recorded in a trial" {
  with_tool([works()], () => {
    scenarios.main_host().edit_disk(disk => { disk.denied = ["addons/fur"] })
    expect run_command(launch).stdout.starts_with("""
      Started with 1 of 2 add-ons (trial 1).

      These couldn't be read, so the trials ran without them:
        fur: access is denied

      """)
    expect read_file("records/run-1/trial-001.txt")?.contains("Add-ons:\n  clay\n\n") == true
  })
}

test "a clash keeps the favorite" {
  // The trials have both, neither, both, fur, clay and then fur again.
  with_tool([crashes(), works(), crashes(), works(), works(), works()], () => {
    write_file("favorites", "gone\nfur\n")
    result = run_command("--favorites favorites {launch}")
    expect result.stdout.contains("Left out clay, which clashes with fur.\n")
    expect result.stderr.starts_with("safe-mode: the favorite gone isn't installed\n")
  })
}

test "a program that fails with no add-ons blames none" {
  with_tool([crashes(), crashes()], () => {
    result = run_command(launch)
    expect result.exit_code == 1
    expect result.stdout.starts_with("The program fails with no add-ons, so none is blamed.\n")
  })
}

test "a program that fails long after it started isn't tried again" {
  with_tool([works(code: 7)], () => {
    result = run_command(launch)
    expect result.exit_code == 3 and Exec.calls.size == 1
    expect result.stderr.ends_with("safe-mode: the program exited with code 7\n")
  })
}

test "a signal stops the program, and isn't recorded as a failing trial" {
  with_tool([works()], () => {
    process = start_command(launch)
    _ = tasks.sleep(2s)
    process.signal(:term)
    expect process.wait_for_exit(1m) == 143
    expect Exec.signals.first() == :term and read_file("records/run-1/trial-001.txt") is none
  })
}

type Seconds = Int where 0 <= it <= 15
type Pauses = List<(Seconds, Seconds)> where it.size <= 3
type Delay = Int where 0 <= it <= 2
type Delays = List<Delay> where it.size <= 4

// The launcher runs for the first time in each pair, and is then paused for the second. The program
// prints a line after each delay, and so is ready and silent within 9 of its 10 seconds.
test "a healthy program starts in the first trial, however the launcher is paused" (
  pauses: Pauses,
  delays: Delays,
) {
  var steps: List<exec.ScriptStep> = [:sleep(1s)]
  for delay in delays { steps += [:stdout("Loading\n"), :sleep(1s * delay)] }
  with_tool([Script { steps: steps + [:stdout("Ready\n"), :sleep(2m)] }], () => {
    process = start_command("--timeout 10s {launch}")
    for (running, paused) in pauses {
      _ = tasks.sleep(1s * running + 300ms)
      process.signal(:stop)
      _ = tasks.sleep(1s * paused)
      process.signal(:cont)
    }

    expect process.wait_for_exit(5m) == 0 and Exec.calls.size == 1
  })
}

test "a trial that can't be recorded doesn't count, and its program is asked to stop" {
  with_tool([works()], () => {
    scenarios.main_host().edit_disk(disk => { disk.denied = ["records/run-1/trial-001.txt"] })
    result = run_command(launch)
    expect result.exit_code == 2 and result.stdout == "" and Exec.signals.first() == :term
  })
}

fn refusal(message: Str) -> CommandResult {
  CommandResult { exit_code: 2, stderr: "safe-mode: {message}\n" }
}

test "a mistake in the command line blames no add-on" {
  with_tool([], () => {
    expect run_command(launch) == refusal("can't run sculpt: no such file or folder")
    expect run_command("--addons gone --ready R --records records --env A sculpt")
      == refusal("gone: no such file or folder")
    expect run_command("--addons addons --ready R --env A=b sculpt")
      == refusal("--env takes just the name of a variable")
    expect run_command("--addons addons --ready R sculpt").stderr.contains("has to be told")
    expect run_command("--settle 0s {launch}").stderr.contains("more than 0s")
    expect run_command("--addons addons --ready= --env A sculpt").stderr.contains("can't be blank")
  })
}

test "the records can't be among the add-ons, or the other way around" {
  with_tool([works()], () => {
    folder = each("addons", "addons/records", ".")
    expect run_command("--addons addons --ready R --records {folder} --env A sculpt")
      == refusal("the add-ons and the records need separate folders, so choose another --records")
  })
}

test "no program is started in the installed folder, however that's named" {
  with_tool([works()], () => {
    scenarios.main_host().edit_disk(disk => {
      with Fs, Disk, FileInfo, FileControl = edit disk { file_details.make_symlink(".", "alias") }
    })

    folder = each(".", "/here", "addons/..", "alias", "alias/")
    result = run_command("--addons {folder} --ready Ready --records /tmp/records --env A sculpt")
    expect Exec.calls == [] and result.exit_code == 2
  })
}

// The paths of all the files that have this in them.
fn files_with(part: Str) -> List<Text> {
  var paths = List<Text>()
  scenarios.main_host().edit_disk(disk => { paths = disk.files.keys() })
  paths.filter(path => path.contains(part)).sorted()
}

fn noted() -> List<Text> { files_with("/notes-") }

test "only a run that finds a working set leaves notes" {
  with_tool([crashes(), crashes(), works(), works(), works(code: 7)], () => {
    expect run_command(launch).exit_code == 1

    process = start_command(launch)
    _ = tasks.sleep(2s)
    process.signal(:term)
    expect process.wait_for_exit(1m) == 143

    scenarios.main_host().edit_disk(disk => { disk.denied = ["records/run-3/report.txt"] })
    expect run_command(launch).exit_code == 2 and noted() == []

    expect run_command(launch).exit_code == 3
    expect noted() is [path] and path.contains("records/run-4/")
  })
}

test "a watched path that's missing is named and refused" {
  with_tool([works()], () => {
    expect run_command("--watch addons --watch nowhere {launch}")
      == refusal("nowhere: no such file or folder")
  })
}

// Leaves fur out in run-1, and then has the program play these scripts.
fn after_first_run(scripts: [Script], has_neighbors: Bool = true, scene: fn()) {
  first = [crashes(), works(), crashes(), works(), crashes(), crashes(), works()]
  with_tool(first + scripts, () => {
    write_file("/usr/bin/sculpt", "1.0")
    file_details.chmod("/usr/bin/sculpt", 0o755)
    allow_neighbors(has_neighbors)
    expect run_command(launch).stdout.starts_with("Started with 1 of 2 add-ons (trial 7).")
    scene()
  })
}

// They can't be offered if their folder can't be listed.
fn allow_neighbors(are_allowed: Bool) {
  file_details.chmod("/here", if are_allowed { 0o755 } else { 0o311 })
}

test "if nothing has changed, --reuse starts the program once, and without it nothing is reused" {
  after_first_run([works(), works(), works()], () => {
    for run in 1..=2 {
      result = run_command("--reuse {launch}")
      expect result.stderr.contains("Building on run-{run},")
      expect result.stdout.starts_with("Started with 1 of 2 add-ons (trial 1).")
      expect result.stdout.contains("  Trial 6 of run-1, with only fur:")
    }

    expect run_command(launch).stdout.starts_with("Started with 2 of 2 add-ons (trial 1).")
  })
}

test "a run with other options isn't built on" {
  after_first_run([works()], () => {
    result = run_command(
      "--reuse " + each(
        "--settle 4s {launch}",
        "--timeout 9s {launch}",
        "--env A {launch}",
        "--watch addons {launch}",
        "{launch} more",
        launch.replace("Ready", "Read"),
      )
    )
    expect result.stderr.contains("Nothing is reused, since no run with this program")
    expect result.stdout.starts_with("Started with 2 of 2 add-ons (trial 1).")
  })
}

test "nothing is reused if the program has changed or the notes are damaged" {
  after_first_run([works()], () => {
    (path, reason) = each(
      (copy "/usr/bin/sculpt", "the program or a watched path isn't what run-1 had"),
      (copy noted()[0], "the notes of run-1 are damaged"),
    )

    write_file(path, "2.0")
    result = run_command("--reuse {launch}")
    expect result.stderr.contains("Nothing is reused, since {reason}.")
    expect result.stdout.starts_with("Started with 2 of 2 add-ons (trial 1).")
  })
}

type Days = List<Bool> where it.size <= 4

// Each Bool says whether the neighbors can be offered on that day.
test "a report cites a trial that had no neighbors only while there are none, and says so" (
  first: Bool,
  days: Days,
) {
  after_first_run(List.filled(days.size, works()), has_neighbors: first, () => {
    var is_cited = true
    for has_neighbors in days {
      allow_neighbors(has_neighbors)
      if has_neighbors and not first { is_cited = false }
      text = run_command("--reuse {launch}").stdout
      expect text.starts_with(if is_cited { "Started with 1 of 2" } else { "Started with 2 of 2" })
      expect text.contains("of run-1") == is_cited
      expect text.contains("ran without what's beside") == (is_cited and not has_neighbors)
    }
  })
}

test "launchers that run at once each build on a finished run" {
  after_first_run([works(), works(), works(), works()], () => {
    delay = each(0s, 3s, 10s)
    launchers = List.filled_by(3, _ => {
      _ = tasks.sleep(delay)
      start_command("--reuse {launch}")
    })

    for launcher in launchers { expect launcher.wait_for_exit(5m) == 0 }
    expect run_command("--reuse {launch}").stderr.contains("Building on run-4,")
    reports = [2, 3, 4, 5].map(run => read_file("records/run-{run}/report.txt"))
    expect reports.all(text => text == reports[0] and text?.contains("6 of run-1") == true)
  })
}

// The numbers of the runs that have a record of their first trial.
fn runs_left() -> List<Int> {
  List
    .filled_by(12, run => run)
    .filter(run => read_file("records/run-{run}/trial-001.txt") is not none)
}

fn add_old_runs(count: Int) {
  for run in 1..=count { write_file("records/run-{run}/trial-001.txt", "") }
}

test "--keep-runs says how many runs it removed, and changes nothing else" {
  with_tool([works()], () => {
    add_old_runs(3)
    (option, left, news) = each(
      ("--keep-runs 1 ", 1, "Removed the records of 3 old runs.\n"),
      ("--keep-runs 3 ", 3, "Removed the records of 1 old run.\n"),
      ("--keep-runs 4 ", 4, ""),
      ("", 4, ""),
    )

    expect run_command("{option}{launch}") == CommandResult {
      exit_code: 0,
      stdout: "Started with 2 of 2 add-ons (trial 1).\n\nThe records are in records/run-4\nBye\n",
      stderr: "Making a temporary copy of the add-ons.\n"
        + "Trial 1, with 2 add-ons: the program started.\n{news}"
        + "The program is running. What it saves in its add-on folder won't be kept.\n",
    }

    expect runs_left() == [1, 2, 3, 4].last_items(left)
  })
}

test "--keep-runs takes a whole number, 1 or more" {
  with_tool([works()], () => {
    count = each("0", "-1", "1.5", "2.0", "1e3", "0x2", "2x", "all", "")
    result = run_command("--keep-runs={count} {launch}")
    expect result.exit_code == 2 and result.stderr.contains("--keep-runs") and Exec.calls == []
  })
}

test "a launch that finds no working set removes nothing" {
  with_tool([crashes(), crashes(), works()], () => {
    add_old_runs(2)
    expect run_command("--keep-runs 1 {launch}").exit_code == 1

    process = start_command("--keep-runs 1 {launch}")
    _ = tasks.sleep(2s)
    process.signal(:term)
    expect process.wait_for_exit(1m) == 143 and runs_left() == [1, 2, 3]
  })
}

test "a run that can't be removed is named, and the launch goes on" {
  with_tool([works()], () => {
    add_old_runs(3)
    path = each("records/run-2", "records/run-2/trial-001.txt")
    scenarios.main_host().edit_disk(disk => { disk.denied = [path] })
    result = run_command("--keep-runs 1 {launch}")
    scenarios.main_host().edit_disk(disk => { disk.denied = [] })
    expect result.exit_code == 0 and result.stdout.ends_with("Bye\n") and runs_left() == [2, 4]
    expect result.stderr.contains(" run-2: ") and result.stderr.contains("of 2 old runs.")
  })
}

// Takes 20 seconds to get ready, and so is overtaken by a launch that begins later.
fn works_slowly() -> Script {
  Script { steps: [:sleep(20s), :stdout("Ready\n"), :sleep(5m)] }
}

test "a run stays while its launcher is running, and no longer" {
  with_tool([works_slowly(), works(), works()], () => {
    slow = start_command("--keep-runs 1 {launch}")
    _ = tasks.sleep(each(1s, 30s))
    expect run_command("--keep-runs 1 {launch}").exit_code == 0 and runs_left() == [1, 2]

    slow.signal(each(:term, :kill))
    _ = slow.wait_for_exit(1m)
    expect run_command("--keep-runs 1 {launch}").exit_code == 0 and runs_left() == [3]
  })
}

test "a run that the report cites stays, however old it is" {
  after_first_run([works(), works(), works(), works()], () => {
    for run in 2..=4 {
      result = run_command("--reuse --keep-runs 1 {launch}")
      expect result.stdout.starts_with("Started with 1 of 2 add-ons (trial 1).")
      expect result.stdout.contains("Trial 6 of run-1") and runs_left() == [1, run]
    }

    expect run_command("--keep-runs 1 {launch}").exit_code == 0 and runs_left() == [5]
  })
}

test "a run that's built on but not cited is removed" {
  after_first_run([works()], () => {
    write_file("addons/fur", "mended")
    result = run_command("--reuse --keep-runs 1 {launch}")
    expect result.stderr.contains("Building on run-1,") and runs_left() == [2]
  })
}

test "a run stays while another launcher may cite it, or has done so" {
  after_first_run([works_slowly(), works()], () => {
    reusing = start_command("--reuse {launch}")
    _ = tasks.sleep(each(1s, 30s))
    expect run_command("--keep-runs 1 {launch}").exit_code == 0 and runs_left() == [1, 2, 3]
    expect reusing.wait_for_exit(10m) == 0
    expect read_file("records/run-2/report.txt")?.contains("Trial 6 of run-1") == true
  })
}

test "a folder of the user's in temporary-addons stays" {
  with_tool([works()], () => {
    write_file("records/temporary-addons/mine/dragon", "art")
    expect run_command(launch).exit_code == 0
    expect read_file("records/temporary-addons/mine/dragon") == "art"
  })
}

// Most of these look like something that a launcher would make.
table Belonging    | path: Str {
  file             | "dragon"
  hidden           | ".dragon"
  folder           | "mine/dragon"
  like_a_name      | "tmp-1-2-3~/dragon"
  like_a_trial     | "tmp-1-2-3~/trial/addons/fur"
  like_copies      | "saved/trial/.copies-tmp-1-2-3~/fur"
  like_a_workspace | "workspace-0123456789abcdef0123456789abcdef/spare/fur"
  like_a_ledger    | "mine.ledger"
}

type Belongings = List<Belonging> where it.size <= 4

test "a launch clears up a killed launcher's copies, and none of the user's files" (
  belongings: Belongings,
  is_linked: Bool,
  is_killed: Bool,
) {
  with_tool([works(), works()], () => {
    place = if is_linked { "records/shelf" } else { "records/temporary-addons" }
    mine = Set.of(belongings.map(file => "{place}/{file.path}") + ["{place}/first"]).keys().sorted()
    for path in mine { write_file(path, "art") }
    if is_linked {
      file_details.make_symlink("shelf", "records/temporary-addons")
    }

    if is_killed {
      process = start_command(launch)
      _ = tasks.sleep(10s)
      process.signal(:kill)
      _ = process.wait_for_exit(1m)
    }

    expect run_command("--keep-runs 1 {launch}").exit_code == 0
    expect files_with("{place}/") == mine
  })
}

// Where the program may leave something, from its add-on folder, and where that belongs. A link to
// the add-ons makes a stand-in of projects, and wax/up leads to the folder above them.
table Spot        | way: Str              | path: Str {
  beside          | "../dragon"           | "dragon"
  over_a_neighbor | "../prefs"            | "prefs"
  in_a_stand_in   | "../projects/knight"  | "projects/knight"
  by_an_addon     | "wax/../../troll"     | "troll"
  through_a_link  | "wax/up/goblin"       | "goblin"
  further_through | "wax/up/projects/elf" | "projects/elf"
  higher_up       | "../../clock"         | "higher-up/clock"
  among_targets   | "../../targets/orc"   | "higher-up/targets/orc"
}

type Form = file | folder | locked_folder | link
type Leavings = List<(Spot, Form)> where it.size <= 3
type Finish = quits | interrupted | killed

// Does this in place of the program that's running. A link leads to the file named `contents`.
fn leave(leavings: Map<Spot, Form>, contents: Str) {
  addons = (Exec.calls.last() else panic("a trial has begun"))[1]
  for spot, form in leavings {
    path = system.any_path("{addons}/{spot.way}")
    expect io.exists(path) == (spot is :over_a_neighbor)
    io.remove(path)
    match form {
      :file => io.save(path, contents)
      :link => file_details.make_symlink(system.any_path("/here/{contents}"), path)
      :folder | :locked_folder => {
        io.make_folders(path)
        io.save("{path}/inner", contents)
        if form is :locked_folder { file_details.chmod(path, 0o500) }
      }
    }
  }
}

fn expect_rescued(leavings: Map<Spot, Form>, trial: Int, contents: Str) {
  folder = "records/rescued-1/trial-{trial}"
  expect io.exists(system.any_path(folder)) == (not leavings.is_empty())
  if leavings.is_empty() { return }

  found = io.walk(system.any_path(folder), _ => true)
  expect found.count(entry => entry.stat.kind != :folder) == leavings.size
  for spot, form in leavings {
    inner = if form is :file | :link { "" } else { "/inner" }
    expect io.read_text(system.any_path("{folder}/{spot.path}{inner}")) == contents
  }
}

test "whatever the program leaves outside its add-on folder is kept, however its trial ends" (
  in_search: Leavings,
  in_session: Leavings,
  finish: Finish,
) {
  // The trials have all the add-ons, none and then all again.
  with_tool([Script { steps: [:sleep(10s)], code: 1 }, works(), works(), works()], () => {
    for name in ["first", "last", "prefs", "projects/old", "addons/wax/main"] {
      write_file(name, name)
    }

    file_details.make_symlink("../addons", "projects/brushes")
    file_details.make_symlink("../..", "addons/wax/up")

    process = start_command(launch)
    _ = tasks.sleep(5s)
    leave(Map.of_pairs(in_search), "first")
    _ = tasks.sleep(30s)
    leave(Map.of_pairs(in_session), "last")
    if finish is :interrupted { process.signal(:term) }
    if finish is :killed { process.signal(:kill) }
    expect (process.wait_for_exit(5m) == 0) == (finish is :quits)

    later = run_command("--keep-runs 1 {launch}")
    is_left_to_it = finish is :killed and not in_session.is_empty()
    expect later.exit_code == 0 and later.stderr.contains("rescued-1") == is_left_to_it
    expect_rescued(Map.of_pairs(in_search), 1, "first")
    expect_rescued(Map.of_pairs(in_session), 3, "last")
    expect files_with("temporary-addons") == []
  })
}

test "what can't be rescued stays where the user is told, out of the next trial's sight" {
  with_tool([Script { steps: [:sleep(10s)], code: 1 }, works(), works(), works()], () => {
    // Nothing can be renamed out of another disk.
    io.make_folders("records/temporary-addons")
    scenarios.main_host().edit_disk(disk => disk.mount("records/temporary-addons"))
    (first, _) = tasks.all(
      () => run_command(launch),
      () => {
        for (wait, contents) in [(5s, "first"), (30s, "last")] {
          _ = tasks.sleep(wait)
          leave(Map.of_pairs([(:beside, :file)]), contents)
        }
      },
    )

    expect first.stdout.starts_with("Started with 2 of 2 add-ons (trial 3).")
    for result in [first, run_command("--keep-runs 1 {launch}")] {
      kept = files_with("/dragon")
      expect result.exit_code == 0 and kept.all(path => result.stderr.contains(path))
      expect kept.filter_map(path => read_file(path)).sorted() == ["first", "last"]
    }

    expect files_with(".copies-") == []
  })
}
