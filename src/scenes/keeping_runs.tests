// Which runs --keep-runs removes, and which it spares.
import tasks
import server/scenarios { CommandResult, read_file, run_command, start_command, write_file }
import ./helpers {
  after_first_run, crashes, deny, interrupt, launch, with_tool, works, works_slowly,
}

with scenarios

// The numbers of the runs that have a record of their first trial.
fn runs_left() -> List<Int> {
  List
    .filled_by(12, run => run)
    .filter(run => read_file("records/run-{run}/trial-001.txt") is not none)
}

fn add_old_runs(count: Int) {
  for run in 1..=count { write_file("records/run-{run}/trial-001.txt", "") }
}

test "--keep-runs says how many runs it removed, and changes nothing else" {
  with_tool([works()], () => {
    add_old_runs(3)
    (option, left, news) = each(
      ("--keep-runs 1 ", 1, "Removed the records of 3 old runs.\n"),
      ("--keep-runs 3 ", 3, "Removed the records of 1 old run.\n"),
      ("--keep-runs 4 ", 4, ""),
      ("", 4, ""),
    )

    expect run_command("{option}{launch}") == CommandResult {
      exit_code: 0,
      stdout: "Started with 2 of 2 add-ons (trial 1).\n\nThe records are in records/run-4\nBye\n",
      stderr: "Making a temporary copy of the add-ons.\n"
        + "Trial 1, with 2 add-ons: the program started.\n{news}"
        + "The program is running. What it saves in its add-on folder won't be kept.\n",
    }

    expect runs_left() == [1, 2, 3, 4].last_items(left)
  })
}

test "--keep-runs takes a whole number, 1 or more" {
  with_tool([works()], () => {
    count = each("0", "-1", "1.5", "2.0", "1e3", "0x2", "2x", "all", "")
    result = run_command("--keep-runs={count} {launch}")
    expect result.exit_code == 2 and result.stderr.contains("--keep-runs") and Exec.calls == []
  })
}

test "a launch that finds no working set removes nothing" {
  with_tool([crashes(), crashes(), works()], () => {
    add_old_runs(2)
    expect run_command("--keep-runs 1 {launch}").exit_code == 1

    interrupt("--keep-runs 1 {launch}")
    expect runs_left() == [1, 2, 3]
  })
}

test "a run that can't be removed is named, and the launch goes on" {
  with_tool([works()], () => {
    add_old_runs(3)
    path = each("records/run-2", "records/run-2/trial-001.txt")
    deny([path])
    result = run_command("--keep-runs 1 {launch}")
    deny([])
    expect result.exit_code == 0 and result.stdout.ends_with("Bye\n") and runs_left() == [2, 4]
    expect result.stderr.contains(" run-2: ") and result.stderr.contains("of 2 old runs.")
  })
}

test "a run stays while its launcher is running, and no longer" {
  with_tool([works_slowly(), works(), works()], () => {
    slow = start_command("--keep-runs 1 {launch}")
    _ = tasks.sleep(each(1s, 30s))
    expect run_command("--keep-runs 1 {launch}").exit_code == 0 and runs_left() == [1, 2]

    slow.signal(each(:term, :kill))
    _ = slow.wait_for_exit(1m)
    expect run_command("--keep-runs 1 {launch}").exit_code == 0 and runs_left() == [3]
  })
}

test "a run that the report cites stays, however old it is" {
  after_first_run([works(), works(), works(), works()], () => {
    for run in 2..=4 {
      result = run_command("--reuse --keep-runs 1 {launch}")
      expect result.stdout.starts_with("Started with 1 of 2 add-ons (trial 1).")
      expect result.stdout.contains("Trial 6 of run-1") and runs_left() == [1, run]
    }

    expect run_command("--keep-runs 1 {launch}").exit_code == 0 and runs_left() == [5]
  })
}

test "a run that's built on but not cited is removed" {
  after_first_run([works()], () => {
    write_file("addons/fur", "mended")
    result = run_command("--reuse --keep-runs 1 {launch}")
    expect result.stderr.contains("Building on run-1,") and runs_left() == [2]
  })
}

test "a run stays while another launcher may cite it, or has done so" {
  after_first_run([works_slowly(), works()], () => {
    reusing = start_command("--reuse {launch}")
    _ = tasks.sleep(each(1s, 30s))
    expect run_command("--keep-runs 1 {launch}").exit_code == 0 and runs_left() == [1, 2, 3]
    expect reusing.wait_for_exit(10m) == 0
    expect read_file("records/run-2/report.txt")?.contains("Trial 6 of run-1") == true
  })
}
