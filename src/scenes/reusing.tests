// The notes that a run leaves, and what --reuse makes of them.
import tasks
import server/scenarios { read_file, run_command, start_command, write_file }
import ./helpers {
  after_first_run, allow_neighbors, crashes, deny, files_with, interrupt, launch, with_tool, works,
}

with scenarios

fn noted() -> List<Text> { files_with("/notes-") }

test "only a run that finds a working set leaves notes" {
  with_tool([crashes(), crashes(), works(), works(), works(code: 7)], () => {
    expect run_command(launch).exit_code == 1

    interrupt(launch)

    deny(["records/run-3/report.txt"])
    expect run_command(launch).exit_code == 2 and noted() == []

    expect run_command(launch).exit_code == 3
    expect noted() is [path] and path.contains("records/run-4/")
  })
}

test "if nothing has changed, --reuse starts the program once, and without it nothing is reused" {
  after_first_run([works(), works(), works()], () => {
    for run in 1..=2 {
      result = run_command("--reuse {launch}")
      expect result.stderr.contains("Building on run-{run},")
      expect result.stdout.starts_with("Started with 1 of 2 add-ons (trial 1).")
      expect result.stdout.contains("  Trial 6 of run-1, with only fur:")
    }

    expect run_command(launch).stdout.starts_with("Started with 2 of 2 add-ons (trial 1).")
  })
}

test "a run with other options isn't built on" {
  after_first_run([works()], () => {
    result = run_command(
      "--reuse " + each(
        "--settle 4s {launch}",
        "--timeout 9s {launch}",
        "--env A {launch}",
        "--watch addons {launch}",
        "{launch} more",
        launch.replace("Ready", "Read"),
      )
    )
    expect result.stderr.contains("Nothing is reused, since no run with this program")
    expect result.stdout.starts_with("Started with 2 of 2 add-ons (trial 1).")
  })
}

test "nothing is reused if the program has changed or the notes are damaged" {
  after_first_run([works()], () => {
    (path, reason) = each(
      (copy "/usr/bin/sculpt", "the program or a watched path isn't what run-1 had"),
      (copy noted()[0], "the notes of run-1 are damaged"),
    )

    write_file(path, "2.0")
    result = run_command("--reuse {launch}")
    expect result.stderr.contains("Nothing is reused, since {reason}.")
    expect result.stdout.starts_with("Started with 2 of 2 add-ons (trial 1).")
  })
}

type Days = List<Bool> where it.size <= 4

// Each Bool says whether the neighbors can be offered on that day.
test "a report cites a trial that had no neighbors only while there are none, and says so" (
  first: Bool,
  days: Days,
) {
  after_first_run(List.filled(days.size, works()), has_neighbors: first, () => {
    var is_cited = true
    for has_neighbors in days {
      allow_neighbors(has_neighbors)
      if has_neighbors and not first { is_cited = false }
      text = run_command("--reuse {launch}").stdout
      expect text.starts_with(if is_cited { "Started with 1 of 2" } else { "Started with 2 of 2" })
      expect text.contains("of run-1") == is_cited
      expect text.contains("ran without what's beside") == (is_cited and not has_neighbors)
    }
  })
}

test "launchers that run at once each build on a finished run" {
  after_first_run([works(), works(), works(), works()], () => {
    delay = each(0s, 3s, 10s)
    launchers = List.filled_by(3, _ => {
      _ = tasks.sleep(delay)
      start_command("--reuse {launch}")
    })

    for launcher in launchers { expect launcher.wait_for_exit(5m) == 0 }
    expect run_command("--reuse {launch}").stderr.contains("Building on run-4,")
    reports = [2, 3, 4, 5].map(run => read_file("records/run-{run}/report.txt"))
    expect reports.all(text => text == reports[0] and text?.contains("6 of run-1") == true)
  })
}
