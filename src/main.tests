// A search from start to finish, on a simulated machine. The other subjects are in scenes/.
import exec { Script }
import tasks
import server/scenarios { read_file, run_command, start_command, write_file }
import ./scenes/helpers { blames_fur, crashes, deny, interrupt, launch, with_tool, works }

with scenarios

test "a healthy program is started once, and left to run" {
  with_tool([works()], () => {
    result = run_command(launch)
    expect result.exit_code == 0 and Exec.calls.size == 1 and Exec.signals == []
    expect result.stdout
      == "Started with 2 of 2 add-ons (trial 1).\n\nThe records are in records/run-1\nBye\n"
  })
}

test "the records folder is given as it was typed" {
  with_tool([works()], () => {
    folder = each("./records", "records/", "addons/../records", "/here/records")
    result = run_command("--addons addons --ready Ready --records {folder} --env A sculpt")
    expect result.stdout.contains("\nThe records are in {folder}/run-1\n")
    expect read_file("records/run-1/report.txt") is not none
  })
}

test "a broken add-on is left out, explained and recorded" {
  with_tool(blames_fur(), () => {
    explanation = """
      Started with 1 of 2 add-ons (trial 7).

      Left out fur, which fails on its own.
        Trial 6, with only fur: the program exited with code 1 before it was ready.
          It last printed: oops
          It also failed in trial 5.
        Trial 3, with fur and all that were kept: the program exited with code 1 before it was ready.
          It last printed: oops
          It also failed in trial 1.

      """
    result = run_command(launch)
    expect result.exit_code == 0 and result.stdout.starts_with(explanation)
    expect read_file("records/run-1/report.txt") == explanation
    for number in [5, 6] {
      record = read_file("records/run-1/trial-00{number}.txt")
      expect record?.ends_with("Add-ons:\n  fur\n\nOutput:\noops\n") == true
    }
  })
}

test "a set that starts on its second try is kept, with a warning" {
  // The trials have both, neither and then both again.
  with_tool([crashes(), works(), works()], () => {
    expect run_command(launch).stdout == """
      Started with 2 of 2 add-ons (trial 3).

      The same add-ons started in trial 3 and failed in trial 1, so another run may come out differently.

      The records are in records/run-1
      Bye

      """
  })
}

test "an add-on that can't be read isn't counted as started, or recorded in a trial" {
  with_tool([works()], () => {
    deny(["addons/fur"])
    expect run_command(launch).stdout.starts_with("""
      Started with 1 of 2 add-ons (trial 1).

      These couldn't be read, so the trials ran without them:
        fur: access is denied

      """)
    expect read_file("records/run-1/trial-001.txt")?.contains("Add-ons:\n  clay\n\n") == true
  })
}

test "a clash keeps the favorite" {
  // The trials have both, neither, both, fur, clay and then fur again.
  with_tool([crashes(), works(), crashes(), works(), works(), works()], () => {
    write_file("favorites", "gone\nfur\n")
    result = run_command("--favorites favorites {launch}")
    expect result.stdout.contains("Left out clay, which clashes with fur.\n")
    expect result.stderr.starts_with("safe-mode: the favorite gone isn't installed\n")
  })
}

test "a program that fails with no add-ons blames none" {
  with_tool([crashes(), crashes()], () => {
    result = run_command(launch)
    expect result.exit_code == 1
    expect result.stdout.starts_with("The program fails with no add-ons, so none is blamed.\n")
  })
}

test "a program that fails long after it started isn't tried again" {
  with_tool([works(code: 7)], () => {
    result = run_command(launch)
    expect result.exit_code == 3 and Exec.calls.size == 1
    expect result.stderr.ends_with("safe-mode: the program exited with code 7\n")
  })
}

test "a signal stops the program, and isn't recorded as a failing trial" {
  with_tool([works()], () => {
    interrupt(launch)
    expect Exec.signals.first() == :term and read_file("records/run-1/trial-001.txt") is none
  })
}

type Seconds = Int where 0 <= it <= 15
type Pauses = List<(Seconds, Seconds)> where it.size <= 3
type Delay = Int where 0 <= it <= 2
type Delays = List<Delay> where it.size <= 4

// The launcher runs for the first time in each pair, and is then paused for the second. The program
// prints a line after each delay, and so is ready and silent within 9 of its 10 seconds.
test "a healthy program starts in the first trial, however the launcher is paused" (
  pauses: Pauses,
  delays: Delays,
) {
  var steps: List<exec.ScriptStep> = [:sleep(1s)]
  for delay in delays { steps += [:stdout("Loading\n"), :sleep(1s * delay)] }
  with_tool([Script { steps: steps + [:stdout("Ready\n"), :sleep(2m)] }], () => {
    process = start_command("--timeout 10s {launch}")
    for (running, paused) in pauses {
      _ = tasks.sleep(1s * running + 300ms)
      process.signal(:stop)
      _ = tasks.sleep(1s * paused)
      process.signal(:cont)
    }

    expect process.wait_for_exit(5m) == 0 and Exec.calls.size == 1
  })
}

test "a trial that can't be recorded doesn't count, and its program is asked to stop" {
  with_tool([works()], () => {
    deny(["records/run-1/trial-001.txt"])
    result = run_command(launch)
    expect result.exit_code == 2 and result.stdout == "" and Exec.signals.first() == :term
  })
}
