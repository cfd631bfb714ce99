// safe-mode --addons FOLDER --ready TEXT [OPTIONS] PROGRAM [ARGUMENT...]
//
// Starts a program with as many of its add-ons as work, and explains each one that's left out.
import cli
import io
import settings
import sockets
import system
import tasks
import ./launches
import ./notes
import ./old_runs
import ./program
import ./records_folder { RecordsFolder }
import ./report
import ./requests { Options, Refusal }
import ./reuse { Earlier }
import ./session
import ./staging { Stage }
import ./versions { Tracker }
import ./workspaces

table Exit              | code: u8 {
  success               | 0
  fails_without_addons  | 1
  cannot_search         | 2
  failed_after_starting | 3
}

fn run(options: Options) -> session.Conclusion {
  // A start is judged by what the user asked for.
  claim before session.run(given, _) {
    given.job.criteria.ready == options.ready
      and given.job.criteria.settle == options.settle
      and given.job.criteria.timeout == options.timeout
  }

  claim before session.run(given, _) {
    last requests.ranked_addons returned ranked and given.job.ranked == ranked
  }

  // Old runs are only removed as the user asked.
  claim before session.run(given, _) { given.job.keep_runs == options.keep_runs }
  claim never uses old_runs.clear except [session.run]

  // The versions are taken before anything is copied, and nothing is reused unless that's asked.
  claim never uses Stage.new except [versions.track_and_copy]
  claim before notes.recall(_, _, now, _, _, _) { last Tracker.versions returned now }
  claim before session.run(given, _) {
    if options.reuse {
      last notes.recall returned found and given.earlier == found.earlier
    } else {
      given.earlier == Earlier {}
    }
  }

  request = requests.check(options)
  top = RecordsFolder.open(request.sources.records, options.records?.text())
  workspaces.with_new(top, (edit workspace) => {
    launch = launches.prepare(request, top, workspace.path())
    session.run(launch, edit workspace)
  })
}

fn exit_with(exit: Exit, message: Str) -> u8 {
  io.report(exit.code, "safe-mode: {system.unquoted_line(message)}")
}

fn run_and_report(options: Options) -> u8 {
  conclusion = run(options) catch failure {
    // A signal makes file calls fail too, which isn't worth reporting.
    if tasks.is_canceled() { return exit_with(:cannot_search, "interrupted") }

    return exit_with(:cannot_search, match failure {
      Refusal(e) => e.message
      program.CannotRun(e) => "can't run {options.program.text()}: {e.reason}"
      program.Interrupted(_) => "interrupted"
      settings.Invalid(e) => "{e}"
      io.Error(e) => e.unquoted()
    })
  }

  match conclusion {
    :fails_without_addons => Exit.fails_without_addons.code
    :ran(:exited(0)) => Exit.success.code
    :ran(ending) =>
      exit_with(:failed_after_starting, "the program {report.describe_ending(ending)}")
  }
}

fn main() -> u8 {
  options = cli.read<Options>("safe-mode") catch e { return cli.report(e) }

  // After a signal, there has to be time to stop the program and to remove the workspace.
  (exit_code, received) = sockets.until_signal(
    [:int, :term, :hup],
    program.longest_stop + 15s,
    () => run_and_report(options),
  )
  if received is some(signal) { Signals.exit_with_signal(signal) }
  exit_code
}
