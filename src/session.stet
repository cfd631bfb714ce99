// Runs the trials that the search asks for. The last one is the user's own session: its program is
// left running, so the set that the user gets is the very one that was seen to start.
import io
import ./attempts { Attempt, Job }
import ./holds { Holds }
import ./notes { Setup }
import ./old_runs
import ./program
import ./records { Records }
import ./report
import ./reuse { Earlier }
import ./search
import ./staging { Stage }
import ./trials { Addons, Ending, Trial }
import ./versions { Tracker }
import ./workspaces { Workspace }

// `ran` says how the program ended, some time after it had started.
pub type Conclusion = fails_without_addons | ran(Ending)

type Session {
  job: Job,
  stage: Stage,
  records: Records,
  setup: Setup,
  tracker: Tracker,
  earlier: Earlier,
  history: List<Trial> = [],  // This has just this run's trials.
  latest: Attempt? = none,
}

pub fn run(
  job: Job,
  edit workspace: Workspace,
  take stage: Stage,
  take records: Records,
  setup: Setup,
  take tracker: Tracker,
  earlier: Earlier,
) -> Conclusion {
  // The program that the user is left with is that of the plan's last trial.
  claim before Attempt.follow(followed) {
    last search.next_step returned :finish(plan) and followed.trial == plan.launch
  }

  // The search is told of every trial that has run, and of no other, except that those which are
  // reused come first until they're dropped.
  claim before search.next_step(_, history, _) {
    is_what_ran(history)
      or (history.first_items(earlier.trials.size) == earlier.trials
        and is_what_ran(history[earlier.trials.size..]))
  }

  // It's also told of every add-on that can be tried, in the user's order.
  claim before search.next_step(ranked, _, _) {
    ranked == job.ranked.filter(addon => not stage.absent.has(addon))
  }

  // What the user is told is what the search concluded.
  claim before report.explain_plan(explained, _, _) {
    last search.next_step returned :finish(plan) and explained == plan
  }

  claim if succeeds {
    last search.next_step returned step
      and (step is :blame_none(_)) == (result is :fails_without_addons)
  }

  // A run notes its findings only if it has found a working set, and before it prints that.
  claim before notes.save(_, _, _, _) { last search.next_step returned :finish(_) }
  claim before Session.print(_, _) {
    notes.save returned _ or last search.next_step returned :blame_none(_)
  }

  // It removes old runs only if that was asked for, between saving its notes and printing its
  // report.
  claim before old_runs.clear(_, keep) {
    job.keep_runs == keep and notes.save returned _ and Session.print never called
  }

  // It never lets go of a run that has one of the two failures for which an add-on is left out.
  claim before Records.rely_only_on(_, runs) {
    last search.next_step(_, history, _) returned :finish(plan)
      and every omission in plan.omissions {
        report.has_both_failures(runs, omission.rejection, history)
      }
  }

  claim never uses Holds.keep_only except [Records.rely_only_on]

  // Each trial has the add-ons that the search asked for, and a record of its own.
  claim before attempts.run(_, number, addons, _, _, _) {
    last search.next_step returned :run_trial(asked)
      and addons == asked
      and number == attempts.run.calls.size + 1
  }

  claim before attempts.run(given, _, _, _, _, _) { given.criteria == job.criteria }

  // Each trial's program is stopped before the next trial's folder is prepared, and so is the last.
  claim before attempts.run(_, _, _, _, _, _) { Attempt.stop.calls.size == attempts.run.calls.size }
  claim if succeeds { Attempt.stop.calls.size == attempts.run.calls.size }
  claim never uses program.start except [attempts.run]
  claim never uses Stage.prepare except [attempts.run]

  var session = Session { job, stage, records, setup, tracker, earlier }
  conclusion = session.search_and_follow(edit workspace) catch e {
    session.stop_program()
    fail e
  }

  session.stop_program()
  conclusion
}

spec fn is_what_ran(history: [Trial]) -> Bool {
  history.size == attempts.run.calls.size and every trial in history {
    any attempts.run returned attempt { attempt.trial == trial }
  }
}

fn Session.search_and_follow(edit self, edit workspace: Workspace) -> Conclusion {
  proved require @history.is_empty() and @latest is none

  candidates = @stage.candidates(@job.ranked)
  loop {
    invariant @latest?.trial == @history.last()
    invariant @earlier.trials.is_empty() or identical(@earlier, old @earlier)
    invariant @history.size == attempts.run.calls.size
    invariant Attempt.stop.calls.size == max(@history.size - 1, 0)
    invariant every trial in @history {
      any attempts.run returned attempt { attempt.trial == trial }
    }

    known = copy @earlier.trials + copy @history
    match search.next_step(candidates, known, @earlier.changed) {
      :run_trial(addons) => @run_trial(addons, edit workspace)
      :blame_none(bare) => {
        text = report.explain_bare_failure(bare, @history)
        @records.save_report(text)
        @print(text)
        return :fails_without_addons
      }
      :finish(plan) => {
        text = report.explain_plan(plan, @job.ranked.size, known)
          + report.explain_uncopied(@stage.uncopied())
          + report.explain_withheld(@stage.withheld())
          + report.warn_if_isolated(plan, @stage.lacks_neighbors())
          + report.mention_reuse(plan, known)
        @records.save_report(text)
        notes.save(@records, @setup, @tracker.versions(), known)

        // An omission has to be on record, so the runs that the report cites stay, however old.
        @records.rely_only_on(report.cited_runs(plan, known))
        if @job.keep_runs is some(keep) { @records.clear_old_runs(keep) }
        @print(text)

        io.print_error("The program is running. What it saves in its add-on folder won't be kept.")
        edit latest = @latest else panic("a plan's launch is the latest trial")
        return :ran(latest.follow())
      }
    }
  }
}

fn Session.run_trial(edit self, addons: Addons, edit workspace: Workspace) {
  // The history grows by this trial alone, and only once its record is saved.
  claim if succeeds {
    any Records.save_trial(_, trial, _) returned _ { @history == old @history + [trial] }
  }

  @stop_program()
  attempt = attempts.run(@job, @history.size + 1, addons, edit workspace, edit @stage, @records)
  io.print_error(report.summary(attempt.trial))
  @history.push(attempt.trial)
  @latest = attempt
  @tracker.drop_swapped(program.file_of(@job.invocation))

  if @earlier.is_refuted_by(@history) {
    io.print_error("These add-ons had started in an earlier run, so nothing is reused after all.")
    @earlier = Earlier {}
  }
}

fn Session.stop_program(edit self) {
  if @latest.take() is some(attempt) { attempt.stop() }
}

fn Session.print(self, text: Str) {
  io.write_stdout("{text}\nThe records are in {@records.location}\n") catch e {
    // That's no reason to stop a program that has just started.
    Log.line("safe-mode: the report is in {@records.location}, but wasn't printed: {e}")
  }
}
