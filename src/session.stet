// Runs the trials that the search asks for. The last one is the user's own session: its program is
// left running, so the set that the user gets is the very one that was seen to start.
import io
import ./attempts { Attempt }
import ./holds { Holds }
import ./launches { Launch }
import ./notes
import ./old_runs
import ./program
import ./records { Records }
import ./report
import ./reuse { Earlier }
import ./search { Plan }
import ./staging { Stage }
import ./trials { Addons, Ending, Trial }
import ./workspaces { Workspace }

// `ran` says how the program ended, some time after it had started.
pub type Conclusion = fails_without_addons | ran(Ending)

type Session {
  launch: Launch,
  history: List<Trial> = [],  // This has just this run's trials.
  latest: Attempt? = none,
}

pub fn run(take launch: Launch, edit workspace: Workspace) -> Conclusion {
  // The program that the user is left with is that of the plan's last trial.
  claim before Attempt.follow(followed) {
    last search.next_step returned :finish(plan) and followed.trial == plan.launch
  }

  // The search is told of every trial that has run, and of no other, except that those which are
  // reused come first until they're dropped.
  claim before search.next_step(_, history, _) {
    is_what_ran(history)
      or (history.first_items(launch.earlier.trials.size) == launch.earlier.trials
        and is_what_ran(history[launch.earlier.trials.size..]))
  }

  // It's also told of every add-on that can be tried, in the user's order.
  claim before search.next_step(ranked, _, _) {
    ranked == launch.job.ranked.filter(addon => not launch.stage.absent.has(addon))
  }

  // What the user is told is what the search concluded.
  claim before report.explain_plan(explained, _, _) {
    last search.next_step returned :finish(plan) and explained == plan
  }

  claim if succeeds {
    last search.next_step returned step
      and (step is :blame_none(_)) == (result is :fails_without_addons)
  }

  // A run notes its findings only if it has found a working set, and before it prints that.
  claim before notes.save(_, _, _, _) { last search.next_step returned :finish(_) }
  claim before Session.print(_, _) {
    notes.save returned _ or last search.next_step returned :blame_none(_)
  }

  // It removes old runs only if that was asked for, between saving its notes and printing its
  // report.
  claim before old_runs.clear(_, keep) {
    launch.job.keep_runs == keep and notes.save returned _ and Session.print never called
  }

  // It never lets go of a run that has one of the two failures for which an add-on is left out.
  claim before Records.rely_only_on(_, runs) {
    last search.next_step(_, history, _) returned :finish(plan)
      and every omission in plan.omissions {
        report.has_both_failures(runs, omission.rejection, history)
      }
  }

  claim never uses Holds.keep_only except [Records.rely_only_on]

  // Each trial has the add-ons that the search asked for, and a record of its own.
  claim before attempts.run(_, number, addons, _, _, _) {
    last search.next_step returned :run_trial(asked)
      and addons == asked
      and number == attempts.run.calls.size + 1
  }

  claim before attempts.run(given, _, _, _, _, _) { given.criteria == launch.job.criteria }

  // Each trial's program is stopped before the next trial's folder is prepared, and so is the last.
  claim before attempts.run(_, _, _, _, _, _) { Attempt.stop.calls.size == attempts.run.calls.size }
  claim if succeeds { Attempt.stop.calls.size == attempts.run.calls.size }
  claim never uses program.start except [attempts.run]
  claim never uses Stage.prepare except [attempts.run]

  var session = Session { launch }
  conclusion = session.search_and_follow(edit workspace) catch e {
    session.stop_program()
    fail e
  }

  session.stop_program()
  conclusion
}

spec fn is_what_ran(history: [Trial]) -> Bool {
  history.size == attempts.run.calls.size and every trial in history {
    any attempts.run returned attempt { attempt.trial == trial }
  }
}

fn Session.search_and_follow(edit self, edit workspace: Workspace) -> Conclusion {
  proved require @history.is_empty() and @latest is none

  candidates = @launch.stage.candidates(@launch.job.ranked)
  loop {
    invariant @latest?.trial == @history.last()
    invariant @launch.earlier.trials.is_empty() or identical(@launch.earlier, old @launch.earlier)
    invariant @history.size == attempts.run.calls.size
    invariant Attempt.stop.calls.size == max(@history.size - 1, 0)
    invariant every trial in @history {
      any attempts.run returned attempt { attempt.trial == trial }
    }

    known = copy @launch.earlier.trials + copy @history
    match search.next_step(candidates, known, @launch.earlier.changed) {
      :run_trial(addons) => @run_trial(addons, edit workspace)
      :blame_none(bare) => {
        text = report.explain_bare_failure(bare, @history)
        @launch.records.save_report(text)
        @print(text)
        return :fails_without_addons
      }
      :finish(plan) => {
        @conclude(plan, known)
        io.print_error("The program is running. What it saves in its add-on folder won't be kept.")
        edit latest = @latest else panic("a plan's launch is the latest trial")
        return :ran(latest.follow())
      }
    }
  }
}

// Records and reports a working set. `known` has the trials that the search went by.
fn Session.conclude(edit self, plan: Plan, known: [Trial]) {
  stage = @launch.stage
  text = report.explain_plan(plan, @launch.job.ranked.size, known)
    + report.explain_uncopied(stage.uncopied())
    + report.explain_withheld(stage.withheld())
    + report.warn_if_isolated(plan, stage.lacks_neighbors())
    + report.mention_reuse(plan, known)
  @launch.records.save_report(text)
  notes.save(@launch.records, @launch.setup, @launch.tracker.versions(), known)

  // An omission has to be on record, so the runs that the report cites stay, however old.
  @launch.records.rely_only_on(report.cited_runs(plan, known))
  if @launch.job.keep_runs is some(keep) { @launch.records.clear_old_runs(keep) }
  @print(text)
}

fn Session.run_trial(edit self, addons: Addons, edit workspace: Workspace) {
  // The history grows by this trial alone, and only once its record is saved.
  claim if succeeds {
    any Records.save_trial(_, trial, _) returned _ { @history == old @history + [trial] }
  }

  @stop_program()
  attempt = attempts.run(
    @launch.job,
    @history.size + 1,
    addons,
    edit workspace,
    edit @launch.stage,
    @launch.records,
  )
  io.print_error(report.summary(attempt.trial))
  @history.push(attempt.trial)
  @latest = attempt
  @launch.tracker.drop_swapped(program.file_of(@launch.job.invocation))

  if @launch.earlier.is_refuted_by(@history) {
    io.print_error("These add-ons had started in an earlier run, so nothing is reused after all.")
    @launch.earlier = Earlier {}
  }
}

fn Session.stop_program(edit self) {
  if @latest.take() is some(attempt) { attempt.stop() }
}

fn Session.print(self, text: Str) {
  location = @launch.records.location
  io.write_stdout("{text}\nThe records are in {location}\n") catch e {
    // That's no reason to stop a program that has just started.
    Log.line("safe-mode: the report is in {location}, but wasn't printed: {e}")
  }
}
