// Runs one trial, and keeps its record together with its process. No other module can put the two
// together, and stopping the process uses the attempt up.
import ./old_runs
import ./program { Invocation, Running }
import ./records { Records }
import ./report
import ./rescue { Ledger }
import ./staging { Stage }
import ./startup { Criteria }
import ./trials { Addons, Ending, Trial }
import ./workspaces { Workspace }

// `ranked` has every installed add-on, with the user's favorite first.
pub data Job {
  invocation: Invocation,
  criteria: Criteria,
  ranked: List<Text>,
  keep_runs: old_runs.Count?,
}

pub type Attempt { pub readonly trial: Trial, running: Running }

// The attempt before has to have been stopped.
pub fn run(
  job: Job,
  number: Size,
  addons: Addons,
  edit workspace: Workspace,
  edit stage: Stage,
  records: Records,
) -> Attempt {
  // The program is started just once, on a folder that has been prepared with these add-ons.
  claim program.start.calls.size <= 1
  claim before program.start(_, folder) {
    last Stage.prepare(_, staged) returned prepared and staged == addons and folder == prepared
  }

  claim before Stage.prepare(_, _) { program.start never called }

  // The files of the trial before are dealt with before the workspace is reset, and a later launch
  // could rescue this trial's from the moment that its program starts.
  claim before Stage.prepare(_, _) { Workspace.vacate returned _ }
  claim before program.start(_, _) {
    last Workspace.begin_trial(_, ledger) returned _
      and ledger.run == records.number
      and ledger.trial == number
  }

  // That's the process that's judged, by the user's criteria, and it's kept without being stopped.
  claim before Running.watch(watched, criteria) {
    criteria == job.criteria and is_the_one_started(watched)
  }

  claim if succeeds {
    is_the_one_started(result.running) and Running.stop never called
  }

  // The trial has the add-ons that were staged and the outcome that was seen, and so has its
  // record.
  claim if succeeds {
    result.trial.number == number
      and result.trial.addons == addons
      and last Running.watch returned seen
      and result.trial.outcome == seen.outcome
      and last Records.save_trial(_, saved, output) returned _
      and saved == result.trial
      and output == seen.output
  }

  workspace.vacate()
  addon_folder = stage.prepare(addons)
  workspace.begin_trial(Ledger { run: records.number, trial: number, layout: stage.layout() })

  var running = program.start(job.invocation, addon_folder)
  trial = {
    seen = running.watch(job.criteria)
    observed = Trial {
      number,
      addons,
      outcome: seen.outcome,
      last_line: report.last_line(seen.output),
      had_neighbors: not stage.lacks_neighbors(),
    }

    records.save_trial(observed, seen.output)
    observed
  } catch e {
    running.stop()
    fail e
  }

  Attempt { trial, running }
}

spec fn is_the_one_started(running: Running) -> Bool {
  any program.start returned started { running.is_same_process(started) }
}

pub fn Attempt.follow(edit self) -> Ending {
  claim before Running.follow(followed) { followed.is_same_process(old @running) }
  claim if succeeds { last Running.follow returned result }

  @running.follow()
}

pub fn Attempt.stop(take self) {
  claim any Running.stop(stopped) returned _ { stopped.is_same_process(old @running) }

  @running.stop()
}
