// Runs the trials that the search asks for. The last one is the user's own session: its program is
// left running, so the set that the user gets is the very one that was seen to start.
import io
import ./program { Invocation, Running }
import ./records { Records }
import ./report
import ./search
import ./staging { Stage }
import ./startup { Criteria }
import ./trials { Addons, Ending, Trial }

// `ranked` has every installed add-on, with the user's favorite first.
pub data Job { invocation: Invocation, criteria: Criteria, ranked: List<Text> }

// `ran` says how the program ended, some time after it had started.
pub type Conclusion = fails_without_addons | ran(Ending)

type Session {
  job: Job,
  stage: Stage,
  records: Records,
  history: List<Trial> = [],
  running: Running? = none,
}

pub fn run(job: Job, take stage: Stage, take records: Records) -> Conclusion {
  var session = Session { job, stage, records }
  conclusion = session.search_and_follow() catch e {
    session.stop_program()
    fail e
  }

  session.stop_program()
  conclusion
}

fn Session.search_and_follow(edit self) -> Conclusion {
  candidates = @job.ranked.filter(addon => not @stage.absent.has(addon))
  loop {
    match search.next_step(candidates, @history) {
      :run_trial(addons) => @run_trial(addons)
      :blame_none(bare) => {
        @publish(report.explain_bare_failure(bare, @history))
        return :fails_without_addons
      }
      :finish(plan) => {
        @publish(
          report.explain_plan(plan, @job.ranked.size, @history)
            + report.explain_uncopied(@stage.uncopied)
            + report.explain_withheld(@stage.withheld)
        )
        io.print_error("The program is running. What it saves in its add-on folder won't be kept.")
        edit running = @running else panic("a plan's launch is the latest trial")
        return :ran(running.follow())
      }
    }
  }
}

fn Session.run_trial(edit self, addons: Addons) {
  // The history grows by this trial alone, and only once its record is saved.
  claim if succeeds {
    any Records.save_trial(_, trial, _) returned _ { @history == old @history + [trial] }
  }

  @stop_program()
  var running = program.start(@job.invocation, @stage.prepare(addons))
  seen = running.watch(@job.criteria) catch e {
    running.stop()
    fail e
  }

  @running = running
  trial = Trial {
    number: @history.size + 1,
    addons,
    outcome: seen.outcome,
    last_line: report.last_line(seen.output),
  }

  @records.save_trial(trial, seen.output)
  io.print_error(report.summary(trial))
  @history.push(trial)
}

fn Session.stop_program(edit self) {
  if @running.take() is some(running) { running.stop() }
}

fn Session.publish(self, text: Str) {
  @records.save_report(text)
  io.write_stdout("{text}\nThe records are in {@records.location}\n") catch e {
    // That's no reason to stop a program that has just started.
    Log.line("safe-mode: the report is in {@records.location}, but wasn't printed: {e}")
  }
}
