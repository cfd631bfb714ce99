// Gets everything ready for the first trial.
import io
import ./attempts { Job }
import ./holds { Holds }
import ./notes { Setup }
import ./program
import ./records { Records }
import ./records_folder { RecordsFolder }
import ./report
import ./requests { Request }
import ./reuse { Earlier }
import ./staging { Stage }
import ./versions { Tracker }

// What a session works with.
pub data Launch {
  job: Job,
  setup: Setup,
  stage: Stage,
  tracker: Tracker,
  records: Records,
  earlier: Earlier,
}

// Copies the add-ons to an empty workspace, finds what can be reused, and begins the run's records.
pub fn prepare(request: Request, top: RecordsFolder, workspace: Path) -> Launch {
  io.print_error("Making a temporary copy of the add-ons.")
  var (tracker, stage) = versions.track_and_copy(request.sources, workspace, () => {
    program.file_of(request.job.invocation)
  })

  var earlier = Earlier {}, holds = Holds.new()
  if request.reuse {
    now = tracker.recheck()  // An update may have come during the copying.
    candidates = stage.candidates(request.job.ranked)
    recalled = notes.recall(top.path, request.setup, now, candidates, edit holds, () => {
      stage.survey_neighbors()
      not stage.lacks_neighbors()
    })

    earlier = recalled.earlier
    io.print_error(report.explain_basis(recalled.basis, earlier.trials.size))
  }

  own_records = Records.create(top, holds)
  Launch { job: request.job, setup: request.setup, stage, tracker, records: own_records, earlier }
}
