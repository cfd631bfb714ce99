// What a run that found a working set leaves in its records, for a later run to build on.
import bytes { Bytes }
import codec
import sha256
import ./holds { Holds }
import ./older_launchers
import ./records { Records }
import ./reuse { Earlier }
import ./runs
import ./startup { Criteria }
import ./trials { Trial }
import ./versions { Versions }

// What two runs have to share for one to build on the other. The folders are real paths, and
// `working_folder` is none if it has none.
pub data Setup is Bytes {
  installed: Text,
  working_folder: Text?,
  program: Text,
  arguments: List<Text>,
  variable: Text?,
  criteria: Criteria,
  watched: List<Text>,
}

// The name says whose notes they are, even if they're damaged.
fn Setup.file_name(self) -> Text { "notes-{codec.hex(sha256.sha256(bytes.encode(self))[..16])}" }

// Each trial ran with these versions, of whatever has one here.
data Notes { versions: Versions, trials: List<Trial> }

Notes is Bytes { is_saved = true }

const checksum_bytes = 32

fn encode(notes: Notes) -> List<u8> {
  body = bytes.encode(notes)
  concat([sha256.sha256(body), body])
}

fn decode(file: [u8]) -> Notes? {
  body = try file.slice(checksum_bytes, file.size)
  if not file.starts_with(sha256.sha256(body)) { return none }
  bytes.try_decode<Notes>(body)
}

pub fn save(records: Records, setup: Setup, versions: Versions, history: [Trial]) {
  notes = Notes { versions, trials: reuse.worth_noting(history) }
  records.save_notes(setup.file_name(), encode(notes))
}

// `news` tells the user which run is built on, or why none is.
pub data Recalled { earlier: Earlier, news: Text }

fn nothing(reason: Str) -> Recalled {
  Recalled { earlier: Earlier {}, news: "Nothing is reused, since {reason}." }
}

// Finds what a run can reuse from the records in `top`, and holds just the runs that have those
// trials. `can_offer_neighbors` may be slow, so it's only asked if that matters.
pub fn recall(
  top: Path,
  setup: Setup,
  now: Versions,
  candidates: [Text],
  edit holds: Holds,
  can_offer_neighbors: fn() -> Bool,
) -> Recalled {
  claim if succeeds {
    every trial in result.earlier.trials {
      last decode returned some(noted) and reuse.is_unchanged(trial.addons, noted.versions, now)
    }
  }

  if setup.working_folder is none { return nothing("the working folder has no path") }
  (run, file) = records.latest_notes(top, setup.file_name())
    else return nothing("no run with this program, these options and these folders has left notes")
  notes = decode(file else return nothing("the notes of {runs.name_of(run)} can't be read"))
    else return nothing("the notes of {runs.name_of(run)} are damaged")

  recorded = notes.trials
    .map(trial => {
      origin = trial.run else run
      Trial {
        ..trial,
        run: origin,
        had_neighbors: trial.had_neighbors
          else older_launchers.had_neighbors(records.report_of(top, origin)),
      }
    })
    .filter(trial => records.hold_record(top, trial, edit holds))
  with_neighbors = recorded.filter(trial => trial.had_neighbors == true)
  must_drop = with_neighbors.size < recorded.size and can_offer_neighbors()
  earlier = reuse.carry_over(
    if must_drop { with_neighbors } else { recorded },
    notes.versions,
    now,
    candidates,
  )
  holds.keep_only(earlier.trials.filter_map(trial => trial.run))
  if earlier != Earlier {} {
    count = earlier.trials.size.with_noun("trial", "trials")
    Recalled { earlier, news: "Building on {runs.name_of(run)}, with {count} to reuse." }
  } else if now.program is none {
    nothing("the program or a watched path can't be checked for changes")
  } else if not notes.versions.has_same_program(now) {
    nothing("the program or a watched path isn't what {runs.name_of(run)} had")
  } else if must_drop and with_neighbors.is_empty() {
    nothing("{runs.name_of(run)} went without the add-on folder's neighbors, which this run has")
  } else {
    nothing(
      "each trial of {runs.name_of(run)} has lost its record, or had an add-on that has changed or gone"
    )
  }
}
