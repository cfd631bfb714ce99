// What a run that found a working set leaves in its records, for a later run to build on.
import bytes { Bytes }
import codec
import sha256
import ./holds { Holds }
import ./older_launchers
import ./records { Records }
import ./reuse { Basis, Earlier, Obstacle }
import ./startup { Criteria }
import ./trials { Trial }
import ./versions { Versions }

// What two runs have to share for one to build on the other. The folders are real paths, and
// `working_folder` is none if it has none.
pub data Setup is Bytes {
  installed: Text,
  working_folder: Text?,
  program: Text,
  arguments: List<Text>,
  variable: Text?,
  criteria: Criteria,
  watched: List<Text>,
}

// The name says whose notes they are, even if they're damaged.
fn Setup.file_name(self) -> Text { "notes-{codec.hex(sha256.sha256(bytes.encode(self))[..16])}" }

// Each trial ran with these versions, of whatever has one here.
data Notes { versions: Versions, trials: List<Trial> }

Notes is Bytes { is_saved = true }

const checksum_bytes = 32

fn encode(notes: Notes) -> List<u8> {
  body = bytes.encode(notes)
  concat([sha256.sha256(body), body])
}

fn decode(file: [u8]) -> Notes? {
  body = try file.slice(checksum_bytes, file.size)
  if not file.starts_with(sha256.sha256(body)) { return none }
  bytes.try_decode<Notes>(body)
}

pub fn save(records: Records, setup: Setup, versions: Versions, history: [Trial]) {
  notes = Notes { versions, trials: reuse.worth_noting(history) }
  records.save_notes(setup.file_name(), encode(notes))
}

// Returns the latest run that has notes for this setup, and those notes. It fails with an
// `Obstacle` if there are none to use.
fn load(top: Path, setup: Setup) -> (Int, Notes) {
  claim if succeeds { last decode returned some(noted) and result.1 == noted }

  if setup.working_folder is none { fail Obstacle.no_working_folder }
  (run, found) = records.latest_notes(top, setup.file_name()) else fail Obstacle.no_notes
  file = found else fail Obstacle.unreadable_notes(run)
  notes = decode(file) else fail Obstacle.damaged_notes(run)
  (run, notes)
}

// A trial in the notes of `run`, with what those leave unsaid filled in.
fn as_reused(top: Path, run: Int, trial: Trial) -> Trial {
  origin = trial.run else run
  had_neighbors =
    trial.had_neighbors else older_launchers.had_neighbors(records.report_of(top, origin))
  Trial { ..trial, run: origin, had_neighbors }
}

pub data Recalled { basis: Basis, earlier: Earlier }

// Finds what a run can reuse from the records in `top`, and holds just the runs that have those
// trials. `can_offer_neighbors` may be slow, so it's only asked if that matters.
pub fn recall(
  top: Path,
  setup: Setup,
  now: Versions,
  candidates: [Text],
  edit holds: Holds,
  can_offer_neighbors: fn() -> Bool,
) -> Recalled {
  claim if succeeds {
    every trial in result.earlier.trials {
      last decode returned some(noted) and reuse.is_unchanged(trial.addons, noted.versions, now)
    }
  }

  (run, notes) = load(top, setup) catch Obstacle(obstacle) {
    return Recalled { basis: :nothing(obstacle), earlier: Earlier {} }
  }

  recorded = notes.trials
    .map(trial => as_reused(top, run, trial))
    .filter(trial => records.hold_record(top, trial, edit holds))
  usable = drop_isolated(recorded, can_offer_neighbors)
  earlier = reuse.carry_over(usable, notes.versions, now, candidates)
  holds.keep_only(earlier.trials.filter_map(trial => trial.run))
  if earlier != Earlier {} { return Recalled { basis: :run(run), earlier } }

  were_all_isolated = usable.is_empty() and not recorded.is_empty()
  Recalled { basis: :nothing(why_useless(run, notes, now, were_all_isolated)), earlier }
}

// Leaves out the trials that went without the neighbors, unless this run has to as well.
fn drop_isolated(trials: [Trial], can_offer_neighbors: fn() -> Bool) -> List<Trial> {
  with_neighbors = trials.filter(trial => trial.had_neighbors == true)
  if with_neighbors.size == trials.size or can_offer_neighbors() { with_neighbors } else { trials }
}

// Why notes that could be read gave nothing to build on.
fn why_useless(run: Int, notes: Notes, now: Versions, were_all_isolated: Bool) -> Obstacle {
  if now.program is none { return :unchecked_program }
  if not notes.versions.has_same_program(now) { return :other_program(run) }
  if were_all_isolated { :no_neighbors(run) } else { :no_trial_holds(run) }
}
