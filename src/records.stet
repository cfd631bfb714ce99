// The folder where the launcher keeps its own files. Several launchers may use it at once, and the
// user may keep other things in it.
//
//     run-N/trial-M.txt     a trial's add-ons, outcome and output
//     run-N/report.txt      what that run concluded
//     run-N/notes-X         what a later run can reuse, if its options have the digest X
//     rescued-N/trial-M/    the files that the program left in that trial's workspace
//     temporary-addons/     workspaces, in use or left behind, their ledgers, and any files that
//                           the user keeps there (see workspaces.stet)
import file_details
import io
import system
import ./holds { Holds }
import ./old_runs
import ./paths
import ./records_folder { RecordsFolder }
import ./report
import ./rescue
import ./runs
import ./trials { Trial }
import ./workspaces

// One run's records. `location` is for the user to read. `holds` has this run, and the earlier ones
// whose trials it relies on.
pub type Records {
  top: Path,
  pub readonly number: Int,
  folder: Path,
  pub readonly location: Text,
  holds: Holds,
}

pub fn Records.create(top: RecordsFolder, take holds: Holds = Holds.new()) -> Records {
  var number = Int(run_numbers(top.path).max() else 0)
  loop {
    number += 1
    folder = runs.folder_of(top.path, number)

    // Another launcher may have just taken this number.
    file_details.make_folder(folder, 0o700) catch io.Error { reason: :exists, .. } { continue }

    // Until it's held, another launcher could take it for an old run.
    if not holds.add(top.path, number) { continue }
    return Records {
      top: top.path,
      number,
      folder,
      location: top.show(runs.name_of(number)),
      holds,
    }
  }
}

fn run_numbers(top: Path) -> List<u32> {
  io.list_names(top).filter_map(name => runs.number_to_follow(name))
}

fn record_name(trial: Trial) -> Text { "trial-{trial.number.zero_pad(3)}.txt" }

pub fn Records.save_trial(self, trial: Trial, output: [u8]) {
  claim if succeeds {
    any io.save(_, saved, _) returned _ { saved == report.record_heading(trial).bytes + output }
  }

  io.save("{@folder}/{record_name(trial)}", concat([report.record_heading(trial), output]))
}

pub fn Records.save_report(self, text: Str) { io.save("{@folder}/report.txt", text) }

pub fn Records.save_notes(self, name: Str, notes: [u8]) { io.save("{@folder}/{name}", notes) }

// From now on, this run relies on no earlier runs but these.
pub fn Records.rely_only_on(edit self, earlier: [Int]) { @holds.keep_only(earlier + [@number]) }

pub fn Records.clear_old_runs(self, keep: old_runs.Count) { old_runs.clear(@top, keep) }

// Returns the latest run that has notes of this name, and their bytes if they can be read.
pub fn latest_notes(top: Path, name: Str) -> (Int, List<u8>?)? {
  for run in reverse run_numbers(top).sorted() {
    file = some(io.read("{runs.folder_of(top, run)}/{name}")) catch e {
      if e.reason is :missing | :not_folder { continue }
      none
    }

    return (run, file)
  }

  none
}

// Returns none if it can't be read.
pub fn report_of(top: Path, run: Int) -> List<u8>? {
  some(io.read("{runs.folder_of(top, run)}/report.txt")) catch _ { none }
}

// Whether a reused trial's record is still there, and is that trial's. Its run is held first, so
// that the record stays.
pub fn hold_record(top: Path, trial: Trial, edit holds: Holds) -> Bool {
  run = trial.run else panic("the trial is reused")
  is_held = holds.add(top, run) catch _ { false }
  if not is_held { return false }

  heading = report.record_heading(trial)
  found = file_details.open_regular_file("{runs.folder_of(top, run)}/{record_name(trial)}")
      .read_exact(0, heading.size) catch _ {
    none
  }

  found is some(start) and start == heading.bytes
}

// The real paths of the two folders in which launchers make things. The user may keep files in
// both.
pub type Territory { top: Text, temporary: Text? }

pub fn Territory.of(top: Path) -> Territory {
  temporary = some(io.real_path(workspaces.place_in(top))) catch io.Error { reason: :missing, .. } {
    none
  }

  Territory { top: io.real_path(top), temporary }
}

pub fn Territory.is_shared(self, real: Str) -> Bool { real == @top or @temporary == real }

// Whether this is a run, a run's rescued files, a workspace or a ledger.
pub fn Territory.is_launchers(self, real: Str) -> Bool {
  (_, some(name)) = real.cut_last('/') else return false
  parent = paths.parent_of(real)
  if @temporary == parent and workspaces.is_own_name(name) { return true }
  parent == @top
    and (runs.number_in(name) is not none or rescue.is_shelter_name(name))
    and (paths.is_folder(system.any_path(real)) catch _ { false })
}
