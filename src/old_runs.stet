// Removes old runs from the records folder, for --keep-runs.
import io
import system
import tasks

pub type Count = Int where it >= 1, "has to be 1 or more"

// Removes the runs in `top`, but for the newest `keep` and those that a launcher holds. Whatever
// goes wrong is only reported, since it's no reason to stop a program that has just started.
pub fn clear(top: Path, keep: Count) {
  runs = find_runs(top) catch e { return complain("can't look for old runs", e) }
  var removed = 0
  for run in all_but_newest(runs, keep) {
    was_removed = remove_unless_held(folder_of(top, run)) catch e {
      complain("can't remove run-{run}", e)
      continue
    }

    if was_removed { removed += 1 }
  }

  if removed > 0 {
    io.print_error("Removed the records of {removed.with_noun("old run", "old runs")}.")
  }
}

fn folder_of(top: Path, run: Int) -> Path { "{top}/run-{run}" }

// Returns none unless the name is just as a launcher would write it.
fn number_in(name: Str) -> Int? {
  number = try (try name.strip_prefix("run-")).to_int()
  if number >= 0 and name == "run-{number}" { number } else { none }
}

fn is_folder(path: Path) -> Bool { io.stat_no_follow(path)?.kind == :folder }

fn find_runs(top: Path) -> List<Int> {
  io.list_names(top).filter_map(name => number_in(name)).filter(run => {
    is_folder(folder_of(top, run)) catch e {
      complain("can't look at run-{run}", e)
      false
    }
  })
}

fn all_but_newest(runs: [Int], keep: Count) -> List<Int> {
  copy runs.sorted().first_items(max(runs.size - keep, 0))
}

// Returns false if a launcher holds the run, or if another is removing it or has done so.
fn remove_unless_held(folder: Path) -> Bool {
  _alone = io.lock("{folder}/", 0s) catch io.Error { reason: :busy | :missing, .. } { return false }
  if not is_folder(folder) { return false }
  io.remove_tree(folder, durable: false)
  true
}

fn complain(problem: Str, cause: io.Error) {
  // A signal makes file calls fail too, which isn't worth reporting.
  if tasks.is_canceled() { return }
  Log.line("safe-mode: {system.unquoted_line("{problem}: {cause.unquoted()}")}")
}
