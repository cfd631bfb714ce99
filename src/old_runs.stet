// Removes old runs from the records folder, for --keep-runs.
import io
import ./complaints { complain }
import ./paths { is_folder }
import ./runs

pub type Count = Int where it >= 1, "has to be 1 or more"

// Removes the runs in `top`, but for the newest `keep` and those that a launcher holds. Whatever
// goes wrong is only reported, since it's no reason to stop a program that has just started.
pub fn clear(top: Path, keep: Count) {
  // Each run that's removed was found here, and so were `keep` others with higher numbers.
  claim before remove_unless_held(folder) {
    last find_runs(searched) returned found and searched == top and any run in found {
      folder == runs.folder_of(top, run) and found.count(other => other > run) >= keep
    }
  }

  claim never uses files except [files.read, remove_unless_held]

  numbers = find_runs(top) catch e { return complain("can't look for old runs: {e.unquoted()}") }
  var removed = 0
  for run in all_but_newest(numbers, keep) {
    was_removed = remove_unless_held(runs.folder_of(top, run)) catch e {
      complain("can't remove {runs.name_of(run)}: {e.unquoted()}")
      continue
    }

    if was_removed { removed += 1 }
  }

  if removed > 0 {
    io.print_error("Removed the records of {removed.with_noun("old run", "old runs")}.")
  }
}

fn find_runs(top: Path) -> List<Int> {
  claim if succeeds {
    every run in result {
      (any io.list_names returned names { names.has("run-{run}") })
        and run >= 0
        and is_folder(runs.folder_of(top, run)) returned true
    }
  }

  io.list_names(top).filter_map(name => runs.number_in(name)).filter(run => {
    is_folder(runs.folder_of(top, run)) catch e {
      complain("can't look at {runs.name_of(run)}: {e.unquoted()}")
      false
    }
  })
}

fn all_but_newest(numbers: [Int], keep: Count) -> List<Int> {
  claim every run: Int {
    result.has(run) == (numbers.has(run) and numbers.count(other => other > run) >= keep)
  }

  if numbers.size <= keep { return [] }
  ordered = numbers.sorted()
  oldest_kept = ordered[numbers.size - keep]
  prove every run: Int {
    (numbers.count(other => other > run) >= keep) == (run < oldest_kept)
  } by {
    count_above(ordered, numbers.size - keep, run)
  }

  ordered.filter(run => run < oldest_kept)
}

proof fn count_above(ordered: [Int], at: Int, run: Int) {
  require ordered.is_sorted() and 0 <= at < ordered.size
  claim (ordered.count(other => other > run) >= ordered.size - at) == (run < ordered[at])
}

// Returns false if a launcher holds the run, or if another is removing it or has done so.
fn remove_unless_held(folder: Path) -> Bool {
  // It removes just that folder, and only once it has locked out every hold.
  claim before io.remove_tree(path, _) {
    path == folder
      and last io.lock(locked, _, is_shared) returned _
      and locked == runs.lock_path(folder)
      and not is_shared
      and last is_folder(folder) returned true
  }

  claim never uses files except [files.read, io.lock, io.remove_tree]

  _alone = io.lock(runs.lock_path(folder), 0s) catch io.Error { reason: :busy | :missing, .. } {
    return false
  }

  if not is_folder(folder) { return false }
  io.remove_tree(folder, durable: false)
  true
}
