// Removes old runs from the records folder, for --keep-runs.
import io
import ./complaints { complain }
import ./paths { is_folder }

pub type Count = Int where it >= 1, "has to be 1 or more"

// Removes the runs in `top`, but for the newest `keep` and those that a launcher holds. Whatever
// goes wrong is only reported, since it's no reason to stop a program that has just started.
pub fn clear(top: Path, keep: Count) {
  // Each run that's removed was found here, and so were `keep` others with higher numbers.
  claim before remove_unless_held(folder) {
    last find_runs(searched) returned found and searched == top and any run in found {
      folder == folder_of(top, run) and found.count(other => other > run) >= keep
    }
  }

  claim never uses files except [files.read, remove_unless_held]

  runs = find_runs(top) catch e { return complain("can't look for old runs: {e.unquoted()}") }
  var removed = 0
  for run in all_but_newest(runs, keep) {
    was_removed = remove_unless_held(folder_of(top, run)) catch e {
      complain("can't remove run-{run}: {e.unquoted()}")
      continue
    }

    if was_removed { removed += 1 }
  }

  if removed > 0 {
    io.print_error("Removed the records of {removed.with_noun("old run", "old runs")}.")
  }
}

fn folder_of(top: Path, run: Int) -> Path { "{top}/run-{run}" }

// Returns none unless the name is just as a launcher would write it.
pub fn number_in(name: Str) -> Int? {
  number = try (try name.strip_prefix("run-")).to_int()
  if number >= 0 and name == "run-{number}" { number } else { none }
}

fn find_runs(top: Path) -> List<Int> {
  claim if succeeds {
    every run in result {
      (any io.list_names returned names { names.has("run-{run}") })
        and run >= 0
        and is_folder(folder_of(top, run)) returned true
    }
  }

  io.list_names(top).filter_map(name => number_in(name)).filter(run => {
    is_folder(folder_of(top, run)) catch e {
      complain("can't look at run-{run}: {e.unquoted()}")
      false
    }
  })
}

fn all_but_newest(runs: [Int], keep: Count) -> List<Int> {
  claim every run: Int {
    result.has(run) == (runs.has(run) and runs.count(other => other > run) >= keep)
  }

  if runs.size <= keep { return [] }
  ordered = runs.sorted()
  oldest_kept = ordered[runs.size - keep]
  prove every run: Int {
    (runs.count(other => other > run) >= keep) == (run < oldest_kept)
  } by {
    count_above(ordered, runs.size - keep, run)
  }

  ordered.filter(run => run < oldest_kept)
}

proof fn count_above(ordered: [Int], at: Int, run: Int) {
  require ordered.is_sorted() and 0 <= at < ordered.size
  claim (ordered.count(other => other > run) >= ordered.size - at) == (run < ordered[at])
}

// Returns false if a launcher holds the run, or if another is removing it or has done so.
fn remove_unless_held(folder: Path) -> Bool {
  // It removes just that folder, and only once it has locked out every hold.
  claim before io.remove_tree(path, _) {
    path == folder
      and last io.lock(locked, _, is_shared) returned _
      and locked == with_slash(folder)
      and not is_shared
      and last is_folder(folder) returned true
  }

  claim never uses files except [files.read, io.lock, io.remove_tree]

  _alone = io.lock(with_slash(folder), 0s) catch io.Error { reason: :busy | :missing, .. } {
    return false
  }

  if not is_folder(folder) { return false }
  io.remove_tree(folder, durable: false)
  true
}

// Without the slash, locking a missing folder would leave a file in its place.
fn with_slash(folder: Path) -> Path { "{folder}/" }
