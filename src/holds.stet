// Marks the runs that a launcher is using, so that no other launcher removes them. A hold is a
// shared lock on the run's folder, and so it ends with the launcher, even one that's killed.
import io
import ./runs

pub type Holds { locks: Map<Int, io.Lock> = Map() }

pub fn Holds.new() -> Holds { Holds {} }

// Returns false if the run has been removed, or is being removed.
pub fn Holds.add(edit self, top: Path, run: Int) -> Bool {
  if @locks.has(run) { return true }
  folder = runs.lock_path(runs.folder_of(top, run))
  lock = io.lock(folder, 0s, shared: true) catch io.Error { reason: :busy | :missing, .. } {
    return false
  }

  // It may have gone between being opened and being locked.
  if not io.exists(folder) { return false }
  @locks[run] = lock
  true
}

// Releases all the others.
pub fn Holds.keep_only(edit self, kept: [Int]) { @locks.retain((run, _) => kept.has(run)) }
