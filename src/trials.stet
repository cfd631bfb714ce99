// A trial is one start of the program with one set of add-ons. The list of trials is all that the
// search knows about the program.

// Add-ons, by their names in the installed folder.
pub type Addons = Set<Text>

pub type Ending = exited(code: Int) | killed(signal: Int)

pub type Outcome =
  | started
  | ended_before_ready(Ending)
  | ended_while_settling(Ending)
  | never_ready
  | never_quiet

// Each run numbers its trials from 1, in the order that they ran. `last_line` ends what the program
// printed. If the trial is reused, `run` is the number of the earlier run that has its record.
// `had_neighbors` is none in the notes of a launcher that didn't keep track of that.
pub data Trial {
  number: Size,
  addons: Addons,
  outcome: Outcome,
  last_line: Text = "",
  run: Int? = none,
  had_neighbors: Bool? = none,
}

pub fn Trial.has_started(self) -> Bool { @outcome is :started }

pub fn Trial.is_reused(self) -> Bool { @run is not none }

pub fn Trial.is_before(self, other: Trial) -> Bool {
  // No trial is its own repeat.
  claim if result { @run != other.run or @number != other.number }

  if @run == other.run { return @number < other.number }
  (@run else return false) < (other.run else return true)
}

// Returns a trial before this one in which the same add-ons failed.
pub fn earlier_failure(history: [Trial], trial: Trial) -> read Trial? {
  history.first_where(
    other => other.is_before(trial) and other.addons == trial.addons and not other.has_started()
  )
}

// Of the trials that started with the same add-ons as `start`, returns the one for a report to
// cite. It's the last of the first run that has any, and so stays the same from day to day.
pub fn cited_start(history: [Trial], start: Trial) -> Trial {
  claim result.addons == start.addons
  claim result == start or (history.has(result) and result.outcome is :started)

  starts = history.filter(trial => trial.has_started() and trial.addons == start.addons)
  starts.last_where(trial => trial.run == starts[0].run) else panic("`start` is in the history")
}

pub fn plus(addons: Addons, addon: Str) -> Addons {
  var more = addons
  more.add(addon)
  more
}
