// A trial is one start of the program with one set of add-ons. The list of trials is all that the
// search knows about the program.

// Add-ons, by their names in the installed folder.
pub type Addons = Set<Text>

pub type Ending = exited(code: Int) | killed(signal: Int)

pub type Outcome =
  | started
  | ended_before_ready(Ending)
  | ended_while_settling(Ending)
  | never_ready
  | never_quiet

// Trials are numbered from 1, in the order that they ran. `last_line` ends what the program
// printed.
pub data Trial { number: Size, addons: Addons, outcome: Outcome, last_line: Text = "" }

pub fn Trial.has_started(self) -> Bool { @outcome is :started }

// Returns a trial before this one in which the same add-ons failed.
pub fn earlier_failure(history: [Trial], trial: Trial) -> read Trial? {
  history.first_where(
    other => other.number < trial.number
      and other.addons == trial.addons
      and not other.has_started()
  )
}

pub fn plus(addons: Addons, addon: Str) -> Addons {
  var more = addons
  more.add(addon)
  more
}
