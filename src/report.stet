// Puts trials and conclusions into words. File names and the program's output are other people's
// text, so their control characters are replaced.
import printf { replace_control_chars }
import system
import unix
import ./colors
import ./reuse { Basis, Obstacle }
import ./routes { max_surveyed_folders }
import ./runs { name_of }
import ./search { Omission, Plan }
import ./trials { Addons, Ending, Outcome, Trial, earlier_failure }

pub fn describe_ending(ending: Ending) -> Text {
  match ending {
    :exited(code) => "exited with code {code}"
    :killed(number) => {
      signal = unix.SignalKind.of_number(number) else return "was killed by signal {number}"
      "was killed by SIG{signal.name.upper_ascii()}"
    }
  }
}

fn describe(outcome: Outcome) -> Text {
  match outcome {
    :started => "started"
    :ended_before_ready(ending) => "{describe_ending(ending)} before it was ready"
    :ended_while_settling(ending) => "{describe_ending(ending)} just after it was ready"
    :never_ready => "didn't print its ready message in time"
    :never_quiet => "was ready, but didn't go quiet in time"
  }
}

pub fn summary(trial: Trial) -> Text {
  "Trial {trial.number}, with {count(trial.addons.size)}: the program {describe(trial.outcome)}."
}

// The start of a trial's record, which the program's output follows.
pub fn record_heading(trial: Trial) -> Text {
  addons = names(trial.addons).map(name => "  {name}\n").join("")
  "{summary(trial)}\n\nAdd-ons:\n{addons}\nOutput:\n"
}

// `installed` also counts the add-ons that couldn't be tried.
pub fn explain_plan(plan: Plan, installed: Size, history: [Trial]) -> Text {
  kept = plan.launch.addons.size
  var text =
    "Started with {kept.with_commas()} of {count(installed)} (trial {plan.launch.number}).\n"
  for omission in plan.omissions { text.add("\n{explain_omission(omission, history)}") }
  text + warn_if_erratic(history)
}

fn explain_omission(omission: Omission, history: [Trial]) -> Text {
  control = omission.clash.control
  failure = omission.clash.failure
  name = replace_control_chars(omission.addon)
  partners = in_prose(names(control.addons))
  var text = match control.addons.size {
    0 => "Left out {name}, which fails on its own.\n"
    1 => "Left out {name}, which clashes with {partners}.\n"
    else => "Left out {name}, which clashes with {partners} together.\n"
  }

  text.add(
    cite(failure, if control.addons.is_empty() { "only {name}" } else { "only these" }, history)
  )
  if not control.addons.is_empty() { text.add(cite(control, "only {partners}", history)) }
  if omission.rejection != failure {
    text.add(cite(omission.rejection, "{name} and all that were kept", history))
  }

  text
}

pub fn explain_bare_failure(bare: Trial, history: [Trial]) -> Text {
  "The program fails with no add-ons, so none is blamed.\n{cite(bare, "no add-ons", history)}"
    + warn_if_erratic(history)
}

fn cite(trial: Trial, contents: Str, history: [Trial]) -> Text {
  var text = "  Trial {label(trial)}, with {contents}: the program {describe(trial.outcome)}.\n"
  if trial.has_started() { return text }
  if not trial.last_line.is_empty() { text.add("    It last printed: {trial.last_line}\n") }
  if earlier_failure(history, trial) is some(earlier) {
    text.add("    It also failed in trial {label(earlier)}.\n")
  }

  text
}

fn label(trial: Trial) -> Text {
  if trial.run is some(run) { "{trial.number} of {name_of(run)}" } else { "{trial.number}" }
}

pub fn explain_basis(basis: Basis, reused: Size) -> Text {
  match basis {
    :run(run) => "Building on {name_of(run)}, with {reused.with_noun("trial", "trials")} to reuse."
    :nothing(obstacle) => "Nothing is reused, since {describe_obstacle(obstacle)}."
  }
}

fn describe_obstacle(obstacle: Obstacle) -> Text {
  match obstacle {
    :no_working_folder => "the working folder has no path"
    :no_notes => "no run with this program, these options and these folders has left notes"
    :unreadable_notes(run) => "the notes of {name_of(run)} can't be read"
    :damaged_notes(run) => "the notes of {name_of(run)} are damaged"
    :unchecked_program => "the program or a watched path can't be checked for changes"
    :other_program(run) => "the program or a watched path isn't what {name_of(run)} had"
    :no_neighbors(run) =>
      "{name_of(run)} went without the add-on folder's neighbors, which this run has"
    :no_trial_holds(run) =>
      "each trial of {name_of(run)} has lost its record, or had an add-on that has changed or gone"
  }
}

pub fn mention_reuse(plan: Plan, history: [Trial]) -> Text {
  if cited_runs(plan, history).is_empty() { return "" }
  "\nEarlier trials were reused. Run without --reuse to try everything again.\n"
}

// `failure` and an earlier one with the same add-ons, if there is one, are each in this run or in
// one of `runs`.
pub spec fn has_both_failures(runs: [Int], failure: Trial, history: [Trial]) -> Bool {
  (if failure.run is some(run) { runs.has(run) })
    and if earlier_failure(history, failure)?.run is some(first) { runs.has(first) }
}

// The earlier runs whose trials `explain_plan` names. A run may be listed more than once.
pub fn cited_runs(plan: Plan, history: [Trial]) -> List<Int> {
  claim every omission in plan.omissions { has_both_failures(result, omission.rejection, history) }

  plan.omissions.flat_map(omission => runs_behind(omission, history))
}

fn runs_behind(omission: Omission, history: [Trial]) -> List<Int> {
  control = omission.clash.control
  runs = [
    omission.rejection.run,
    earlier_failure(history, omission.rejection)?.run,
    omission.clash.failure.run,
    earlier_failure(history, omission.clash.failure)?.run,
    if control.addons.is_empty() { none } else { control.run },
  ]

  runs.filter_map(run => run)
}

fn warn_if_erratic(history: [Trial]) -> Text {
  own = history.filter(trial => not trial.is_reused())
  for failure in own {
    if failure.has_started() { continue }
    success =
      own.first_where(trial => trial.has_started() and trial.addons == failure.addons) else continue
    return "\nThe same add-ons started in trial {success.number} and failed in trial {failure.number}, "
      + "so another run may come out differently.\n"
  }

  ""
}

pub fn explain_uncopied(uncopied: Map<Text, system.FsError>) -> Text {
  if uncopied.is_empty() { return "" }
  lines = uncopied.map((path, reason) => "  {replace_control_chars(path)}: {reason}\n")
  "\nThese couldn't be read, so the trials ran without them:\n{lines.sorted().join("")}"
}

pub fn explain_withheld(links: Set<Text>) -> Text {
  if links.is_empty() { return "" }
  lines = names(links).map(path => "  {path}\n")
  "\nThese links could lead back to the installed add-ons, so the trials ran without them:\n{lines.join("")}"
}

// older_launchers.stet looks for these very words in old reports.
pub const isolation_warning = "The trials ran without what's beside the add-on folder"

pub fn warn_if_isolated(plan: Plan, lacks_neighbors: Bool) -> Text {
  if plan.omissions.is_empty() or not lacks_neighbors { return "" }
  "\n{isolation_warning}, since that leads to more than "
    + "{max_surveyed_folders.with_commas()} folders or couldn't be searched. "
    + "An add-on that was left out may only need something there.\n"
}

// As much of a line as is worth quoting. The trial's record has the rest.
const quoted_bytes = 200

// Returns the last line that has any text in it, without its color and cursor codes.
pub fn last_line(output: [u8]) -> Text {
  var filter = colors.Filter()
  for line in reverse filter.pass(output).utf8_lossy().split_in(line_ends).list() {
    if not line.is_blank() {
      return replace_control_chars(line.trim().first_bytes(quoted_bytes))
    }
  }

  ""
}

const line_ends = ascii_set("\r\n")

fn count(addons: Int) -> Text { addons.with_noun("add-on", "add-ons") }

fn names(addons: Addons) -> List<Text> {
  addons.keys().sorted().map(name => replace_control_chars(name))
}

fn in_prose(words: [Text]) -> Text {
  if words.size <= 1 { return words.join("") }
  "{words[..words.size - 1].join(", ")} and {words[words.size - 1]}"
}
