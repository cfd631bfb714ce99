// Decides which add-ons to try next, and which to keep.
//
// The search has no state of its own. Each step runs it from the top against the trials so far,
// until it needs the result of a set that hasn't been tried. That takes far less time than starting
// a program does, and it means that every conclusion rests on a recorded trial.
import ./trials { Addons, Trial, plus }

pub type Step =
  | run_trial(Addons)
  | blame_none(Trial)  // The program failed in this trial, which had no add-ons.
  | finish(Plan)

// `launch` is the latest trial, so its program is still running. It has the add-ons that are kept.
pub data Plan { launch: Trial, omissions: List<Omission> }

// In `rejection`, the program failed with the kept add-ons and this one.
pub data Omission { addon: Text, rejection: Trial }

// The search can't go on until this set has been tried.
data Untried { addons: Addons }

// `ranked` has every installed add-on, with the user's favorite first.
pub fn next_step(ranked: [Text], history: [Trial]) -> Step {
  if history.first_where(trial => trial.addons.is_empty() and not trial.has_started())
      is some(bare) {
    return :blame_none(bare)
  }

  :finish(make_plan(ranked, history) catch untried { return :run_trial(untried.addons) })
}

fn make_plan(ranked: [Text], history: [Trial]) -> Plan {
  everything = trial_of(history, Set.of(ranked))
  if everything.has_started() {
    return Plan { launch: running(history, everything), omissions: [] }
  }

  bare = trial_of(history, Set())
  if is_relapse(history) { fail Untried { addons: Set() } }

  best = restore_stragglers(history, restore(history, bare, ranked), ranked)
  var omissions = List<Omission>()
  for addon in ranked {
    if best.addons.has(addon) { continue }
    omissions.push(Omission { addon, rejection: trial_of(history, plus(best.addons, addon)) })
  }

  Plan { launch: running(history, best), omissions }
}

// Returns the latest trial of exactly these add-ons. A set that has failed is never tried again, so
// one failure outweighs any earlier success.
fn trial_of(history: [Trial], addons: Addons) -> Trial {
  history.last_where(trial => trial.addons == addons) else fail Untried { addons }
}

// Each trial stops the program of the one before, so the chosen set has to be started again unless
// it was the last one tried.
fn running(history: [Trial], chosen: Trial) -> Trial {
  if history.last() != chosen { fail Untried { addons: chosen.addons } }
  chosen
}

// Whether the latest trial failed with a set that had started before. The program itself may have
// broken meanwhile, so it's then tried with no add-ons again.
fn is_relapse(history: [Trial]) -> Bool {
  latest = history.last() else return false
  not latest.has_started()
    and history.any(trial => trial.has_started() and trial.addons == latest.addons)
}

// Adds as much of `group` to a working set as it can, and returns the trial of the result. A group
// that fails is split in two, and the half that the user prefers gets the first chance.
fn restore(history: [Trial], working: Trial, group: [Text]) -> Trial {
  trial = trial_of(history, working.addons.union(Set.of(group)))
  if trial.has_started() { return trial }
  if group.size <= 1 { return working }

  half = group.size / 2
  restore(history, restore(history, working, group[..half]), group[half..])
}

// An add-on may have failed only because it needs another that was restored after it. So each one
// that's left out is tried again, until none of them can be added.
fn restore_stragglers(history: [Trial], working: Trial, ranked: [Text]) -> Trial {
  var best = working
  while add_one(history, best.addons, ranked) is some(larger) { best = larger }
  best
}

// Returns the trial of the most preferred add-on that starts beside `kept`, if there is one.
fn add_one(history: [Trial], kept: Addons, ranked: [Text]) -> Trial? {
  for addon in ranked {
    if kept.has(addon) { continue }
    trial = trial_of(history, plus(kept, addon))
    if trial.has_started() { return trial }
  }

  none
}
