// Decides which trials are passed from one run to the next, and for how long they're believed.
import ./trials { Addons, Trial, cited_start }
import ./versions { Versions }

// What a search has from an earlier run: the trials that still hold, and the add-ons that are new
// or have changed since. It's empty for a fresh search.
pub data Earlier { trials: List<Trial> = [], changed: Addons = Set() }

// The run that a search with --reuse builds on, or why there's none.
pub type Basis = run(Int) | nothing(Obstacle)

pub type Obstacle =
  | no_working_folder
  | no_notes
  | unreadable_notes(run: Int)
  | damaged_notes(run: Int)
  | unchecked_program
  | other_program(run: Int)
  | no_neighbors(run: Int)
  | no_trial_holds(run: Int)

// The program and each of these add-ons had a version then, and has the same now.
pub spec fn is_unchanged(addons: Addons, then: Versions, now: Versions) -> Bool {
  then.program is some(version) and now.program == version and every addon in addons {
    then.addons.get(addon) is some(found) and now.addons.get(addon) == found
  }
}

// The `noted` trials ran with the versions in `then`. `candidates` are the add-ons that can be
// tried now.
pub fn carry_over(noted: [Trial], then: Versions, now: Versions, candidates: [Text]) -> Earlier {
  // A trial is reused just if nothing that it had has changed or gone.
  claim every trial: Trial {
    result.trials.has(trial)
      == (noted.has(trial)
        and is_unchanged(trial.addons, then, now)
        and every addon in trial.addons { candidates.has(addon) })
  }

  if not then.has_same_program(now) { return Earlier {} }
  same = Set.of(candidates.filter(addon => then.has_same_addon(now, addon)))
  prove every addon: Text {
    same.has(addon)
      == (candidates.has(addon)
        and then.addons.get(addon) is some(found)
        and now.addons.get(addon) == found)
  }

  holding = noted.filter(trial => same.has_all(trial.addons))
  changed = Set.of(candidates).difference(same)

  // Even with no trial left, it saves many starts to know the one add-on of several that's changed.
  if holding.is_empty() and (changed.size != 1 or candidates.size <= 2) { return Earlier {} }
  Earlier { trials: holding, changed }
}

// Whether a set that started in a reused trial has failed twice among this run's `own` trials. Then
// something has changed unseen, and no reused trial can be trusted.
pub fn Earlier.is_refuted_by(self, own: [Trial]) -> Bool {
  @trials.any(
    reused => reused.has_started()
      and own.count(trial => trial.addons == reused.addons and not trial.has_started()) >= 2
  )
}

// Leaves out the failures of a set that started in the end, so that the chance failures of
// different days don't add up. Of a set's reused starts it keeps one, so that they don't pile up.
pub fn worth_noting(history: [Trial]) -> List<Trial> {
  claim every trial in result { history.has(trial) }

  history.filter(trial => {
    if trial.has_started() {
      return not trial.is_reused() or cited_start(history, trial) == trial
    }

    history.last_where(other => other.addons == trial.addons)?.has_started() == false
  })
}
