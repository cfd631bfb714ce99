// Decides which trials are passed from one run to the next, and for how long they're believed.
import ./trials { Addons, Trial, cited_start }

// What a search has from an earlier run: the trials that still hold, and the add-ons that are new
// or have changed since. It's empty for a fresh search.
pub data Earlier { trials: List<Trial> = [], changed: Addons = Set() }

// Whether a set that started in a reused trial has failed twice among this run's `own` trials. Then
// something has changed unseen, and no reused trial can be trusted.
pub fn Earlier.is_refuted_by(self, own: [Trial]) -> Bool {
  @trials.any(
    reused => reused.has_started()
      and own.count(trial => trial.addons == reused.addons and not trial.has_started()) >= 2
  )
}

// Leaves out the failures of a set that started in the end, so that the chance failures of
// different days don't add up. Of a set's reused starts it keeps one, so that they don't pile up.
pub fn worth_noting(history: [Trial]) -> List<Trial> {
  claim every trial in result { history.has(trial) }

  history.filter(trial => {
    if trial.has_started() {
      return not trial.is_reused() or cited_start(history, trial) == trial
    }

    history.last_where(other => other.addons == trial.addons)?.has_started() == false
  })
}
