// Decides which add-ons to try next, and which to keep.
//
// The search has no state of its own. Each step runs it from the top against the trials so far,
// until it needs a trial that hasn't been run. That takes far less time than starting a program
// does, and it means that every conclusion rests on a recorded trial.
import ./trials { Addons, Trial, cited_start, earlier_failure, plus }

pub type Step =
  | run_trial(Addons)
  | blame_none(Trial)  // The program failed in this trial, which had no add-ons.
  | finish(Plan)

// `launch` is the latest trial, so its program is still running. It has the add-ons that are kept.
pub data Plan { launch: Trial, omissions: List<Omission> }

// In `rejection`, the program failed with the kept add-ons and this one. `clash` shows the same
// with as few of the kept ones as were needed.
pub data Omission { addon: Text, rejection: Trial, clash: Clash }

// Two trials that differ by one add-on. If `control` has no add-ons, that one fails on its own.
// Without the control, a failure might only mean that one of the others lacked something it needs.
pub data Clash { control: Trial, failure: Trial }

// The search can't go on until this set has been tried, or tried again.
data Untried { addons: Addons }

// This recorded trial failed, and so did an earlier one with the same add-ons.
spec fn is_second_failure(trial: Trial, history: [Trial]) -> Bool {
  history.has(trial) and trial.outcome is not :started and any earlier in history {
    earlier.is_before(trial) and earlier.addons == trial.addons and earlier.outcome is not :started
  }
}

// Every ranked add-on is either kept or explained, and each explanation cites the second of two
// recorded failures with exactly the kept add-ons and that one.
spec fn is_justified(
  omissions: [Omission],
  kept: Addons,
  ranked: [Text],
  history: [Trial],
) -> Bool {
  (every addon in ranked {
    kept.has(addon) or any omission in omissions { omission.addon == addon }
  }) and every omission in omissions { is_evidence(omission, kept, history) }
}

spec fn is_evidence(omission: Omission, kept: Addons, history: [Trial]) -> Bool {
  not kept.has(omission.addon)
    and is_second_failure(omission.rejection, history)
    and adds_only(omission.rejection.addons, kept, omission.addon)
    and shows_clash(omission.clash, omission.addon, kept, history)
    and is_second_failure(omission.clash.failure, history)
}

// Some of the kept add-ons started without `addon`, and failed with it.
spec fn shows_clash(clash: Clash, addon: Text, kept: Addons, history: [Trial]) -> Bool {
  history.has(clash.control)
    and history.has(clash.failure)
    and clash.control.outcome is :started
    and clash.failure.outcome is not :started
    and adds_only(clash.failure.addons, clash.control.addons, addon)
    and every partner in clash.control.addons { kept.has(partner) }
}

spec fn adds_only(larger: Addons, smaller: Addons, addon: Text) -> Bool {
  every other: Text { larger.has(other) == (smaller.has(other) or other == addon) }
}

// Each add-on of `group` that isn't kept failed twice with nothing else but `base`, and kept
// add-ons that come before it. So none had to make room for one that the user likes less.
spec fn yields_only_to_better(kept: Addons, group: [Text], base: Addons, history: [Trial]) -> Bool {
  every at in 0..group.size {
    kept.has(group[at]) or any trial in history {
      is_second_failure(trial, history) and rules_out(trial, group[at], group[..at], kept, base)
    }
  }
}

spec fn rules_out(trial: Trial, addon: Text, better: [Text], kept: Addons, base: Addons) -> Bool {
  trial.addons.has(addon) and every other in trial.addons {
    other == addon or base.has(other) or (kept.has(other) and better.has(other))
  }
}

spec fn has_started_bare(history: [Trial]) -> Bool {
  any trial in history { trial.addons.size == 0 and trial.outcome is :started }
}

// `ranked` has the add-ons that can be tried, with the user's favorite first. `history` has any
// trials that are reused, and then this run's. `changed` has the add-ons that are new or have
// changed since the run that's built on.
pub fn next_step(ranked: [Text], history: [Trial], changed: Addons) -> Step {
  // The set that the user is left with started, in the latest trial, which was in this run.
  claim if result is :finish(plan) {
    history.last() == plan.launch and plan.launch.outcome is :started and plan.launch.run is none
  }

  claim if result is :finish(plan) {
    is_justified(plan.omissions, plan.launch.addons, ranked, history)
  }

  // An add-on is only left out for the sake of ones that the user likes better.
  claim if result is :finish(plan) {
    yields_only_to_better(plan.launch.addons, ranked, Set(), history)
  }

  // No add-on is blamed until the program has been seen to start with none.
  claim if result is :finish(plan) and plan.omissions.size > 0 { has_started_bare(history) }

  // The trial that's cited for giving up is a real one, which failed with no add-ons.
  claim if result is :blame_none(cited) {
    history.has(cited) and cited.addons.size == 0 and cited.outcome is not :started
  }

  // No add-on is blamed if the program has ever failed with none, and it gives up only then.
  claim (result is :blame_none(_))
    == any trial in history { trial.addons.size == 0 and trial.outcome is not :started }

  if history.first_where(trial => trial.addons.is_empty() and not trial.has_started())
      is some(bare) {
    return :blame_none(bare)
  }

  :finish(make_plan(ranked, history, changed) catch untried { return :run_trial(untried.addons) })
}

// The user is never denied a better set that would have worked, even if the trial `fluke` failed by
// chance. Take any set that doesn't hold all the add-ons of another failed trial. If it has an
// add-on that was left out, it lacks a kept one that the user likes better.
pub proof fn no_better_set_is_missed(
  ranked: [Text],
  history: [Trial],
  changed: Addons,
  fluke: Trial,
  rival: Addons,
  at: Size,
) {
  require every trial in history {
    trial.outcome is :started
      or (trial.run == fluke.run and trial.number == fluke.number)
      or any addon in trial.addons { not rival.has(addon) }
  }

  require at < ranked.size and rival.has(ranked[at])
  claim if next_step(ranked, history, changed) returns :finish(plan)
      and not plan.launch.addons.has(ranked[at]) {
    any better in ranked[..at] { plan.launch.addons.has(better) and not rival.has(better) }
  }
}

// Two searches keep the same add-ons, whatever either of them has reused, unless a set that started
// in one holds all the add-ons of a trial that failed in the other.
pub proof fn reuse_keeps_the_same_set(
  ranked: [Text],
  fresh: [Trial],
  reusing: [Trial],
  changed: Addons,
) {
  require never_belies(fresh, reusing) and never_belies(reusing, fresh)
  claim if next_step(ranked, fresh, Set()) returns :finish(one)
      and next_step(ranked, reusing, changed) returns :finish(other) {
    every addon in ranked {
      one.launch.addons.has(addon) == other.launch.addons.has(addon)
    }
  }

  if next_step(ranked, fresh, Set()) returns :finish(one)
      and next_step(ranked, reusing, changed) returns :finish(other) {
    agree_up_to(ranked.size, ranked, fresh, reusing, one.launch, other.launch)
  }
}

spec fn never_belies(starts: [Trial], failures: [Trial]) -> Bool {
  every start in starts {
    every failure in failures {
      start.outcome is not :started
        or failure.outcome is :started
        or any addon in failure.addons { not start.addons.has(addon) }
    }
  }
}

// A plan, except that the kept add-ons may have started in any trial, even a reused one.
data Finding { best: Trial, omissions: List<Omission> }

spec fn is_sound(found: Finding, ranked: [Text], history: [Trial]) -> Bool {
  is_justified(found.omissions, found.best.addons, ranked, history)
    and yields_only_to_better(found.best.addons, ranked, Set(), history)
    and (found.omissions.size == 0 or has_started_bare(history))
}

spec fn never_failed_bare(history: [Trial]) -> Bool {
  every trial in history { trial.addons.size > 0 or trial.outcome is :started }
}

fn make_plan(ranked: [Text], history: [Trial], changed: Addons) -> Plan {
  proved require never_failed_bare(history)
  claim if succeeds {
    history.last() == result.launch
      and result.launch.outcome is :started
      and result.launch.run is none
  }

  claim if succeeds {
    is_justified(result.omissions, result.launch.addons, ranked, history)
  }

  claim if succeeds {
    yields_only_to_better(result.launch.addons, ranked, Set(), history)
  }

  claim if succeeds and result.omissions.size > 0 { has_started_bare(history) }

  if casts_doubt_on_program(history) { fail Untried { addons: Set() } }

  // If the reused trials are a whole fresh search, its finding stands.
  found = search_afresh(ranked, history) catch untried {
    if changed.is_empty() and not history.any(trial => trial.is_reused()) { fail untried }
    build_on_earlier(ranked, history, changed)
  }

  Plan { launch: running(history, found.best), omissions: found.omissions }
}

fn search_afresh(ranked: [Text], history: [Trial]) -> Finding {
  proved require never_failed_bare(history)
  claim if succeeds { is_sound(result, ranked, history) }

  everything = trial_of(history, Set.of(ranked))
  if everything.has_started() { return Finding { best: everything, omissions: [] } }

  bare = trial_of(history, Set())

  // A first start is the likeliest to fail by chance, and splitting up could part add-ons that need
  // each other.
  confirm(history, everything)

  found = complete(history, restore(history, bare, ranked), ranked)
  Finding { ..found, omissions: narrow_each(history, found.omissions, found.best.addons, ranked) }
}

// Nearly every trial of a fresh search has add-ons that played no part in it, so one update would
// undo most of them. This search needs only the small trials that show each clash.
fn build_on_earlier(ranked: [Text], history: [Trial], changed: Addons) -> Finding {
  proved require never_failed_bare(history)
  claim if succeeds { is_sound(result, ranked, history) }

  hopeful = trial_of(history, avoid_known_clashes(history, ranked))
  if not hopeful.has_started() {
    confirm(history, hopeful)
    fail Untried { addons: next_probe(history, hopeful.addons, changed, ranked) }
  }

  found = complete(history, hopeful, ranked)
  if not found.omissions.is_empty() { _ = trial_of(history, Set()) }

  kept = found.best.addons
  omissions = found.omissions.map(omission => with_known_clash(history, omission, kept, ranked))
  Finding { best: found.best, omissions: narrow_each(history, omissions, kept, ranked) }
}

// Takes each add-on in turn, unless it's known to clash with those that were taken before it.
fn avoid_known_clashes(history: [Trial], ranked: [Text]) -> Addons {
  claim yields_only_to_better(result, ranked, Set(), history)

  var taken = Addons()
  for at, addon in ranked {
    invariant yields_only_to_better(taken, ranked[..at], Set(), history)
    invariant every other in taken { ranked[..at].has(other) }

    if known_clashes(history, addon, taken).is_empty() { taken.add(addon) }
  }

  taken
}

// Returns each case in which some of `others` started, and failed twice with `addon`.
fn known_clashes(history: [Trial], addon: Text, others: Addons) -> List<Clash> {
  claim every clash in result {
    shows_clash(clash, addon, others, history) and is_second_failure(clash.failure, history)
  }

  var clashes = List<Clash>()
  for failure in history {
    invariant every clash in clashes {
      shows_clash(clash, addon, others, history) and is_second_failure(clash.failure, history)
    }

    if failure.has_started() or not failure.addons.has(addon) { continue }
    if failure.addons.size > others.size + 1 { continue }  // This only saves time.
    if not failure.addons.all(other => other == addon or others.has(other)) { continue }
    if earlier_failure(history, failure) is none { continue }
    control = trial_of(history, failure.addons.difference(Set.of([addon]))) catch _ { continue }
    if control.has_started() { clashes.push(Clash { control, failure }) }
  }

  clashes
}

// If an omitted add-on is known to clash with ones that the user likes better, that needn't be
// narrowed down again. As in a fresh search, the clash that's named is with the best of them.
fn with_known_clash(
  history: [Trial],
  omission: Omission,
  kept: Addons,
  ranked: [Text],
) -> Omission {
  proved require is_evidence(omission, kept, history)
  claim result.addon == omission.addon and is_evidence(result, kept, history)

  worse = ranked[(ranked.find(omission.addon) else panic("only ranked add-ons are omitted"))..]
  clashes = known_clashes(history, omission.addon, kept)
    .filter(clash => not worse.any(other => clash.control.addons.has(other)))
  best = clashes.min_by(clash => ranked.map(other => clash.control.addons.has(other)).reversed())
  Omission { ..omission, clash: best else omission.clash }
}

// Returns the set to try next, to find a clash in `failing` that isn't known yet. It looks among
// the changed add-ons if they fail by themselves, and halves its way to the first one that can't
// join those before it. Once that has failed twice, `known_clashes` has it.
fn next_probe(history: [Trial], failing: Addons, changed: Addons, ranked: [Text]) -> Addons {
  suspects = failing.intersection(changed)
  is_among_them = not trial_of(history, suspects).has_started()
  group =
    ranked.filter(addon => if is_among_them { suspects.has(addon) } else { failing.has(addon) })

  // The first `low` of the group start, and the first `high` fail.
  _ = trial_of(history, Set())
  var low = 0, high = group.size
  while high - low > 1 {
    middle = (low + high) / 2
    if trial_of(history, Set.of(group[..middle])).has_started() {
      low = middle
    } else {
      high = middle
    }
  }

  Set.of(group[..high])
}

// An add-on may have failed only because it needs another that was restored after it. So each one
// that's left out is tried again, until none of them can be added.
fn complete(history: [Trial], working: Trial, ranked: [Text]) -> Finding {
  proved require history.has(working) and working.outcome is :started
  proved require yields_only_to_better(working.addons, ranked, Set(), history)
  claim if succeeds {
    is_justified(result.omissions, result.best.addons, ranked, history)
      and yields_only_to_better(result.best.addons, ranked, Set(), history)
  }

  var best = working
  loop {
    invariant yields_only_to_better(best.addons, ranked, Set(), history)

    match retry_each(history, best, ranked) {
      :restored(larger) => best = larger
      :all_rejected(omissions) => return Finding { best, omissions }
    }
  }
}

// Returns a trial that shows how exactly these add-ons last fared. A set that has failed twice is
// never tried again, so that outweighs any earlier success.
fn trial_of(history: [Trial], addons: Addons) -> Trial {
  claim if succeeds { history.has(result) and result.addons == addons }

  latest = history.last_where(trial => trial.addons == addons) else fail Untried { addons }
  if latest.has_started() { cited_start(history, latest) } else { latest }
}

// A failure may be chance, so the result only rests on one that has been repeated. If the set
// starts on its second try, the next step finds that trial instead, and takes another course.
fn confirm(history: [Trial], failure: Trial) {
  claim if succeeds and history.has(failure) and failure.outcome is not :started {
    is_second_failure(failure, history)
  }

  if earlier_failure(history, failure) is none { fail Untried { addons: failure.addons } }
}

// Each trial stops the program of the one before, so the chosen set has to be started again unless
// it was the last one tried in this run.
fn running(history: [Trial], chosen: Trial) -> Trial {
  if history.last() is some(latest)
      and not latest.is_reused()
      and latest.has_started()
      and latest.addons == chosen.addons {
    return latest
  }

  fail Untried { addons: chosen.addons }
}

// Whether the latest trial is this run's first failure, or failed with a set that had started
// before. The program itself may be broken, so it's then tried with no add-ons.
fn casts_doubt_on_program(history: [Trial]) -> Bool {
  latest = history.last() else return false
  if latest.is_reused() or latest.has_started() { return false }
  history.count(trial => not trial.is_reused() and not trial.has_started()) == 1
    or history.any(trial => trial.has_started() and trial.addons == latest.addons)
}

// Adds as much of `group` to a working set as it can, and returns the trial of the result. A group
// that fails is split in two, and the half that the user prefers gets the first chance.
fn restore(history: [Trial], working: Trial, group: [Text]) -> Trial {
  proved require history.has(working) and working.outcome is :started
  claim if succeeds { history.has(result) and result.outcome is :started }
  claim if succeeds {
    every addon in working.addons { result.addons.has(addon) }
  }

  claim if succeeds {
    every addon in result.addons { working.addons.has(addon) or group.has(addon) }
  }

  claim if succeeds {
    yields_only_to_better(result.addons, group, working.addons, history)
  }

  trial = trial_of(history, Set.of(group).union(working.addons))
  if trial.has_started() { return trial }
  if group.size <= 1 {
    confirm(history, trial)
    prove every at in 0..group.size {
      rules_out(trial, group[at], group[..at], working.addons, working.addons)
    }

    return copy working
  }

  half = group.size / 2
  with_first = restore(history, working, group[..half])
  with_both = restore(history, with_first, group[half..])
  proof halves_join(working.addons, with_first.addons, with_both.addons, group, half, history)
  with_both
}

type Retry = restored(Trial) | all_rejected(List<Omission>)

// Tries each add-on that a working set lacks beside it, and stops at the first that starts.
fn retry_each(history: [Trial], working: Trial, ranked: [Text]) -> Retry {
  proved require history.has(working) and working.outcome is :started
  claim if succeeds and result is :restored(larger) {
    history.has(larger)
      and larger.outcome is :started
      and every addon in working.addons { larger.addons.has(addon) }
  }

  claim if succeeds and result is :all_rejected(omissions) {
    is_justified(omissions, working.addons, ranked, history)
  }

  var omissions = List<Omission>()
  for at, addon in ranked {
    invariant is_justified(omissions, working.addons, ranked[..at], history)

    if working.addons.has(addon) { continue }
    trial = trial_of(history, plus(working.addons, addon))
    if trial.has_started() { return :restored(trial) }
    confirm(history, trial)
    omissions.push(Omission {
      addon,
      rejection: trial,
      clash: Clash { control: working, failure: trial },
    })
  }

  :all_rejected(omissions)
}

fn narrow_each(
  history: [Trial],
  omissions: [Omission],
  kept: Addons,
  ranked: [Text],
) -> List<Omission> {
  proved require is_justified(omissions, kept, ranked, history)
  claim if succeeds {
    is_justified(result, kept, ranked, history) and result.size == omissions.size
  }

  omissions.map(omission => Omission { ..omission, clash: narrow(history, omission, ranked) })
}

// Narrows an omission's clash until it can't do without any one of its add-ons. That may take
// several passes, since an add-on can't be dropped while another that needs it is still there.
fn narrow(history: [Trial], omission: Omission, ranked: [Text]) -> Clash {
  proved require shows_clash(omission.clash, omission.addon, omission.clash.control.addons, history)
  claim if succeeds {
    shows_clash(result, omission.addon, omission.clash.control.addons, history)
      and is_second_failure(result.failure, history)
  }

  var clash = omission.clash
  loop {
    partners = ranked.filter(addon => clash.control.addons.has(addon))
    narrower = drop_bystanders(history, clash, omission.addon, partners)
    if narrower.control.addons == clash.control.addons {
      confirm(history, clash.failure)
      return clash
    }

    clash = narrower
  }
}

// Drops as much of `group` from a clash as it can. It tries the less preferred half first, so that
// if `addon` clashes with several others, the one that's named is the user's favorite.
fn drop_bystanders(history: [Trial], clash: Clash, addon: Text, group: [Text]) -> Clash {
  proved require shows_clash(clash, addon, clash.control.addons, history)
  claim if succeeds { shows_clash(result, addon, clash.control.addons, history) }

  rest = clash.control.addons.difference(Set.of(group))
  failure = trial_of(history, plus(rest, addon))
  if not failure.has_started() {
    control = trial_of(history, rest)
    if control.has_started() { return Clash { control, failure } }
    confirm(history, control)
  }

  if group.size <= 1 { return copy clash }

  half = group.size / 2
  drop_bystanders(
    history,
    drop_bystanders(history, clash, addon, group[half..]),
    addon,
    group[..half],
  )
}

// Restoring the better half of a group, and then the other, keeps the order of preference.
proof fn halves_join(
  base: Addons,
  first: Addons,
  both: Addons,
  group: [Text],
  half: Int,
  history: [Trial],
) {
  require 0 <= half <= group.size
  require yields_only_to_better(first, group[..half], base, history)
  require yields_only_to_better(both, group[half..], first, history)
  require every addon in first {
    both.has(addon) and (base.has(addon) or group[..half].has(addon))
  }

  claim yields_only_to_better(both, group, base, history)
}

// At the first add-on that only one of them kept, the other's reason would rule out that one's set.
proof fn agree_up_to(
  end: Int,
  ranked: [Text],
  fresh: [Trial],
  reusing: [Trial],
  one: Trial,
  other: Trial,
) {
  require 0 <= end <= ranked.size
  require never_belies(fresh, reusing) and never_belies(reusing, fresh)
  require fresh.has(one) and one.outcome is :started
  require reusing.has(other) and other.outcome is :started
  require yields_only_to_better(one.addons, ranked, Set(), fresh)
  require yields_only_to_better(other.addons, ranked, Set(), reusing)
  claim every addon in ranked[..end] { one.addons.has(addon) == other.addons.has(addon) }

  if end > 0 { agree_up_to(end - 1, ranked, fresh, reusing, one, other) }
}
