import ./reuse { Earlier }
import ./trials { Outcome }

// A made-up program. It fails if it has every add-on of one of the `clashes`, or has the first of a
// pair in `needs` without the second. It also fails in the trials that `glitches` numbers, and in
// every trial from `broken_from` on.
data Program {
  clashes: List<List<Text>> = [],
  needs: List<(Text, Text)> = [],
  glitches: List<Int> = [],
  broken_from: Int? = none,
}

fn Program.accepts(self, addons: Addons) -> Bool {
  not @clashes.any(clash => clash.all(addon => addons.has(addon)))
    and @needs.all(((addon, needed)) => not addons.has(addon) or addons.has(needed))
}

fn Program.outcome(self, number: Int, addons: Addons) -> Outcome {
  is_broken = @glitches.has(number) or (@broken_from is some(first) and number >= first)
  if @accepts(addons) and not is_broken { :started } else { :ended_before_ready(:killed(11)) }
}

// `history` has this run's trials, and `noted` those that it passes on. `plan` is none if no add-on
// was blamed.
data Search { history: List<Trial>, plan: Plan?, noted: List<Trial> = [] }

fn search(ranked: [Text], program: Program, given: Earlier = Earlier {}) -> Search {
  var history = List<Trial>(), earlier = given
  loop {
    known = earlier.trials + history
    match next_step(ranked, known, earlier.changed) {
      :run_trial(addons) => {
        number = history.size + 1
        history.push(Trial { number, addons, outcome: program.outcome(number, addons) })
        if earlier.is_refuted_by(history) { earlier = Earlier {} }
      }
      :blame_none(_) => return Search { history, plan: none }
      :finish(plan) => return Search { history, plan, noted: reuse.worth_noting(known) }
    }
  }
}

fn omitted(ranked: [Text], program: Program) -> List<Text>? {
  plan = try search(ranked, program).plan
  plan.omissions.map(omission => omission.addon)
}

const abcd: List<Text> = ["a", "b", "c", "d"]

test "a healthy program is started once" {
  expect omitted(abcd, Program {}) == []
  expect search(abcd, Program {}).history.size == 1
  expect search([], Program {}).history.size == 1
}

test "a program that fails with no add-ons blames none" {
  found = search(abcd, Program { broken_from: 1 })
  expect found.plan is none and found.history.size == 2
  expect search([], Program { broken_from: 1 }).plan is none
}

test "a first start that fails by chance costs no add-on" {
  expect omitted(abcd, Program { glitches: [1] }) == []
}

test "nor does it part two add-ons that need each other" {
  expect omitted(abcd, Program { needs: [("a", "d"), ("d", "a")], glitches: [1] }) == []
}

test "one failure with no add-ons ends the search, though a repeat would have started" {
  found = search(abcd, Program { glitches: [1, 2] })
  expect found.plan is none and found.history.size == 2
}

test "broken add-ons are left out, even if that's all of them" {
  expect omitted(abcd, Program { clashes: [["c"]] }) == ["c"]
  expect omitted(abcd, Program { clashes: [["a"], ["b"], ["c"], ["d"]] }) == abcd
}

test "a clash costs the add-on that the user likes least" {
  expect omitted(abcd, Program { clashes: [["a", "c"]] }) == ["c"]
  expect omitted(["d", "c", "b", "a"], Program { clashes: [["a", "c"]] }) == ["a"]
  expect omitted(abcd, Program { clashes: [["a", "b", "d"]] }) == ["d"]
}

test "one favorite outweighs several others" {
  expect omitted(abcd, Program { clashes: [["a", "b"], ["a", "c"], ["a", "d"]] }) == ["b", "c", "d"]
}

test "an add-on that needs a less preferred one is restored after it" {
  expect omitted(abcd, Program { clashes: [["b"]], needs: [("a", "c"), ("c", "d")] }) == ["b"]
}

// Returns the add-ons that the last omitted one is said to clash with.
fn partners(ranked: [Text], program: Program) -> List<Text>? {
  plan = try search(ranked, program).plan
  (try plan.omissions.last()).clash.control.addons.keys().sorted()
}

test "a failure is narrowed down to one add-on, a pair or a larger combination" {
  expect partners(abcd, Program { clashes: [["c"]] }) == []
  expect partners(abcd, Program { clashes: [["b", "d"]] }) == ["b"]
  expect partners(abcd, Program { clashes: [["a", "c", "d"]] }) == ["a", "c"]
}

test "of several add-ons that it clashes with, the favorite is named" {
  expect partners(abcd, Program { clashes: [["c", "d"], ["a", "d"], ["b", "d"]] }) == ["a"]
}

test "an add-on isn't named in a clash just because it fails without one that it needs" {
  needs: List<(Text, Text)> = [each(("a", "b"), ("b", "a"))]
  expect partners(abcd, Program { clashes: [["c", "d"]], needs }) == ["c"]
}

test "a program that breaks during the search blames none" {
  healthy = Program { clashes: [["a", "c"]] }
  trial_count = search(abcd, healthy).history.size
  expect omitted(abcd, Program { ..healthy, broken_from: each(1..=trial_count) }) is none
}

type Pick = Int where 0 <= it <= 7
type Picks = List<Pick> where 1 <= it.size <= 3
type Clashes = List<Picks> where it.size <= 6
type Needs = List<(Pick, Pick)> where it.size <= 4
type Glitch = Int where 1 <= it <= 40
type Glitches = List<Glitch> where it.size <= 6

fn numbered(count: Size) -> List<Text> { List.filled_by(count, at => "{at}") }

fn program_with(clashes: Clashes, needs: Needs = [], glitches: Glitches = []) -> Program {
  Program {
    clashes: clashes.map(clash => clash.map(pick => "{pick}")),
    needs: needs.map(((addon, needed)) => ("{addon}", "{needed}")),
    glitches: glitches.map(number => Int(number)),
  }
}

// Goes through all 256 sets from the best to the worst. The favorite is the highest bit.
fn best_by_brute_force(program: Program) -> Addons {
  for bits in reverse 0..256 {
    addons =
      Set.of(List.filled_by(8, at => at).filter(at => (bits & (128 >> at)) != 0).map(at => "{at}"))
    if program.accepts(addons) { return addons }
  }

  panic("every clash has an add-on, so the empty set starts")
}

test "keeps the best set that there is" (clashes: Clashes) {
  program = program_with(clashes)
  expect search(numbered(8), program).plan?.launch.addons == best_by_brute_force(program)
}

test "one chance failure, in any trial that has add-ons, changes neither the set nor the clashes" (
  clashes: Clashes,
) {
  program = program_with(clashes)
  steady = search(numbered(8), program)
  for trial in steady.history {
    if trial.addons.is_empty() { continue }
    plan = search(numbered(8), Program { ..program, glitches: [trial.number] }).plan
    expect plan?.launch.addons == best_by_brute_force(program)
    expect plan.map(found => blame(found)) == steady.plan.map(found => blame(found))
  }
}

// Each add-on that's left out, and those that it's said to clash with.
fn blame(plan: Plan) -> List<(Text, Addons)> {
  plan.omissions.map(omission => (omission.addon, omission.clash.control.addons))
}

test "each reported clash is one of the program's own" (clashes: Clashes) {
  program = program_with(clashes)
  plan = search(numbered(8), program).plan else panic("the empty set starts")
  for omission in plan.omissions {
    expect program.clashes.any(clash => Set.of(clash) == omission.clash.failure.addons)
  }
}

test "an add-on is only said to clash with ones that the user likes better" (clashes: Clashes) {
  plan = search(numbered(8), program_with(clashes)).plan else panic("the empty set starts")
  for omission in plan.omissions {
    expect omission.clash.control.addons.all(partner => partner < omission.addon)
  }
}

test "the search ends, with evidence, even if add-ons need others and the program is erratic" (
  clashes: Clashes,
  needs: Needs,
  glitches: Glitches,
) {
  found = search(numbered(8), program_with(clashes, needs, glitches))
  failed = found.history.filter(trial => not trial.has_started()).map(trial => trial.addons)
  expect (found.plan is none) == failed.has(Set())

  // Nothing is repeated before the trial with no add-ons, or once it has failed twice.
  for at, trial in found.history {
    before = found.history[..at]
    same = before.filter(earlier => earlier.addons == trial.addons)
    expect same.is_empty() or before.any(earlier => earlier.addons.is_empty())
    expect same.count(earlier => not earlier.has_started()) < 2
  }

  plan = found.plan else return
  kept = plan.launch.addons
  expect found.history.last() == plan.launch and failed.count(addons => addons == kept) < 2
  for addon in numbered(8) {
    expect kept.has(addon) or failed.count(addons => addons == plus(kept, addon)) == 2
  }
}

test "repeats cost at most four starts for each omission" (clashes: Clashes) {
  found = search(numbered(8), program_with(clashes))
  plan = found.plan else panic("the empty set starts")
  sets = Set.of(found.history.map(trial => trial.addons.keys().sorted()))
  expect found.history.size - sets.size <= 4 * plan.omissions.size
}

test "one broken add-on among forty takes few trials" {
  expect search(numbered(40), Program { clashes: [["{each(0..40)}"]] }).history.size <= 18
}

test "a pair that clashes among forty takes few trials" {
  clash: List<Text> = ["{each(0, 7, 19)}", "{each(20, 31, 39)}"]
  expect search(numbered(40), Program { clashes: [clash] }).history.size <= 32
}

fn in_run(run: Int, trial: Trial) -> Trial { Trial { ..trial, run: trial.run else run } }

// What the next run has from this search, which was the run with this number, once the
// add-ons in `touched` have been added, updated or removed.
fn Search.passed_on(self, run: Int, touched: [Text] = []) -> Earlier {
  changed = Set.of(touched)
  holding = @noted.filter(trial => not trial.addons.has_any(changed))
  Earlier { trials: holding.map(trial => in_run(run, trial)), changed }
}

// The trials behind the omissions, as the next run would name them.
fn Search.cited(self, run: Int) -> List<Trial> {
  plan = @plan else panic("the empty set starts")
  named = plan.omissions.flat_map(one => [one.rejection, one.clash.failure, one.clash.control])
  (named + named.filter_map(trial => earlier_failure(@noted, trial).map(first => copy first))).map(
    trial => in_run(run, trial)
  )
}

fn Search.tried(self) -> List<Text> { @history.map(trial => trial.addons.keys().sorted().join("")) }

test "if nothing has changed, there's one start, the same trials are cited and none pile up" (
  clashes: Clashes,
  needs: Needs,
) {
  program = program_with(clashes, needs)
  first = search(numbered(8), program)
  var latest = first
  for run in 2..=4 {
    latest = search(numbered(8), program, latest.passed_on(run - 1))
    expect latest.history.size == 1 and latest.plan?.launch == latest.history[0]
    expect latest.cited(run) == first.cited(1) and latest.noted.size <= first.noted.size + 1
  }
}

test "a program that has broken since the earlier run blames none" {
  earlier = search(abcd, Program { clashes: [["c"]] }).passed_on(1)
  found = search(abcd, Program { broken_from: 1 }, earlier)
  expect found.plan is none and found.tried() == ["abd", ""]
}

test "a first start that fails by chance every day costs no add-on" {
  var latest = search(abcd, Program { clashes: [["c"]] })
  for run in 1..=4 {
    latest = search(abcd, Program { clashes: [["c"]], glitches: [1] }, latest.passed_on(run))
    expect latest.tried() == ["abd", "", "abd"]
  }
}

test "if a set that had started fails twice, the search begins afresh" {
  earlier = search(abcd, Program { clashes: [["c"]] }).passed_on(1)
  found = search(abcd, Program { clashes: [["a"]] }, earlier)
  expect found.tried()[..3] == ["abd", "", "abd"] and found.tried()[3] == "abcd"
  expect found.tried().count(addons => addons == "abd") == 2 and found.tried().last() == "bcd"
  expect found.noted.all(trial => not trial.is_reused())
}

test "a healthy update costs two starts for each omission, and a new broken add-on is tried alone" {
  first = search(abcd, Program { clashes: [["c"]] })
  expect search(abcd, Program { clashes: [["c"]] }, first.passed_on(1, ["a"])).tried()
    == ["abd", "abcd", "", "abcd", "abd"]
  expect search(abcd, Program { clashes: [["a"], ["c"]] }, first.passed_on(1, ["a"])).tried()
    == ["abd", "", "abd", "a", "a", "bd", "bcd", "bcd", "bd"]
}

test "one update among forty takes at most six starts, plus two for each omission" {
  broken: List<List<Text>> = [["3"], ["17"], ["39"], ["5", "20", "30"]]
  before = broken.first_items(each(0, 4))
  first = search(numbered(40), Program { clashes: before })
  updated = "{each(0, 3, 18, 38, 39)}"
  var clashes = before.filter(clash => not clash.has(updated))
  if each(false, true) { clashes.push([updated]) }
  found = search(numbered(40), Program { clashes }, first.passed_on(1, [updated]))
  expect found.plan?.omissions.size == clashes.size and found.history.size <= 6 + 2 * clashes.size
}

test "an add-on comes back once one that it needs is installed" {
  program = Program { needs: [("a", "d")] }
  earlier = search(["a", "b", "c"], program).passed_on(1, ["d"])
  expect search(abcd, program, earlier).plan?.omissions == []
}

// What the user may do between two runs. The first three install a new version of an add-on.
type Change = healthy(Pick) | broken(Pick) | clashing(Pick, Picks) | remove(Pick) | prefer(Pick)
type Day = List<Change> where it.size <= 3
type Days = List<Day> where it.size <= 6

data Desk { ranked: List<Text>, program: Program }

// Returns the add-on that was added, updated or removed.
fn Desk.apply(edit self, change: Change) -> Text? {
  name = match change {
    :healthy(pick) | :broken(pick) | :clashing(pick, _) | :remove(pick) | :prefer(pick) => "{pick}"
  }

  if change is :prefer(_) {
    @ranked.sort_by(addon => addon != name)
    return none
  }

  @program.clashes.retain(clash => not clash.has(name))
  @ranked.push_unique(name)
  match change {
    :broken(_) => @program.clashes.push([name])
    :clashing(_, picks) => @program.clashes.push(picks.map(pick => "{pick}") + [name])
    :remove(_) => @ranked.retain(addon => addon != name)
    :healthy(_) | :prefer(_) => {}
  }

  name
}

fn Desk.is_in_clash(self, addon: Text) -> Bool {
  @program.clashes.any(clash => clash.has(addon) and Set.of(clash).size > 1)
}

test "whatever changes from day to day, the set is a fresh search's, and takes few starts" (
  clashes: Clashes,
  days: Days,
) {
  var desk = Desk { ranked: numbered(7), program: program_with(clashes) }
  var latest = search(desk.ranked, desk.program)
  for at, day in days {
    before = copy desk
    touched = day.filter_map(change => desk.apply(change))
    latest = search(desk.ranked, desk.program, latest.passed_on(at + 1, touched))
    plan = latest.plan else panic("the empty set starts")
    expect plan.launch.addons == search(desk.ranked, desk.program).plan?.launch.addons
    for omission in plan.omissions {
      expect desk.program.clashes.any(clash => Set.of(clash) == omission.clash.failure.addons)
    }

    if plan.omissions.is_empty() { expect latest.history.size == 1 }
    if not day.any(change => change is :prefer(_))
        and not touched.any(addon => before.is_in_clash(addon) or desk.is_in_clash(addon))
        and (touched.size == 1 or desk.program.accepts(Set.of(touched))) {
      expect latest.history.size <= 6 + 2 * plan.omissions.size
    }

    again = search(desk.ranked, desk.program, latest.passed_on(at + 2))
    expect again.history.size == 1 and again.cited(at + 3) == latest.cited(at + 2)
  }
}

test "one chance failure, in either run, doesn't change the set" (
  clashes: Clashes,
  day: Day,
  glitch: Glitch,
) {
  set_time_limit(120s)
  var desk = Desk { ranked: numbered(7), program: program_with(clashes) }
  steady = search(desk.ranked, desk.program)
  unlucky = search(desk.ranked, Program { ..desk.program, glitches: [glitch] })
  touched = day.filter_map(change => desk.apply(change))
  best = search(desk.ranked, desk.program).plan?.launch.addons
  expect search(desk.ranked, desk.program, unlucky.passed_on(1, touched)).plan?.launch.addons
    == best

  earlier = steady.passed_on(1, touched)
  for trial in search(desk.ranked, desk.program, earlier).history {
    if trial.addons.is_empty() { continue }
    erratic = Program { ..desk.program, glitches: [trial.number] }
    expect search(desk.ranked, erratic, earlier).plan?.launch.addons == best
  }
}

test "a search ends, with evidence, even if it reuses trials of quite another program, or a few" (
  before: (Clashes, Needs, Glitches),
  now: (Clashes, Needs, Glitches),
  lost: List<Glitch>,
  touched: List<Pick>,
) {
  var earlier = search(numbered(8), program_with(before.0, before.1, before.2))
    .passed_on(1, touched.first_items(2).map(pick => "{pick}"))
  earlier.trials.retain(trial => not lost.any(number => number == trial.number))
  found = search(numbered(8), program_with(now.0, now.1, now.2), earlier)

  if found.history.find_where(trial => not trial.has_started()) is some(first) {
    expect found.history[first].addons.is_empty() or found.history[first + 1].addons.is_empty()
  }

  for at, trial in found.history {
    own = found.history[..at]
    known = if earlier.is_refuted_by(own) { copy own } else { earlier.trials + own }
    expect known.count(other => other.addons == trial.addons and not other.has_started()) < 2
  }

  kept = (found.plan else return).launch.addons
  failed = found.noted.filter(trial => not trial.has_started()).map(trial => trial.addons)
  for addon in numbered(8) {
    expect kept.has(addon) or failed.count(addons => addons == plus(kept, addon)) == 2
  }
}

test "a set that failed, started and failed again is passed on with both failures" {
  first = search(["a", "b"], Program { clashes: [["b"]], glitches: [4, 8] })
  expect first.tried()[3..8] == ["a", "a", "b", "b", "a"]
  found = search(["a", "b"], Program { clashes: [["b"]] }, first.passed_on(1))
  expect found.tried() == [""] and found.cited(2) == first.cited(1)
}
