# Safe Mode for Add-Ons

A launcher for a Linux program that crashes while loading its add-ons. It tries sets of add-ons,
finds the ones that are broken or that clash, and leaves the program running with the rest. Where
it has to choose, it keeps your favorites. It explains each add-on that it left out.

## Running it

    stet build -o safe-mode
    ./safe-mode --addons demo/addons --favorites demo/favorites \
      --ready 'Modeler is ready' --settle 500ms demo/modeler '{addons}'

That tries a stand-in modeling program, and prints a report like this one:

    Started with 4 of 6 add-ons (trial 23).

    Left out fur, which fails on its own.
      Trial 18, with only fur: the program was killed by SIGSEGV before it was ready.
        It last printed: fur: undefined symbol: mesh_v1
        It also failed in trial 17.
      Trial 15, with fur and all that were kept: the program was killed by SIGSEGV before it was ready.
        It last printed: fur: undefined symbol: mesh_v1
        It also failed in trial 14.

    Left out clay, which clashes with glaze.
      Trial 22, with only these: the program was killed by SIGSEGV just after it was ready.
        It last printed: two add-ons own the B key
        It also failed in trial 21.
      Trial 5, with only glaze: the program started.
      Trial 16, with clay and all that were kept: the program was killed by SIGSEGV just after it was ready.
        It last printed: two add-ons own the B key
        It also failed in trial 9.

The program and its arguments come last. `{addons}` in an argument stands for a temporary folder of
links, which has the add-ons of one trial. If the program takes its add-on folder from a variable
instead, name that with `--env`.

| Option | |
|-|-|
| `--addons FOLDER` | The installed add-ons. Each file or folder in it is one add-on |
| `--ready TEXT` | What the program prints once it has started. Color and cursor codes in its output are skipped |
| `--settle TIME` | How long it then has to stay alive and silent (3s) |
| `--timeout TIME` | How long it may take to get ready and fall silent (60s) |
| `--env NAME` | A variable to set to the temporary folder |
| `--favorites FILE` | Add-on names, one to a line, most wanted first. The others follow by name |
| `--records FOLDER` | Where the report and each trial's output go (~/.local/state/safe-mode) |
| `--keep-runs N` | Once the program has started, remove the records of all but the newest N runs |
| `--reuse` | Build on the trials of an earlier run |
| `--watch PATH` | A file or folder that counts as part of the program, such as the real one behind a wrapper script. It may be repeated |

One broken add-on among forty takes at most 18 trials, since the failures that matter are repeated,
and a healthy program is started just once. The links lead to a temporary copy of the add-ons, so
**whatever the program saves in its add-on folder is lost when it ends,** and so is what it saves in
an add-on. Files that it puts beside that folder are [rescued](#rescued-files). The launcher stays
until you quit the program.

An add-on that goes up, as to `../lib`, finds what's beside the installed folder. Those neighbors
are the real ones, and aren't protected. There are two limits:
- Higher folders aren't offered.
- If the neighbors lead to more than 10,000 folders in all, not counting the add-ons and the
  records, none is offered. The same goes if they can't be searched. A report that leaves out an
  add-on then says so. Near that limit, or with tens of thousands of neighbors, each trial can take
  a second more.

| Exit code | |
|-|-|
| 0 | The program started, and later exited with 0 |
| 1 | The program fails with no add-ons |
| 2 | The launcher couldn't do its job, as with a wrong option or a full disk |
| 3 | The program started, and later failed |

## Rescued files

The folder above the temporary add-on folder is temporary too, and so is any neighbor that has a
link back to the add-ons. A file that the program saves or moves there doesn't reach the real
folder. When its trial ends, it's moved to rescued-N/trial-M in the records, for run N and trial M,
and standard error names rescued-N once. With the add-ons in app/addons, `{addons}/../dragon`
becomes rescued-1/trial-1/dragon, and belongs at app/dragon.

**You put rescued files back yourself.** Until you do, the program doesn't see them, so it finds its
old settings if the new ones were rescued. No launch removes them, even with `--keep-runs`. A file
from higher than app goes in a folder named higher-up, and one whose name is taken gets a number, as
in dragon-2.

If the launcher is killed, its files are rescued by the next launch that has no other running beside
it. What can't be rescued stays in temporary-addons, in the records, and standard error says where.

## Reusing a search

Every run that finds a working set leaves notes in its records. `--reuse` builds on the latest such
run that had the same add-on folder, working folder, program, arguments, `--ready`, `--settle`,
`--timeout`, `--env` and `--watch`. Your favorites may differ. Standard error says which run that
is, or why there's none, and the report cites its trials as in "Trial 6 of run-1".

A trial isn't reused if its record is gone, or if one of its add-ons has changed or gone. None is if
the program's file or a watched path has changed. The add-ons and the records don't count as part of
a watched folder. A trial that went without the neighbors isn't reused once they can be offered. The
set that you're left with always has to start again, and if a set that once started now fails twice,
the search begins afresh.

If nothing has changed, or all the add-ons now work, the program is started once. After healthy
updates, or a single one that's broken, it takes at most six starts plus two for each omission,
unless one of those add-ons is or was in a clash.

Something has changed if anything in it was added, removed, replaced or written, even with its size
and modification time kept. If it's itself a link, what it leads to counts too. For an add-on,
that includes your own files in the records folder. **Other changes go unseen,** such as those to
libraries, drivers, settings, variables, the add-on folder's neighbors, or what a link inside an
add-on or a watched folder leads to. In `sh modeler`, the program's file is `sh`. An add-on that
such a change has mended stays left out, so name those paths with `--watch`, or run without
`--reuse`.

## Clearing out old records

Each launch leaves a run in the records folder, and none is removed without `--keep-runs N`. With
it, a launch that has found a working set removes all but the newest N, counting its own, just
before it prints the report. The newest have the highest numbers, whichever program they were for
and however they ended. Standard error says how many were removed, and names any that couldn't be.
The option doesn't change that launch's search, report or exit code.

A run is a folder named run- and a number, such as run-12. Anything else stays and isn't counted, so
rename a run to keep it, as in run-12-saved. These also stay, **so there can be more than N:**
- A run whose launcher is still running.
- A run whose trials a running launcher cites in its report, or may yet reuse. That includes the
  launch that's clearing out, so `--reuse --keep-runs 1` keeps the evidence for what it leaves out.

A later `--reuse` has to repeat any trial that it needs from a removed run, and so may take more
starts than are given above.

## What's proved

The proofs cover what the launcher decides, and the order in which it acts. These parts are only
tested, which goes for every rule below:
- What it does to the disk and to processes, and what it reads from them. So **it isn't proved that
  your installed add-ons, or the files beside them, are left unharmed.**
- How its findings are written out in the report and the records.

**The set that you're left with started.**
- A search that finds a set ends on a trial in which that set started. The program that's left
  running is the very process of that trial.
- A trial only succeeds if the program printed your ready message, with or without color and cursor
  codes, was then silent for your settling period, and was still running.
- A trial only fails if the program ended or your timeout passed. The launcher never misses a ready
  message that it has read, however that was colored or cut up.

**Each omission has two recorded failures.**
- An add-on is only left out if the program failed twice with that add-on added to exactly the set
  that you keep. The exception is one with nothing to load, such as a broken link, which isn't
  tried. Telling which those are is only tested.
- Each clash rests on a set that started without the add-on, and failed twice with it.
- The search goes by all of this run's trials and any that are reused, and by no others. A trial
  only counts once its record is saved, with the add-ons that it had and the outcome that was seen.
- No add-on is blamed until the program has started with none, in this run or a reused trial. If it
  ever fails with none, the search gives up, blames none and cites that trial. The search gives up
  for no other reason.

**You keep the add-ons that you like better.**
- An add-on only gives way to ones that you like better, and keep. It failed twice either with just
  some of those, or alone.
- So no better set would have started, even if one trial failed by chance. This assumes that adding
  add-ons never mends a set that fails. That may be false if one add-on needs another, or if the
  program fails by chance more than once.
- Your favorites are ranked first, in the order that you list them, and ranking neither loses an
  add-on nor makes one up. Splitting the favorites file into names is only tested.

**`--reuse` gives a fresh search's answer, so long as the old trials still hold.**
- It keeps the same add-ons as a fresh search would, unless their trials disagree: a set fails in
  one, while that set or a larger one starts in the other. They can disagree after a chance failure
  or a change that went unseen, or if one add-on needs another.
- Nothing is reused without `--reuse`. A trial is only reused if its add-ons, the program's file and
  the watched paths have the same versions as in the earlier run's notes. It's only tested that a
  change alters a version, that the notes are true to that run, and that the right ones are found.
- Notes are only saved once a working set is found, and then before the report is printed.

**`--keep-runs` removes only old runs.**
- No runs are cleared out without it. With it, that comes after a working set is found, and before
  the report is printed.
- It only removes a folder named run- and a number, and only if it found at least N runs with higher
  numbers. That the old ones do go, and that no link in them is followed, is only tested.
- It locks each run before removing it, and a launcher asks to keep the runs with the two failures
  of each omission. It's only tested that this does keep those, the others that the report cites,
  and the launcher's own.

**A rescue comes before a trial's folders are cleared.**
- A program is only started once its run and trial are noted, for a rescue after a kill. The next
  trial's folder is only prepared once a rescue has found nothing stuck, or the old folders have
  been set aside. Likewise, a workspace with a noted trial is only removed whole after such a
  rescue.
- The rescue itself removes and overwrites nothing. That it finds all of the program's files, and
  that clearing up takes nothing of yours in temporary-addons, is only tested.

**Trials take turns.**
- Each trial's program is stopped and waited for before the next trial's folder is prepared. That
  this ends all that the program started is only tested.
- To prepare that folder, the launcher first clears up after the trial before, and then links each
  of this trial's add-ons and no other. That the program is pointed to that folder is only tested.

## What's tested, or checked as it runs

- **Tested on made-up programs:** that the search ends, that it keeps the best set (against trying
  every set), that a clash names no bystander, and that a start is recognized at the right moment
  (against a plain timeline), and isn't missed because the launcher was paused. That one chance
  failure changes neither the set nor the clashes, that a set which has failed twice isn't tried
  again, and that repeats follow the trial with no add-ons and cost at most four starts an omission.
  With `--reuse`, the numbers of starts given above, that the same trials are cited if nothing has
  changed, and that all that was reused is dropped when a set no longer starts.
- **Tested on a simulated disk, with generated cases:** that each trial finds the add-ons as they're
  installed, whatever the trials before did to their contents, modes, times or folders. That an
  add-on finds only the trial's add-ons beside it, and the neighbors above it. And that however
  links are laid, in the add-ons, among the neighbors or elsewhere, a trial can read the same files
  but can't change the installed folder by following them. That `--keep-runs` removes just the old
  runs among files, links and runs in use, and leaves the newest whole whichever disk call fails.
  That what the program leaves is rescued whether it quits or the launcher is stopped or killed, and
  isn't lost if a disk call fails. That `--reuse` drops the trials that had no neighbors.
- **Tested on real processes and files:** the main cases of these, and also crashes, hangs, helpers
  that linger, signals, two launchers at once, the limit on neighbors, updates that come between
  runs or during one, and clearing out ten years of runs. That a program which is stopped has time
  to save, behind any two of eight kinds of wrapper script.
- **Checked as it runs:** the launcher can write only in its records folder, and refuses one that
  overlaps the installed add-ons. It also refuses to run from inside the installed folder.

## What nothing ensures

- The program isn't confined. It can still get to the installed add-ons by a path of its own, by a
  hard link or a second mount, or by `..` from a neighbor or from where a link has led it, as in
  `../lib/../plugins`. So it can by a link outside them that's in a folder that can't be listed, or
  that's new since the run began (for the neighbors, since the trial began).
- An add-on that's a link to somewhere outside the installed folder isn't copied. What a trial does
  to it is real, and lasts into the next trial.
- An add-on can be left out though it's healthy: if the same set fails by chance twice, or if it
  looks for files beyond the two limits on neighbors. So can one that logs all the time, unless
  `--settle` is shorter than the gaps in its log.
- The launcher doesn't guess which add-ons need others. Two that need each other may both be left
  out. One that needs a less preferred add-on may lose a clash, unless that one is listed before it.
  One that needs a second add-on and clashes with a third is only said to fail on its own. With
  `--reuse`, two that need each other can stay left out after the add-on at fault has been mended.
- A program loses its time to save if the launcher is killed, as by SIGKILL, or by two Ctrl-Cs that
  both come while a trial of the search is being ended. It can also be cut short by an inner wrapper
  that handles SIGTERM by killing it, or by losing a helper of its own, since those get SIGTERM too.
- An add-on that links into a left-out one can find that one under a hidden name, if it goes up and
  lists hidden files.
- The ready message may match inside a word, and a crash after a quiet spell then goes unseen.
- Damage to the copies is found by the change time that the system keeps for each file. On a disk
  without one, or after some writes through a memory map (as on a tmpfs), a change that
  keeps the size, the mode and the modification time can be missed. `--reuse` finds updates in the
  same way. On a disk that keeps coarser times than the records' one, it can also miss the second of
  two such changes within one tick of that disk's clock.
- `--reuse` doesn't see a link or a folder above the program being swapped for another and put back
  within a single trial.
- `--keep-runs` can't tell that a launcher is running if it was built before that option was added.

NOTES.md has the finer rules.
