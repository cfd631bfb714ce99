# Safe Mode for Add-Ons

Use this launcher when a Linux program crashes while loading its add-ons. It starts the program with
different sets of add-ons until it knows which ones are broken or clash. It then leaves the program
running with the rest, and explains each one that it left out. Where it has to choose, it keeps your
favorites.

## Try it

Run these commands in this folder. They search the six add-ons of a make-believe modeling program,
which quits by itself after a few seconds.

    stet build -o safe-mode
    ./safe-mode --addons demo/addons --favorites demo/favorites --records tmp/records \
      --ready 'Modeler is ready' --settle 500ms demo/modeler '{addons}'

Each start of the program is called a trial. You'll see a line for each, and then this report:

    Started with 4 of 6 add-ons (trial 23).

    Left out fur, which fails on its own.
      Trial 18, with only fur: the program was killed by SIGSEGV before it was ready.
        It last printed: fur: undefined symbol: mesh_v1
        It also failed in trial 17.
      Trial 15, with fur and all that were kept: the program was killed by SIGSEGV before it was ready.
        It last printed: fur: undefined symbol: mesh_v1
        It also failed in trial 14.

    Left out clay, which clashes with glaze.
      Trial 22, with only these: the program was killed by SIGSEGV just after it was ready.
        It last printed: two add-ons own the B key
        It also failed in trial 21.
      Trial 5, with only glaze: the program started.
      Trial 16, with clay and all that were kept: the program was killed by SIGSEGV just after it was ready.
        It last printed: two add-ons own the B key
        It also failed in trial 9.

    The records are in tmp/records/run-1

## Use it on your own program

Give the launcher your add-on folder and a message that the program prints once it has started. Put
the program and its arguments last, and write `{addons}` where it takes its add-on folder. If it
takes that folder from a variable instead, name the variable with `--env`.

| Option | Meaning |
|-|-|
| `--addons FOLDER` | The installed add-ons. Each file or folder in it is one add-on |
| `--ready TEXT` | What the program prints once it has started |
| `--settle TIME` | How long it then has to stay alive and silent (3s) |
| `--timeout TIME` | How long it may take to get ready and fall silent (60s) |
| `--env NAME` | A variable to set to the trial's add-on folder |
| `--favorites FILE` | Add-on names, one to a line, most wanted first. The others follow by name |
| `--records FOLDER` | Where the report and each trial's output go (~/.local/state/safe-mode) |
| `--reuse` | Build on the trials of an earlier run |
| `--watch PATH` | A file or folder that `--reuse` counts as part of the program. It may be repeated |
| `--keep-runs N` | Once the program has started, remove the records of all but the newest N runs |

A healthy program is started just once, and one broken add-on among forty takes at most 18 trials.
The launcher stays until you quit the program. The program works on a temporary copy of the add-ons,
so **whatever it saves in its add-on folder, or in an add-on, is lost when it ends.**

| Exit code | Meaning |
|-|-|
| 0 | The program started, and later exited with 0 |
| 1 | The program fails with no add-ons |
| 2 | The launcher couldn't do its job, as with a wrong option or a full disk |
| 3 | The program started, and later failed |

### Files beside the add-on folder

An add-on that goes up, as to `../lib`, finds what's beside the installed folder. These neighbors
are the real ones, and aren't protected. But the folder that holds them is temporary, and so is any
neighbor that has a link back to the add-ons.

If the program saves a file in one of those temporary folders, the launcher rescues it to the
records when the trial ends, and tells you where. For example, with the add-ons in app/addons,
`{addons}/../dragon` goes to rescued-1/trial-1/dragon, and belongs at app/dragon. **You have to put
rescued files back yourself.** Until you do, the program doesn't see them. No launch removes them.

### Skipping the search next time

With `--reuse`, the launcher builds on the latest run that found a working set with the same
command, in the same folder. Your favorites may differ. It doesn't reuse the trials of an add-on
that has changed, and it reuses none if the program's file or a watched path has changed. If nothing
has changed, the program is started just once.

**Other changes go unseen,** such as those to libraries, drivers, settings, variables, the
neighbors, or what a link inside an add-on or a watched folder leads to. In `sh modeler`, the
program's file is `sh`. An add-on that such a change has mended stays left out, so name those paths
with `--watch`, or run without `--reuse`.

### Clearing out old records

Each launch leaves a folder such as run-12 in the records. With `--keep-runs N`, a launch that finds
a working set removes all but the N with the highest numbers, whichever program they were for. More
can stay, since it spares any run that a running launcher is using or cites in its report. To keep a
run for good, rename it, as in run-12-saved.

## Limits

**You can lose work.**
- Quitting the program kills what it left running, such as an export.
- When the launcher stops the program, it gives it 5 seconds to save. The program loses that time if
  the launcher is killed, as by SIGKILL or by two Ctrl-Cs that both come while a trial of the search
  is ending. Its saving can also be cut short by an inner wrapper script that kills it on SIGTERM,
  or by losing a helper of its own, since those get SIGTERM too.
- The program isn't confined. It can reach the installed add-ons by a path of its own, a hard link
  or a second mount, or by `..` from a neighbor or a link's target, as in `../lib/../plugins`. It
  can also reach them by an outside link that's in a folder that can't be listed, or that's newer
  than the run (for the neighbors, than the trial).
- An add-on that's a link to somewhere outside the installed folder isn't copied, so what a trial
  does to it is real.

**The search can give a wrong answer.**
- The ready message has to be UTF-8, or it never matches. It may also match inside a word, and a
  crash after a quiet spell then goes unseen.
- Folders above the neighbors aren't offered to the program. Nor are the neighbors, if they can't be
  searched or lead to more than 10,000 folders. A report that leaves out an add-on says when the
  neighbors were missing.
- A lock file left by a crash can end the search with "fails with no add-ons". So can neighbors that
  weren't offered, and that report doesn't say so.
- A healthy add-on can be left out if the same set fails by chance twice, or if it needs files that
  weren't offered. So can one that logs all the time, unless `--settle` is shorter than its pauses.
- The launcher doesn't guess which add-ons need others. Two that need each other may both be left
  out, and with `--reuse` they can stay out after the one at fault is mended. One that needs a less
  preferred add-on may lose a clash, unless you list that one first. One that needs a second add-on
  and clashes with a third is only said to fail on its own.
- An add-on that links into a left-out one can find that one under a hidden name, if it goes up and
  lists hidden files.
- Updates, and damage to the copies, are found by each file's change time. On a disk without one, or
  after some writes through a memory map, a change that keeps the size, mode and modification time
  can be missed. On a disk with coarser times than the records have, `--reuse` can also miss the
  second of two such changes in one tick. Nor does it see a link or a folder above the program being
  swapped and put back within one trial.

With nearly 10,000 folders among the neighbors, or tens of thousands of neighbors, each trial can
take a second more. `--keep-runs` can't tell that a launcher is running if that one was built before
the option was added.

## What's proved

The proofs cover what the launcher decides, and the order in which it acts.

**The set that you're left with really started,** and the program that's left running is the very
process of that trial. A trial only succeeds if the program printed your ready message, then stayed
silent for the settling period, and was still running. It only fails if the program ended or the
timeout passed.

**An add-on is only blamed after two recorded failures,** with it added to exactly the set that you
keep. None is blamed until the program has started with no add-ons. The search gives up, and blames
none, just if the program fails with no add-ons.

**An add-on only gives way to ones that you like better.** So no better set would have started, even
if one trial failed by chance. This assumes that adding add-ons never mends a set that fails, which
may be false if one needs another, or if the program fails by chance more than once.

**`--reuse` keeps the same add-ons as a fresh search,** unless their trials disagree, as they can
after a chance failure or an unseen change, or if one add-on needs another. A trial is only reused
if you ask, and if the versions noted for its add-ons, the program and the watched paths match those
found now.

**`--keep-runs` only removes a run if it found at least N newer ones,** and no runs are cleared out
without that option.

**Trials take turns.** Before the next trial's folder is prepared, the program is stopped, and its
files are rescued or set aside. The rescue itself removes and overwrites nothing.

## What's only tested

All that the launcher does to the disk and to processes, or reads from them, is only tested. So **it
isn't proved that your installed add-ons, or the files beside them, are left unharmed.** It is
checked as it runs that the launcher itself writes only in its records folder. These are also only
tested:
- Each trial gets fresh copies of just its own add-ons, and the rescue finds every file.
- A program that's stopped has time to save, and leaves nothing running.
- The search ends within the promised number of trials, and a clash names no bystander.
- The favorites file is split into the right names, and add-ons with nothing to load are picked out.
- The report, the records and the notes say what happened, and `--reuse` notices a change.
- `--keep-runs` does remove the old runs, and spares those that are in use.

The tests use made-up programs and a simulated disk with generated cases, and the scripts in test/
use real processes and files. To run the proofs and all the tests, use `stet prove --thorough` and
`stet test --thorough --scripts`. NOTES.md has the finer rules.
