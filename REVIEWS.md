# Reviews

Bugs 1 to 5 have since been fixed, and files that are saved in a stand-in are now rescued. Bug 6 is
still open.

## January 2027, at 9e7333d

Two bugs were found, and both lose data. The commands below start in an empty folder, and `L` stands
for `safe-mode --addons app/addons --records rec --ready 'is ready' --settle 100ms`.

### Bug 1: what the program saves or moves beside its add-on folder is destroyed, with no warning

    mkdir -p app/addons app/projects; touch app/addons/fur
    echo old > app/prefs; echo art > app/projects/dragon
    L sh -c 'echo is ready; sleep 1
      echo new > $0/../prefs.tmp; mv $0/../prefs.tmp $0/../prefs
      mv $0/../projects/dragon $0/../dragon' '{addons}'

This is the user's own session. The program saves its settings in the usual safe way, by renaming a
new file over the old, and it moves a file that was there before the launch.

- **Right answer:** app/prefs says "new" and app/dragon says "art", as they do without the launcher.
  At the least, the sculpture still exists somewhere. README.md says that the neighbors "are the
  real ones", and rule 11 in NOTES.md says that nothing of mine is removed but old runs.
- **What it did:** it exited with 0. app/prefs still says "old", and **dragon is gone for good**. A
  plain new file there is lost too. The launcher and README.md warn only of what's saved in the
  add-on folder. NOTES.md does say that a file that's made in a stand-in is lost, but that doesn't
  cover one that the user already had.

### Bug 2: any launch deletes the user's files in a folder named temporary-addons in the records

    mkdir -p app/addons rec/temporary-addons/mine; echo art > rec/temporary-addons/mine/dragon
    L sh -c 'echo is ready; sleep 1' '{addons}'

This is far less likely. It takes a `--records` folder that already has a folder of that name, which
neither README.md nor NOTES.md mentions.

- **Right answer:** the file stays, or the launch is refused. Rule 11 says that nothing of mine is
  removed but old runs, and the ticket says that anything else in the records folder stays.
- **What it did:** it removed rec/temporary-addons/mine, said nothing of that, and exited with 0. If
  temporary-addons is a link to another folder in the records, that folder is emptied. A link that
  leads out of the records is refused, and nothing is lost.

### Known gaps, for the owner to decide

README.md or NOTES.md names each of these. Each was tried, and could hurt a user.

- **The installed folder can be changed,** though the spec says never. An add-on that appends to
  `../lib/../addons/fur` changed the installed fur. So did one that writes to itself, when it's a
  link to a file elsewhere.
- **What the program saves in its add-on folder is lost,** even in the user's own session. There's a
  warning.
- **The ready message matches inside a word.** With `--ready ready`, an add-on that prints "already
  loaded", pauses for longer than `--settle` and crashes was reported as started. It was kept.
- **A healthy add-on can be said to "fail on its own".** That happened to:
  - two that need each other, when a third was broken
  - the top favorite, when it needed a less preferred add-on and clashed with a third. It gave way
    to that third, and the report named no clash
  - one that reads `../../shared.cfg`, with no hint in the report that higher folders aren't offered
  - one that logs all the time
- **`--reuse` can leave out add-ons that now work.** The two that need each other stayed out once
  the third was mended. With `sh modeler`, so did one that an update to modeler had mended. A fresh
  search kept them all, and the report does suggest one.
- **A kept report can cite a run that has gone.** After a launch, one with `--reuse` and one with
  `--keep-runs 2`, run-2's report cites only failures in run-1, which was removed.

### What else was tried, with no bug found

- 1,050 launches on 150 random installations, with updates, removals, new favorites, `--reuse` and
  `--keep-runs`. The set, the clashes, the cited records and the runs left all matched a model.
- Odd add-on names (not UTF-8, a newline, 255 bytes, `{addons}`), file times in 1960 and 2400, odd
  counts and durations, and favorites from a pipe.
- Records reached through a link, notes and trial records cut short, and watched paths among the
  add-ons. A folder numbered beyond 32 bits, such as run-20270107120000, takes one of the newest N
  places for good, since new runs aren't numbered after it.
- Full or closed output, an add-on that prints without end, wrapper scripts, `nohup`, SIGKILL to the
  launcher, the launcher inside itself, and six launchers at once with `--reuse --keep-runs 2`.
- 1,000 add-ons with 30 broken (417 trials), and 300 with 100 broken (909 trials). Each took 27
  seconds with `--settle 20ms`, and under one when reused.

Files that the user may not read or remove weren't tried, since the review ran as root.

## January 2027, second review, at ea5fee4

The code is as it was for the first review, so bugs 1 and 2 are still open. Four more were found.
As above, the commands start in an empty folder, and `L` stands for the same launcher and options.

### Bug 3: behind a wrapper script with job control, the program gets no time to save or clean up

    mkdir -p app/addons; touch app/addons/clay app/addons/fur
    cat > modeler <<'END'
    [ -e lock ] || [ -e $1/fur ] && exit 1
    trap 'sleep 0.5; echo art > saved; rm lock; exit' TERM
    touch lock; echo is ready; sleep 3 & wait; rm lock
    END
    L bash -c 'set -m; sh modeler $0; exit' '{addons}'

The program crashes with fur. On SIGTERM, it takes half a second to save and to remove its lock.

- **Right answer:** it starts with clay and leaves out fur, as it does without `set -m`. NOTES.md
  says that what a wrapper script has started gets 5 seconds.
- **What it did:** the first trial that started was cut off before it had removed its lock, so every
  later one failed. The report said "The program fails with no add-ons", and the exit code was 1.
  **The user's own session loses its work in the same way:** without fur and the lock, SIGTERM to
  the launcher left no file named saved. Without `set -m`, it was there.

### Bug 4: an add-on that's a link to another finds the left-out add-ons beside it

    mkdir -p app/addons/.brush-2 app/addons/clay app/addons/fur; ln -s .brush-2 app/addons/brush
    echo '[ ! -e $a/../fur ] || . $a/../fur/main' > app/addons/brush/main
    echo '[ ! -e $0/brush ] || exit 5' > app/addons/clay/main
    echo 'echo fur is broken; exit 4' > app/addons/fur/main
    printf 'brush\nclay\n' > favorites
    L --favorites favorites sh -c 'for a in $0/*; do [ -e $a ] && . $a/main; done
      echo is ready; sleep 1' '{addons}'

Brush, the top favorite, is a link to its current version. It loads fur if that's beside it. Fur is
broken, and clay clashes with brush.

- **Right answer:** brush is kept and clay is left out, as happens if brush is a plain folder.
  NOTES.md says that an add-on that looks beside itself finds just the trial's add-ons, and rule 5
  says that I keep the one that I like better.
- **What it did:** it kept clay, and said that brush "fails on its own". Trial 6, "with only brush",
  loaded fur and last printed "fur is broken".

### Bug 5: `--reuse` misses an update to an add-on that's a link into the records folder

    mkdir -p app/addons rec/dev; echo 'exit 4' > rec/dev/fur; ln -s ../../rec/dev/fur app/addons/fur
    program='[ -e $0/fur ] && . $0/fur; echo is ready; sleep 1'
    L sh -c "$program" '{addons}'
    echo ': mended' > rec/dev/fur
    L --reuse sh -c "$program" '{addons}'

This takes a `--records` folder that also holds the user's own files.

- **Right answer:** fur is kept, as it is in a fresh search. README.md says that if an add-on is a
  link, what it leads to counts too, and rule 9 forbids leaving it out on the old trials. NOTES.md
  makes an exception for watched paths in the records, but not for add-ons.
- **What it did:** it reused all four trials, and left out fur, "which fails on its own".

### Bug 6: a ready message that isn't UTF-8 is accepted, but never matches

    mkdir -p app/addons; touch app/addons/fur; ready=$(printf 'pr\352t')
    safe-mode --addons app/addons --records rec --ready "$ready" --settle 100ms --timeout 1s \
      sh -c 'echo "$1"; sleep 2' '{addons}' "$ready"

That's "prêt", as it's typed and printed in a Latin-1 locale. Few users have one.

- **Right answer:** the program starts, since it printed those very bytes, or the option is refused.
- **What it did:** it said that the program "didn't print its ready message in time" and fails with
  no add-ons, while quoting that message as its last line. The exit code was 1.

### More known gaps, for the owner to decide

Each was tried, and could hurt a user. The first two are further ways to lose files as in bug 1.

- **One link to / beside the add-on folder takes all the neighbors from the user's own session.**
  The program found no `../projects`, made one and saved there, and that work was lost. A healthy
  program that needs `../lib` was said to fail with no add-ons. Neither report said that the
  neighbors were withheld, since only one that leaves out an add-on does.
- **One link from a neighbor to an add-on makes that neighbor a stand-in.** With
  `app/projects/brush -> ../addons/fur`, a new file saved in `../projects` was lost, with exit 0.
- **Quitting the program kills what it left to finish,** even under `setsid nohup`. An export in the
  background was cut off half way. The exit code was 0, and standard error had a line about
  "group: :tree" from the runtime.
- **A lock file left by the first crash ends the search,** with "fails with no add-ons".
- **A neighbor that can be entered but not listed** let a trial change an installed add-on, through
  a link in it.

Two things that aren't documented, and weren't counted as bugs:

- If the program leaves something in its add-on folder that the user can't remove, as a helper under
  sudo might, later launches stop with exit code 2 until it's gone. The error does name the path.
- A healthy start took 43 seconds when the add-ons had 1,000 links to outside folders that each led
  on to the same 3,000 folders, as in a package store. And with 40,000 files, 12 trials took 35
  seconds in place of 6 when each add-on wrote a cache file into itself.

### What else was tried, with no bug found

- 1,800 launches on 300 random installations, with add-ons that need others, chance failures,
  updates, `--reuse` and `--keep-runs`. Every search ended on a set that works, each omission cited
  two real failures, and no set that had failed twice was tried again. Where no add-on needed
  another and at most one trial had failed by chance, the set was the best one.
- Unreadable and read-only add-ons, neighbors, watched folders and old runs, and a trial that locks
  its workspace. The review ran as root, without the capabilities that override file modes.
- What the program inherits (variables, limits, signals and open files), arguments that look like
  the launcher's options, `--env` with names such as LD_LIBRARY_PATH, and 30 MB of output.
- An ignored SIGCHLD, children that the launcher inherits, and wrappers that use `flock`, `timeout`,
  `setsid`, `script`, `strace`, `tee` or Python.
- Odd names inside add-ons and neighbors, folders 600 deep, and `--records` paths that go through
  the installed folder.
