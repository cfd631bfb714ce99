# Reviews

## January 2027, at 9e7333d

Two bugs were found, and both lose data. The commands below start in an empty folder, and `L` stands
for `safe-mode --addons app/addons --records rec --ready 'is ready' --settle 100ms`.

### Bug 1: what the program saves or moves beside its add-on folder is destroyed, with no warning

    mkdir -p app/addons app/projects; touch app/addons/fur
    echo old > app/prefs; echo art > app/projects/dragon
    L sh -c 'echo is ready; sleep 1
      echo new > $0/../prefs.tmp; mv $0/../prefs.tmp $0/../prefs
      mv $0/../projects/dragon $0/../dragon' '{addons}'

This is the user's own session. The program saves its settings in the usual safe way, by renaming a
new file over the old, and it moves a file that was there before the launch.

- **Right answer:** app/prefs says "new" and app/dragon says "art", as they do without the launcher.
  At the least, the sculpture still exists somewhere. README.md says that the neighbors "are the
  real ones", and rule 11 in NOTES.md says that nothing of mine is removed but old runs.
- **What it did:** it exited with 0. app/prefs still says "old", and **dragon is gone for good**. A
  plain new file there is lost too. The launcher and README.md warn only of what's saved in the
  add-on folder. NOTES.md does say that a file that's made in a stand-in is lost, but that doesn't
  cover one that the user already had.

### Bug 2: any launch deletes the user's files in a folder named temporary-addons in the records

    mkdir -p app/addons rec/temporary-addons/mine; echo art > rec/temporary-addons/mine/dragon
    L sh -c 'echo is ready; sleep 1' '{addons}'

This is far less likely. It takes a `--records` folder that already has a folder of that name, which
neither README.md nor NOTES.md mentions.

- **Right answer:** the file stays, or the launch is refused. Rule 11 says that nothing of mine is
  removed but old runs, and the ticket says that anything else in the records folder stays.
- **What it did:** it removed rec/temporary-addons/mine, said nothing of that, and exited with 0. If
  temporary-addons is a link to another folder in the records, that folder is emptied. A link that
  leads out of the records is refused, and nothing is lost.

### Known gaps, for the owner to decide

README.md or NOTES.md names each of these. Each was tried, and could hurt a user.

- **The installed folder can be changed,** though the spec says never. An add-on that appends to
  `../lib/../addons/fur` changed the installed fur. So did one that writes to itself, when it's a
  link to a file elsewhere.
- **What the program saves in its add-on folder is lost,** even in the user's own session. There's a
  warning.
- **The ready message matches inside a word.** With `--ready ready`, an add-on that prints "already
  loaded", pauses for longer than `--settle` and crashes was reported as started. It was kept.
- **A healthy add-on can be said to "fail on its own".** That happened to:
  - two that need each other, when a third was broken
  - the top favorite, when it needed a less preferred add-on and clashed with a third. It gave way
    to that third, and the report named no clash
  - one that reads `../../shared.cfg`, with no hint in the report that higher folders aren't offered
  - one that logs all the time
- **`--reuse` can leave out add-ons that now work.** The two that need each other stayed out once
  the third was mended. With `sh modeler`, so did one that an update to modeler had mended. A fresh
  search kept them all, and the report does suggest one.
- **A kept report can cite a run that has gone.** After a launch, one with `--reuse` and one with
  `--keep-runs 2`, run-2's report cites only failures in run-1, which was removed.

### What else was tried, with no bug found

- 1,050 launches on 150 random installations, with updates, removals, new favorites, `--reuse` and
  `--keep-runs`. The set, the clashes, the cited records and the runs left all matched a model.
- Odd add-on names (not UTF-8, a newline, 255 bytes, `{addons}`), file times in 1960 and 2400, odd
  counts and durations, and favorites from a pipe.
- Records reached through a link, notes and trial records cut short, and watched paths among the
  add-ons. A folder numbered beyond 32 bits, such as run-20270107120000, takes one of the newest N
  places for good, since new runs aren't numbered after it.
- Full or closed output, an add-on that prints without end, wrapper scripts, `nohup`, SIGKILL to the
  launcher, the launcher inside itself, and six launchers at once with `--reuse --keep-runs 2`.
- 1,000 add-ons with 30 broken (417 trials), and 300 with 100 broken (909 trials). Each took 27
  seconds with `--settle 20ms`, and under one when reused.

Files that the user may not read or remove weren't tried, since the review ran as root.
