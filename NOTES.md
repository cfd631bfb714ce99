# Notes

## Rules that must always hold
1. The set of add-ons that I'm left with really started: the program said that it was ready, and
   then stayed alive and quiet.
2. No add-on is left out unless the program failed twice, on record, with it added to that very set.
3. If the program fails with no add-ons, none is blamed.
4. My installed add-on folder is never changed, even by way of its neighbors. Going into a neighbor
   and up again, as in `../lib/../plugins`, is a path of the program's own, and isn't covered.
5. When add-ons clash, I keep the ones that I like better.
6. Nothing from one trial is still running, or left in the add-on folder, when the next begins.
7. Where no add-on needs another, one chance failure, in any trial that has add-ons, doesn't change
   the set that I'm left with.
8. No add-on is left out on the strength of an earlier trial whose add-ons, program file or watched
   paths differed from what this run found, even if they were updated while that earlier run was
   going on.
9. Where nothing fails by chance, changes unseen or needs another add-on, `--reuse` leaves me the
   same set as a fresh search, whatever I've installed, updated, removed or reordered.
10. The launcher destroys no file that I or my program made, except in old runs and in the temporary
    add-on folder and its add-ons.
11. No run is removed without `--keep-runs N`, and with it the newest N are left whole.
12. Whenever the launcher stops my program, it gets its time to save, wrapper or not.

## Other rules

### Starting and stopping the program
- The launcher refuses to run from inside the installed add-on folder, since the program gets its
  working folder. It also refuses a records folder that overlaps the installed one.
- The program gets a terminal of its own, and nothing that the user types reaches it. Once it has
  started, its output goes on to the launcher's. Nothing that it runs writes a core dump.
- The ready message counts anywhere in standard output or standard error, and case matters. It's
  looked for both with and without color and cursor codes: ESC [ up to the next ASCII letter, and
  ESC ( B. The codes break the silence and stay in the records, but "It last printed" omits them.
- A program that ends before it has settled has failed, even with exit code 0. So a wrapper script
  has to wait for the real program.
- While the launcher is paused, as by Ctrl-Z, neither the timeout nor the settling period runs.
- A trial is ended by SIGTERM, and then SIGKILL. Ctrl-C, SIGTERM or SIGHUP to the launcher does the
  same, a further Ctrl-C is ignored meanwhile, and an interrupted trial isn't recorded.
- If the program has several processes, they take turns of up to 5 seconds to end, and are paused
  until then. First come those that handle SIGTERM, with all that they started, then the others, and
  last the one that the launcher started.

### The search
- Hidden files in the add-on folder are add-ons too. One with nothing to load, such as a broken
  link, counts as installed but isn't tried or blamed, and the report says why.
- One favorite outweighs any number of less preferred add-ons. A favorite that isn't installed gets
  a warning, and one that's listed twice has its first place.
- An add-on that's left out is tried again after the others are restored, in case it needed one.
- The failures that the result rests on are repeated: the first trial's, each that makes an add-on
  give way or keeps one named in a clash, and each that the report cites. Where nothing fails by
  chance and no add-on needs another, that costs at most four starts for each omission.
- A set that starts on its second try works, and the report warns that the results differed. A set
  that has failed twice in a run is never tried again.
- The trial with no add-ons follows a run's first failure, and one failure there ends the run. It's
  run again whenever a set fails that had started earlier.

### What a trial sees
- Only the add-on folder is reset between trials. An add-on that a trial has changed is copied
  again, and if it has been uninstalled meanwhile, the launcher stops with exit code 2.
- The copies have the installed modes and times, but belong to the user, and no file among them is
  set-user-ID. A sparse file's copy takes its full size.
- An add-on that looks beside itself finds just the trial's add-ons. A link to or into a left-out
  one still works. That one then goes by the link's name, if the link is an add-on and leads to all
  of it, and otherwise by a hidden name. Among more than 60 add-ons, other such links may list it.
- Links among the add-ons are resolved by the launcher, so one to /dev/stdout leads to its output.
- If the installed folder can be reached from a neighbor, or from where an add-on's link leads, the
  trials get a stand-in: a folder of links to the same things, in which each way back leads to the
  copies. From a neighbor, a way back into a left-out add-on is broken.
- An add-on's link is missing from the trials if it needs a stand-in and leads to more than 10,000
  folders, or if a disk error hides where it leads. So is an unreadable file, a broken link, a pipe
  or a socket. The report lists them all, but not a broken link among the neighbors.
- The folder above the trial's stands in for the one that really holds the installed add-ons. It has
  the neighbors as they are when the trial begins, the trial's folder under the installed one's
  name, and hidden folders of copies.
- The add-ons and the records don't count toward the limit on neighbors. Once the neighbors can't be
  offered, the rest of the run goes without them.

### Records and rescued files
- Records go under $XDG_STATE_HOME if that's set. Messages give `--records` exactly as it was typed,
  or else the folder's real path. A trial's record keeps the last mebibyte of its output.
- A new run is numbered after the highest run-N, where run-007 counts as 7, and a number beyond 32
  bits doesn't count. `--reuse` goes by the same numbers to find the latest run.
- A rescue takes links, pipes and whole folders too, and what's left in any stand-in, even one in an
  add-on. It skips a folder with nothing below it but folders.
- A rescued file goes in rescued-N/trial-M, for its own run and trial, and standard error names
  rescued-N once. It keeps its real path from the folder that holds the installed one, or else its
  path by way of a link. One from above that folder goes in higher-up. A name that's taken gets -2,
  -3 and so on, and so does rescued-N if that's a file or a link.
- The temporary copy is kept in temporary-addons, in the records. A killed launcher's is rescued and
  cleared up by the next launch that has no other running beside it. If it left no note of its
  trial, only its copies, absolute links and empty folders are removed.
- What can't be rescued or cleared up stays in temporary-addons, and is named. The search goes on
  with new copies, and each launch that clears up tries again.

### `--reuse`
- Only a run that finds a working set saves notes, after report.txt and before it prints the report.
  If either can't be saved, it stops with exit code 2.
- A run is built on if it had the same add-on folder, working folder, program, arguments, `--ready`,
  `--settle`, `--timeout`, `--env` and `--watch`. The program, its arguments and the watched paths
  are compared as they were typed, but the order of the watched paths doesn't matter. Standard error
  says which run that is, or why there's none.
- Nothing is reused if that run's notes are damaged or unreadable, or if the working folder has no
  path, as when it was removed.
- A trial isn't reused if its record can't be read, is being removed, or no longer begins with that
  trial's outcome and add-ons.
- A trial that went without the neighbors is only reused by a run that can't offer them. If older
  notes don't say, a trial had them if its run's report is there and has no warning.
- Something has changed if, since just before the earlier run's first trial, anything in it was
  added, removed, replaced or written, or got a new mode, owner or hard link, even if that was
  undone. If it's a link, what it leads to counts too. What can't be looked through has always
  changed, except for a folder that the program couldn't enter either. An add-on has also changed if
  its trials now lack other links than they did.
- A watched path gets nothing from the add-on folder or the records, so `--watch rec/dev/lib` adds
  nothing. But what an add-on links to is part of any watched folder that it's in. A watched path
  that's missing, or is a broken link, is refused.
- For an add-on that's a link to the records or a folder above them, the user's files there count,
  but not the runs, the rescued files or the workspaces. One that links straight to or into one of
  those has all of it counted.
- One reused failure and one in this run make two. But the failures of a set that started in the end
  aren't passed on, so chance failures on different days don't add up.
- If a set that started in a reused trial fails twice in this run, all that was reused is dropped,
  and standard error says so. This run's own trials still count, and their numbers go on.
- If a set has started in several runs, the report cites the first of those runs. Only that start
  and the latest run's are passed on.
- If just one of three or more add-ons is new or changed, a run is built on even with no trial left.
- If all the add-ons now work, the program is started once. After healthy updates, or a single one
  that's broken, it takes at most six starts plus two for each omission, unless one of those add-ons
  is or was in a clash, or a run that it needs was removed.

### `--keep-runs`
- Old runs are removed after the notes are saved and before the report is printed. Standard error
  counts them, as in "1,200 old runs", and names any that couldn't be removed. The report and the
  exit code don't change.
- Only a folder named as a launcher would write it is removed or counted. That rules out run-007,
  and a number that has a sign or is beyond 64 bits.
- The newest N include the launch's own run, and runs that failed. One that stays because it's in
  use doesn't take the place of one of those.
- A run is in use while its launcher runs, while a search may yet reuse its trials, and while a
  running launcher's report cites it. A finished run's report may cite a run that has gone.
- An old run goes with all that's in it, including its notes. No link in it is followed, and a
  read-only run isn't removed. One that can't be removed may be left in part, for a later launch.
