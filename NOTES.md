# Notes

## Rules that must always hold
1. The set of add-ons that I'm left with really started: the program said that it was ready, and
   then stayed alive and quiet.
2. No add-on is left out unless the program failed twice, on record, with it added to that very set.
3. If the program fails with no add-ons, none is blamed.
4. My installed add-on folder is never changed.
5. When add-ons clash, I keep the ones that I like better.
6. Nothing from one trial is still running, or left in the add-on folder, when the next begins.
7. Where no add-on needs another, one chance failure, in any trial that has add-ons, doesn't change
   the set that I'm left with.
8. No trial changes my installed add-on folder by way of its neighbors. Going into a neighbor and up
   again, as in `../lib/../plugins`, is a path of the program's own, which this doesn't cover.
9. No add-on is left out on the strength of an earlier trial whose add-ons, program file or watched
   paths differed from what this run found, even if they were updated while that earlier run was
   going on.
10. Where nothing fails by chance, changes unseen or needs another add-on, `--reuse` leaves me the
    same set as a fresh search, whatever I've installed, updated, removed or reordered.
11. The launcher destroys no file that I or my program made, except in old runs and in the temporary
    add-on folder and its add-ons. No run is removed without `--keep-runs`.
12. The newest N runs are left whole.
13. Whenever the launcher stops my program, it gets its time to save, wrapper or not.

## Other rules
- Hidden files in the add-on folder are add-ons too.
- An add-on with nothing to load, such as a broken link or an unreadable file, counts as installed
  but not as started. It isn't blamed, and the report says why it couldn't be tried.
- The launcher doesn't guess which add-ons need others. One that's left out is tried again after the
  others are restored, which brings it back once what it needs is there.
- The program gets the launcher's working folder, so the launcher refuses to run from inside the
  installed add-on folder.
- The ready message counts anywhere in standard output or standard error, even inside a longer
  line or word, and case matters. So `ready` also matches "Loading ready-made".
- It counts in the output as it stands, or once color and cursor codes are skipped: ESC [ up to the
  next ASCII letter, and ESC ( B. The codes still break the silence, and stay in the records. "It
  last printed" leaves them out, even one that's cut off at the end.
- Quiet means alive and silent: the program prints nothing for the whole settling period.
- A program that ends before it has settled has failed, even with exit code 0. So a wrapper script
  has to wait for the real program.
- While the launcher is paused, as by Ctrl-Z, neither the timeout nor the settling period runs.
- The program gets a terminal of its own, so that it doesn't hold back its output. Nothing that the
  user types reaches it. Once it has started, its output goes on to the launcher's.
- A trial is ended by SIGTERM, and by SIGKILL 5 seconds later. Ctrl-C, SIGTERM or SIGHUP to the
  launcher does the same, and an interrupted trial isn't recorded. If the program has started other
  processes, as a wrapper script does, they take turns of up to 5 seconds, and are paused until
  then. First come those that handle SIGTERM, with all that they started, then the others, and last
  the one that the launcher started. A further Ctrl-C is ignored while a signal stops the program.
- Whatever the program started is killed when it ends, and none of it writes a core dump. That goes
  for the final session too.
- One favorite outweighs any number of less preferred add-ons. A favorite that isn't installed gets
  a warning, and one that's listed twice has its first place.
- The failures that the result rests on are repeated: the first trial's, each that makes an add-on
  give way or keeps one named in a clash, and each that the report cites. Where nothing fails by
  chance and no add-on needs another, that costs at most four starts for each omission.
- A set that starts on its second try works, and the report warns that the results differed. A set
  that has failed twice in a run is never tried again. The report cites the later failure, and then
  names the earlier one.
- The trial with no add-ons comes before any repeat, and one failure there ends the run. It's run
  again whenever a set fails that had started earlier.
- The add-on folder is the only thing that's reset between trials. The program's own settings and
  caches aren't.
- An add-on that looks beside itself finds just the trial's add-ons, even by way of a link to or
  into another. Such a link works if that other is left out. The other then goes by the name of the
  link, if that's an add-on and leads to all of it. Otherwise it has a hidden name, which is only
  listed by going up from that link. Among more than 60 add-ons, other such links may list it too.
- The links lead to a temporary copy, and the program isn't confined. An add-on that's a link to
  somewhere else isn't copied.
- The copies have the installed modes and times, but belong to the user, and no file among them is
  set-user-ID. A sparse file's copy takes its full size.
- Links among the add-ons are resolved by the launcher, so one to /dev/stdout leads to its output.
- A link among the add-ons that leads out of the installed folder still leads there, and its target
  isn't copied or protected. But if the installed folder can be reached from that target, by names
  or links, the trials get a stand-in: a folder of links to the same things, in which each way back
  leads to the copy. A file that's left in a stand-in is rescued, even if that's in an add-on.
- Such a link is missing from the trials if it leads to more than 10,000 folders, as one to / would,
  or if a disk error hides where it leads. So is an unreadable file, a broken link, a pipe or a
  socket. The report lists them all.
- Going up from the trial's add-on folder, or from an add-on in it, leads to a stand-in for the
  folder that really holds the installed one. It has the neighbors as they are when the trial
  begins, and hidden folders with the trial's copies. The trial's folder has the installed one's
  name there.
- The neighbors follow the rules for links that lead out, but each way back shows just the trial's
  add-ons, so a neighbor's link into one that's left out is broken. A link among them that was
  broken already is missing, and the report doesn't list it.
- Once the neighbors lead to more than 10,000 folders, or can't be searched, the rest of the run
  goes without them. A report that leaves out an add-on then says so.
- An add-on that a trial has changed is copied again. If it has been uninstalled meanwhile, the
  launcher stops with exit code 2.
- The report's last line gives `--records` exactly as it was typed, followed by /run-N. Without that
  option, it gives the folder's real path.
- A trial's record keeps the last mebibyte of its output. Records go under $XDG_STATE_HOME if that's
  set.
- The temporary copy is kept in temporary-addons, in the records. If the launcher is killed, it's
  cleared up by the next launch that has no other running beside it. What no launcher made there
  stays. What can't be cleared up is named, and the launch goes on.
- A trial's files are rescued once its program has ended. That includes links, pipes and whole
  folders, but not a folder with nothing below it but folders. The folder above an add-on is the
  add-on folder, so nothing is rescued from there.
- A rescued file keeps its real path from the folder that holds the installed one, or else its path
  by way of a link. One from above that folder goes in higher-up. A name that's taken gets -2, -3
  and so on, and so does rescued-N if that's a file or a link.
- Standard error names rescued-N when the first file goes there. A killed launcher's files go under
  its own run and trial.
- What can't be rescued stays in temporary-addons. The search goes on with new copies, and each
  launch that clears up tries again. If a killed launcher left no note of its trial, as one from
  before rescues didn't, only its copies, absolute links and empty folders are removed.
- Every run that finds a working set saves its notes after report.txt, and before it prints the
  report. If either can't be saved, it stops with exit code 2. No other run notes anything.
- The latest noted run is the one with the highest number. The program, its arguments and the
  watched paths are compared as they were typed, but the order of the `--watch` options doesn't
  matter. A run whose working folder has no path, as when it was removed, reuses nothing.
- If that run's notes are damaged or unreadable, no older run is used in its place. Damaged notes of
  a run with other options don't matter.
- A record is gone if it or its folder can't be read, if its run is being removed, or if it no
  longer begins with its trial's outcome and add-ons.
- A run finds the add-ons, the program and the watched paths as they are before its first trial.
  Whatever changes after that has changed for the next run, even if it's put back.
- A new mode, owner or hard link is a change too. What can't be looked through always counts as
  changed, except for a folder that the program couldn't enter either.
- A watched path that's in the add-on folder or the records adds nothing, even if it's a file of the
  user's, as in `--watch rec/dev/lib`. But what an add-on links to is part of any watched folder
  that it's in. A watched link that's broken is missing.
- For an add-on that's a link to the records or a folder above them, the runs, the rescued files and
  the workspaces don't count. One that links straight to or into one of those has all of it counted.
- A run that can't offer the neighbors reuses trials whether or not they had them. For notes from
  before that was kept track of, a trial had them if its run's report is there and has no warning.
- An add-on has changed if its trials now lack other links than they did, for leading too far.
- One reused failure and one in this run make two. This run's first failure is always followed by a
  trial with no add-ons.
- The failures of a set that started in the end aren't passed on, so chance failures on different
  days don't add up.
- If just one of three or more add-ons is new or changed, a run is still built on, even if all its
  trials had that add-on.
- If a set that started in a reused trial fails twice in this run, all that was reused is dropped,
  and standard error says so. This run's own trials still count, and their numbers go on.
- If a set has started in several runs, the report cites the first of those runs. Only that start
  and the latest run's are passed on, so the notes don't grow from day to day.
- `--keep-runs` removes old runs after the notes are saved. A run that stays because it's in use
  doesn't take the place of one of the newest N, and the launch's own run stays even if others have
  overtaken it.
- `--keep-runs` spares every run that a running launcher's report cites, so more than N can stay.
  The reports of finished runs keep nothing, so one of those may cite a run that has gone.
- While a launcher searches, every run whose trials it may reuse stays too.
- run-007 isn't a run, so it stays and isn't counted. Nor is a folder whose number has a sign or is
  beyond 64 bits, since the launcher never writes those.
- An old run goes with all that's in it, including its notes, so `--reuse` builds on the latest run
  that's left. No link in it is followed. Its permissions aren't changed, so a read-only run can't
  be removed. One that can't be removed may be left in part, and a later launch tries again.
- The count of removed runs has commas, like the other counts, as in "1,200 old runs".
