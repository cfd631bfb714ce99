# Notes

## Open questions about the spec
- **Does "quiet" mean silent, or only "doesn't crash"?** Here it means both: the program stays
  alive and prints nothing for the whole settling period. So a program that logs all the time
  needs a `--settle` that's shorter than the gaps in its log.
- **What should the links lead to?** A program can write through a link, so links to the installed
  add-ons couldn't keep the promise that their folder never changes. Here they lead to a temporary
  copy. That takes disk space, and what an add-on saves in its own folder is lost at the end.

## Rules that must always hold
1. The set of add-ons that I'm left with really started: the program said that it was ready, and
   then stayed alive and quiet.
2. No add-on is left out without a recorded trial in which it was added to that very set, and the
   program failed.
3. If the program fails with no add-ons, none is blamed.
4. My installed add-on folder is never changed.
5. When add-ons clash, I keep the ones that I like better.
6. Nothing from one trial is still running, or left in the add-on folder, when the next begins.
