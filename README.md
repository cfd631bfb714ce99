# Safe Mode for Add-Ons

A launcher for a Linux program that crashes while loading its add-ons. It tries sets of add-ons,
finds the ones that are broken or that clash, and leaves the program running with the rest. Where
it has to choose, it keeps your favorites. It explains each add-on that it left out.

## Running it

    stet build -o safe-mode
    ./safe-mode --addons demo/addons --favorites demo/favorites \
      --ready 'Modeler is ready' --settle 500ms demo/modeler '{addons}'

That tries a stand-in modeling program, and prints a report like this one:

    Started with 4 of 6 add-ons (trial 16).

    Left out fur, which fails on its own.
      Trial 12, with only fur: the program was killed by SIGSEGV before it was ready.
        It last printed: fur: undefined symbol: mesh_v1
      Trial 11, with fur and all that were kept: the program was killed by SIGSEGV before it was ready.
        It last printed: fur: undefined symbol: mesh_v1

    Left out clay, which clashes with glaze.
      Trial 15, with only these: the program was killed by SIGSEGV just after it was ready.
        It last printed: two add-ons own the B key
      Trial 4, with only glaze: the program started.
      Trial 7, with clay and all that were kept: the program was killed by SIGSEGV just after it was ready.
        It last printed: two add-ons own the B key

The program and its arguments come last. `{addons}` in an argument stands for a temporary folder of
links, which has the add-ons of one trial. If the program takes its add-on folder from a variable
instead, name that with `--env`.

| Option | |
|-|-|
| `--addons FOLDER` | The installed add-ons. Each file or folder in it is one add-on |
| `--ready TEXT` | What the program prints once it has started |
| `--settle TIME` | How long it then has to stay alive and silent (3s) |
| `--timeout TIME` | How long it may take to get ready and fall silent (60s) |
| `--env NAME` | A variable to set to the temporary folder |
| `--favorites FILE` | Add-on names, one to a line, most wanted first. The others follow by name |
| `--records FOLDER` | Where the report and each trial's output go (~/.local/state/safe-mode) |

One broken add-on among forty takes about a dozen trials, and a healthy program is started just
once. The links lead to a temporary copy of the add-ons, so **whatever the program saves in its
add-on folder is lost when it ends.** The launcher stays until you quit the program.

| Exit code | |
|-|-|
| 0 | The program started, and later exited with 0 |
| 1 | The program fails with no add-ons |
| 2 | The launcher couldn't do its job, as with a wrong option or a full disk |
| 3 | The program started, and later failed |

## What's proved

- The search only ends with a set of add-ons whose trial was the latest one, and was a success.
- Every add-on outside that set is listed as left out, with a failed trial of exactly that set and
  that add-on. Each clash has a pair of trials that differ only by that add-on: one success and one
  failure.
- Once a trial with no add-ons has failed, the search blames none. It gives up for no other reason.
- A trial only counts once its record has been saved.
- A running program is only judged a success if the ready message was in the output read from it,
  and a whole settling period has passed since the last of that output.
- Ranking by favorites neither loses an add-on nor makes one up.

## What's tested, or checked as it runs

- **Tested on made-up programs:** that the search ends, that it keeps the best set by your
  preferences (against trying every set), that a clash names no bystander, and that a ready message
  is never missed.
- **Tested on simulated and real processes:** reading the program's output, noticing that it has
  ended, stopping all that it started, building the folder of links, the wording of the report and
  the records, signals, and two launchers at once.
- **Checked as it runs:** the launcher can write only in its records folder, and refuses one that
  overlaps the installed add-ons. That the program can't change them through the links is tested.
  Nothing stops a program that goes to the installed folder by a path of its own.

NOTES.md has the open questions and the finer rules.
