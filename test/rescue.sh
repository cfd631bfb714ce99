#!/bin/sh
# Files that the program leaves in the launcher's temporary folders.
set -eu
. "$(dirname "$0")/helpers.sh"

# session RUN COMMANDS OPTION... has the program run these once it has started.
session() {
  run=$1 commands=$2
  shift 2
  "$PROGRAM" --addons app/addons --records rec "$@" --ready 'is ready' --settle 200ms \
    sh -ec "echo is ready; sleep 1; $commands" '{addons}' > out 2> err || fail "the launch failed"
  printf 'Started with 1 of 1 add-on (trial 1).\n\nThe records are in rec/run-%s\n' "$run" \
    | diff - out || fail "the report is wrong"
}

echo "a sculpture that's moved, and settings that are renamed over the old ones"
mkdir -p app/addons app/projects rec/temporary-addons/mine
echo : > app/addons/fur
echo old > app/prefs
echo art > app/projects/dragon
echo mine > rec/temporary-addons/mine/dragon
session 1 'echo new > $0/../prefs.tmp; mv $0/../prefs.tmp $0/../prefs
  mv $0/../projects/dragon $0/../dragon'
[ "$(grep -c rescued-1 err)" = 1 ] || fail "expected rescued-1 to be named once"

echo "they outlast their run, and a launch with nothing to keep says nothing"
session 2 : --keep-runs 1
expect_text err 'Removed the records of 1 old run.'
if grep -q rescued err || [ -e rec/rescued-2 ]; then fail "there was nothing to rescue"; fi
found=$(cat rec/rescued-1/trial-1/* app/prefs rec/temporary-addons/*/dragon | xargs)
[ "$found" = 'art new old mine' ] || fail "found $found"
