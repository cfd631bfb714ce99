#!/bin/sh
# Files that the program leaves in the launcher's temporary folders.
set -eu
. "$(dirname "$0")/helpers.sh"

# session RUN COMMANDS OPTION... has the program run these once it has started.
session() {
  run=$1 commands=$2
  shift 2
  run_launcher 0 "$@" sh -ec "echo is ready; sleep 1; $commands" '{addons}'
  healthy_report '1 of 1 add-on' "run-$run" | expect_output
}

echo "a sculpture that's moved, and settings that are renamed over the old ones"
begin app/addons rec
mkdir -p app/projects rec/temporary-addons/mine
add fur
echo old > app/prefs
echo art > app/projects/dragon
echo mine > rec/temporary-addons/mine/dragon
session 1 'echo new > $0/../prefs.tmp; mv $0/../prefs.tmp $0/../prefs
  mv $0/../projects/dragon $0/../dragon'
[ "$(grep -c rescued-1 err)" = 1 ] || fail "expected rescued-1 to be named once"

echo "they outlast their run, and a launch with nothing to keep says nothing"
session 2 : --keep-runs 1
expect_text err 'Removed the records of 1 old run.'
if grep -q rescued err || [ -e rec/rescued-2 ]; then fail "there was nothing to rescue"; fi
found=$(cat rec/rescued-1/trial-1/* app/prefs rec/temporary-addons/*/dragon | xargs)
[ "$found" = 'art new old mine' ] || fail "found $found"

echo "each trial of a search has a folder, and none sees the files of the one before"
begin
add fur 'crash fur'
launch 0 sh -c '[ ! -e "$1/../note" ] || exit 1; ls "$1" > "$1/../note"
  mkfifo "$1/../pipe"; ln -s /dev/null "$1/../link"; : > "$1/../$(printf "odd-\377")"
  SESSION=1 exec "$0" "$1"' "$modeler" '{addons}'
expect_text out 'Started with 0 of 1 add-on (trial 4)'
[ "$(grep -c rescued-1 err)" = 1 ] || fail "expected rescued-1 to be named once"
expect_text state/safe-mode/rescued-1/trial-3/note fur
[ "$(ls -d state/safe-mode/rescued-1/trial-*/* | wc -l)" = 16 ] || fail "some files are missing"

echo "a launcher that's killed, with temporary-addons linked to a folder of the user's"
begin
mkdir -p state/safe-mode/shelf
echo mine > state/safe-mode/shelf/dragon
ln -s shelf state/safe-mode/temporary-addons
add clay 'echo $$ >> pids; [ "$SESSION" != 60 ] || echo art > "$addons/../dragon"'
start_session "$modeler"
kill_session
run_launcher 0 "$modeler" '{addons}'
expect_text err rescued-1
expect_text state/safe-mode/rescued-1/trial-1/dragon art
[ "$(ls -A state/safe-mode/shelf)" = dragon ] || fail "the shelf isn't as it was"

echo "a session that saves higher up, installs a broken link and then fails"
begin app/addons rec
add clay
echo 'echo art > "$addons/../../dragon"; ln -s gone app/addons/wire; exit 7' > session
run_launcher 3 sh "$here/plain_modeler" '{addons}'
healthy_report '1 of 1 add-on' run-1 | expect_output
expect_text err 'the program exited with code 7'

echo "the next session reads what was rescued"
echo 'cat rec/rescued-1/trial-1/higher-up/dragon' > session
expect_report 0 <<'END'
Started with 1 of 2 add-ons (trial 1).

These couldn't be read, so the trials ran without them:
  wire: no such file or folder

The records are in rec/run-2
art
END
