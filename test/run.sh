#!/bin/sh
# Runs the built launcher, $PROGRAM, on real processes and files. It starts in an empty folder.
set -eu
modeler=$(dirname "$0")/../demo/modeler
export XDG_STATE_HOME="$PWD/state" SESSION=3

fail() { echo "$1"; cat out err; exit 1; }
expect_text() { grep -qF -- "$2" "$1" || fail "expected '$2' in $1"; }

# Starts a case with an empty add-on folder.
begin() { rm -rf addons state pids; mkdir addons; }
add() { printf '%s\n' "${2:-}" > "addons/$1"; }
snapshot() { (cd addons; ls -lAR --full-time; cat ./* 2> /dev/null || true); }

# launch EXIT-CODE ARGUMENT... also checks what has to hold after any run.
launch() {
  expected=$1 code=0
  shift
  snapshot > before
  "$PROGRAM" --addons addons --ready 'is ready' "$@" > out 2> err || code=$?
  [ "$code" = "$expected" ] || fail "expected exit code $expected, but got $code"
  snapshot | cmp -s - before || fail "the installed add-ons changed"
  expect_nothing_left
}

expect_nothing_left() {
  [ -z "$(ls -A state/safe-mode/temporary-addons)" ] || fail "a workspace was left behind"
  expect_no_processes
}

# The processes that a case starts write their ids to the file pids.
is_any_alive() {
  for pid in $(cat pids 2> /dev/null); do
    if [ -e "/proc/$pid" ]; then return 0; fi
  done
  return 1
}

expect_no_processes() { if is_any_alive; then fail "a process was left running"; fi; }

echo "forty add-ons, with a broken one and a clash"
begin
for number in $(seq 10 46); do add "tool$number"; done
add clay
add fur 'crash "fur: no such symbol"'
add glaze 'if has clay; then crash "two owners of the B key"; fi'
launch 0 --settle 200ms "$modeler" '{addons}'
expect_text out 'Started with 38 of 40 add-ons'
expect_text out 'Left out fur, which fails on its own.'
expect_text out 'It last printed: fur: no such symbol'
expect_text out 'Left out glaze, which clashes with clay.'
number=$(sed -n 's/^  Trial \([0-9]*\), with only fur.*/\1/p' out)
expect_text "state/safe-mode/run-1/trial-$(printf %03d "$number").txt" 'killed by SIGSEGV'

echo "the same clash, for a user who prefers the other add-on"
rm addons/tool*
echo glaze > favorites
launch 0 --settle 200ms --favorites favorites "$modeler" '{addons}'
expect_text out 'Left out clay, which clashes with glaze.'

echo "a program that fails with no add-ons"
begin
add clay
launch 1 --env ADDONS false
expect_text out 'none is blamed'

echo "a folder that's passed in a variable, and output that would be held back in a pipe"
begin
add 'odd name {addons}'
add "$(printf 'not-utf8-\377')" 'crash oops'
launch 0 --settle 200ms --env ADDONS bash -o pipefail -c '"$0" "$ADDONS" | sed ""' "$modeler"
expect_text out 'Started with 1 of 2 add-ons'
expect_text out 'Left out not-utf8-'
