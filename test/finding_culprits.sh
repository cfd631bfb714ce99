#!/bin/sh
# Finds broken and clashing add-ons of a real program.
set -eu
. "$(dirname "$0")/helpers.sh"

echo "forty add-ons, with a broken one and a clash"
begin
for number in $(seq 10 46); do add "tool$number"; done
add clay
add fur 'crash "fur: no such symbol"'
add glaze 'if has clay; then crash "two owners of the B key"; fi'
launch 0 "$modeler" '{addons}'
expect_text out 'Started with 38 of 40 add-ons'
expect_text out 'Left out fur, which fails on its own.'
expect_text out 'It last printed: fur: no such symbol'
expect_text out 'Left out glaze, which clashes with clay.'
number=$(sed -n 's/^  Trial \([0-9]*\), with only fur.*/\1/p' out)
expect_text "state/safe-mode/run-1/trial-$(printf %03d "$number").txt" 'killed by SIGSEGV'

echo "the same clash, for a user who prefers the other add-on"
rm addons/tool*
echo glaze > favorites
launch 0 --favorites favorites "$modeler" '{addons}'
expect_text out 'Left out clay, which clashes with glaze.'

echo "a program that fails with no add-ons"
begin
add clay
launch 1 --env ADDONS false
expect_text out 'none is blamed'
expect_text out "The records are in $(pwd -P)/state/safe-mode/run-1"

echo "a folder that's passed in a variable, and output that would be held back in a pipe"
begin
add 'odd name {addons}'
add "$(printf 'not-utf8-\377')" 'crash oops'
launch 0 --env ADDONS bash -o pipefail -c '"$0" "$ADDONS" | sed ""' "$modeler"
expect_text out 'Started with 1 of 2 add-ons'
expect_text out 'Left out not-utf8-'

echo "add-ons with nothing to load"
begin
add clay
ln -s gone addons/fur
mkdir addons/wax
add wax/main.sh
mkfifo addons/wax/pipe
ln -s wax/pipe addons/wire
launch 0 sh -c 'ls -A "$1" > loaded; exec "$0" "$1"' "$modeler" '{addons}'
expect_text out 'Started with 2 of 4 add-ons'
expect_text out 'fur: no such file or folder'
[ "$(paste -sd " " loaded)" = 'clay wax' ] || fail "the trial's folder had $(cat loaded)"

echo "an add-on that insists on a private folder, which is older than its index"
begin
mkdir -m 700 addons/keys
add keys/main.sh '[ "$(stat -Lc %a "$addon")" = 700 ] || crash "unsafe permissions"
  [ "$(stat -Lc %Y "$addon")" = 1000000000 ] || crash "stale index"'
touch -d @1000000000 addons/keys
add fur 'crash fur'
launch 0 "$modeler" '{addons}'
expect_text out 'Started with 1 of 2 add-ons'

echo "a clash of three, and a favorite that isn't installed"
begin app/addons rec
add wax
add glaze
add clay 'if [ -e "$addons/wax" ] && [ -e "$addons/glaze" ]; then echo "out of tool slots"; exit 4; fi'
printf 'wax\ngone\nglaze\n' > favorites
launch 0 --env ADDONS --favorites favorites sh "$here/plain_modeler"
expect_text err "the favorite gone isn't installed"
expect_output <<'END'
Started with 2 of 3 add-ons (trial 9).

Left out clay, which clashes with glaze and wax together.
  Trial 3, with only these: the program exited with code 4 before it was ready.
    It last printed: out of tool slots
    It also failed in trial 1.
  Trial 9, with only glaze and wax: the program started.

The records are in rec/run-1
END

echo "no search is made if the program isn't told where its add-ons are"
begin app/addons rec
add clay
run_launcher 2 sh "$here/plain_modeler"
expect_output < /dev/null
expect_text err 'has to be told'
