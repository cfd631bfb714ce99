#!/bin/sh
# Updates between runs, and during them, which --reuse has to notice.
set -eu
. "$(dirname "$0")/helpers.sh"
export SESSION=1

reuse() { launch 0 --reuse "$@" '{addons}'; }
expect_starts() { [ "$(grep -c '^Trial ' err)" = "$1" ] || fail "expected $1 starts"; }

echo "one of forty healthy add-ons breaks, and then a healthy one is updated"
begin
for number in $(seq 10 49); do add "tool$number"; done
reuse "$modeler"
add tool17 'crash oops'
reuse "$modeler"
expect_text out 'Left out tool17, which fails on its own.'
expect_starts 6
add tool30 :
reuse "$modeler"
expect_text out 'Trial 5 of run-2, with only tool17:'
expect_starts 5

echo "a clash, for a user whose favorite changes, and then an unseen change"
begin
add clay '[ ! -e spoiled ] || crash "bad settings"'
add "$(printf 'glaze-\377')" 'if has clay; then crash "two owners of the B key"; fi'
ln -s gone addons/wire
reuse "$modeler"
printf 'glaze-\377\n' > favorites
reuse --favorites favorites "$modeler"
expect_text out 'Left out clay, which clashes with glaze'
expect_starts 1
tail -n 3 out | grep -q '^Earlier trials were reused' || fail "reuse wasn't mentioned last"
: > spoiled
reuse "$modeler"
expect_text err 'nothing is reused after all'
expect_text out 'Left out clay, which fails on its own.'
if grep -q 'of run-' out; then fail "a trial that was dropped is cited"; fi

echo "an add-on that's mended while a run is still trying its copy"
begin
add fur '[ -e mended ] || { : > mended; echo : > addons/fur; }; crash oops'
run_launcher 0 "$modeler" '{addons}'
expect_text out 'Left out fur'
reuse "$modeler"
expect_text out 'Started with 1 of 1 add-on (trial 1).'

echo "a program that's updated during a run, by a link above it, and is then rolled back"
begin
add fur '[ -e updated ] || { : > updated; ln -sfn new current; crash oops; }
  [ "$(readlink current)" = old ] || crash oops'
mkdir old new
cp "$modeler" old
cp "$modeler" new
ln -s old current
reuse current/modeler
expect_text out 'Left out fur'
ln -sfn old current
reuse current/modeler
expect_text out 'Started with 1 of 1 add-on (trial 1).'

echo "a program that's found on PATH, by way of a link"
begin
add fur 'crash oops'
mkdir commands
cp "$modeler" sculpt-1
ln -s ../sculpt-1 commands/sculpt
PATH=$PWD/commands:$PATH
reuse sculpt
reuse sculpt
expect_starts 1
echo >> sculpt-1
reuse sculpt
expect_starts 4

echo "a watched folder that holds the add-ons and the records"
begin app/plugins app/records
mkdir app/parts
add fur 'crash oops'
reuse --watch app --watch old "$modeler"
add clay
reuse --watch old --watch app "$modeler"
expect_text err 'Building on run-1,'
: > app/parts/new
reuse --watch app --watch old "$modeler"
expect_text err "a watched path isn't what run-2 had"

echo "an add-on that's a link to a file of the user's in the records"
begin
mkdir -p state/safe-mode/dev
ln -s ../state/safe-mode/dev/fur addons/fur
add fur 'crash oops'
reuse "$modeler"
reuse "$modeler"
expect_text out 'Trial 3 of run-1, with only fur'
add fur ': mended'
reuse "$modeler"
expect_text out 'Started with 1 of 1 add-on (trial 1).'
