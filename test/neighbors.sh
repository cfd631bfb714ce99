#!/bin/sh
# What's beside the installed folder, at the limit on how much of it is searched.
set -eu
. "$(dirname "$0")/helpers.sh"

warning="without what's beside the add-on folder, since that leads to more than 10,000 folders"
expect_no_warning() { if grep -qF "$warning" out; then fail "the report has a warning"; fi; }

echo "neighbors with odd names, and ways back among them and in the records"
begin
mkdir -p lib state/safe-mode
echo : | tee lib/mesh "$(printf 'not-utf8-\377')" > '-odd \ name'
ln -s ../addons lib/back
ln -s ../addons/new lib/broken
ln -s addons/fur current
ln -s ../../addons state/safe-mode/back
add fur 'crash fur'
add clay 'for file in lib/mesh "$(printf "not-utf8-\377")" "-odd \ name"; do . "$addons/../$file"; done
  for way in lib/back/made lib/broken state/safe-mode/back/made; do
    touch "$addons/../$way" || crash touch
  done
  [ ! -e "$addons/../current" ] || . "$addons/../current"'
launch 0 "$modeler" '{addons}'
expect_text out 'Started with 1 of 2 add-ons'
expect_text out 'Left out fur, which fails on its own.'

echo "10,000 folders, not counting the add-ons and the records"
begin
mkdir -p addons/clay/data state/safe-mode/run-1
add clay/main.sh '. "$addon/../../lib/mesh"'
add fur 'crash fur'
(cd lib; mkdir $(seq 9998))  # The other two are lib and state.
launch 0 "$modeler" '{addons}'
expect_text out 'Started with 1 of 2 add-ons'
expect_no_warning

echo "one more"
mkdir lib/more
launch 0 "$modeler" '{addons}'
expect_text out 'Started with 0 of 2 add-ons'
expect_text out "$warning"

echo "the same, when no add-on is left out"
begin
add wax '[ -e "$addons/../addons/wax" ] && [ ! -e "$addons/../lib" ] || crash wax'
launch 0 "$modeler" '{addons}'
expect_text out 'Started with 1 of 1 add-on'
expect_no_warning

echo "trials that went without the neighbors are reused only until those can be offered"
begin
add fur '[ -e "$addons/../lib/mesh" ] || crash "no mesh library"'
export SESSION=1
for run in 1 2; do
  launch 0 --reuse "$modeler" '{addons}'
  expect_text out "$warning"
done
expect_text out 'Trial 3 of run-1, with only fur'
rmdir lib/more
launch 0 --reuse "$modeler" '{addons}'
expect_text out 'Started with 1 of 1 add-on (trial 1).'

echo "the same goes for trials in which an add-on went without one of its links"
begin app/plugins
mkdir app/plugins/fur lib/more lib/most
ln -s ../app/plugins lib/way-back
ln -s ../../../lib app/plugins/fur/lib
add fur/main.sh '[ -e "$addon/lib/mesh" ] || crash "no mesh library"'
for run in 1 2; do launch 0 --reuse "$modeler" '{addons}'; done
expect_text out 'Earlier trials were reused'
rmdir lib/more lib/most
launch 0 --reuse "$modeler" '{addons}'
expect_text out 'Started with 1 of 1 add-on (trial 1).'
