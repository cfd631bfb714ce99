#!/bin/sh
# Links and other ways by which the program could reach the installed folder, or an omitted add-on.
set -eu
. "$(dirname "$0")/helpers.sh"

echo "an add-on whose links lead out of the installed folder, and back into it"
begin
mkdir -p addons/x shared/deep
echo ': shared' > shared/library
ln -s ../.. addons/x/up
ln -s ../../shared addons/x/out
ln -s ../../addons shared/deep/back
ln -s ../../addons/new shared/deep/broken
add x/main.sh '. "$addon/up/shared/library"; . "$addon/out/library"
  touch "$addon/up/addons/made" "$addon/out/deep/back/made" "$addon/out/deep/broken" || crash touch'
launch 0 "$modeler" '{addons}'
expect_text out 'Started with 1 of 1 add-on'

echo "a way back among too many folders to search"
(cd shared; mkdir $(seq 10000))
ln -s .. addons/everything
launch 0 sh -c 'echo is ready; touch "$0/everything/addons/made"; sleep 2' '{addons}'
expect_text out 'Started with 1 of 2 add-ons'
expect_text out 'These links could lead back to the installed add-ons'
expect_text out '  everything'

echo "an add-on that loads its neighbor, if that's installed"
begin
mkdir addons/clay addons/fur
add clay/main.sh 'if [ -e "$addon/../fur" ]; then . "$addon/../fur/main.sh"; fi'
add fur/main.sh 'crash fur'
launch 0 "$modeler" '{addons}'
expect_text out 'Started with 1 of 2 add-ons'
expect_text out 'Left out fur, which fails on its own.'

echo "the same, for a favorite that's a link to its current version"
begin
mkdir addons/.brush-2 addons/clay addons/fur
ln -s .brush-2 addons/brush
add brush/main.sh '[ ! -e "$addon/../fur" ] || . "$addon/../fur/main.sh"'
add clay/main.sh 'if has brush; then crash "two add-ons own the B key"; fi'
add fur/main.sh 'crash fur'
printf 'brush\nclay\n' > favorites
launch 0 --favorites favorites "$modeler" '{addons}'
expect_text out 'Started with 2 of 4 add-ons (trial 15)'
expect_text out 'Left out clay, which clashes with brush.'
expect_text out 'Left out fur, which fails on its own.'

echo "a launcher that's run from the installed folder, for a program that keeps a log where it is"
begin "$PWD/addons"
mkdir addons/clay
add clay/main.sh
before=$(snapshot)
for folder in addons addons/clay; do
  (cd $folder; exec_launcher sh -c 'touch log; exec "$0" "$1"' "$modeler" '{addons}') \
    > out 2> err || true
  [ "$(snapshot)" = "$before" ] || fail "the installed add-ons changed"
  expect_text err 'run this from another folder'
done

echo "records that would be in the installed folder"
begin app/addons app/addons/rec
add clay
expect_report 2 < /dev/null
expect_text err 'separate folders'
