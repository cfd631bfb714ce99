#!/bin/sh
# Add-ons that fail late, hang, leave processes behind or damage their own files.
set -eu
. "$(dirname "$0")/helpers.sh"

echo "a crash after the ready message, while a helper still holds the terminal"
begin
add late 'setsid sleep 60 & echo $! >> pids; after_ready="sleep 0.2; crash late"'
settle=1500ms
launch 0 "$modeler" '{addons}'
expect_text out 'killed by SIGSEGV just after it was ready'

echo "a crash after the program has closed its terminal"
begin
add mute 'after_ready="exec < /dev/null > /dev/null 2>&1; sleep 0.2; exit 4"'
settle=1500ms
launch 0 "$modeler" '{addons}'
expect_text out 'exited with code 4 just after it was ready'

echo "a hang, and a flood of output"
begin
add hang 'echo $$ >> pids; printf "Enter your license key: "; read key'
add noisy 'after_ready="yes error"'
settle=1s timeout=1500ms
launch 0 "$modeler" '{addons}'
expect_text out "with only hang: the program didn't print its ready message in time."
expect_text out 'It last printed: Enter your license key:'
expect_text out "with only noisy: the program was ready, but didn't go quiet in time."
[ -z "$(find state -type f -size +1100k)" ] || fail "a record has all of the flood"

echo "an add-on that never stops logging"
begin app/addons rec
add fur 'after_ready="while :; do echo fur: retrying; sleep 0.05; done"'
settle=600ms timeout=1s
lone_fur_report "was ready, but didn't go quiet in time" 'fur: retrying' run-1 | expect_report 0

echo "a helper from one trial never meets the next"
begin
add broken 'crash broken'
add daemon 'for pid in $(cat pids); do [ ! -e /proc/$pid ] || echo $pid >> overlaps; done
  setsid sh -c "trap \"\" TERM HUP; exec sleep 60" & echo $! >> pids'
launch 0 "$modeler" '{addons}'
expect_text out 'Started with 1 of 2 add-ons'
[ ! -e overlaps ] || fail "a helper outlived its trial"

echo "an add-on that damages the others spoils only its own trials"
begin
mkdir addons/clay
add clay/main.sh 'echo cache > "$addon/cache"'
add wax
ln -s "$PWD/addons/wax" addons/clay/shortcut
add vandal 'echo "crash damaged" | tee "$addons/wax" "$addons/clay/shortcut"
  rm -f "$addons/clay/main.sh"; touch "$addons/new"; crash vandal'
launch 0 "$modeler" '{addons}'
expect_text out 'Started with 2 of 3 add-ons'
expect_text out 'Left out vandal, which fails on its own.'

echo "so does one that takes away the right to run another's helper"
begin
mkdir addons/tool
add tool/main.sh '"$addon/helper" || crash "no helper"'
add tool/helper '#!/bin/sh'
chmod +x addons/tool/helper
add vandal 'chmod -x "$addons/tool/helper"; crash vandal'
launch 0 "$modeler" '{addons}'
expect_text out 'Started with 1 of 2 add-ons'
expect_text out 'Left out vandal, which fails on its own.'

echo "and one that rewrites another, but keeps its size and its time"
begin
add tool ': healthy'
add vandal 'if has tool; then
    touch -r "$addons/tool" time; echo "crash bad" > "$addons/tool"; touch -r time "$addons/tool"
  fi; crash vandal'
launch 0 "$modeler" '{addons}'
expect_text out 'Started with 1 of 2 add-ons'
expect_text out 'Left out vandal, which fails on its own.'
