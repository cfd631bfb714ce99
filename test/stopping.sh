#!/bin/sh
# What happens to the program and the workspace when the launcher is stopped, or has company.
set -eu
. "$(dirname "$0")/helpers.sh"

are_all_gone() { ! is_any_alive; }

echo "SIGTERM lets the program finish, however much it prints"
begin
add clay 'echo $$ >> pids; trap "seq 50000; touch saved; exit" TERM'
start_session "$modeler"
stop_session
[ -e saved ] || fail "the program had no chance to save"

echo "a second Ctrl-C doesn't cut its saving short"
begin
rm saved
add clay 'echo $$ >> pids; trap "sleep 1.5; touch saved; exit" TERM'
start_session "$modeler"
kill -INT $launcher
sleep 0.5
end_session INT 130
[ -e saved ] || fail "the program had no chance to save"
expect_nothing_left

echo "SIGKILL takes the program along, and the next run removes the workspace"
begin
add clay 'setsid sleep 60 & echo $$ $! >> pids'
start_session "$modeler"
kill_session
eventually are_all_gone
launch 0 "$modeler" '{addons}'

echo "a second launcher leaves the first one's add-ons alone"
begin
add clay 'echo $$ >> pids'
start_session "$modeler"
(exec_launcher "$modeler" '{addons}') > second 2>&1
expect_text second run-2
cmp addons/clay state/safe-mode/temporary-addons/*/trial/addons/clay
stop_session

echo "the program runs on when nobody reads the launcher's output"
begin
add clay 'after_ready="sleep 2; seq 50000; touch finished"'
(SESSION=0; exec_launcher "$modeler" '{addons}') 2> err | head -n 1 > out
[ -e finished ] || fail "the program was cut short"
expect_nothing_left

echo "a launcher that's paused for longer than the timeout blames no add-on for it"
begin
add clay 'touch loading; sleep 0.5'
(SESSION=6; exec_launcher --timeout 3s "$modeler" '{addons}') > out 2> err &
launcher=$!
eventually test -e loading
kill -STOP $launcher
sleep 3.2
kill -CONT $launcher
wait $launcher
expect_text out 'Started with 1 of 1 add-on (trial 1)'
