#!/bin/sh
# Healthy add-ons that could be blamed by mistake, with the whole report of each run.
set -eu
. "$(dirname "$0")/helpers.sh"

# new_case [ADDON-FOLDER] also goes to a new folder, so that no case has another's neighbors.
top=$PWD
new_case() {
  cd "$(mktemp -d "$top/case-XXXXXX")"
  begin "${1:-addons}" rec
}

echo "a first start that fails while it builds a cache"
new_case
echo '[ -e cache ] || { : > cache; echo "Building the cache"; exit 1; }' > machine
add clay :
expect_report 0 <<'END'
Started with 1 of 1 add-on (trial 3).

The same add-ons started in trial 3 and failed in trial 1, so another run may come out differently.

The records are in rec/run-1
END

echo "an add-on that fails twice"
new_case
add_broken_fur
lone_fur_report 'exited with code 1 before it was ready' 'fur: undefined symbol' run-1 \
  | expect_report 0

echo "a program that would start in a third trial, but has failed with no add-ons"
new_case
echo 'echo >> starts; [ "$(wc -l < starts)" -gt 2 ] || { echo "No display"; exit 1; }' > machine
add clay :
bare_failure_report 'No display' run-1 | expect_report 1

echo "a colored ready message, which comes in two pieces"
new_case
cat > machine <<'END'
say_ready() { printf '\033[1;32mModeler\033['; sleep 0.1; printf 'K\033(B\033[m is ready\n'; }
END
add clay :
healthy_report '1 of 1 add-on' run-1 | expect_report 0
expect_text rec/run-1/trial-001.txt "$(printf '\033[1;32mModeler\033[K\033(B\033[m is ready')"

echo "a colored word that spoils the ready message"
new_case
cat > machine <<'END'
say_ready() { printf 'Modeler is \033[31mnot \033[0mready\n'; sleep 3; }
END
add clay :
timeout=1s
expect_report 1 <<'END'
The program fails with no add-ons, so none is blamed.
  Trial 2, with no add-ons: the program didn't print its ready message in time.
    It last printed: Modeler is not ready

The records are in rec/run-1
END

echo "add-ons that load what's beside the add-on folder"
new_case app/plugins
mkdir app/lib app/plugins/clay
echo : | tee app/lib/mesh.sh > app/version.sh
add clay/main.sh '. "$addon/../../lib/mesh.sh"'
add wax '. "$addons/../version.sh"'
healthy_report '2 of 2 add-ons' run-1 | expect_report 0

echo "one that goes back in by the add-on folder's name, and damages another"
new_case plugins
add clay :
add wax 'echo "exit 1" > "$addons/../plugins/clay" || exit 1'
for run in run-1 run-2; do healthy_report '2 of 2 add-ons' $run | expect_report 0; done
