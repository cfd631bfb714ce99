#!/bin/sh
# Healthy add-ons that could be blamed by mistake, with the whole report of each run.
set -eu
. "$(dirname "$0")/helpers.sh"

# new_case BEFORE [AFTER] goes to a new folder, with a program that runs these around its loading.
top=$PWD
new_case() {
  cd "$(mktemp -d "$top/case-XXXXXX")"
  begin
  cat > modeler <<END
$1
addons=\$1
for addon in "\$addons"/*; do
  [ -e "\$addon" ] || continue
  if [ -d "\$addon" ]; then . "\$addon/main.sh"; else . "\$addon"; fi
done
${2:-echo "Modeler is ready"}
sleep 1
END
}

# expect_report EXIT-CODE ADDON-FOLDER [TIMEOUT] reads the report from its input.
expect_report() {
  code=0
  "$PROGRAM" --addons "$2" --records rec --ready 'Modeler is ready' --settle 200ms \
    --timeout "${3:-10s}" sh modeler '{addons}' < /dev/null > out 2> err || code=$?
  diff - out || fail "the report is wrong"
  [ "$code" = "$1" ] || fail "expected exit code $1, but got $code"
}

echo "a first start that fails while it builds a cache"
new_case '[ -e cache ] || { : > cache; echo "Building the cache"; exit 1; }'
add clay :
expect_report 0 addons <<'END'
Started with 1 of 1 add-on (trial 3).

The same add-ons started in trial 3 and failed in trial 1, so another run may come out differently.

The records are in rec/run-1
END

echo "an add-on that fails twice"
new_case :
add fur 'echo "fur: undefined symbol"; exit 1'
expect_report 0 addons <<'END'
Started with 0 of 1 add-on (trial 4).

Left out fur, which fails on its own.
  Trial 3, with only fur: the program exited with code 1 before it was ready.
    It last printed: fur: undefined symbol
    It also failed in trial 1.

The records are in rec/run-1
END

echo "a program that would start in a third trial, but has failed with no add-ons"
new_case 'echo >> starts; [ "$(wc -l < starts)" -gt 2 ] || { echo "No display"; exit 1; }'
add clay :
expect_report 1 addons <<'END'
The program fails with no add-ons, so none is blamed.
  Trial 2, with no add-ons: the program exited with code 1 before it was ready.
    It last printed: No display

The records are in rec/run-1
END

echo "a colored ready message, which comes in two pieces"
new_case : "printf '\033[1;32mModeler\033['; sleep 0.1; printf 'K\033(B\033[m is ready\n'"
add clay :
expect_report 0 addons <<'END'
Started with 1 of 1 add-on (trial 1).

The records are in rec/run-1
END
expect_text rec/run-1/trial-001.txt "$(printf '\033[1;32mModeler\033[K\033(B\033[m is ready')"

echo "a colored word that spoils the ready message"
new_case : "printf 'Modeler is \033[31mnot \033[0mready\n'; sleep 3"
add clay :
expect_report 1 addons 1s <<'END'
The program fails with no add-ons, so none is blamed.
  Trial 2, with no add-ons: the program didn't print its ready message in time.
    It last printed: Modeler is not ready

The records are in rec/run-1
END

echo "add-ons that load what's beside the add-on folder"
new_case :
mkdir -p app/lib app/plugins/clay
echo : | tee app/lib/mesh.sh > app/version.sh
echo '. "$addon/../../lib/mesh.sh"' > app/plugins/clay/main.sh
echo '. "$addons/../version.sh"' > app/plugins/wax
expect_report 0 app/plugins <<'END'
Started with 2 of 2 add-ons (trial 1).

The records are in rec/run-1
END

echo "one that goes back in by the add-on folder's name, and damages another"
new_case :
mkdir plugins
echo : > plugins/clay
echo 'echo "exit 1" > "$addons/../plugins/clay" || exit 1' > plugins/wax
for run in 1 2; do
  expect_report 0 plugins <<END
Started with 2 of 2 add-ons (trial 1).

The records are in rec/run-$run
END
done
