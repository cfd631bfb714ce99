#!/bin/sh
# A week of launches with --reuse, with the whole report of each.
set -eu
. "$(dirname "$0")/helpers.sh"

# expect_report EXIT-CODE OPTION... reads the report from its input.
expect_report() {
  expected=$1 code=0
  shift
  "$PROGRAM" --addons addons --records rec --watch version "$@" --ready 'Modeler is ready' \
    --settle 200ms --timeout 10s sh modeler '{addons}' < /dev/null > out 2> err || code=$?
  diff - out || fail "the report is wrong"
  [ "$code" = "$expected" ] || fail "expected exit code $expected, but got $code"
}

cat > modeler <<'END'
. ./machine
addons=$1
for addon in "$addons"/*; do
  [ -e "$addon" ] || continue
  . "$addon"
done
echo "Modeler is ready"
sleep 1
END

echo "a first search"
begin
echo : > machine
echo 1.0 > version
add clay :
add fur 'echo "fur: undefined symbol"; exit 1'
expect_report 0 <<'END'
Started with 1 of 2 add-ons (trial 7).

Left out fur, which fails on its own.
  Trial 6, with only fur: the program exited with code 1 before it was ready.
    It last printed: fur: undefined symbol
    It also failed in trial 5.
  Trial 3, with fur and all that were kept: the program exited with code 1 before it was ready.
    It last printed: fur: undefined symbol
    It also failed in trial 1.

The records are in rec/run-1
END

echo "nothing has changed"
expect_report 0 --reuse <<'END'
Started with 1 of 2 add-ons (trial 1).

Left out fur, which fails on its own.
  Trial 6 of run-1, with only fur: the program exited with code 1 before it was ready.
    It last printed: fur: undefined symbol
    It also failed in trial 5 of run-1.
  Trial 3 of run-1, with fur and all that were kept: the program exited with code 1 before it was ready.
    It last printed: fur: undefined symbol
    It also failed in trial 1 of run-1.

Earlier trials were reused. Run without --reuse to try everything again.

The records are in rec/run-2
END

echo "the program fails for a reason that isn't watched"
echo 'echo "No display"; exit 1' > machine
expect_report 1 --reuse <<'END'
The program fails with no add-ons, so none is blamed.
  Trial 2, with no add-ons: the program exited with code 1 before it was ready.
    It last printed: No display

The records are in rec/run-3
END

echo "its first start fails by chance"
echo '[ -e cache ] || { : > cache; echo "Building the cache"; exit 1; }' > machine
expect_report 0 --reuse <<'END'
Started with 1 of 2 add-ons (trial 3).

Left out fur, which fails on its own.
  Trial 6 of run-1, with only fur: the program exited with code 1 before it was ready.
    It last printed: fur: undefined symbol
    It also failed in trial 5 of run-1.
  Trial 3 of run-1, with fur and all that were kept: the program exited with code 1 before it was ready.
    It last printed: fur: undefined symbol
    It also failed in trial 1 of run-1.

The same add-ons started in trial 3 and failed in trial 1, so another run may come out differently.

Earlier trials were reused. Run without --reuse to try everything again.

The records are in rec/run-4
END
expect_text err 'Building on run-2,'

echo "a watched file has changed"
echo 1.1 > version
expect_report 0 --reuse <<'END'
Started with 1 of 2 add-ons (trial 7).

Left out fur, which fails on its own.
  Trial 6, with only fur: the program exited with code 1 before it was ready.
    It last printed: fur: undefined symbol
    It also failed in trial 5.
  Trial 3, with fur and all that were kept: the program exited with code 1 before it was ready.
    It last printed: fur: undefined symbol
    It also failed in trial 1.

The records are in rec/run-5
END

echo "nothing has changed since that"
expect_report 0 --reuse <<'END'
Started with 1 of 2 add-ons (trial 1).

Left out fur, which fails on its own.
  Trial 6 of run-5, with only fur: the program exited with code 1 before it was ready.
    It last printed: fur: undefined symbol
    It also failed in trial 5 of run-5.
  Trial 3 of run-5, with fur and all that were kept: the program exited with code 1 before it was ready.
    It last printed: fur: undefined symbol
    It also failed in trial 1 of run-5.

Earlier trials were reused. Run without --reuse to try everything again.

The records are in rec/run-6
END

echo "the add-on is mended, and keeps its size and its time"
touch -r addons/fur stamp
add fur 'echo "fur: all symbols found"; :    '
touch -r stamp addons/fur
expect_report 0 --reuse <<'END'
Started with 2 of 2 add-ons (trial 1).

The records are in rec/run-7
END

echo "a watched path is missing"
expect_report 2 --reuse --watch nowhere < /dev/null
expect_text err nowhere
