#!/bin/sh
# A week of launches with --reuse, with the whole report of each.
set -eu
. "$(dirname "$0")/helpers.sh"

echo "a first search"
begin addons rec
echo 1.0 > version
add clay :
add_broken_fur
expect_report 0 --watch version <<END
Started with 1 of 2 add-ons (trial 7).

$(fur_omission)

The records are in rec/run-1
END

echo "nothing has changed"
expect_report 0 --watch version --reuse <<END
Started with 1 of 2 add-ons (trial 1).

$(fur_omission run-1)

Earlier trials were reused. Run without --reuse to try everything again.

The records are in rec/run-2
END

echo "the program fails for a reason that isn't watched"
echo 'echo "No display"; exit 1' > machine
bare_failure_report 'No display' run-3 | expect_report 1 --watch version --reuse

echo "its first start fails by chance"
echo '[ -e cache ] || { : > cache; echo "Building the cache"; exit 1; }' > machine
expect_report 0 --watch version --reuse <<END
Started with 1 of 2 add-ons (trial 3).

$(fur_omission run-1)

The same add-ons started in trial 3 and failed in trial 1, so another run may come out differently.

Earlier trials were reused. Run without --reuse to try everything again.

The records are in rec/run-4
END
expect_text err 'Building on run-2,'

echo "a watched file has changed"
echo 1.1 > version
expect_report 0 --watch version --reuse <<END
Started with 1 of 2 add-ons (trial 7).

$(fur_omission)

The records are in rec/run-5
END

echo "nothing has changed since that"
expect_report 0 --watch version --reuse <<END
Started with 1 of 2 add-ons (trial 1).

$(fur_omission run-5)

Earlier trials were reused. Run without --reuse to try everything again.

The records are in rec/run-6
END

echo "the add-on is mended, and keeps its size and its time"
touch -r addons/fur stamp
add fur 'echo "fur: all symbols found"; :    '
touch -r stamp addons/fur
healthy_report '2 of 2 add-ons' run-7 | expect_report 0 --watch version --reuse

echo "a watched path is missing"
expect_report 2 --watch version --reuse --watch nowhere < /dev/null
expect_text err nowhere

echo "a run is numbered after run-007, but not after a very large number"
begin app/addons rec
add fur 'after_ready="echo fur: bad mesh; kill -SEGV $$"'
mkdir -p rec/dev rec/run-007 rec/run-5000000000
echo Mine. | tee rec/run-007/report.txt > rec/run-5000000000/report.txt
echo 1.0 > rec/dev/lib
lone_fur_report 'was killed by SIGSEGV just after it was ready' 'fur: bad mesh' run-8 \
  | expect_report 0 --watch rec/dev/lib

echo "a watched path in the records adds nothing"
echo '2.0, which is longer' > rec/dev/lib
expect_report 0 --watch rec/dev/lib --reuse <<'END'
Started with 0 of 1 add-on (trial 1).

Left out fur, which fails on its own.
  Trial 3 of run-8, with only fur: the program was killed by SIGSEGV just after it was ready.
    It last printed: fur: bad mesh
    It also failed in trial 1 of run-8.

Earlier trials were reused. Run without --reuse to try everything again.

The records are in rec/run-9
END
expect_text err 'Building on run-8'
