#!/bin/sh
# Clearing out old records with --keep-runs.
set -eu
. "$(dirname "$0")/helpers.sh"

# expect_healthy RUN OPTION...
expect_healthy() {
  run=$1
  shift
  rm -f machine
  healthy_report '2 of 2 add-ons' "$run" | expect_report 0 "$@"
}

# expect_listing RUN LISTING OPTION... has the program list the records, and then fail.
expect_listing() {
  run=$1 listing=$2
  shift 2
  echo 'echo $(LC_ALL=C ls -d rec/run* rec/todo.txt); exit 1' > machine
  bare_failure_report "$listing rec/run-2-saved rec/todo.txt" "$run" | expect_report 1 "$@"
}

echo "a week of launches, with and without the option"
begin addons rec
add clay :
add_broken_fur
for name in run-8 run-9 run-10 run-2-saved; do
  mkdir -p rec/$name
  echo 'An old report.' > rec/$name/report.txt
done
echo 'Write to the maker of fur.' > rec/todo.txt
expect_report 0 --keep-runs 2 <<END
Started with 1 of 2 add-ons (trial 7).

$(fur_omission)

The records are in rec/run-11
END
expect_text err 'Removed the records of 2 old runs.'
expect_listing run-12 'rec/run-10 rec/run-11 rec/run-12' --keep-runs 1
add fur :
expect_healthy run-13
expect_healthy run-14 --keep-runs 4
expect_text err 'Removed the records of 1 old run.'
expect_report 2 --keep-runs 0 < /dev/null
expect_text err keep-runs
expect_listing run-15 'rec/run-11 rec/run-12 rec/run-13 rec/run-14 rec/run-15'
expect_healthy run-16 --keep-runs 1
expect_text err 'Removed the records of 5 old runs.'
expect_listing run-17 'rec/run-16 rec/run-17'

export SESSION=1
keep_one() { launch 0 --keep-runs 1 "$@" "$modeler" '{addons}'; }
expect_runs() {
  found=$(cd $records; echo run-*)
  [ "$found" = "$1" ] || fail "expected $1, but found $found"
}

echo "a launcher that's running keeps its run, and one that was killed doesn't"
begin
add clay
start_session "$modeler"
(exec_launcher --keep-runs 1 "$modeler" '{addons}') > second 2>&1
expect_runs 'run-1 run-2'
kill_session
keep_one
expect_runs run-3

echo "the run that a report cites stays, with all its records"
begin
add fur 'crash oops'
keep_one
cksum $records/run-1/* > whole
keep_one --reuse
keep_one --reuse
expect_text out 'of run-1, with only fur'
expect_runs 'run-1 run-3'
cksum $records/run-1/* | cmp - whole

echo "a run that was renamed and linked to is still reused, and is never removed"
mv $records/run-1 $records/saved
ln -s saved $records/run-1
keep_one --reuse
expect_text out 'of run-1, with only fur'
keep_one
expect_runs 'run-1 run-5'
cksum $records/run-1/* | cmp - whole

echo "ten years of daily runs, each with a link to the installed add-ons"
begin
add clay
mkdir -p $records
(cd $records; seq -f run-%g 3650 | xargs mkdir)
for run in $records/run-*; do
  echo report > $run/report.txt
  ln -s "$PWD/addons" $run/addons
done
keep_one
expect_text err 'Removed the records of 3,650 old runs.'
expect_runs run-3651
