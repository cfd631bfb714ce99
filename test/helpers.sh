# Shared by the scripts here. Each starts in an empty folder, with the built launcher in $PROGRAM.
here=$(dirname "$0")
modeler=$here/../demo/modeler
export SESSION=3

fail() { echo "$1"; cat out err; exit 1; }
expect_text() { grep -qF -- "$2" "$1" || fail "expected '$2' in $1"; }

eventually() {
  for _ in $(seq 300); do
    if "$@"; then return; fi
    sleep 0.1
  done
  fail "waited too long for: $*"
}

# Setting up a case

# begin [ADDON-FOLDER [RECORDS-FOLDER]] starts a case with no add-ons and no records. Each launch
# takes its options from the variables that are set here, which the case may then change.
begin() {
  addons=${1:-addons} records=${2:-state/safe-mode} records_option=${2:+--records=$2}
  ready='is ready' settle=200ms timeout=
  export XDG_STATE_HOME="$PWD/state"
  rm -rf "$addons" "$records" state pids
  mkdir -p "$addons"
}

add() { printf '%s\n' "${2:-}" > "$addons/$1"; }

# Running the launcher

# exec_launcher ARGUMENT... replaces the shell, so that after `exec_launcher … &`, $! is the
# launcher itself. It restores SIGINT, which a background job would ignore.
exec_launcher() {
  exec env --default-signal=INT "$PROGRAM" --addons "$addons" $records_option --ready "$ready" \
    --settle "$settle" ${timeout:+--timeout=$timeout} "$@"
}

# run_launcher EXIT-CODE ARGUMENT... leaves the launcher's output in the files out and err.
run_launcher() {
  expected=$1 code=0
  shift
  (exec_launcher "$@") < /dev/null > out 2> err || code=$?
  [ "$code" = "$expected" ] || fail "expected exit code $expected, but got $code"
}

# launch EXIT-CODE ARGUMENT... also checks that the add-ons are unchanged, and that nothing is left.
launch() {
  before=$(snapshot)
  run_launcher "$@"
  [ "$(snapshot)" = "$before" ] || fail "the installed add-ons changed"
  expect_nothing_left
}

# start_session PROGRAM starts a session that would last a minute, and sets $launcher.
start_session() {
  rm -f out
  (SESSION=60; exec_launcher "$1" '{addons}') > out 2> err &
  launcher=$!
  eventually grep -qs 'Started with' out
}

# end_session SIGNAL EXIT-CODE
end_session() {
  kill "-$1" $launcher
  code=0
  wait $launcher || code=$?
  [ $code = "$2" ] || fail "expected exit code $2, but got $code"
}

stop_session() { end_session TERM 143; expect_nothing_left; }
kill_session() { end_session KILL 137; }

# What a launch leaves

snapshot() {
  (cd "$addons"; ls -lAR --full-time; ls -lcAR --full-time; find . -type f -exec cksum {} +)
}

expect_nothing_left() {
  [ -z "$(ls -A "$records/temporary-addons")" ] || fail "a workspace was left behind"
  if is_any_alive; then fail "a process was left running"; fi
}

# The processes that a case starts write their ids to the file pids.
is_any_alive() {
  for pid in $(cat pids 2> /dev/null); do
    if [ -e "/proc/$pid" ]; then return 0; fi
  done
  return 1
}

# Whole reports

# expect_report EXIT-CODE OPTION... launches plain_modeler, and reads the report from its input.
expect_report() {
  ready='Modeler is ready' timeout=${timeout:-10s}
  launch "$@" sh "$here/plain_modeler" '{addons}'
  expect_output
}

expect_output() { diff - out || fail "the report is wrong"; }

# healthy_report COUNT RUN is for a launch whose first trial started, as with '2 of 2 add-ons'.
healthy_report() { printf 'Started with %s (trial 1).\n\nThe records are in rec/%s\n' "$1" "$2"; }

# bare_failure_report LAST-LINE RUN is for a program that exits with 1, whatever add-ons it has.
bare_failure_report() {
  cat <<END
The program fails with no add-ons, so none is blamed.
  Trial 2, with no add-ons: the program exited with code 1 before it was ready.
    It last printed: $1

The records are in rec/$2
END
}

# lone_fur_report HOW-IT-FAILED LAST-LINE RUN is for a search in which fur is the only add-on.
lone_fur_report() {
  cat <<END
Started with 0 of 1 add-on (trial 4).

Left out fur, which fails on its own.
  Trial 3, with only fur: the program $1.
    It last printed: $2
    It also failed in trial 1.

The records are in rec/$3
END
}

add_broken_fur() { add fur 'echo "fur: undefined symbol"; exit 1'; }

# fur_omission [RUN] explains that fur beside a healthy clay. RUN has the trials, if they're reused.
fur_omission() {
  of=${1:+ of $1}
  cat <<END
Left out fur, which fails on its own.
  Trial 6$of, with only fur: the program exited with code 1 before it was ready.
    It last printed: fur: undefined symbol
    It also failed in trial 5$of.
  Trial 3$of, with fur and all that were kept: the program exited with code 1 before it was ready.
    It last printed: fur: undefined symbol
    It also failed in trial 1$of.
END
}
