# Shared by the scripts here. Each starts in an empty folder, with the built launcher in $PROGRAM.
modeler=$(dirname "$0")/../demo/modeler
export SESSION=3

fail() { echo "$1"; cat out err; exit 1; }
expect_text() { grep -qF -- "$2" "$1" || fail "expected '$2' in $1"; }

eventually() {
  for _ in $(seq 300); do
    if "$@"; then return; fi
    sleep 0.1
  done
  fail "waited too long for: $*"
}

# Setting up a case

# begin [ADDON-FOLDER [RECORDS-FOLDER]] starts a case with no add-ons and no records. Each launch
# takes its options from the variables that are set here, which the case may then change.
begin() {
  addons=${1:-addons} records=${2:-state/safe-mode} records_option=${2:+--records=$2}
  ready='is ready' settle=200ms
  export XDG_STATE_HOME="$PWD/state"
  rm -rf "$addons" "$records" state pids
  mkdir -p "$addons"
}

add() { printf '%s\n' "${2:-}" > "$addons/$1"; }

# Running the launcher

# exec_launcher ARGUMENT... replaces the shell, so that after `exec_launcher … &`, $! is the
# launcher itself. It restores SIGINT, which a background job would ignore.
exec_launcher() {
  exec env --default-signal=INT "$PROGRAM" --addons "$addons" $records_option --ready "$ready" \
    --settle "$settle" "$@"
}

# run_launcher EXIT-CODE ARGUMENT... leaves the launcher's output in the files out and err.
run_launcher() {
  expected=$1 code=0
  shift
  (exec_launcher "$@") < /dev/null > out 2> err || code=$?
  [ "$code" = "$expected" ] || fail "expected exit code $expected, but got $code"
}

# launch EXIT-CODE ARGUMENT... also checks that the add-ons are unchanged, and that nothing is left.
launch() {
  before=$(snapshot)
  run_launcher "$@"
  [ "$(snapshot)" = "$before" ] || fail "the installed add-ons changed"
  expect_nothing_left
}

# start_session PROGRAM starts a session that would last a minute, and sets $launcher.
start_session() {
  rm -f out
  (SESSION=60; exec_launcher "$1" '{addons}') > out 2> err &
  launcher=$!
  eventually grep -qs 'Started with' out
}

# end_session SIGNAL EXIT-CODE
end_session() {
  kill "-$1" $launcher
  code=0
  wait $launcher || code=$?
  [ $code = "$2" ] || fail "expected exit code $2, but got $code"
}

stop_session() { end_session TERM 143; expect_nothing_left; }
kill_session() { end_session KILL 137; }

# What a launch leaves

snapshot() {
  (cd "$addons"; ls -lAR --full-time; ls -lcAR --full-time; find . -type f -exec cksum {} +)
}

expect_nothing_left() {
  [ -z "$(ls -A "$records/temporary-addons")" ] || fail "a workspace was left behind"
  if is_any_alive; then fail "a process was left running"; fi
}

# The processes that a case starts write their ids to the file pids.
is_any_alive() {
  for pid in $(cat pids 2> /dev/null); do
    if [ -e "/proc/$pid" ]; then return 0; fi
  done
  return 1
}
