# Shared by the scripts here. Each starts in an empty folder, with the built launcher in $PROGRAM.
modeler=$(dirname "$0")/../demo/modeler
export XDG_STATE_HOME="$PWD/state" SESSION=3

fail() { echo "$1"; cat out err; exit 1; }
expect_text() { grep -qF -- "$2" "$1" || fail "expected '$2' in $1"; }

# Starts a case with an empty add-on folder.
begin() { rm -rf addons state pids; mkdir addons; }
add() { printf '%s\n' "${2:-}" > "addons/$1"; }
snapshot() {
  (cd addons; ls -lAR --full-time; ls -lcAR --full-time; find . -type f -exec cksum {} +)
}

# launch EXIT-CODE ARGUMENT... also checks what has to hold after any run.
launch() {
  expected=$1 code=0
  shift
  snapshot > before
  "$PROGRAM" --addons addons --ready 'is ready' "$@" > out 2> err || code=$?
  [ "$code" = "$expected" ] || fail "expected exit code $expected, but got $code"
  snapshot | cmp -s - before || fail "the installed add-ons changed"
  expect_nothing_left
}

expect_nothing_left() {
  [ -z "$(ls -A state/safe-mode/temporary-addons)" ] || fail "a workspace was left behind"
  expect_no_processes
}

# The processes that a case starts write their ids to the file pids.
is_any_alive() {
  for pid in $(cat pids 2> /dev/null); do
    if [ -e "/proc/$pid" ]; then return 0; fi
  done
  return 1
}

expect_no_processes() { if is_any_alive; then fail "a process was left running"; fi; }

eventually() {
  for _ in $(seq 300); do
    if "$@"; then return; fi
    sleep 0.1
  done
  fail "waited too long for: $*"
}

# start_session PROGRAM starts a session that would last a minute, and sets $launcher.
start_session() {
  rm -f out
  SESSION=60 "$PROGRAM" --addons addons --ready 'is ready' --settle 200ms "$1" '{addons}' \
    > out 2> err &
  launcher=$!
  eventually grep -qs 'Started with' out
}

stop_session() {
  kill -TERM $launcher
  code=0
  wait $launcher || code=$?
  [ $code = 143 ] || fail "expected exit code 143, but got $code"
  expect_nothing_left
}
