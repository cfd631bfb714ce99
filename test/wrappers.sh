#!/bin/sh
# A program that's started by a wrapper script, and needs a moment to clean up after SIGTERM.
set -eu
. "$(dirname "$0")/helpers.sh"

# It won't start again unless the trial before has let it remove its lock.
cat > locking <<'END'
#!/bin/sh
echo $$ >> pids
if [ -e lock ] || [ -e "$1/broken" ]; then exit 1; fi
trap 'sleep 0.2; rm lock; exit' TERM
touch lock
echo is ready
sleep "$SESSION" & wait
rm lock
END

# script NAME LINE writes a wrapper.
script() { printf '#!/bin/bash\n%s\n' "$2" > "$1"; chmod +x "$1"; }
chmod +x locking

echo "a wrapper that waits for the program"
begin
add clay
add broken
script wrapper './locking "$@"; exit'
launch 0 ./wrapper '{addons}'
expect_text out 'Started with 1 of 2 add-ons'

echo "a wrapper with job control"
launch 0 bash -c 'set -m; sh locking "$0"; exit' '{addons}'
expect_text out 'Started with 1 of 2 add-ons (trial 6)'

# Any way of starting the program has to leave it time to clean up, and mustn't use up that time.
script inner './locking "$@"; exit'
while read -r line; do
  echo "the launcher is stopped, and the wrapper is: $line"
  begin
  script wrapper "$line"
  start_session ./wrapper
  began=$(date +%s)
  stop_session
  [ ! -e lock ] || fail "the program had no chance to clean up"
  [ $(($(date +%s) - began)) -lt 5 ] || fail "the launcher waited for nothing"
done <<'END'
exec ./locking "$@"
./locking "$@"; exit
./inner "$@"; exit
./locking "$@" & wait
./locking "$@" | cat
trap 'rm -f scratch' EXIT; ./locking "$@"
trap 'exit' TERM; ./locking "$@" & wait
while ./locking "$@"; do :; done
timeout 60 ./locking "$@"; exit
setsid -w ./locking "$@"; exit
(trap '' TERM; while kill -0 $$; do sleep 0.1; done) & exec ./locking "$@"
END
