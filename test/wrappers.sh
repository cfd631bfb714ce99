#!/bin/sh
# Whatever wrapper scripts start the program, it has its time to save when it's stopped.
set -eu
. "$(dirname "$0")/helpers.sh"

# It needs a moment after SIGTERM, and won't start again until it has removed its lock.
cat > saving <<'END'
#!/bin/sh
echo $$ >> pids
if [ -e lock ] || [ -e "$1/broken" ]; then exit 1; fi
trap 'sleep 0.3; echo Saving; touch saved; rm lock; exit' TERM
touch lock
echo is ready
sleep "$SESSION" & wait
rm lock
END
chmod +x saving

# write_wrappers FOLDER reads a name and a line for each wrapper, which runs its arguments.
write_wrappers() {
  mkdir "$1"
  while read -r name line; do printf '#!/bin/bash\n%s\n' "$line" > "$1/$name"; done
  chmod +x "$1"/*
}

write_wrappers stackable <<'END'
exec           exec "$@"
plain          "$@"; exit
background     "$@" & wait
job            set -m; "$@"; exit
background-job set -m; "$@" & wait
log            "$@" 2>&1 | tee -a log
logged-job     set -m; "$@" | cat; exit
session        setsid -w "$@"; exit
END

write_wrappers single <<'END'
pipe           "$@" | cat
exit-trap      trap 'rm -f scratch' EXIT; "$@"
term-trap      trap 'exit' TERM; "$@" & wait
restart        while "$@"; do :; done
time-limit     timeout 60 "$@"; exit
watchdog       (trap '' TERM; while kill -0 $$; do sleep 0.1; done) & exec "$@"
END

echo "a search, with a wrapper that waits for the program"
begin
add clay
add broken
launch 0 stackable/plain ./saving '{addons}'
expect_text out 'Started with 1 of 2 add-ons'

echo "the same, with a wrapper that has job control"
launch 0 bash -c 'set -m; sh saving "$0"; exit' '{addons}'
expect_text out 'Started with 1 of 2 add-ons (trial 6)'

# expect_save WRAPPER... stops a session behind these, outermost first. It runs in a subshell and a
# folder of its own, so that several can run at once.
top=$PWD
expect_save() (
  cd "$(mktemp -d "$top/case-XXXXXX")"
  begin
  command=exec
  for part in "$@" saving; do command="$command '$top/$part'"; done
  printf '#!/bin/sh\n%s "$@"\n' "$command" > stack
  chmod +x stack
  start_session ./stack
  began=$(date +%s)
  stop_session
  [ -e saved ] && [ ! -e lock ] || fail "$*: the program had no time to save"
  [ $(($(date +%s) - began)) -lt 5 ] || fail "$*: the launcher waited for nothing"
)

echo "a session that's stopped behind one wrapper"
for wrapper in single/*; do expect_save "$wrapper"; done

# The pairs with exec cover each of the others alone.
echo "a session that's stopped behind each pair of wrappers"
failures=0
for outer in stackable/*; do
  cases=
  for inner in stackable/*; do
    expect_save "$outer" "$inner" &
    cases="$cases $!"
  done
  for pid in $cases; do wait "$pid" || failures=$((failures + 1)); done
done
echo "$failures stacks failed"
[ $failures = 0 ]
