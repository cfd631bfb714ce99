#!/bin/sh
# However wrappers are stacked, a program that's stopped has its time to save, and to say so.
set -eu
. "$(dirname "$0")/helpers.sh"

cat > saving <<'END'
#!/bin/sh
echo $$ >> pids
trap 'sleep 0.3; echo Saving; touch saved; exit' TERM
echo is ready
sleep 60 & wait
END

# Each of these runs its arguments.
mkdir wrappers
while read -r name line; do
  printf '#!/bin/bash\n%s\n' "$line" > "wrappers/$name"
done <<'END'
exec           exec "$@"
plain          "$@"; exit
background     "$@" & wait
job            set -m; "$@"; exit
background-job set -m; "$@" & wait
log            "$@" 2>&1 | tee -a log
logged-job     set -m; "$@" | cat; exit
session        setsid -w "$@"; exit
END
chmod +x saving wrappers/*

top=$PWD
expect_save() {
  mkdir "$1+$2"
  cd "$1+$2"
  begin
  printf '#!/bin/sh\nexec "%s" "%s" "%s"\n' "$top/wrappers/$1" "$top/wrappers/$2" "$top/saving" > stack
  chmod +x stack
  start_session ./stack
  began=$(date +%s)
  stop_session
  [ -e saved ] || fail "$1 around $2: the program had no time to save"
  [ $(($(date +%s) - began)) -lt 5 ] || fail "$1 around $2: the launcher waited for nothing"
}

failures=0
for outer in $(ls wrappers); do
  cases=
  for inner in $(ls wrappers); do
    expect_save "$outer" "$inner" &
    cases="$cases $!"
  done
  for pid in $cases; do wait "$pid" || failures=$((failures + 1)); done
done
echo "$failures stacks failed"
[ $failures = 0 ]
