#!/bin/sh
# A stand-in for a modeling program: modeler ADDON-FOLDER
# Each add-on is a shell script, or a folder with a main.sh. The "session" lasts $SESSION seconds.
addons=$1
has() { [ -e "$addons/$1" ]; }
crash() { echo "$1" >&2; kill -SEGV $$; }

for addon in "$addons"/*; do
  [ -e "$addon" ] || continue
  echo "Loading ${addon##*/}"
  if [ -d "$addon" ]; then . "$addon/main.sh"; else . "$addon"; fi
done

echo "Modeler is ready"
eval "${after_ready:-}"
sleep "${SESSION:-5}"
