# The program that `expect_report` runs, which prints nothing as it loads its add-ons. A case can
# give it commands to run first, in the file machine, and once it has started, in the file session.
addons=${1:-$ADDONS}
say_ready() { echo "Modeler is ready"; }
[ ! -e machine ] || . ./machine

for addon in "$addons"/*; do
  [ -e "$addon" ] || continue
  if [ -d "$addon" ]; then . "$addon/main.sh"; else . "$addon"; fi
done

say_ready
eval "${after_ready:-}"
sleep 1
[ ! -e session ] || . ./session
