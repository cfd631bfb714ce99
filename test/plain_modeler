# The program that `expect_report` runs, which prints nothing as it loads its add-ons. A case can
# give it commands to run first, in the file machine.
addons=$1
say_ready() { echo "Modeler is ready"; }
[ ! -e machine ] || . ./machine

for addon in "$addons"/*; do
  [ -e "$addon" ] || continue
  if [ -d "$addon" ]; then . "$addon/main.sh"; else . "$addon"; fi
done

say_ready
sleep 1
