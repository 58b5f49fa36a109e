#!/bin/sh
# Saves with the built program, $PROGRAM, under its limits and on a real disk. It runs in an empty
# folder.
set -eu

mkdir home drive
cd home
mkdir plain
ln -s ../drive school
ln -s "$PWD/../drive" absolute
ln -s school chained
ln -s plain nearby
ln -s ../../drive plain/nested

# However a folder is named, the pages end up where the shell finds them by that name.
seed=0
failed=0
for from in "" "./" "../home/" "$PWD/"; do
  for folder in . .. plain "new é" school absolute chained nearby plain/nested; do
    for below in "" "/" "/class $seed/monday"; do
      seed=$((seed + 1))
      out="$from$folder$below"
      if ! "$PROGRAM" --level easy --seed "$seed" --out "$out" >/dev/null 2>&1 ||
        ! test -s "$out/ladder-easy-$seed-plan.svg" ||
        ! test -s "$out/ladder-easy-$seed-key.svg"; then
        echo "not saved in $out"
        failed=1
      fi
    done
  done
done
test "$failed" = 0

# With no --out, they go in this folder.
"$PROGRAM" --level easy --seed 0
test -s ladder-easy-0-plan.svg
test -s ladder-easy-0-key.svg

# A link that has a page's name isn't followed, since the user didn't name it.
echo mine >../drive/diary
ln -sf ../drive/diary ladder-easy-0-plan.svg
status=0
"$PROGRAM" --level easy --seed 0 2>/dev/null || status=$?
test "$status" = 1
test "$(cat ../drive/diary)" = mine
