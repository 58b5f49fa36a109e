#!/bin/sh
# Saves with the built program, $PROGRAM, under its limits and on a real disk. It runs in an empty
# folder.
set -eu

mkdir home drive
cd home
ln -s ../drive school

"$PROGRAM" --level easy --seed 1 --out school
test -s ../drive/ladder-easy-1-plan.svg
test -s ../drive/ladder-easy-1-key.svg
