#!/bin/sh
# Makes a puzzle of each level with the built program, $PROGRAM. It runs in an empty folder.
set -eu

for level in easy medium hard; do
  "$PROGRAM" --level "$level" --seed 4294967295 --out pages
  for page in plan key; do
    tail -n 1 "pages/ladder-$level-4294967295-$page.svg" | grep -qx "</svg>"
  done
done

"$PROGRAM" --help | grep -q usage
"$PROGRAM" --help | grep -q -e --book
