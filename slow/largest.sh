#!/bin/sh
# Makes and prints the largest book, of 30 hard puzzles, one-sided and two-sided. Run it in an empty
# folder, with the built program's path in $PROGRAM.
set -eu

print=$(cd "$(dirname "$0")/../test" && pwd)/print.sh
mkdir one-sided two-sided
(cd one-sided && "$print" --book 0,0,30)
(cd two-sided && "$print" --book 0,0,30 --two-sided --boxes 1)
