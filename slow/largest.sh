#!/bin/sh
# Makes and prints the largest book, of 30 hard puzzles. Run it in an empty folder, with the built
# program's path in $PROGRAM.
exec "$(dirname "$0")/../test/print.sh" 0,0,30
