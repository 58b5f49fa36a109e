#!/bin/sh
# Prints a two-sided book of 30, with three boxes of ladders. One side too many or too few would put
# them on the back of another page.
exec "$(dirname "$0")/print.sh" --book 22,6,2 --two-sided --boxes 3
