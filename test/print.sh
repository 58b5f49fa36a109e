#!/bin/sh
# Makes a book with the built program, $PROGRAM, and has Chromium print it. It runs in an empty
# folder. Other scripts pass it these:
#
#   --book E,M,H  the book's counts, in place of 22,6,2
#   --two-sided   make a two-sided book
#   --boxes N     how many boxes of ladders that book should have
set -eu

counts=22,6,2
two_sided=
ending=
boxes=0
while [ $# -gt 0 ]; do
  case $1 in
    --book) counts=$2; shift ;;
    --two-sided) two_sided=$1 ending=-two-sided ;;
    --boxes) boxes=$2; shift ;;
    *) echo "unknown option $1" >&2; exit 2 ;;
  esac
  shift
done

seed=4294967290
book=ladder-book-$(echo "$counts" | tr , -)-seed-$seed$ending.html
"$PROGRAM" --book "$counts" --seed "$seed" --out class $two_sided >printed

# It prints a line for each puzzle and each box, and then the book's name.
puzzles=$(($(echo "$counts" | tr , +)))
test "$(grep -c ', key on page ' printed)" = "$puzzles"
test "$(grep -c '^Ladders for ' printed)" = "$boxes"
test "$(wc -l <printed)" -eq $((puzzles + boxes + 1))
pages=$(tail -n 1 printed | sed -n "s/^Saved $book (\([0-9]*\) pages)\.\$/\1/p")

test "$(ls -A class)" = "$book"
test "$(grep -c '^<svg xmlns' "class/$book")" = "$pages"
if [ -n "$two_sided" ]; then test $((pages % 2)) = 1; fi

if ! command -v chromium >/dev/null; then
  echo "there's no Chromium to print with" >"${SKIP_FILE:-/dev/stderr}"
  exit 0
fi

# Chromium's command line can't choose the paper, so a copy of the book asks for it. The sheets are
# counted by their width, which it may round either way.
expect_sheets() {
  sed "s/size: portrait/size: $1/" "class/$book" >"$1.html"
  HOME=$PWD timeout 120 chromium --headless --no-sandbox --disable-gpu \
    --disable-background-networking --user-data-dir=profile --print-to-pdf="$1.pdf" \
    "$1.html" >chromium.log 2>&1
  sheets=$(grep -ac "^/MediaBox \[0 0 $2" "$1.pdf")
  echo "$pages pages took $sheets sheets of $1"
  test "$sheets" = "$pages"
}

expect_sheets A4 "59[45]"
expect_sheets letter 612
