#!/bin/sh
# Makes a book of 30 puzzles with the built program, $PROGRAM, and has Chromium print it. It runs in
# an empty folder. Other scripts pass it their own counts, or --two-sided and how many boxes of
# ladders that makes.
set -eu

counts=${1:-22,6,2}
option=${2:-}
"$PROGRAM" --book "$counts" --seed 4294967290 --out class $option >printed
book=ladder-book-$(echo "$counts" | tr , -)-seed-4294967290${option#-}.html
pages=$(sed -n "$((31 + ${3:-0}))s/^Saved $book (\([0-9]*\) pages)\.\$/\1/p" printed)
test "$(ls -A class)" = "$book"
test "$(grep -c '^<svg xmlns' "class/$book")" = "$pages"
if [ -n "$option" ]; then test $((pages % 2)) = 1; fi

if ! command -v chromium >/dev/null; then
  echo "there's no Chromium to print with" >"${SKIP_FILE:-/dev/stderr}"
  exit 0
fi

# Chromium's command line can't choose the paper, so a copy of the book asks for it. The sheets are
# counted by their width, which it may round either way.
expect_sheets() {
  sed "s/size: portrait/size: $1/" "class/$book" >"$1.html"
  HOME=$PWD timeout 120 chromium --headless --no-sandbox --disable-gpu \
    --disable-background-networking --user-data-dir=profile --print-to-pdf="$1.pdf" \
    "$1.html" >chromium.log 2>&1
  sheets=$(grep -ac "^/MediaBox \[0 0 $2" "$1.pdf")
  echo "$pages pages took $sheets sheets of $1"
  test "$sheets" = "$pages"
}

expect_sheets A4 "59[45]"
expect_sheets letter 612
