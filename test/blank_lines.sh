#!/bin/sh
# A blank line has to cost next to nothing, wherever it is and however it ends. Each build takes
# under a second, and would take half a minute if each line searched all that's buffered after it.
set -eu

"$PROGRAM" invent --stations 2000 --out .
"$PROGRAM" build map.csv fares.csv --out gate.img

# Prints a file with blank lines after the given number of its own.
with_blanks() {
  head -n "$2" "$1"
  yes "$blank" | head -n 5000000
  tail -n "+$(($2 + 1))" "$1"
}

for blank in '' "$(printf '\r')"; do
  for lines in 0 1 1000 2001; do
    with_blanks fares.csv "$lines" > spaced.csv
    timeout 10 "$PROGRAM" build map.csv spaced.csv --out spaced.img
    cmp gate.img spaced.img
  done

  with_blanks map.csv 1 > spaced.csv
  timeout 10 "$PROGRAM" build spaced.csv fares.csv --out spaced.img
  cmp gate.img spaced.img
done
