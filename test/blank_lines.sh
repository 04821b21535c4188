#!/bin/sh
# A blank line has to cost next to nothing. The build takes under a second, and would take half a
# minute if each line searched all the text that's buffered after it.
set -eu

"$PROGRAM" invent --stations 2000 --out .
yes '' | head -n 5000000 >> fares.csv
timeout 10 "$PROGRAM" build map.csv fares.csv --out gate.img
