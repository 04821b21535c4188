#!/bin/sh
# Runs README.md's examples from its own text, and compares what they print with what it shows.
set -eu

# Prints the block of code that starts with a line that matches $1, and ends before one that isn't
# indented.
block() {
  awk -v first="^    $1" '$0 ~ first { is_in = 1 } is_in && /^[^ ]/ { exit } is_in' \
    "$(dirname "$0")/../README.md" | sed 's/^    //'
}

# The program is built already, so the first example starts from its second line.
ln -s "$PROGRAM" faregate
sh -ec "$(block './faregate invent')" > out

shown=$(printf 'All 25,000,000 fares match.\n5540\n'; block 'Akabashi to')
test "$(sed -n '/^All /,$p' out)" = "$shown" || { cat out; exit 1; }

block from,to,km > map.csv
block from,Aoi > fares.csv
block station,region > regions.csv
./faregate build map.csv fares.csv --regions regions.csv --quiet --out gate.img
test "$(./faregate bands gate.img)" = "$(block from_region)"
