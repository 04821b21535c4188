#!/bin/sh
# Builds maps on which every station has dozens of tracks, as in a distance chart. Each takes a few
# seconds, and would take minutes if the search for distances depended on the stations' order.
set -eu

shuffled() {
  awk -v seed="$1" 'BEGIN { srand(seed) } { print rand() "\t" $0 }' | sort | cut -f 2
}

# Prints a table with every fare at 140 yen, given the stations' numbers in the order of its columns.
table() {
  awk '{ names[NR] = "S" $0; header = header ",S" $0; fares = fares ",140" }
    END { print header; for (row = 1; row <= NR; row++) print names[row] fares }'
}

# Builds the tracks in $1 with the table in $2, and checks the distance from S0 to the station $3.
expect_distance() {
  { echo from,to,km; cat "$1"; } > map.csv
  timeout 30 "$PROGRAM" build map.csv "$2" --quiet --out gate.img ||
    { echo "$1 with $2: exit code $?"; exit 1; }
  "$PROGRAM" explain gate.img S0 "$3" > out
  grep -qF "the shortest, $4 km," out || { cat out; exit 1; }
}

# Each run of 41 stops has a track between every two. One that skips stops is 0.1 km too long.
awk 'BEGIN {
  for (b = 1; b < 9000; b++) for (a = int((b - 1) / 40) * 40; a < b; a++)
    printf "S%d,S%d,%.1f\n", a, b, (b - a) * 0.5 + (b - a > 1) * 0.1
}' | shuffled 1 > chart
seq 0 8999 | table > ordered.csv
seq 0 8999 | shuffled 2 | table > shuffled.csv
for columns in ordered.csv shuffled.csv; do expect_distance chart "$columns" S8999 4499.5; done
