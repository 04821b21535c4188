#!/bin/sh
# Builds maps on which every station has dozens of tracks, as in a distance chart. Each takes a few
# seconds, and would take minutes if the search for distances depended on the stations' order.
set -eu

shuffled() {
  awk -v seed="$1" 'BEGIN { srand(seed) } { print rand() "\t" $0 }' | sort | cut -f 2
}

# Prints a table with every fare at 140 yen, given the number of each column's station.
table() {
  awk '{ names[NR] = "S" $0; header = header ",S" $0; fares = fares ",140" }
    END { print header; for (row = 1; row <= NR; row++) print names[row] fares }'
}

# Builds the tracks in $1 with the table in $2, and checks the distance from S0 to the station $3.
expect_distance() {
  { echo from,to,km; cat "$1"; } > map.csv
  timeout 60 "$PROGRAM" build map.csv "$2" --quiet --out gate.img ||
    { echo "$1 with $2: exit code $?"; exit 1; }
  "$PROGRAM" explain gate.img S0 "$3" > out
  grep -qF "the shortest, $4 km," out || { cat out; exit 1; }
}

# Each run of 41 stops has a track between every two. One that skips stops is 0.1 km too long.
awk 'BEGIN {
  for (b = 1; b < 9000; b++) for (a = int((b - 1) / 40) * 40; a < b; a++)
    printf "S%d,S%d,%.1f\n", a, b, (b - a) * 0.5 + (b - a > 1) * 0.1
}' | shuffled 1 > chart
seq 0 8999 | table > ordered.csv
seq 0 8999 | shuffled 2 | table > shuffled.csv
for columns in ordered.csv shuffled.csv; do expect_distance chart "$columns" S8999 4499.5; done

# Other long, busy railways. Each stop has tracks back to some of those within reach, either in its
# own run or in a sliding window. None is shorter than the way through the stops that it skips.
for seed in 1 2 3 4 5 6; do
  awk -v seed="$seed" 'BEGIN {
    srand(seed)
    reach = 45 + int(rand() * 30); share = 0.8 + rand() * 0.2; excess = 1 + int(rand() * 3)
    for (b = 1; b < 6000; b++) {
      at[b] = at[b - 1] + int(rand() * 3)
      first = seed % 2 ? int((b - 1) / reach) * reach : b > reach ? b - reach : 0
      for (a = first; a < b - 1; a++) if (rand() < share)
        printf "S%d,S%d,%.1f\n", a, b, (at[b] - at[a] + 1 + int(rand() * excess)) / 10
      printf "S%d,S%d,%.1f\n", b, b - 1, (at[b] - at[b - 1]) / 10
    }
    printf "%.1f", at[5999] / 10 > "distance"
  }' | shuffled "$seed" > "drawn-$seed"

  # The columns are shuffled, sorted by name, or go up the even stops and back down the odd ones.
  case $((seed % 3)) in
    0) seq 0 5999 | shuffled "$seed" ;;
    1) seq 0 5999 | sort ;;
    2) seq 0 2 5999; seq 5999 -2 0 ;;
  esac | table > drawn.csv
  expect_distance "drawn-$seed" drawn.csv S5999 "$(cat distance)"
done
