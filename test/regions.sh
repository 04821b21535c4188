#!/bin/sh
# Builds large railways with regions.
set -eu

# Splits a table's stations into regions, in runs of the given length.
regions_of() {
  awk -F, -v count="$2" -v run="$3" '{
    print "station,region"
    for (column = 2; column <= NF; column++) print $column ",R" int((column - 2) / run) % count
    exit
  }' "$1"
}

# This seed has few special fares. Each of four regions then gets its own tariff, and a trip that
# ends in another region pays a charge.
"$PROGRAM" invent --stations 2000 --seed 3 --out four
regions_of four/fares.csv 4 500 > regions.csv
awk -F, 'NR == 1 { print; next } {
  from = int((NR - 2) / 500)
  printf "%s", $1
  for (column = 2; column <= NF; column++) {
    to = int((column - 2) / 500)
    printf ",%d", $column + $column / 10 * from + (from == to ? 0 : 100 + 10 * to)
  }
  print ""
}' four/fares.csv > fares.csv

"$PROGRAM" build four/map.csv fares.csv --regions regions.csv --out gate.img > summary
test "$("$PROGRAM" verify gate.img fares.csv)" = 'All 4,000,000 fares match.'
size=$(wc -c < gate.img)
specials=$(tr -d , < summary | sed -n 's/.* and \([0-9]*\) special.*/\1/p')
[ "$size" -lt 200000 ] && [ "$specials" -lt 1000 ] || { cat summary; exit 1; }

# Other rows come first, so each region's bands are guessed differently.
{ head -n 1 fares.csv; tail -n +2 fares.csv | sort -r; } |
  "$PROGRAM" build four/map.csv /dev/stdin --regions regions.csv --quiet --out sorted.img
cmp gate.img sorted.img

# Sixteen regions, with no two neighbors in the same one, take a few seconds.
"$PROGRAM" invent --stations 9000 --out sixteen
regions_of sixteen/fares.csv 16 1 > regions.csv
timeout 50 "$PROGRAM" build sixteen/map.csv sixteen/fares.csv --regions regions.csv --out gate.img
test "$(timeout 20 "$PROGRAM" verify gate.img sixteen/fares.csv)" = 'All 81,000,000 fares match.'
test "$("$PROGRAM" bands gate.img | tail -n +2 | cut -d, -f1,2 | uniq | wc -l)" -eq 256
