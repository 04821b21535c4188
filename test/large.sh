#!/bin/sh
# Builds large railways that have no regions, and compares one with its 25 million fares.
set -eu

"$PROGRAM" invent --stations 5000 --out .
"$PROGRAM" build map.csv fares.csv --out gate.img
test "$("$PROGRAM" verify gate.img fares.csv)" = 'All 25,000,000 fares match.'

# The fares would stay right if the labels or the bands were useless, but the image would grow.
size=$(wc -c < gate.img)
[ "$size" -lt 1300000 ] || { echo "the image has $size bytes"; exit 1; }

# These are the bytes that the plain code wrote, before it was replaced with vector code.
test "$(cksum < gate.img)" = '1274465084 1246956'

# Other rows come first, so the bands are guessed differently. The table also comes through a pipe.
{ head -n 1 fares.csv; tail -n +2 fares.csv | sort -r; } |
  "$PROGRAM" build map.csv /dev/stdin --out sorted.img > /dev/null
cmp gate.img sorted.img

# verify shares its CSV reader with build, so awk picks out some trips to compare as well.
awk -F, '
  NR == 1 { split($0, names) }
  NR % 25 == 2 { column = 2 + NR * 37 % 5000; print $1, names[column], $column }
' fares.csv > trips
test "$(wc -l < trips)" -eq 200
while read -r from to expected; do
  fare=$("$PROGRAM" fare gate.img "$from" "$to")
  [ "$fare" = "$expected" ] || { echo "$from to $to: expected $expected, got $fare"; exit 1; }
done < trips

# Only an image this large is skimmed in many pieces, and checksummed with vectors.
for at in 96 65535 65536 600000 $((size - 5)) $((size - 1)); do
  cp gate.img damaged.img
  byte=$(od -An -tu1 -j "$at" -N 1 gate.img)
  printf "\\$(printf %o $((byte ^ 1)))" | dd of=damaged.img bs=1 seek="$at" conv=notrunc 2> /dev/null
  code=0
  "$PROGRAM" fare damaged.img Akabashi Kita-Aodai > out 2>&1 || code=$?
  test "$code $(cat out)" = '1 faregate: damaged.img: the image is damaged: its checksum is wrong'
done

# The order of the tracks decides which special fares share a block. This is 1% more than the image
# takes with its tracks in the order that they were invented.
"$PROGRAM" invent --stations 9000 --out larger
"$PROGRAM" build larger/map.csv larger/fares.csv --quiet --out gate.img
size=$(wc -c < gate.img)
[ "$size" -le 3307682 ] || { echo "the image has $size bytes"; exit 1; }
