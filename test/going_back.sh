#!/bin/sh
# Goes back to the previous fares, by the very commands that README.md shows.
set -eu

# They're the block of code that begins by trying the backup.
way_back=$(sed -n '/^    \.\/faregate fare previous\.img/,/^$/p' "$(dirname "$0")/../README.md")
test -n "$way_back"

printf 'from,to,km\nAoi,Kita,2.5\nKita,Yama,4\n' > map.csv
printf ',Aoi,Kita,Yama\nAoi,140,190,390\nKita,190,140,340\nYama,390,340,140\n' > spring.csv
sed s/190/200/g spring.csv > autumn.csv

# The gates read live/gate.img, which is private.
ln -s "$PROGRAM" faregate
mkdir live
ln -s live/gate.img gate.img
./faregate build map.csv spring.csv --quiet --out gate.img
chmod 600 live/gate.img
./faregate build map.csv autumn.csv --quiet --out gate.img --backup previous.img
sh -c "$way_back" > /dev/null
found="$(./faregate fare live/gate.img Aoi Kita) $(stat -c %a live/gate.img) $(stat -c %F gate.img)"
[ "$found" = '190 600 symbolic link' ] || { echo "got $found"; exit 1; }
