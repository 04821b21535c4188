#!/bin/sh
# Tests the output and exit codes of the built program, $PROGRAM. It runs in an empty folder.
set -eu

# Runs a command, saves what it prints in the files out and err, and checks its exit code.
expect_exit() {
  expected_code=$1
  shift
  code=0
  "$@" > out 2> err || code=$?
  if [ "$code" != "$expected_code" ]; then
    echo "$*: expected exit code $expected_code, but got $code: $(cat err)"
    exit 1
  fi
}

expect_text() {
  grep -qF -- "$2" "$1" || { echo "expected '$2' in $1, but got: $(cat "$1")"; exit 1; }
}

printf 'from,to,km\nAoi,Kita,2.5\n' > map.csv
printf ',Aoi,Kita\nAoi,140,190\nKita,180,140\n' > fares.csv
expect_exit 0 "$PROGRAM" build map.csv fares.csv --out gate.img
expect_exit 0 "$PROGRAM" verify gate.img fares.csv
test "$("$PROGRAM" fare gate.img Aoi Kita) $("$PROGRAM" fare gate.img Kita Aoi)" = '190 180'

# An image in a pipe can't be skimmed, so it's read whole.
test "$(cat gate.img | "$PROGRAM" fare /dev/stdin Aoi Kita)" = 190

# An input is safe even if the output names it through a link.
ln -s fares.csv link.csv
ln map.csv hard-link.csv
for link in link.csv hard-link.csv; do
  expect_exit 1 "$PROGRAM" build map.csv fares.csv --out "$link"
  expect_text err 'would overwrite an input'
done

printf 'station,region\nAoi,East\nKita,West\n' > regions.csv
ln -s regions.csv regions-link.csv
expect_exit 1 "$PROGRAM" build map.csv fares.csv --regions regions.csv --out regions-link.csv
expect_text err 'would overwrite an input'

expect_exit 2 "$PROGRAM" fare missing.img Aoi Kita
expect_text err 'no such file or folder'

expect_exit 0 "$PROGRAM" --help
expect_text out usage

# A build that can't print its summary has failed, so the old image has to stay.
printf ',Aoi,Kita\nAoi,140,999\nKita,180,140\n' > raised.csv
expect_exit 2 sh -c '"$PROGRAM" build map.csv raised.csv --out gate.img > /dev/full'
expect_exit 0 "$PROGRAM" verify gate.img fares.csv

# However standard output is named, and wherever it goes, it gets the image and nothing else.
for name in /dev/stdout /dev/fd/1 out; do
  expect_exit 0 "$PROGRAM" build map.csv fares.csv --out "$name"
  cmp gate.img out
  expect_text err '2 stations'
done

for name in /dev/stdout /dev/fd/1; do
  "$PROGRAM" build map.csv fares.csv --out "$name" 2> err | cmp gate.img -
  expect_text err '2 stations'
done

expect_exit 0 "$PROGRAM" build map.csv fares.csv --quiet --out /dev/stdout
cmp gate.img out
test ! -s err

# So an image can go down a pipe.
"$PROGRAM" build map.csv fares.csv --out /dev/stdout 2> err |
  "$PROGRAM" fare /dev/stdin Aoi Kita > out
test "$(cat out)" = 190

# An answer that can't be written is an error like that of any other file, and not a panic's 101.
for arguments in 'fare gate.img Aoi Kita' 'explain gate.img Aoi Kita' 'verify gate.img fares.csv' \
  'bands gate.img'; do
  expect_exit 2 sh -c "\"\$PROGRAM\" $arguments > /dev/full"
  expect_text err 'the disk is full'
done

# invent adds just its two files to a folder, with the bytes that they've always had.
mkdir trial
echo 'Trial data.' > trial/notes.txt
expect_exit 0 "$PROGRAM" invent --stations 5 --out trial
test "$(ls -A trial | tr '\n' ' ')" = 'fares.csv map.csv notes.txt '
test "$(cat trial/map.csv trial/fares.csv | cksum)" = '920500048 282'

# A link takes a name wherever it leads, even out of the folder that invent may edit.
for target in ../fares.csv ../nowhere.csv fares.csv; do
  rm -rf rail
  mkdir rail
  ln -s "$target" rail/fares.csv
  expect_exit 1 "$PROGRAM" invent --stations 5 --out rail
  test "$(cat out err)" = 'faregate: rail/fares.csv: it already exists'
  test "$(ls -A rail)" = fares.csv
done
