#!/bin/sh
# Tests build --backup with real links, devices and pipes.
set -eu

printf 'from,to,km\nAoi,Kita,2.5\n' > map.csv
printf ',Aoi,Kita\nAoi,140,190\nKita,180,140\n' > spring.csv
printf ',Aoi,Kita\nAoi,150,200\nKita,190,150\n' > autumn.csv
"$PROGRAM" build map.csv spring.csv --quiet --out spring.img
"$PROGRAM" build map.csv autumn.csv --quiet --out autumn.img
cp spring.img gate.img
echo earlier > previous.img

# Builds the autumn's fares to $1 with the backup $2, and checks its exit code and its errors.
expect_build() {
  code=0
  timeout 10 "$PROGRAM" build map.csv autumn.csv --quiet --out "$1" --backup "$2" 2> err || code=$?
  [ "$code $(cat err)" = "$3 ${4:+faregate: $4}" ] ||
    { echo "--out $1 --backup $2: got $code $(cat err)" >&2; exit 1; }
}

"$PROGRAM" build --help | grep -qF -- '--backup FILE'

# The image can't be its own backup, by any spelling or link, even before it exists.
mkdir folder
ln -s . here
ln gate.img hard.img
for name in gate new; do
  ln -s "$name.img" "$name-link"
  ln -s "../$name-link" "folder/$name-link"
  for other in "$name.img" "$PWD/$name.img" "folder/../$name.img" "here/$name.img" "$name-link" \
    "folder/$name-link"; do
    expect_build "$name.img" "$other" 1 "$other: the backup and the image are the same file"
    expect_build "$other" "$name.img" 1 "$name.img: the backup and the image are the same file"
  done
done

expect_build gate.img hard.img 1 'hard.img: the backup and the image are the same file'
rm hard.img
test ! -e new.img

# Nor can an input be the backup, whether or not there's an image to keep.
for input in map.csv autumn.csv; do
  ln -s "$input" "link-$input"
  ln -s "../link-$input" "folder/link-$input"
  ln "$input" "hard-$input"
  for name in "$input" "$PWD/$input" "folder/../$input" "here/$input" "link-$input" \
    "folder/link-$input" "hard-$input"; do
    for image in gate.img autumn.img new.img /dev/null /dev/stdout missing/x map.csv/x; do
      expect_build "$image" "$name" 1 "$name: the backup would overwrite an input" > out
      test ! -s out
    done
  done
done

test ! -e new.img

# An input may be a stream, which is the file that it's redirected from.
code=0
"$PROGRAM" build /dev/stdin autumn.csv --out new.img --backup map.csv < map.csv 2> err || code=$?
test "$code $(cat err)" = '1 faregate: map.csv: the backup would overwrite an input'
cat map.csv | "$PROGRAM" build /dev/stdin link-autumn.csv --quiet --out piped.img --backup kept.img
cmp autumn.img piped.img

# Nor can a name that becomes a link to an input while the table is being read.
mkfifo slow.csv
timeout 10 sh -c 'exec > slow.csv; ln -s map.csv late-link; cat autumn.csv' &
code=0
timeout 10 "$PROGRAM" build map.csv slow.csv --out gate.img --backup late-link 2> err || code=$?
wait
test "$code $(cat err)" = '1 faregate: late-link: the backup would overwrite an input'

# Nor can anything that wouldn't hold it.
mkfifo pipe
ln -s /dev/null null-link
not_file="it's a pipe, a socket or a device that can't be used here"
for name in /dev/null null-link pipe /dev/stdout; do
  expect_build gate.img "$name" 2 "\"$name\": $not_file" > out
  test ! -s out
done

# A build that can't print its summary has failed, so it has nothing to keep.
code=0
"$PROGRAM" build map.csv autumn.csv --out gate.img --backup previous.img > /dev/full 2> err ||
  code=$?
test "$code" = 2
cmp spring.img gate.img

# A device or a pipe has nothing to keep, even if it's redirected to a file.
expect_build /dev/null previous.img 0
expect_build null-link previous.img 0
expect_build pipe previous.img 2 "\"pipe\": $not_file"
expect_build /dev/stdout previous.img 0 | cmp autumn.img -
for name in /dev/stdout /dev/fd/1 /dev/fd/3; do
  expect_build "$name" previous.img 0 > out 3>&1
  cmp autumn.img out
done

test "$(cat previous.img)" = earlier

# With nothing to keep, the backup's path needn't lead anywhere.
ln -s loop loop
for name in missing/x missing/../x map.csv/x loop; do
  expect_build new.img "$name" 0
  expect_build new.img "$name" 0
  rm new.img
done

test ! -e missing

# Links to the image and to the backup are followed, and stay links.
ln -s folder/kept.img kept-link
expect_build folder/gate-link kept-link 0
cmp spring.img folder/kept.img
cmp autumn.img gate.img
test -L kept-link
test -L folder/gate-link
