#!/bin/sh
# Goes back to the previous fares, by the very commands that README.md shows.
set -eu

# They're the block of code that begins by trying the backup.
way_back=$(sed -n '/^    \.\/faregate fare previous\.img/,/^$/p' "$(dirname "$0")/../README.md")
test -n "$way_back"

printf 'from,to,km\nAoi,Kita,2.5\nKita,Yama,4\n' > map.csv
printf ',Aoi,Kita,Yama\nAoi,140,190,390\nKita,190,140,340\nYama,390,340,140\n' > spring.csv
sed s/190/200/g spring.csv > autumn.csv

# The gates read live/gate.img, which is private.
ln -s "$PROGRAM" faregate
mkdir live
ln -s live/gate.img gate.img
./faregate build map.csv spring.csv --quiet --out gate.img
chmod 600 live/gate.img
./faregate build map.csv autumn.csv --quiet --out gate.img --backup previous.img
sh -c "$way_back" > /dev/null
found="$(./faregate fare live/gate.img Aoi Kita) $(stat -c %a live/gate.img) $(stat -c %F gate.img)"
[ "$found" = '190 600 symbolic link' ] || { echo "got $found"; exit 1; }

# Lists all that's in the working folder but the backup, with each one's permissions and contents.
everything() {
  find . ! -name previous.img -printf '%p %y %m %U %G %l\n' | sort
  find . ! -name previous.img -type f -exec cksum {} + | sort
}

# Each of these lays out a folder in which gate.img leads to the image.
plain() { :; }
link() { ln -s 'live gates/gate.img' gate.img; }
absolute_link() { ln -s "$PWD/live gates/-other.img" gate.img; }
two_links() { ln -s 'live gates/next' gate.img; ln -s ../other.img 'live gates/next'; }
linked_folder() { ln -s 'live gates' live; ln -s live/gate.img gate.img; }
linked_backup() { link; ln -s 'live gates/kept' kept; ln -s kept previous.img; }
names_taken() { link; echo mine | tee gate.img.new > 'live gates/gate.img.new'; }

# However the files are laid out, going back undoes the build, and changes nothing else.
for layout in plain link absolute_link two_links linked_folder linked_backup names_taken; do
  for mode in 600 640 666; do
    echo "$layout, with mode $mode"
    mkdir -p "$layout $mode/live gates"
    cd "$layout $mode"
    ln -s "$PROGRAM" faregate
    $layout
    ./faregate build ../map.csv ../spring.csv --quiet --out gate.img
    chmod "$mode" gate.img
    cat gate.img > previous.img
    everything > ../before
    ./faregate build ../map.csv ../autumn.csv --quiet --out gate.img --backup previous.img
    cp gate.img ../autumn.img

    # A gate that has the image open goes on reading all of it.
    {
      sh -c "$way_back" > /dev/null
      cmp ../autumn.img -
    } < gate.img

    everything | diff ../before -

    # A copy that fails never takes the image's place.
    rm previous.img
    mkdir previous.img
    if sh -c "$way_back" > /dev/null 2>&1; then exit 1; fi
    ./faregate verify gate.img ../spring.csv > /dev/null
    cd ..
  done
done
