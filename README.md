# faregate
faregate is for people who load a railway's fares into its ticket gates. A gate has only a moment to
price a trip, and a table of the fares between several thousand stations is too large for it to
keep. faregate takes that table and the railway's map, and builds a small file called an *image*.
From the image, a gate finds any trip's exact fare in at most 10 reads of 16 bytes.

Most fares follow the length of a trip's shortest route, so faregate learns *bands*, each of which
is a range of distances with one fare. A fare that differs from its band is a *special fare*, and is
stored by itself. To measure a trip, a gate uses the *junctions*, which are the stations with three
or more neighbors. A *line* runs from a junction to another, or to a dead end. Each station's
*label* gives its distances to the junctions at the ends of its line, and a table gives those
between junctions. [FORMAT.md](FORMAT.md) has all that the author of a gate needs to know.

## Try it
Run these from the project's folder. They compile the program, make up a railway of 5,000 stations,
build its image, compare that with every fare in the table, and then look up one trip.

    stet build -o tmp/faregate && cd tmp
    ./faregate invent --stations 5000 --out demo
    ./faregate build demo/map.csv demo/fares.csv --out gate.img
    ./faregate verify gate.img demo/fares.csv
    ./faregate fare gate.img Akabashi Kita-Aodai
    ./faregate explain gate.img Akabashi Kita-Aodai

The image takes about 50 ms and 8 MB of memory to build. It holds 25 million fares, which are 125 MB
of CSV, in 1.25 MB. `fare` prints 5540, and `explain` shows how a gate finds that:

    Akabashi to Kita-Aodai costs ¥5,540, in 7 reads.

    read      byte  section           finding
       1        96  station labels    Akabashi (station 0) is 28.1 km from Aodai and 37.7 km from Sakurasato
       2      7472  station labels    Kita-Aodai (station 461) is at the junction Kita-Aodai
       3     80240  tile index        no trip between these neighborhoods has a special fare
       4   1039216  junction table    by Aodai and Kita-Aodai: 28.1 + 291.7 + 0.0 = 319.8 km
       5   1039218  junction table    by Sakurasato and Kita-Aodai: 37.7 + 337.8 + 0.0 = 375.5 km
       6   1171508  band index        the shortest, 319.8 km, is in band 25
       7   1172632  bands             from 300.1 km to under 320.1 km costs ¥5,540

`invent` never replaces anything. If its folder already has a map.csv or a fares.csv, even an empty
file, a folder, a link or what an earlier `invent` wrote, it refuses and writes nothing. To invent
again, remove them or choose another folder.

## Your own railway
`build` needs a map and a fare table. Both are CSV in UTF-8, and blank lines are skipped in every
input. The map has a row for each track between neighboring stations, with its length to a tenth of
a kilometer. Neither the order of the rows, nor which end of a track comes first, changes a byte of
the image.

    from,to,km
    Aoi,Kita,2.5
    Kita,Yama,4

The fare table has a row for each origin, in any order, and a column for each destination. It needs
a fare in whole yen for every trip, even from a station to itself. A gate knows a station by the
position of its column, from 0. The first cell is ignored, and may have line breaks if it's quoted.

    from,Aoi,Kita,Yama
    Aoi,140,190,390
    Kita,190,140,340
    Yama,240,190,140

The exit code is 1 for a mistake in an input, a damaged image, an unknown station, a fare that
differs or a file that's in `invent`'s way, and 2 for a wrong command line or a file that can't be
read or written. `build --quiet` prints no summary, but still prints errors.

To send an image down a pipe, use `--out /dev/stdout`, since a named pipe or `>(cmd)` exits with 2.
The summary then goes to standard error, so `--out /dev/stdout > gate.img 2>&1` spoils the image,
unless the build is quiet.

## Fare regions
If the railway has regional tariffs, or charges to cross a border or reach an airport, give `build`
each station's region with `--regions regions.csv`. There may be 1 to 16, the rows may come in any
order, and a region needn't be connected.

    station,region
    Aoi,East
    Kita,East
    Yama,West

A trip belongs to the pair of its origin's and its destination's regions, whatever it passes
through. Each pair learns its own bands, so East to West may differ from West to East. On 2,000
invented stations with four tariffs and a crossing charge, that takes the image from 4.4 MB to
122 KB, and its special fares from 3.6 million to 871. The image begins `FAREIMG2`, even if it has
only one region, so older gates refuse it. The other commands take either kind.

## Checking the bands
`bands gate.img` lists the bands as CSV, to check against the published tariff. Without `--regions`,
the whole railway is one pair, and the first two cells are empty. The three files above give:

    from_region,to_region,km,fare
    East,East,0.0,140
    East,East,2.5,190
    East,West,4.0,340
    West,East,4.0,190
    West,West,0.0,140

A pair's first band starts at its shortest trip, and each later one at the shortest trip that pays
its fare, so its edges may differ from the published ones. A published band is left out if too few
of a pair's trips pay it, and those trips are special fares. Here only Aoi to Yama pays ¥390, so
that isn't listed, though the gate charges it.

## Going back to the previous fares
With `--backup FILE`, a build keeps the image that it replaces, byte for byte, even if it's damaged.
If the new fares are in autumn.csv, run:

    ./faregate build map.csv autumn.csv --out gate.img --backup previous.img

The other commands read a backup like any image. So if the new fares are wrong, try the old ones,
and then put them back:

    ./faregate fare previous.img Aoi Yama
    image=$(realpath gate.img) && draft=$(mktemp "$image.XXXXXX") &&
      cp -p "$image" "$draft" && cat previous.img > "$draft" && sync "$draft" &&
      mv "$draft" "$image"

`realpath` finds the file that the build replaced, so a link to it stays a link. `cp -p` gives the
draft that file's permissions, and `mv` puts it in place whole, so that no gate can read half of a
copy. If a step fails, the image stays as it is, and you can remove the draft beside it.

Only one backup is kept, and the next different image replaces it. It's left alone if there's no old
image, if `--out` is a device or a pipe, if an input has a mistake, or if the new image is the same
as the old, so running a script twice doesn't lose it. Nor does sorting the map. But the order of
the table's columns, and the order in which the regions are first named, are part of the image.

The build exits with 1 and writes nothing if FILE is the image itself or one of the inputs, even
when there's nothing to keep. It exits with 2 if the old image can't be read or FILE can't be
written, as when its folder is missing or it's a device or a pipe. The old image then stays where it
is.

Choose FILE with care, since the backup replaces any other file, such as last season's table. Even
an image that has been emptied replaces a good backup. A first backup gets a new file's permissions,
and not the image's.

## Limits
- An image holds up to 65,535 stations, 16 regions, 1,677,721.5 km of track and fares of ¥16,777,215.
- Any fare that differs from its distance band is a special fare. So fares that have nothing to do
  with distance stay exact, but don't shrink.
- Each pair of regions adds about 1.9 bytes to the image for each kilometer of the railway's longest
  route. With 16 regions that's 480 KB for 1,000 km, and 805 MB for the longest that an image holds.
- The 10 reads start from two station numbers. They don't count finding a station by its name, or
  loading the header and checking the checksum, which a gate does once, when it starts.
- A table's last line needs no line ending. So a file that's cut off inside its very last fare can't
  be told from a whole one: it builds, with ¥15 for ¥150, and verifies against itself.
- Don't count on a command to notice another program changing its files while it runs. A table
  that's edited during a build can give an image with some old fares and some new, so if it may have
  changed, run `verify`. If `--out` or `--backup` becomes a link to an input during a build, that may
  be overwritten. If two builds of different fares overlap, the backup may have the image from
  before both.
- A build that's killed or fails at the very end, between saving the backup and replacing the image,
  leaves the old image in both files, and the earlier backup is gone.
- An `invent` that's killed, even by Ctrl-C, leaves its unfinished files in a folder named `tmp-…~`
  inside `--out`. No later run removes that, so remove it yourself. One that's killed or fails at
  the very end can leave map.csv without fares.csv.
- A build has no limit on memory. It takes 18 MB for an invented railway of 9,000 stations, and
  110 MB for one of 30,000, or 55 MB and 170 MB with 16 regions. `--backup` adds the size of the old
  image. It also grows with the three things in this table.

| | Memory | For example |
|-|-|-|
| The square of the number of junctions | about 6 bytes for each ordered pair | 2.3 GB for 20,000 junctions |
| The longest route | about 480 bytes a kilometer | 800 MB for the longest that an image holds, or 1.6 GB with 9,000 stations in 16 regions |
| The number of special fares | about 15 to 25 bytes each, if most are special | 450 MB for 25 million random fares |

A build can take far more than the table gives. One railway of 65,535 stations, in short lines that
branch off each other, took over 1 GB, where the table gives about 55 MB. `verify` also needs
gigabytes if there are very many junctions, such as 9.2 GB for 42,000.

## Speed
These times are for `invent --stations 9000`, which has 81 million fares in 417 MB of CSV, with the
files cached.

| | Time | Without AVX-512 | Memory |
|-|-|-|-|
| `build` | 0.14 s | 0.38 s | 18 MB |
| `verify` | 0.09 s | 0.32 s | 9 MB |
| `fare`, 1,000 runs | 0.6 s | 0.8 s | 1 MB |

With 16 regions, `build` takes about 2 s and `verify` 0.3 s, and on 30,000 stations 38 s and 6 s.

It uses one core on purpose. A Stet program that has any parallel loop takes 0.2 ms longer to start,
and on this load that costs more than four cores save. Tables take longer if their fares are quoted
or have eight digits, if routes may pass 6,500 km, or if most fares don't follow distance.

A map on which all 9,000 stations are junctions, such as a distance chart, takes 2 to 3 s, in any
order of its rows and the table's columns. A random tangle with 40 tracks at each takes about 10 s.

## What's proved, and what's only tested
The proofs are about this program's own lookup, which is proved to follow src/format.stet, a copy of
FORMAT.md written by hand for the prover. Unless it says so below, no proof covers another program
or build changing the files during a command. `stet prove --list-claims` lists every claim.

- **Fares are exact.** A saved image has the stations that were read, and charges each fare that was
  read. That's checked on every build: writing an image isn't proved, so a proved comparison follows
  it, and a difference makes the build panic and save nothing. `verify` reports a match only if it
  has read every station's row, and every fare agrees. The fast reader is proved to read a plain row
  rightly, which is one with no quotes, fares of up to seven digits and a line ending. Reading other
  rows and the header, and splitting the file into lines, is only tested.
- **A lookup takes at most 10 reads,** always ends and allocates nothing, whatever the image holds.
  A special fare always wins, and a band is used only if the image marks it as that of the two
  labels' regions. That the labels have the file's regions, and that each pair's bands come from its
  own fares alone, is only tested.
- **An image with a wrong checksum is refused.** `fare` prints the named trip's fare only from bytes
  whose checksum it checked and that would open whole, even if the file changes. No image makes
  `fare`, `explain`, `verify` or `bands` panic. But memory can still run out, and a checksum doesn't
  stop a forger.
- **`explain` and `bands` follow the lookup.** `explain` finds the named trip's fare and has a row
  for each read, and `bands` finds the bands that the lookup uses, or else refuses the image.
  Putting those into words, figures and CSV is only tested, even the fare in the first line and the
  overridden band.
- **A build spares its inputs.** It makes one atomic, durable save to `--out` and at most one to
  `--backup`, each after finding that the path is no input, and can't fail once the image is saved.
  A device is written directly, so it may get part of an image. Even with nothing to keep, the build
  first compares the backup with each input. That passes a path that it may not look at, which then
  isn't written, and it's only tested that it knows every spelling and link.
- **A backup is the old image.** A build with `--backup` that succeeds has kept just the bytes that
  it read from `--out`, unless it found no regular file there. If those bytes are the new image, it
  writes no backup. Telling a file from a device, and the backup from the image, is only tested. So
  is that the same inputs always give the same image, however the map lists its tracks.
- **`invent` never replaces a file,** even one that appears while it runs, and removes only its own
  temporary folder. The exception is a file made at that very instant, on a disk with neither hard
  links nor a rename that refuses to replace. It refuses just when it finds a name taken, and has
  then written nothing. Which names it looks for, and that a folder or a link counts, is only
  tested.

The rest is only tested:
- Valid input builds without a panic, on generated railways, at the largest fare and distance, on
  5,000 stations and on 9,000 in 16 regions. `bands` accepts each image that's built.
- The map, the regions and the command line are read rightly, and each refusal has the right words.
- The distances are the map's shortest, and the bands are the best. A slip there couldn't change a
  fare, but it would enlarge the image, and `explain` and `bands` could print wrong kilometers.
- Usual input takes the fast paths, and a distance chart builds quickly.
- `invent` leaves neither file if the disk fills, and two runs at once don't mix their files.
- A killed build, a power cut or a failing disk leaves the old image, or the new one if it comes at
  the very end of the save, even though the build fails. A killed build leaves a whole backup and
  never loses the old image, and a read-only image or a full disk leaves the earlier backup.
- This page's `explain` and `bands` examples print what's shown, and its way back restores the
  replaced file with its permissions and links.
