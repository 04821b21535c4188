# faregate
Shrinks a railway's full fare table into an image from which a ticket gate can price any trip in
**at most 10 reads of 16 bytes**. Each station gets a label with its distances to the junctions at
the ends of its line. A junction table and learned distance bands predict most fares, and the rest
are special fares, kept in compact blocks. [FORMAT.md](FORMAT.md) has all that a gate needs to know.

## Try it
    stet build -o tmp/faregate && cd tmp
    ./faregate invent --stations 5000 --out demo
    ./faregate build demo/map.csv demo/fares.csv --out gate.img
    ./faregate verify gate.img demo/fares.csv
    ./faregate fare gate.img Akabashi Kita-Aodai
    ./faregate explain gate.img Akabashi Kita-Aodai

That build takes about 50 ms and 8 MB of memory. It turns 25 million fares (125 MB of CSV) into
1.25 MB, with 418 junctions, 46 bands and 921,305 special fares. The last command prints:

    Akabashi to Kita-Aodai costs ¥5,540, in 7 reads.

    read      byte  section           finding
       1        96  station labels    Akabashi (station 0) is 28.1 km from Aodai and 37.7 km from Sakurasato
       2      7472  station labels    Kita-Aodai (station 461) is at the junction Kita-Aodai
       3     80240  tile index        no trip between these neighborhoods has a special fare
       4   1039216  junction table    by Aodai and Kita-Aodai: 28.1 + 291.7 + 0.0 = 319.8 km
       5   1039218  junction table    by Sakurasato and Kita-Aodai: 37.7 + 337.8 + 0.0 = 375.5 km
       6   1171508  band index        the shortest, 319.8 km, is in band 25
       7   1172632  bands             from 300.1 km to under 320.1 km costs ¥5,540

`invent` never replaces anything. If its folder already has a map.csv or a fares.csv, even an empty
file, a folder, a link or what an earlier `invent` wrote, it refuses and writes nothing. To invent
again, remove them or choose another folder.

## Your own railway
The inputs are CSV in UTF-8. The map has a row for each track between neighboring stations, with
its length to a tenth of a kilometer. Neither the order of the rows, nor which end of a track comes
first, changes a byte of the image.

    from,to,km
    Aoi,Kita,2.5
    Kita,Yama,4

The fare table has a row for each origin and a column for each destination, in whole yen. A gate
knows a station by the position of its column, from 0. The first cell is ignored, and may have line
breaks if it's quoted.

    from,Aoi,Kita,Yama
    Aoi,140,190,390
    Kita,190,140,340
    Yama,240,190,140

The exit code is 1 for a mistake in an input, a damaged image, an unknown station, a fare that
differs or a file that's in `invent`'s way, and 2 for a wrong command line or a file that can't be
read or written. `build --quiet` prints no summary, but still prints errors.

## Fare regions
If the railway has regional tariffs, or charges to cross a border or reach an airport, give `build`
each station's region with `--regions regions.csv`. There may be 1 to 16, the rows may come in any
order, and a region needn't be connected.

    station,region
    Aoi,East
    Kita,East
    Yama,West

A trip belongs to the pair of its origin's and its destination's regions, and each pair learns its
own bands, so East to West may differ from West to East. On 2,000 invented stations with four
tariffs and a crossing charge, that takes the image from 4.4 MB to 122 KB, and its special fares
from 3.6 million to 871. The image begins `FAREIMG2`, so older gates refuse it. The other commands
take either kind.

`bands gate.img` lists the bands as CSV, to check against the published tariff. A pair's first band
starts at its shortest trip, and each later one at the shortest trip that pays its fare. An image
without regions has the first two cells empty.

    from_region,to_region,km,fare
    East,East,0.0,140
    East,East,2.5,190
    East,West,4.0,340
    West,East,4.0,190
    West,West,0.0,140

## Going back to the previous fares
With `--backup FILE`, a build keeps the image that it replaces, byte for byte, even if it's damaged.

    ./faregate build map.csv autumn.csv --out gate.img --backup previous.img

The other commands read a backup like any image. So if the new fares are wrong, try the old ones,
and then put them back:

    ./faregate fare previous.img Aoi Yama
    image=$(realpath gate.img) && draft=$(mktemp "$image.XXXXXX") &&
      cp -p "$image" "$draft" && cat previous.img > "$draft" && sync "$draft" &&
      mv "$draft" "$image"

`realpath` finds the file that the build replaced, so a link to it stays a link. `cp -p` gives the
draft that file's permissions, and `mv` puts it in place whole, so that no gate can read half of a
copy. If a step fails, the image stays as it is, and you can remove the draft beside it.

Only one backup is kept, and the next different image replaces it. It's left alone if there's no old
image, if `--out` is a device or a pipe, if an input has a mistake, or if the new image is the same
as the old, so running a script twice doesn't lose it. Nor does sorting the map. But the order of
the table's columns, and the order in which the regions are first named, are part of the image.

The build exits with 1 and writes nothing if FILE is the image itself or one of the inputs, even
when there's nothing to keep. It exits with 2 if the old image can't be read or FILE can't be
written, as when its folder is missing or it's a device. The old image then stays where it is. A
named pipe at `--out` exits with 2 as well, so use /dev/stdout to send an image down a pipe.

## Limits
- An image holds up to 65,535 stations, 16 regions, 1,677,721.5 km of track and fares of ¥16,777,215.
- Any fare that differs from its distance band is a special fare. So fares that have nothing to do
  with distance stay exact, but don't shrink.
- Each pair of regions adds about 1.9 bytes to the image for each kilometer of the railway's longest
  route. With 16 regions that's 480 KB for 1,000 km, and 805 MB for the longest that an image holds.
- The 10 reads start from two station numbers. They don't count finding a station by its name, or
  loading the header and checking the checksum, which a gate does once, when it starts.
- A table's last line needs no line ending. So a file that's cut off inside its very last fare can't
  be told from a whole one: it builds, with ¥15 for ¥150, and verifies against itself.
- Don't count on a command to notice another program changing its files while it runs. A table
  that's edited during a build can give an image with some old fares and some new, so if it may have
  changed, run `verify`. If `--out` or `--backup` becomes a link to an input during a build, that's
  overwritten. If two builds of different fares overlap, the backup may have the image from before
  both.
- A build that's killed or fails at the very end, between saving the backup and replacing the image,
  leaves the old image in both files, and the earlier backup is gone.
- An `invent` that's killed, even by Ctrl-C, leaves its unfinished files in a folder named `tmp-…~`
  inside `--out`. No later run removes that, so remove it yourself. One that's killed or fails at
  the very end can leave map.csv without fares.csv.
- A build has no limit on memory. It takes 18 MB for an invented railway of 9,000 stations, and
  110 MB for one of 30,000, or 55 MB and 170 MB with 16 regions. `--backup` adds the size of the old
  image. Otherwise it grows with three things:

| | Memory | For example |
|-|-|-|
| The square of the number of junctions | about 6 bytes for each ordered pair | 2.3 GB for 20,000 junctions |
| The longest route | about 480 bytes a kilometer | 800 MB for the longest that an image holds, or 1.6 GB with 9,000 stations in 16 regions |
| The number of special fares | about 15 to 25 bytes each, if most are special | 450 MB for 25 million random fares |

## Speed
On `invent --stations 9000`, which has 81 million fares in 417 MB of CSV, with the files cached:

| | Time | Without AVX-512 | Memory |
|-|-|-|-|
| `build` | 0.14 s | 0.38 s | 18 MB |
| `verify` | 0.09 s | 0.32 s | 9 MB |
| `fare`, 1,000 runs | 0.6 s | 0.8 s | 1 MB |

With 16 regions, `build` takes about 2 s and `verify` 0.3 s, and on 30,000 stations 38 s and 6 s.

It uses one core on purpose. A Stet program that has any parallel loop takes 0.2 ms longer to start,
and on this load that costs more than four cores save. Tables take longer if their fares are quoted
or have eight digits, if routes may pass 6,500 km, or if most fares don't follow distance.

A map on which all 9,000 stations are junctions, such as a distance chart, takes 2 to 3 s, in any
order of its rows and the table's columns. A random tangle with 40 tracks at each takes about 10 s.

## What's proved, checked and tested
The numbers are those of the rules in [NOTES.md](NOTES.md). `stet prove --list-claims` lists the
claims, and the longer proofs are in src/proofs/.

**Proved, and where each proof stops:**

"The gate" here is this program's own lookup. It's proved to follow src/format.stet, which is
FORMAT.md written out by hand for the prover. Unless a rule says otherwise, its proof doesn't cover
another program, or another build, changing the files while a command runs.

1. **Exact fares.** An image that `build` saves has the stations that were read, and the gate charges
   each fare that was read, for every trip and in each direction, with any regions or none. `verify`
   reports a match only if it has read a row for every station, and the gate charges all their fares.
   - This is checked on every build. Writing the image isn't proved, so the build compares the new
     image with the table, and panics and saves nothing if they differ. What's proved is that the
     comparison passes just the exact images.
   - Reading the table is only partly proved. A plain row, with no quotes, fares of up to seven
     digits and a line ending, is proved to give its own origin and fares when the fast reader takes
     it. Reading other rows and the header, and splitting the file into lines, is only tested.
2. **Special fares.** Once a lookup finds a special fare, that's its answer, and it uses a band only
   after finding none.
3. **Ten reads.** No lookup makes more, whatever the image holds. It always ends, and allocates no
   memory.
4. **Damage.** An image opens only if its checksum is right. `fare` prints a fare only if the whole
   image would open, and then it's the gate's fare between the stations with those names. Even if
   the file changes meanwhile, the fare comes from the bytes whose checksum was checked. No image can
   make `fare`, `explain`, `verify` or `bands` panic, even with a right checksum.
   - Running out of memory isn't covered, and a checksum doesn't stop a forger.
5. **Explanations.** `explain` finds the gate's fare for the stations that were named. It records
   just the reads that the lookup makes, and prints a row for each.
   - Putting those into words and figures is only tested. That includes the fare in the first line,
     each row's byte and finding, and the band that a special fare is said to override.
6. **Inputs.** A build's only writes are one atomic, durable save to the path after `--out`, and at
   most one to the path after `--backup`. Each is made only once its path was found to be none of
   the inputs. Once the image's save has succeeded, the build can't fail.
   - A device, such as /dev/stdout, is written directly, and so may get part of an image.
7. **Existing files.** `invent` never replaces a file, even one that appears while it runs. It only
   makes new files and folders, and removes only its own temporary folder.
   - On a disk that has neither hard links nor a rename that refuses to replace, a file that another
     program makes at that very instant could be replaced.
8. **Refusals.** `invent` refuses just when it finds a name taken, and then it has written nothing.
   - Which names it looks for, and that a folder or a link counts as taking one, is only tested.
9. **Pairs.** The gate charges a band's fare only if the image marks that band as belonging to the
   pair of regions in the two stations' labels.
   - That the labels have the regions that the file gave, and that each pair's bands come from its
     own fares alone, is only tested.
10. **Listed bands.** `bands` finds the bands that the gate uses, or else refuses the image. A fare
    that isn't special is that of its pair's last band that starts at or below the trip's distance.
    - Writing those bands as CSV, with their regions' names, is only tested.
11. **Backups.** If a build with `--backup` succeeds, it has saved there just the bytes that it read
    from `--out`, unless it found no regular file to read, or those bytes are the new image.
    - Telling a regular file from a device, and whether the backup and the image are one file, is
      only tested.
12. **Repeats.** A build never writes a backup if the image that it read is the same as the new one.
    - That the same inputs always give the same image, however the map lists its tracks (rule 14),
      is only tested.

Of rule 15, it's proved that a build saves nothing until it has compared its backup with each input,
and found no match. That the comparison knows every spelling and link is only tested. It passes a
path that it may not look at, though rule 6 then stops any write to it.

**Only tested:**
- That valid input is accepted, and passes a build's checks of its own work without a panic: on
  generated railways, at the largest fare and distance, on 5,000 stations, and on 9,000 in 16
  regions.
- That `bands` accepts every image that's built.
- Reading the map, the regions and the command line, and the words of each refusal.
- That the image's distances are the map's shortest, and that its bands are the best. A slip there
  couldn't change a fare. But it would make the image larger, and could put wrong kilometers in what
  `explain` and `bands` print.
- That the fast paths are taken on usual input, and that a distance chart builds quickly.
- That `invent` leaves neither file if the disk fills as it writes them, and that two runs at once
  don't mix their files.
- That a killed build, a power cut or a failing disk leaves the old image or the new one. It can be
  the new one only if that happens at the very end of the save, even though the build fails.
- That a killed build leaves a whole backup and never loses the old image, and that a read-only
  image or a full disk leaves the earlier backup.
- That the way back above restores the file that the build replaced, with its permissions and any
  links to it (rule 13).
