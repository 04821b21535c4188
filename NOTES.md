# Notes

## Open questions about the spec
None.

## Rules that must always hold
1. The gate charges exactly the fare in the table, to the yen, for every trip and in each direction,
   whatever regions are given.
2. A special fare always overrides the distance band.
3. No lookup takes more than 10 reads, including those that find its regions and their bands.
4. A damaged image is refused, and no image can crash the gate.
5. An explanation shows the reads that the gate really makes, and the fare that it really charges.
6. A build that fails or is interrupted leaves the old image, and never overwrites its inputs, with
   the image or with the backup.
7. `invent` never changes or removes a file that was there when it started.
8. A refused `invent` leaves the folder just as it found it.
9. No trip is priced by the bands of another pair of regions, and changing one pair's fares never
   changes another pair's bands.
10. `bands` lists just what the gate uses: a fare that isn't special is that of its pair's last
    listed band starting at or below its distance.
11. Once a build with `--backup FILE` has succeeded in replacing an image with a different one, FILE
    holds exactly the bytes that the image held before.
12. Repeating a build that succeeded never changes its backup.
13. After going back as README.md shows, the file that the build replaced holds exactly its previous
    bytes. It keeps its permissions, a link to it stays a link, and no gate can read half a copy.
14. The same tracks, table and regions give the same image, whatever the order of the map's rows,
    and whichever end of a track is named first.
15. A build whose backup is one of its inputs never succeeds, and changes no file.

## Other rules
- A special fare is any fare that differs from its own pair's distance band.
- The stated number of reads is 10, each of 16 adjacent bytes. The gate gets station numbers from
  the ticket, and loads the header and checks the checksum once, when it starts, so those aren't
  counted.
- A line is the stretch of track between two junctions, or from a junction to a dead end.
- A table's last line needs no line ending, since many exports have none. So a file that's cut off
  inside its very last fare can't be told from a whole one.
- No command has to notice another program changing its files while it runs, except that `fare` has
  to keep its answer to the bytes that it checked, and `invent` never replaces a file that has
  appeared meanwhile. If a table may have changed during a build, `verify` is the check. That goes
  for another build too, so a backup is the image as its own build read it.
- A build has no limit on memory. It grows with the square of the number of junctions, with the
  longest route and with the number of special fares, and README.md says by how much.
- The table needs a fare for every trip, including from a station to itself. Its rows may come in
  any order, its first cell is ignored, and blank lines are skipped in every file.
- The table's first cell may hold line breaks if it's quoted, and no other cell may. Messages count
  the file's own lines, so a mistake among the header's names is on that cell's last line. If its
  quote never closes, the message names the line where it opened.
- The map and the table have to name the same stations, spelled exactly alike, with no trimming. A
  name can't be blank, have a control character or start with a byte-order mark.
- A track runs both ways and can't join a station to itself. It may have no length, as a transfer
  does, and two stations may have several tracks between them. Only the shortest of those is used,
  so a junction is a station with three or more neighbors, but all count toward the limit on track.
- A trip's distance is its shortest route. A trip with no route has no band, so its fare is special.
- A trip belongs to the pair of its origin's region and its destination's, in that order, whatever it
  passes through. Each pair learns its bands from its own trips alone. Without `--regions`, the
  whole railway is one pair.
- A pair's first band starts at its shortest trip, and a pair with no route has no bands. Each later
  band starts at the shortest trip that pays its fare, so its edges may differ from the published
  tariff's where no trip falls between them.
- The regions file gives each station one of 1 to 16 regions, which needn't be connected. A region
  is named by the same rules as a station, and may share a station's name.
- A mistake in the regions file exits with 1 and names its line, or else the first station in the
  table's columns that's left out, as all are by an empty file. Mistakes in the table come first,
  and then those in the map. But a file that can't be opened exits with 2 before any of those.
- An image that was built with `--regions` begins `FAREIMG2`, even if it has only one region.
- With regions, the summary counts them and every pair's bands, and their names count toward the
  size of the station names. `explain` names each station's region and the band's pair, and numbers
  the bands from 0 within that pair.
- `bands` goes by the origin's region, then the destination's, then distance, with regions in the
  order that their file first names them. It quotes only a name with a comma or a quote, and leaves
  both regions empty for an image that has none. It prints nothing of a damaged image.
- A build prints its summary just before it saves, so only the exit code says that it succeeded.
  If `--out` is where standard output goes, the summary goes to standard error. With `--quiet` it
  goes nowhere, and errors still print.
- A backup that is the map, the table, the regions file or the image, by any spelling or link, is
  refused with 1 before any input is read, even if there's nothing to keep or that file doesn't
  exist. A backup that is an input is reported before anything that's wrong with `--out`.
- A build to a named pipe, or to `>(cmd)`, exits with 2 and leaves the backup alone.
- Any regular file at `--out` counts as an old image, even an empty one. /dev/stdout and /dev/fd/N
  count as devices, even if they're redirected to a file.
- A backup that is a device or a pipe couldn't hold the old image, so it can't be written, and the
  build exits with 2. If there's nothing to keep, it doesn't matter whether FILE could be written.
- The backup is saved as the image is: whole or not at all, through a link, and with the permissions
  of the file that it replaces. It's saved after the summary is printed and the new image is on the
  disk, and just before that takes the old one's place.
- `verify` wants the table's columns in the image's order, and names the first fare that differs.
- `invent` gives the same railway for the same size and seed.
- `invent` refuses a folder that has anything named map.csv or fares.csv, and can't be forced. It
  exits with 1, and prints only a line on standard error, which says that the path already exists.
  If both do, it names map.csv. A wrong command line exits with 2, whatever the folder holds.
- If one of those names is taken while `invent` is writing, that's a file that can't be written and
  not a refusal, so it exits with 2. If that's fares.csv, the new map.csv stays.
