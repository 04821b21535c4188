# Notes

## Open questions about the spec
None.

## Rules that must always hold
1. The gate charges exactly the fare in the table, to the yen, for every trip and in each direction,
   whatever regions are given.
2. A special fare always overrides the distance band.
3. No lookup takes more than 10 reads, including those that find its regions and their bands.
4. A damaged image is refused, and no image can crash the gate.
5. An explanation shows the reads that the gate really makes, and the fare that it really charges.
6. No trip is priced by the bands of another pair of regions, and changing one pair's fares never
   changes another pair's bands.
7. `bands` lists just what the gate uses: a fare that isn't special is that of its pair's last
   listed band starting at or below its distance.
8. The same tracks, table and regions give the same image, whatever the order of the map's rows,
   and whichever end of a track is named first.
9. A build that fails or is interrupted leaves the old image.
10. A build never overwrites its inputs, with the image or with the backup. A backup that is an
    input or the image, by any spelling or link, is refused with 1 before any input is read, and no
    file changes. That's so even if there's nothing to keep, or that file doesn't exist. One that is
    an input is reported before anything that's wrong with `--out`.
11. Once a build with `--backup FILE` has succeeded in replacing an image with a different one, FILE
    holds exactly the bytes that the image held before. Repeating that build, or any other that
    succeeded, never changes its backup.
12. After going back as README.md shows, the file that the build replaced holds exactly its previous
    bytes. It keeps its permissions, a link to it stays a link, and no gate can read half a copy.
13. `invent` never changes or removes a file that was there when it started, and if it refuses, it
    leaves the folder just as it found it.

## Other rules
- The map and the table have to name the same stations, spelled exactly alike, with no trimming. A
  station's or a region's name can't be blank, have a control character or start with a byte-order
  mark. A region may share a station's name.
- A track runs both ways and can't join a station to itself. It may have no length, as a transfer
  does. Of several tracks between two stations only the shortest is used, but all count toward the
  limit on track.
- A trip with no route has no band, so its fare is special. A pair with no route has no bands.
- No cell but the table's first may hold a line break. Messages count the file's own lines, so a
  mistake among the header's names is on that cell's last line. If its quote never closes, the
  message names the line where it opened.
- An input that can't be opened is reported first, then a mistake in the table, then one in the map,
  and then one in the regions file. That last names its line, or else the first station in the
  table's columns that's left out, as all are by an empty file.
- A build prints its summary just before it saves, so only the exit code says that it succeeded.
  With regions, the summary counts them and every pair's bands, and their names count toward the
  size of the station names.
- The backup is saved as the image is: whole or not at all, through a link, and with the permissions
  of the file that it replaces. It's saved once the new image is on the disk, just before that takes
  the old one's place. If there's nothing to keep, it doesn't matter whether it could be written.
- /dev/stdout and /dev/fd/N count as devices, even if they're redirected to a file.
- With regions, `explain` names each station's region and the band's pair, and numbers the bands
  from 0 within that pair.
- `bands` goes by the origin's region, then the destination's, then distance, with regions in the
  order that their file first names them. It quotes only a name with a comma or a quote, and prints
  nothing of a damaged image.
- `verify` wants the table's columns in the image's order, and names the first fare that differs.
- `invent` gives the same railway for the same size and seed.
- A refused `invent` prints only a line on standard error, which says that the path already exists.
  If both do, it names map.csv. A wrong command line exits with 2, whatever the folder holds. So
  does a run that finds a name taken while it's writing. If that's fares.csv, its map.csv stays.
