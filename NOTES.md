# Notes

## Open questions about the spec
- **What is a special fare?** The spec gives no separate list of them, so it's any fare in the table
  that differs from its distance band.
- **How many reads is "the stated number", and what is a read?** The spec states neither. We state
  10 reads, each of 16 adjacent bytes. The gate gets station numbers from the ticket, and loads the
  header and checks the checksum once, when it starts, so those aren't counted.
- **What is a station's "line"?** The map has only tracks, so it's the stretch of track between two
  junctions, or from a junction to a dead end.
- **Should a table's last line need a line ending?** CSV doesn't ask for one, so neither do we. But
  a file that's cut off inside its very last fare then builds, with ¥15 for ¥150, and verifies
  against itself. Requiring the ending would catch that, and refuse some tools' exports.
- **Should a build notice other programs changing its files?** It doesn't. A table that's edited in
  place while it's read can give an image with some old fares and some new, which a later `verify`
  finds. If `--out` becomes a link to an input during the build, that input is overwritten.
- **Should `invent` refuse a folder that already has a map.csv or a fares.csv?** It replaces them
  without asking, even if they're a real railway's.
- **How much memory may a build take?** There's no limit. It takes 4 bytes for each ordered pair of
  junctions, so 1.6 GB for 20,000 of them, and 770 MB for the longest route that an image holds.

## Rules that must always hold
1. The gate charges exactly the fare in the table, to the yen, for every trip and in each direction.
2. A special fare always overrides the distance band.
3. No lookup takes more than 10 reads.
4. A damaged image is refused, and no image can crash the gate.
5. An explanation shows the reads that the gate really makes, and the fare that it really charges.
6. A build that fails or is interrupted leaves the old image, and never overwrites its inputs.

## Other rules
- The table needs a fare for every trip, including from a station to itself. Its rows may come in
  any order, its first cell is ignored, and blank lines are skipped in both files.
- The map and the table have to name the same stations, spelled exactly alike, with no trimming. A
  name can't be blank, have a control character or start with a byte-order mark.
- A track runs both ways and can't join a station to itself. It may have no length, as a transfer
  does, and two stations may have several tracks between them. Only the shortest of those is used,
  so a junction is a station with three or more neighbors, but all count toward the limit on track.
- A trip's distance is its shortest route. A trip with no route has no band, so its fare is special.
- There's one set of bands for the whole railway. A band starts at the shortest trip that pays its
  fare, so its edges may differ from the published tariff's where no trip falls between them.
- A build prints its summary just before it saves, so only the exit code says that it succeeded.
  If `--out` is where standard output goes, the summary goes to standard error.
- `verify` wants the table's columns in the image's order, and names the first fare that differs.
- `invent` gives the same railway for the same size and seed.
