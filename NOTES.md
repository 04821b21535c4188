# Notes

## Open questions about the spec
None.

## Rules that must always hold
1. The gate charges exactly the fare in the table, to the yen, for every trip and in each direction.
2. A special fare always overrides the distance band.
3. No lookup takes more than 10 reads.
4. A damaged image is refused, and no image can crash the gate.
5. An explanation shows the reads that the gate really makes, and the fare that it really charges.
6. A build that fails or is interrupted leaves the old image, and never overwrites its inputs.
7. `invent` never changes or removes a file that was there when it started.
8. A refused `invent` leaves the folder just as it found it.

## Other rules
- A special fare is any fare that differs from its distance band.
- The stated number of reads is 10, each of 16 adjacent bytes. The gate gets station numbers from
  the ticket, and loads the header and checks the checksum once, when it starts, so those aren't
  counted.
- A line is the stretch of track between two junctions, or from a junction to a dead end.
- A table's last line needs no line ending, since many exports have none. So a file that's cut off
  inside its very last fare can't be told from a whole one.
- No command has to notice another program changing its files while it runs, except that `fare` has
  to keep its answer to the bytes that it checked, and `invent` never replaces a file that has
  appeared meanwhile. If a table may have changed during a build, `verify` is the check.
- A build has no limit on memory. It grows with the square of the number of junctions, with the
  longest route and with the number of special fares, and README.md says by how much.
- The table needs a fare for every trip, including from a station to itself. Its rows may come in
  any order, its first cell is ignored, and blank lines are skipped in both files.
- The map and the table have to name the same stations, spelled exactly alike, with no trimming. A
  name can't be blank, have a control character or start with a byte-order mark.
- A track runs both ways and can't join a station to itself. It may have no length, as a transfer
  does, and two stations may have several tracks between them. Only the shortest of those is used,
  so a junction is a station with three or more neighbors, but all count toward the limit on track.
- A trip's distance is its shortest route. A trip with no route has no band, so its fare is special.
- There's one set of bands for the whole railway. A band starts at the shortest trip that pays its
  fare, so its edges may differ from the published tariff's where no trip falls between them.
- A build prints its summary just before it saves, so only the exit code says that it succeeded.
  If `--out` is where standard output goes, the summary goes to standard error.
- `verify` wants the table's columns in the image's order, and names the first fare that differs.
- `invent` gives the same railway for the same size and seed.
- `invent` refuses a folder that has anything named map.csv or fares.csv, and can't be forced. It
  exits with 1, and prints only a line on standard error, which says that the path already exists.
  If both do, it names map.csv. A wrong command line exits with 2, whatever the folder holds.
- If one of those names is taken while `invent` is writing, that's a file that can't be written and
  not a refusal, so it exits with 2. If that's fares.csv, the new map.csv stays.
