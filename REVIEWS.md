# Reviews

## 2027-01-09, of 0759ac2
The code is that of the review below, whose two bugs and questions are still open. This one looked
where that didn't. No wrong fare or panic was found. There are two more bugs: a build that's very
slow on an unusual map, and a valid table that's refused.

### What was tried
- About 5,800 random railways, some of up to 1,400 stations. Each was built with and without
  AVX-512, from the table's rows in two orders, and gave the same bytes. The summary's counts, the
  choice of bands and the figures of 12 explanations each were compared with a plain search.
  Changing one pair's fares left the other pairs' bands alone.
- Files and folders that may not be read or written, and a limit on a file's size. About 2,000 runs,
  of every command, in which one call on a file was made to fail, as with a full or failing disk.
- Spreadsheet habits, such as byte-order marks, line endings and ways to write a number, and 20
  odd names for stations and regions. File names that are long or aren't UTF-8, and closed streams.
- 9,000 stations as a ladder, a tree, islands and dense maps, and with quoted, zonal and random
  fares. An image of 2.5 GB, for 42,000 junctions, was built, read, verified and backed up.
- Not tried: a real full disk or power cut, another user's files, and any system but x86-64 Linux.

### Bugs
1. **A build can take ten minutes, where the same map in another order takes 1.5 s.** This map has a
   track between every two stops of a line, as a distance chart would. Each line has 40 stops after
   its first, and a track that skips stops is 0.1 km longer than the way through them.

       import random
       rows = [f"S{a},S{b},{(b - a) * 0.5 + (b - a > 1) * 0.1:.1f}\n"
               for b in range(1, 9000) for a in range((b - 1) // 40 * 40, b)]
       open("ordered.csv", "w").write("from,to,km\n" + "".join(rows))
       random.Random(1).shuffle(rows)
       open("shuffled.csv", "w").write("from,to,km\n" + "".join(rows))
       names = [f"S{n}" for n in range(9000)]
       with open("fares.csv", "w") as table:
           print("from", *names, sep=",", file=table)
           for name in names: print(name + ",140" * 9000, file=table)

   `faregate build shuffled.csv fares.csv --out gate.img` should take seconds, since it's within
   every limit, and ordered.csv has the same tracks and takes 1.5 s. It took 10 min 14 s, and
   printed nothing until the end. Its fares were right. README.md names no such cause of slowness.

   It needs no shuffle. With uneven stops, each distance just rounded to 0.1 km, and the rows sorted
   by name, it took 149 s, or 8 s if the lines branched off each other and didn't run end to end.
   Shuffled maps took about 1 s if their lines had 30 stops, or their distances added up exactly.
2. **A table is refused if its first cell has a line break.** A spreadsheet's corner cell often has
   two lines, to label both the columns and the rows. With README.md's map:

       printf '"to\nfrom",Aoi,Kita,Yama\n' > f.csv
       printf 'Aoi,140,190,390\nKita,190,140,340\nYama,240,190,140\n' >> f.csv
       faregate build map.csv f.csv --out gate.img

   It should build, since that's valid CSV, and NOTES.md says that the table's "first cell is
   ignored". It exits with 1, saying `f.csv:1: a quote isn't closed`, though the quote is closed.
   `verify` does the same.

### For the owner to decide
- **Should README.md say that `bands` leaves out a band that few trips pay?** It offers the list for
  checking against the published tariff. Take its map and regions, and make Yama to Aoi ¥390 and
  Yama to Kita ¥340, so that every fare follows distance. `bands` lists ¥390 from 6.5 km without
  regions, and nowhere with them. `explain` then calls Aoi to Yama a special fare that overrides
  ¥340. The gate's fares are right.
- **Should a build keep its summary out of the image when both streams go there?**
  `--out /dev/stdout > gate.img 2>&1` exits with 0, and leaves a file that isn't a fare image.
- **Should README.md give the memory that `verify` takes?** Its limits speak only of a build.
  Verifying the image of 42,000 junctions took 9.2 GB, and building it 11.6 GB.
- **Should a build stop if it can't tell whether the backup is the image?** With
  `--out gate.img --backup ./gate.img`, and one look at the file made to fail as denied, it replaced
  the image, kept nothing and exited with 0. This was seen only with an injected fault.

## 2027-01-09, of db713e5
No wrong fare, lost backup or panic was found. There are two small bugs, and one is in README.md.

### What was tried
- About 8,000 random railways of up to 300 stations: rings, stars, islands, tangles, tracks of no
  length, 0 to 16 regions, noisy and one-way fares, odd names, any row order, quoting and line
  ending. Every fare was read by a gate written from FORMAT.md alone, and distances and bands were
  compared with a plain search. Each build had `--backup`, and was repeated.
- 65,535 stations, and 9,000 as a grid, a tangle, a star and a line of 1.6 million km. A build took
  at most 12 s, except 80 s on that line with 16 regions and a fare for every 100 m.
- Odd numbers and broken CSV, a file twice over, an image cut or changed at every byte, pipes as
  inputs, and `invent` at every size from 2 to 129.
- `--out` and `--backup` by some 50 spellings, links, devices and redirections. 1,500 builds that
  were sent a signal at a random moment and run again, and 600 rounds of builds at once.
- Not tried: files that the user may not read or write, a full disk, and a processor without
  AVX-512.

### Bugs
1. **README.md's way back leaves the wrong fares in force if the image is a link.** `build` follows
   a link at `--out`, and keeps it. With Aoi to Kita at ¥190 in spring and ¥200 in autumn:

       mkdir live && ln -s live/gate.img gate.img
       faregate build map.csv spring.csv --out gate.img
       faregate build map.csv autumn.csv --out gate.img --backup previous.img
       cp previous.img gate.img.new && mv gate.img.new gate.img    # as README.md says

   The image that the build replaced, live/gate.img, should charge ¥190 again, since the ticket has
   README.md show how to go back. It still charges ¥200. Nothing warns of that, and
   `fare gate.img Aoi Kita` prints 190, as if it had worked. The link is gone too, so later builds
   don't reach live/gate.img.
2. **A build to a named pipe doesn't go ahead.** NOTES.md has this as an open question.

       mkfifo pipe; cat pipe > got.img &
       faregate build map.csv autumn.csv --out pipe --backup previous.img

   It should send the image and exit with 0, since the ticket says that if IMAGE "is a device or a
   pipe", "the build goes ahead". It exits with 2, saying `it's a pipe, a socket or a device that
   can't be used here`, and sends nothing. So does `--out >(cmd)`. The backup is left alone.

### For the owner to decide
Each of these was seen, and is allowed by the ticket, NOTES.md or README.md, but could hurt a user.
- **Should two builds of one image take turns?** When two with different fares started together,
  both exited with 0, and in 142 of 300 rounds one's image was in neither file. The ticket says that
  FILE holds what IMAGE held before, and makes no exception for this.
- **Should the same fares count as a repeat?** Building again after only reordering the map's rows
  gave other bytes, so the backup got the new fares, and the previous ones were gone.
- **Should an empty file replace a good backup?** It does if a slip such as `> gate.img` has emptied
  the image. No usable old image is then left.
- **Should `--backup` replace a file that isn't an image?** `--backup spring.csv`, while building
  from autumn.csv, silently destroys the previous table.
- **Should a first backup get the image's permissions?** An image of mode 600 got a backup of 644,
  and README.md's way back then gives that mode to the image.
- **Should a backup that names an input always be refused?** Such a script passes on its first run,
  and exits with 1 only when the fares first change.
- **Should /dev/stdout or /dev/fd/N that's redirected to the image get a backup?**
  `--out /dev/fd/3 --backup previous.img 3<>gate.img` replaces the image, keeps nothing, and exits
  with 0.
- **May a late kill cost the earlier backup?** 26 of 1,067 killed builds left the old image in both
  files. None lost the old image, and running the build again always ended well.
- **Should README.md's account of memory have a fourth cause?** 65,535 stations, in lines of 20 that
  each branch off a random earlier station, at ¥140 plus ¥10 for each 20 km, took 1.2 GB. They have
  2,969 junctions, routes under 1,200 km and no special fare, so its table gives about 55 MB.
  30,000 such stations took 60 MB.

These are already accepted, and behave as README.md says: a table that's cut inside its last fare
builds with ¥20 for ¥200, one that's edited during a build gives an old fare that `verify` finds,
and a killed `invent` leaves its temporary folder. An `--out` that becomes a link to the map during
a build overwrites the map, and a `--backup` that becomes a link to the image keeps nothing.
