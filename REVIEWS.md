# Reviews

## 2027-01-09, of db713e5
No wrong fare, lost backup or panic was found. There are two small bugs, and one is in README.md.

### What was tried
- About 8,000 random railways of up to 300 stations: rings, stars, islands, tangles, tracks of no
  length, 0 to 16 regions, noisy and one-way fares, odd names, any row order, quoting and line
  ending. Every fare was read by a gate written from FORMAT.md alone, and distances and bands were
  compared with a plain search. Each build had `--backup`, and was repeated.
- 65,535 stations, and 9,000 as a grid, a tangle, a star and a line of 1.6 million km. A build took
  at most 12 s, except 80 s on that line with 16 regions and a fare for every 100 m.
- Odd numbers and broken CSV, a file twice over, an image cut or changed at every byte, pipes as
  inputs, and `invent` at every size from 2 to 129.
- `--out` and `--backup` by some 50 spellings, links, devices and redirections. 1,500 builds that
  were sent a signal at a random moment and run again, and 600 rounds of builds at once.
- Not tried: files that the user may not read or write, a full disk, and a processor without
  AVX-512.

### Bugs
1. **README.md's way back leaves the wrong fares in force if the image is a link.** `build` follows
   a link at `--out`, and keeps it. With Aoi to Kita at ¥190 in spring and ¥200 in autumn:

       mkdir live && ln -s live/gate.img gate.img
       faregate build map.csv spring.csv --out gate.img
       faregate build map.csv autumn.csv --out gate.img --backup previous.img
       cp previous.img gate.img.new && mv gate.img.new gate.img    # as README.md says

   The image that the build replaced, live/gate.img, should charge ¥190 again, since the ticket has
   README.md show how to go back. It still charges ¥200. Nothing warns of that, and
   `fare gate.img Aoi Kita` prints 190, as if it had worked. The link is gone too, so later builds
   don't reach live/gate.img.
2. **A build to a named pipe doesn't go ahead.** NOTES.md has this as an open question.

       mkfifo pipe; cat pipe > got.img &
       faregate build map.csv autumn.csv --out pipe --backup previous.img

   It should send the image and exit with 0, since the ticket says that if IMAGE "is a device or a
   pipe", "the build goes ahead". It exits with 2, saying `it's a pipe, a socket or a device that
   can't be used here`, and sends nothing. So does `--out >(cmd)`. The backup is left alone.

### For the owner to decide
Each of these was seen, and is allowed by the ticket, NOTES.md or README.md, but could hurt a user.
- **Should two builds of one image take turns?** When two with different fares started together,
  both exited with 0, and in 142 of 300 rounds one's image was in neither file. The ticket says that
  FILE holds what IMAGE held before, and makes no exception for this.
- **Should the same fares count as a repeat?** Building again after only reordering the map's rows
  gave other bytes, so the backup got the new fares, and the previous ones were gone.
- **Should an empty file replace a good backup?** It does if a slip such as `> gate.img` has emptied
  the image. No usable old image is then left.
- **Should `--backup` replace a file that isn't an image?** `--backup spring.csv`, while building
  from autumn.csv, silently destroys the previous table.
- **Should a first backup get the image's permissions?** An image of mode 600 got a backup of 644,
  and README.md's way back then gives that mode to the image.
- **Should a backup that names an input always be refused?** Such a script passes on its first run,
  and exits with 1 only when the fares first change.
- **Should /dev/stdout or /dev/fd/N that's redirected to the image get a backup?**
  `--out /dev/fd/3 --backup previous.img 3<>gate.img` replaces the image, keeps nothing, and exits
  with 0.
- **May a late kill cost the earlier backup?** 26 of 1,067 killed builds left the old image in both
  files. None lost the old image, and running the build again always ended well.
- **Should README.md's account of memory have a fourth cause?** 65,535 stations, in lines of 20 that
  each branch off a random earlier station, at ¥140 plus ¥10 for each 20 km, took 1.2 GB. They have
  2,969 junctions, routes under 1,200 km and no special fare, so its table gives about 55 MB.
  30,000 such stations took 60 MB.

These are already accepted, and behave as README.md says: a table that's cut inside its last fare
builds with ¥20 for ¥200, one that's edited during a build gives an old fare that `verify` finds,
and a killed `invent` leaves its temporary folder. An `--out` that becomes a link to the map during
a build overwrites the map, and a `--backup` that becomes a link to the image keeps nothing.
