# The image's format
Numbers are little-endian, packed fields start at a byte's lowest bit, distances are in tenths of a
kilometer, and fares are in yen. A station's number is the position of its column in the fare table,
from 0.

There are two kinds of image. One with fare regions begins `FAREIMG2`, and one without them begins
`FAREIMG1`. A gate can read both in one way, by taking the older kind to have one region that has no
name.

| Bytes | Contents |
|-|-|
| 8 | `FAREIMG1` or `FAREIMG2` |
| 4 | W, the number of bits in an entry of the junction table, from 1 to 25 |
| 4 | In `FAREIMG2`, R, the number of regions, from 1 to 16. In `FAREIMG1` it's 0, and R is 1 |
| 10 × 8 | The size of each section |
| | The sections, in the order below, with nothing between them |
| 12 | Zeros, so that a 16-byte read never runs off the end |
| 4 | The CRC-32 of all that comes before |

An *index* is a set of numbers. Its 12-byte entry `n / 64` has a u64 with bit `n % 64` set if `n` is
a member, and then a u32 count of the members in earlier entries. So one read gives the *rank* of
`n`, which is how many members are below it.

Regions are numbered from 0, in the order that the regions file first names them. A trip's *pair* is
`from.region * R + to.region`, and each of the R × R pairs has bands of its own. Each also has an
equal share of the band index, which covers S distances: `S = 64 * (its size / 12 / (R * R))`.

A *special fare* is one that differs from its trip's band, or whose trip has no band. The exception
blocks say which trips have one, and the exception codes say which fare it is.

| Section | Contents |
|-|-|
| Station labels | For each station: u16 slot, u16 line, u16 first junction, u16 second junction, u24 distance to the first, u8 region, u32 distance to the second |
| Tile index | An index of the tiles that have a block. With N stations, a trip's tile is `from.slot / 8 * ceil(N / 8) + to.slot / 8` |
| Exception blocks | For each of those tiles, a u64 mask with bit `from.slot % 8 * 8 + to.slot % 8` set for each special fare. Then 24 bits of lowest code, 5 bits of code width and 35 bits of byte offset into the next section |
| Exception codes | For each bit of each mask, its code less the block's lowest, at the block's width |
| Special fares | A u32 fare for each code |
| Junction table | For junctions a > b, entry `a * (a - 1) / 2 + b` is the shortest distance, in W bits. All ones means that there's no route |
| Band index | An index of `pair * S + start` for each band |
| Bands | For each band, in order of pair and then of start: u24 start, u8 pair, u32 fare. A pair's first band starts at its shortest trip, and a pair with no route has none |
| Junction list | For each junction, its u16 station. A gate doesn't need this |
| Station names | For each station, its UTF-8 name and a line feed. In `FAREIMG2`, then the same for each region. A gate doesn't need this |

## A lookup
| Reads | Step |
|-|-|
| 2 | Read both labels, whose regions give the trip's pair. |
| 1 | Read the tile index. |
| 0 or 1 | If the tile is a member, read the block whose number is its rank. |
| | **If the trip's bit is set in the mask:** |
| 0 or 1 | Read its code, at the bit's rank in the mask, unless the width is 0. |
| 1 | Read that special fare, which is the answer. |
| | **Otherwise:** |
| 0 to 4 | Read the distance between each of the origin's junctions and each of the destination's, and add the labels' distances. If the stations are on one line, the difference between their first distances is a candidate too. Take the least. |
| 1 | Read the band index, at `pair * S + distance`. The band's number is that number's rank if it's a member, and otherwise one less. That's the pair's last band that starts at or below the distance. |
| 1 | Read that band's fare, which is the answer. |

So a special fare takes at most 6 reads, and a band's fare at most 10.

An image is damaged, and gives no fare for the trip, if a read would start outside its section, a
region isn't below R, or a distance in a label or a fare is above 16,777,215. So it is if a trip that
isn't special has no route, has a distance that isn't below S, or leads to another pair's band.
