# The image's format
Numbers are little-endian, packed fields start at a byte's lowest bit, distances are in tenths of a
kilometer, and fares are in yen. A station's number is the position of its column in the fare table,
from 0.

| Bytes | Contents |
|-|-|
| 8 | `FAREIMG1` |
| 8 | W, the number of bits in an entry of the junction table, from 1 to 25 |
| 10 × 8 | The size of each section |
| | The sections, in the order below, with nothing between them |
| 12 | Zeros, so that a 16-byte read never runs off the end |
| 4 | The CRC-32 of all that comes before |

An *index* is a set of numbers. Its 12-byte entry `n / 64` has a u64 with bit `n % 64` set if `n` is
a member, and then a u32 count of the members in earlier entries. So one read gives the *rank* of
`n`, which is how many members are below it.

| Section | Contents |
|-|-|
| Station labels | For each station: u16 slot, u16 line, u16 first junction, u16 second junction, u32 distance to the first, u32 distance to the second |
| Tile index | An index of the tiles that have a block. With N stations, a trip's tile is `from.slot / 8 * ceil(N / 8) + to.slot / 8` |
| Exception blocks | For each of those tiles, a u64 mask with bit `from.slot % 8 * 8 + to.slot % 8` set for each special fare. Then 24 bits of lowest code, 5 bits of code width and 35 bits of byte offset into the next section |
| Exception codes | For each bit of each mask, its code less the block's lowest, at the block's width |
| Special fares | A u32 fare for each code |
| Junction table | For junctions a > b, entry `a * (a - 1) / 2 + b` is the shortest distance, in W bits. All ones means that there's no route |
| Band index | An index of the distances at which bands start |
| Bands | For each band: u32 start, u32 fare |
| Junction list | For each junction, its u16 station. A gate doesn't need this |
| Station names | For each station, its UTF-8 name and a line feed. A gate doesn't need this |

## A lookup
| Reads | Step |
|-|-|
| 2 | Read both labels. |
| 1 | Read the tile index. |
| 0 or 1 | If the tile is a member, read the block whose number is its rank. |
| | **If the trip's bit is set in the mask:** |
| 0 or 1 | Read its code, at the bit's rank in the mask, unless the width is 0. |
| 1 | Read that special fare, which is the answer. |
| | **Otherwise:** |
| 0 to 4 | Read the distance between each of the origin's junctions and each of the destination's, and add the labels' distances. If the stations are on one line, the difference between their first distances is a candidate too. Take the least. |
| 1 | Read the band index, to find the last band that starts at or below that distance. |
| 1 | Read that band's fare, which is the answer. |

So a special fare takes at most 6 reads, and a band's fare at most 10.
