// Small railways for the tests of several modules, and a plain way to measure them.
import ./tracks { Track }

pub const station_count = 12

pub type Station = Int where 0 <= it < station_count
pub type Length = Int where 0 <= it <= 200

// With so few stations, a list of these makes rings, spurs, double tracks and islands.
pub data Link { from: Station, to: Station, length: Length }

pub fn tracks_of(links: [Link]) -> List<Track> {
  links
    .filter(link => link.from != link.to)
    .map(link => Track { from: link.from, to: link.to, length: u32(link.length) })
}

// The Floyd-Warshall algorithm, which knows nothing of lines or junctions.
pub fn plain_distances(count: Size, tracks: [Track]) -> List<List<Int?>> {
  var best = List.filled(count, List<Int?>.filled(count, none))
  for station in 0..count { best[station][station] = 0 }
  for track in tracks {
    length = min(Int(track.length), best[track.from][track.to] else Int(track.length))
    best[track.from][track.to] = length
    best[track.to][track.from] = length
  }

  for via in 0..count {
    for from in 0..count {
      for to in 0..count {
        if best[from][via] is some(a) and best[via][to] is some(b) {
          best[from][to] = min(a + b, best[from][to] else (a + b))
        }
      }
    }
  }

  best
}
