// Small arrays that stand for vectors in a `simd fn`.
import masks { Lane64 }

pub type Bytes64 = [u8; 64]

pub inline fn bytes_by(value: fn(Lane64) -> u8) -> Bytes64 {
  var lanes = [u8(0); 64]
  for lane in 0..64 { lanes[lane] = value(lane) }
  lanes
}
