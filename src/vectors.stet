// Small arrays that stand for vectors in a `simd fn`.
import masks { Lane32, Lane64 }

pub type Bytes64 = [u8; 64]
pub type Words32 = [u16; 32]

// Returns the size of a list that holds this many items in whole vectors, however wide they are.
pub fn padded(count: Size) -> Size {
  claim count <= result < count + 64 and result % 64 == 0

  count.round_up(64)
}

pub inline fn bytes_by(value: fn(Lane64) -> u8) -> Bytes64 {
  claim every lane in 0..64 { result[lane] == value(lane) }

  var lanes = [u8(0); 64]
  for lane in 0..64 { lanes[lane] = value(lane) }
  lanes
}

pub inline fn words_by(value: fn(Lane32) -> u16) -> Words32 {
  claim every lane in 0..32 { result[lane] == value(lane) }

  var lanes = [u16(0); 32]
  for lane in 0..32 { lanes[lane] = value(lane) }
  lanes
}
