// Rounds a need up to whole packs.
import ./parts { Quantity }

pub data Packing { packs: Int, leftover: Int }

pub fn cover(need: Quantity, pack_size: Quantity) -> Packing {
  claim result.packs * pack_size == need + result.leftover

  // The job is never short, and no pack is bought that stays unopened.
  claim result.packs * pack_size >= need and (result.packs - 1) * pack_size < need
  claim never panics

  loose = need % pack_size
  if loose == 0 { return Packing { packs: need / pack_size, leftover: 0 } }

  Packing { packs: need / pack_size + 1, leftover: pack_size - loose }
}

expect cover(10, 10) == Packing { packs: 1, leftover: 0 }
expect cover(11, 10) == Packing { packs: 2, leftover: 9 }
expect cover(Int.max_value(), 2) == Packing { packs: 1 << 62, leftover: 1 }
