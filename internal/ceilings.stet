// Upper bounds on a list of numbers that aren't negative. Each is kept in two bytes, as the top
// half of an F32 that's rounded up, which is within 1% and sorts the same way.
import masks

const block_size = 32

pub type Ceilings {
  // The last block is padded with zeros.
  blocks: List<[u16; block_size]>,
}

inline fn rounded_up(value: F32) -> u16 { u16((value.bits() + 0xffff) >> 16) }

inline fn value_of(ceiling: u16) -> F32 { F32.from_bits(u32(ceiling) << 16) }

pub fn Ceilings.unknown(count: Size) -> Ceilings {
  var blocks = List.filled(count.ceil_div(block_size), [rounded_up(F32.infinity()); block_size])
  if count % block_size > 0 { blocks[count / block_size][count % block_size..].fill(0) }
  Ceilings { blocks }
}

pub inline fn Ceilings.set(edit self, at: Size, bound: F32) {
  @blocks[at / block_size][at % block_size] = rounded_up(bound)
}

pub simd fn Ceilings.highest(self) -> F32 {
  var highest = [u16(0); block_size]
  for block in @blocks {
    for k in 0..block_size { highest[k] = max(highest[k], block[k]) }
  }

  var found: u16 = 0
  for ceiling in highest { found = max(found, ceiling) }
  value_of(found)
}

// Lists in order the numbers that may be at least `floor`.
pub simd fn Ceilings.reaching(self, floor: F32) -> List<u16> {
  require floor > 0.0, @blocks.size * block_size <= 1 << 16

  least = rounded_up(floor)
  var found = List<u16>()
  found.reserve_exact(@blocks.size * block_size)
  for number, block in @blocks {
    var reached = masks.bitmask_x32(k => block[k] >= least)
    while reached != 0 {
      found.push(u16(number * block_size + reached.trailing_zeros()))
      reached &= reached - 1
    }
  }

  found
}
