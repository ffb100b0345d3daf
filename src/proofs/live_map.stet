// Why counting a map's bits gives its objects' new positions.

part of live_map

internal proof fn lowest_bit(bits: u64) {
  require bits != 0
  claim bits.trailing_zeros() < 64 and has_bit(bits, bits.trailing_zeros())
  claim every offset in 0..64 {
    if offset < bits.trailing_zeros() { not has_bit(bits, offset) }
  }

  claim every offset in 0..64 {
    has_bit(bits & u64(bits - 1), offset)
      == (has_bit(bits, offset) and offset != bits.trailing_zeros())
  }
}

spec fn low_bits(word: u64, count: Int) -> u64 {
  if 0 <= count < 64 { word & bits_below(count) } else { word }
}

proof fn one_more_bit(word: u64, offset: Int) {
  require 0 <= offset < 64
  claim low_bits(word, offset + 1).count_ones()
    == low_bits(word, offset).count_ones() + Int(has_bit(word, offset))
}

proof fn count_in_block(blocks: [u64], block: Int, count: Int) {
  require 0 <= block < blocks.size, 0 <= count <= 64
  decreases count
  claim set_before(blocks, block * block_size + count)
    == set_before(blocks, block * block_size) + low_bits(blocks[block], count).count_ones()

  if count > 0 {
    count_in_block(blocks, block, count - 1)
    one_more_bit(blocks[block], count - 1)
  }
}

proof fn count_below(blocks: [u64], object: Size) {
  claim if object / block_size < blocks.size {
    set_before(blocks, object)
      == set_before(blocks, object / block_size * block_size)
        + (blocks[object / block_size] & bits_below(object)).count_ones()
  }

  if object / block_size < blocks.size {
    count_in_block(blocks, object / block_size, object % block_size)
  }
}

internal proof fn counts_grow(blocks: [u64], from: Int, to: Int) {
  require 0 <= from <= to
  decreases to - from
  claim 0 <= set_before(blocks, to) - set_before(blocks, from) <= to - from
  claim if from < to and is_set(blocks, from) { set_before(blocks, from) < set_before(blocks, to) }

  if from < to { counts_grow(blocks, from, to - 1) }
}

internal proof fn positions_are_in_order(live: LiveMap, low: Int, high: Int) {
  require 0 <= low <= high
  claim 0 <= live.position(low) <= live.position(high) <= high
  claim if low < high and live.keeps(low) { live.position(low) < live.position(high) }

  counts_grow(live.blocks, low, high)
}

internal proof fn gap_takes_no_room(live: LiveMap, from: Int, to: Int) {
  require live.first_moved <= from <= to, every object in from..to { not live.marks(object) }
  decreases to - from
  claim live.position(to) == live.position(from)

  if from < to { gap_takes_no_room(live, from, to - 1) }
}

internal proof fn run_moves_as_one(live: LiveMap, from: Int, to: Int) {
  require 0 <= from <= to, every object in from..to { live.keeps(object) }
  decreases to - from
  claim live.position(to) == live.position(from) + to - from

  if from < to { run_moves_as_one(live, from, to - 1) }
}

// The object before `end` that goes to a position.
internal spec fn LiveMap.origin(self, end: Int, position: Int) -> Int {
  if end <= 1 or @position(end - 1) <= position { end - 1 } else { @origin(end - 1, position) }
}

internal proof fn positions_leave_no_gaps(live: LiveMap, end: Int, position: Int) {
  require 0 <= position < live.position(end)
  decreases end
  claim 0 <= live.origin(end, position) < end and live.keeps(live.origin(end, position))
  claim live.position(live.origin(end, position)) == position

  if live.position(end - 1) > position { positions_leave_no_gaps(live, end - 1, position) }
}
