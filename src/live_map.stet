// One bit for each object in the heap, set if the object is live.
//
// Compaction keeps objects in order, so an object's new position is the number of live ones before
// it. The map can therefore say where an object went even after its old place is overwritten.

internal const block_size = 64

internal type LiveMap {
  internal readonly blocks: List<u64> = [],
  // For each block, the number of bits that are set in the blocks before it.
  live_before: List<Size> = [],
}

internal fn LiveMap.new() -> LiveMap { LiveMap {} }

// Begins a collection of `count` objects.
internal fn LiveMap.clear(edit self, count: Size) {
  @blocks.clear()
  @blocks.grow_to(count.ceil_div(block_size), 0)
}

internal inline fn LiveMap.has(self, object: Size) -> Bool {
  (@blocks[object / block_size] & bit_of(object)) != 0
}

internal inline fn LiveMap.mark(edit self, object: Size) {
  @blocks[object / block_size] |= bit_of(object)
}

// Ends the marking, so that `new_position` can be called.
internal simd fn LiveMap.finish(edit self) {
  @live_before.grow_to(@blocks.size, 0)
  var live = 0
  for block in 0..@blocks.size {
    @live_before[block] = live
    live += @blocks[block].count_ones()
  }
}

internal inline fn LiveMap.new_position(self, object: Size) -> Size {
  block = object / block_size
  @live_before[block] + (@blocks[block] & bits_below(object)).count_ones()
}

// Returns the first live object in `start..end`, or else `end`.
internal inline fn LiveMap.next_live(self, start: Size, end: Size) -> Size {
  @next_unlike(0, start, end)
}

// Returns the first dead object in `start..end`, or else `end`.
internal inline fn LiveMap.next_dead(self, start: Size, end: Size) -> Size {
  @next_unlike(u64.max_value(), start, end)
}

inline fn LiveMap.next_unlike(self, skipped: u64, start: Size, end: Size) -> Size {
  var mask = ~bits_below(start)
  for block in start / block_size..end.ceil_div(block_size) {
    bits = (@blocks[block] ^ skipped) & mask
    if bits != 0 { return min(block * block_size + bits.trailing_zeros(), end) }
    mask = u64.max_value()
  }

  end
}

// The bit of an object's block that stands for it.
internal fn bit_of(object: Size) -> u64 { u64(1) << (object % block_size) }

// The bits of an object's block that stand for the objects before it.
fn bits_below(object: Size) -> u64 { bit_of(object) - 1 }
