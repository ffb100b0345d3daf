// One bit for each word of the heap, set if the word is part of a live object.
//
// Compaction keeps objects in order, so an object's new position is the number of live words before
// it. The map can therefore say where an object went even after its old words are overwritten.

internal type LiveMap {
  blocks: List<u64>,
  // For each block, the number of bits that are set in the blocks before it.
  live_before: List<Size>,
}

internal fn LiveMap.new(words: Size) -> LiveMap {
  block_count = words.ceil_div(64)
  LiveMap {
    blocks: List.filled(block_count, u64(0)),
    live_before: List.filled(block_count, Size(0)),
  }
}

// Begins a collection of the heap's first `words` words.
internal fn LiveMap.clear(edit self, words: Size) { @blocks[..words.ceil_div(64)].fill(0) }

internal fn LiveMap.has(self, word: Size) -> Bool { ((@blocks[word / 64] >> (word % 64)) & 1) == 1 }

internal fn LiveMap.mark(edit self, word: Size) { @blocks[word / 64] |= u64(1) << (word % 64) }

// Marks the words from `first` to `last`, including both.
internal fn LiveMap.mark_range(edit self, first: Size, last: Size) {
  require first <= last

  var mask = ~bits_below(first)
  for block in first / 64..last / 64 {
    @blocks[block] |= mask
    mask = u64.max_value()
  }

  @blocks[last / 64] |= mask & (u64.max_value() >> (63 - last % 64))
}

// Ends the marking, so that `new_position` can be called, and returns the number of live words.
internal fn LiveMap.finish(edit self, words: Size) -> Size {
  var live = 0
  for block in 0..words.ceil_div(64) {
    @live_before[block] = live
    live += @blocks[block].count_ones()
  }

  live
}

internal fn LiveMap.new_position(self, word: Size) -> Size {
  @live_before[word / 64] + (@blocks[word / 64] & bits_below(word)).count_ones()
}

// Returns the first live word from `start` on, in a collection of `words` words.
internal fn LiveMap.next_live(self, start: Size, words: Size) -> Size? {
  var mask = ~bits_below(start)
  for block in start / 64..words.ceil_div(64) {
    bits = @blocks[block] & mask
    if bits != 0 { return block * 64 + bits.trailing_zeros() }
    mask = u64.max_value()
  }

  none
}

// The bits of a word's block that stand for the words before it.
fn bits_below(word: Size) -> u64 { (u64(1) << (word % 64)) - 1 }
