// Keeps track of the dead objects that are still in place, and decides which to compact.
//
// Few old objects die in one collection, so closing their gaps every time would move most of the
// heap to gain little. The gaps are left until they add up, and don't count as used meanwhile.

import ./live_map { LiveMap, block_size }
import ./objects { Objects, Pointer }

// How many words it's worth moving to free one. So at least this many words are live for each one
// that's left dead.
const moves_per_freed_word = 2

internal type Garbage {
  internal readonly words: Size = 0,
  // The same, for each block of the live map.
  block_words: List<Size> = [],
  // The live map's blocks, as they were when this collection began.
  was_live: List<u64> = [],
}

internal fn Garbage.new() -> Garbage { Garbage {} }

internal fn Garbage.begin_collection(edit self, live: LiveMap) {
  @was_live.clear()
  @was_live.extend(live.blocks)
}

// Adds the objects that were live when this collection began, and aren't now.
internal simd fn Garbage.add_deaths(edit self, objects: Objects, live: LiveMap) {
  @block_words.grow_to(@was_live.size, 0)
  for block in 0..@was_live.size {
    for offset in 0..block_size by 4 { objects.starts.prefetch((block + 6) * block_size + offset) }
    var died = @was_live[block] & ~live.blocks[block], words = 0
    while died != 0 {
      object = block * block_size + died.trailing_zeros()
      words += objects.words_in(object, object + 1)
      died &= died - 1
    }

    @block_words[block] += words
    @words += words
  }
}

// Returns the object that it pays best to compact from, among those that leave no more than
// `most_words` of garbage, and forgets the garbage from there on.
internal fn Garbage.plan_compaction(edit self, objects: Objects, most_words: Size) -> Pointer {
  count = objects.count()
  var best_block = 0, best_cost = Int.max_value(), best_left = 0, left = 0
  for block in 0..=@block_words.size {
    if left > most_words { break }
    moved = objects.words_in(min(block * block_size, count), count) - (@words - left)
    cost = moved + moves_per_freed_word * left
    if cost <= best_cost { (best_block, best_cost, best_left) = (block, cost, left) }
    if block < @block_words.size { left += @block_words[block] }
  }

  @words = best_left
  @block_words.truncate(best_block)
  min(best_block * block_size, count)
}
