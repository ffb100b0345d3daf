// Keeps track of the dead objects that are still in place, and decides which to compact.
//
// Few old objects die in one collection, so closing their gaps every time would move most of the
// heap to gain little. The gaps are left until they add up, and don't count as used meanwhile.
// They can add up in memory, or in the time that each collection takes to pass over them.

import ./live_map { LiveMap, block_size, is_set, lowest_bit }
import ./objects { Objects, Pointer }

// How many words it's worth moving to free one. So at least this many words are live for each one
// that's left dead.
const moves_per_freed_word = 2

// It's worth moving the whole heap to be rid of this many dead objects for each live one, and a few
// more. So no more than that are left, however little memory they take.
const dead_per_live_object = 4
const few_dead_objects = 512

internal type Garbage {
  internal readonly words: Size = 0,
  // The same, for each block of the live map.
  block_words: List<Size> = [],
  // The live map's blocks, as they were when this collection began.
  internal readonly was_live: List<u64> = [],
  internal readonly gaps: ProofOnly<Gaps> = proof_only(Gaps { sizes: [] }),
}
  claim @words == @gaps.sizes.sum() and @gaps.sizes.size == @block_words.size * block_size
  claim every block, words in @block_words { words == @gaps.in_block(block) }

// The same again, for each object.
internal spec data Gaps { sizes: List<Int> }

spec fn Gaps.in_block(self, block: Int) -> Int {
  require 0 <= block, (block + 1) * block_size <= @sizes.size

  @sizes[block * block_size..(block + 1) * block_size].sum()
}

// How many words of garbage are counted for an object.
internal spec fn Garbage.gap(self, object: Int) -> Int { @gaps.sizes.get(object) else 0 }

internal fn Garbage.new() -> Garbage {
  claim every object: Size { result.gap(object) == 0 }

  Garbage {}
}

internal fn Garbage.begin_collection(edit self, live: LiveMap) {
  claim @was_live == live.blocks and @words == old @words and @gaps == old @gaps

  @was_live.clear()
  @was_live.extend(live.blocks)
}

// Adds the objects that were live when this collection began, and aren't now.
internal simd fn Garbage.add_deaths(edit self, objects: Objects, live: LiveMap) {
  claim every object: Size {
    @gap(object) == (old self).gap(object) + @loss(object, objects, live)
  }

  @cover(@was_live.size)
  for block in 0..@was_live.size {
    invariant every object: Size {
      @gap(object)
        == (old self).gap(object)
          + if object < block * block_size { @loss(object, objects, live) } else { 0 }
    }

    for offset in 0..block_size by 4 { objects.starts.prefetch((block + 6) * block_size + offset) }
    @add_block(block, @was_live[block] & ~live.blocks[block], objects)
  }
}

spec fn Garbage.loss(self, object: Int, objects: Objects, live: LiveMap) -> Int {
  if is_set(@was_live, object) and not live.marks(object) { objects.size_of(object) } else { 0 }
}

fn Garbage.cover(edit self, blocks: Size) {
  claim blocks <= @block_words.size
    and every object: Size { @gap(object) == (old self).gap(object) }

  @block_words.grow_to(blocks, 0)
  spec zeros = range_list(@gaps.sizes.size, @block_words.size * block_size).map(_ => 0)
  @gaps = proof_only(Gaps { sizes: @gaps.sizes + zeros })
}

inline fn Garbage.add_block(edit self, block: Size, dead: u64, objects: Objects) {
  proved require block < @block_words.size
  claim @block_words.size == old @block_words.size and @was_live == old @was_live
  claim every object: Size {
    @gap(object)
      == (old self).gap(object)
        + if has_bit(dead, object - block * block_size) { objects.size_of(object) } else { 0 }
  }

  var died = dead, words = 0
  while died != 0 {
    invariant @gaps.sizes.size == old @gaps.sizes.size and @gaps.sizes.sum() == @words + words

    invariant every offset in 0..block_size {
      if has_bit(died, offset) { has_bit(dead, offset) }
    }

    proof lowest_bit(died)
    object = block * block_size + died.trailing_zeros()
    words += objects.words_in(object, object + 1)
    @gaps = proof_only(@gaps.plus(object, objects.size_of(object)))
    died &= died - 1
  }

  @block_words[block] += words
  @words += words
}

spec fn Gaps.plus(self, object: Int, words: Int) -> Gaps {
  require 0 <= object < @sizes.size
  claim every block in 0..@sizes.size / block_size {
    result.sizes.size == @sizes.size
      and result.in_block(block)
        == @in_block(block) + if block == object / block_size { words } else { 0 }
  }

  Gaps { sizes: @sizes.with_item_at(object, @sizes[object] + words) }
}

// Returns the object that it pays best to compact from, among those that leave no more than
// `most_words` of garbage, and forgets the garbage from there on.
internal inline fn Garbage.plan_compaction(
  edit self,
  objects: Objects,
  live: LiveMap,
  most_words: Size,
) -> Pointer {
  claim result <= objects.count()
  claim every object: Size {
    if object < result {
      @gap(object) == (old self).gap(object)
    } else {
      @gap(object) == 0 or (object >= objects.count() and @gap(object) == (old self).gap(object))
    }
  }

  count = objects.count()
  live_words = objects.words_in(0, count) - @words
  live_objects = live.blocks.sum(bits => bits.count_ones())
  moves_per_freed_object =
    live_words.ceil_div(dead_per_live_object * live_objects + few_dead_objects)

  var best_block = 0, best_cost = Int.max_value(), best_left = 0, left = 0, live_before = 0
  for block in 0..=@block_words.size {
    invariant left == @gaps.sizes[..min(block, @block_words.size) * block_size].sum()

    if left > most_words { break }
    first = min(block * block_size, count)
    moved = objects.words_in(first, count) - (@words - left)
    cost = moved + max(moves_per_freed_word * left, moves_per_freed_object * (first - live_before))
    if cost <= best_cost { (best_block, best_cost, best_left) = (block, cost, left) }
    if block < @block_words.size {
      left += @block_words[block]
      live_before += live.blocks[block].count_ones()
    }
  }

  @words = best_left
  @block_words.truncate(best_block)
  @gaps = proof_only(Gaps { sizes: @gaps.sizes[..best_block * block_size] })
  min(best_block * block_size, count)
}
