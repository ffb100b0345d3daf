// Keeps track of the dead objects that are still in place, and decides which to compact.
//
// Few old objects die in one collection, so closing their gaps every time would move most of the
// heap to gain little. The gaps are left until they add up, and don't count as used meanwhile.
// They can add up in memory, or in the time that each collection takes to pass over them.

import ./live_map { LiveMap, block_size, is_set, lowest_bit }
import ./objects { Objects, Pointer }

// How many words it's worth moving to free one. So at least this many words are live for each one
// that's left dead.
const moves_per_freed_word = 2

// It's worth moving the whole heap to be rid of this many dead objects for each live one, and a few
// more. So no more than that are left, however little memory they take.
const dead_per_live_object = 4
const few_dead_objects = 512

internal type Garbage {
  internal readonly words: Size = 0,
  // The same, for each block of the live map.
  block_words: List<Size> = [],
  // The live map's blocks, as they were when this collection began.
  internal readonly was_live: List<u64> = [],
  internal readonly gaps: ProofOnly<Gaps> = proof_only(Gaps { sizes: [] }),
}
  claim @words == @gaps.sizes.sum() and @gaps.sizes.size == @block_words.size * block_size
  claim every block, words in @block_words { words == @gaps.in_block(block) }

// The same again, for each object.
internal spec data Gaps { sizes: List<Int> }

spec fn Gaps.in_block(self, block: Int) -> Int {
  require 0 <= block, (block + 1) * block_size <= @sizes.size

  @sizes[block * block_size..(block + 1) * block_size].sum()
}

// How many words of garbage are counted for an object.
internal spec fn Garbage.gap(self, object: Int) -> Int { @gaps.sizes.get(object) else 0 }

internal fn Garbage.new() -> Garbage {
  claim every object: Size { result.gap(object) == 0 }

  Garbage {}
}

internal fn Garbage.begin_collection(edit self, live: LiveMap) {
  claim @was_live == live.blocks and @words == old @words and @gaps == old @gaps

  @was_live.clear()
  @was_live.extend(live.blocks)
}

// Adds the objects that were live when this collection began, and aren't now.
internal simd fn Garbage.add_deaths(edit self, objects: Objects, live: LiveMap) {
  claim every object: Size {
    @gap(object) == (old self).gap(object) + @loss(object, objects, live)
  }

  @cover(@was_live.size)
  for block in 0..@was_live.size {
    invariant every object: Size {
      @gap(object)
        == (old self).gap(object)
          + if object < block * block_size { @loss(object, objects, live) } else { 0 }
    }

    for offset in 0..block_size by 4 { objects.starts.prefetch((block + 6) * block_size + offset) }
    @add_block(block, @was_live[block] & ~live.blocks[block], objects)
  }
}

spec fn Garbage.loss(self, object: Int, objects: Objects, live: LiveMap) -> Int {
  if is_set(@was_live, object) and not live.marks(object) { objects.size_of(object) } else { 0 }
}

fn Garbage.cover(edit self, blocks: Size) {
  claim blocks <= @block_words.size
    and every object: Size { @gap(object) == (old self).gap(object) }

  @block_words.grow_to(blocks, 0)
  spec zeros = range_list(@gaps.sizes.size, @block_words.size * block_size).map(_ => 0)
  @gaps = proof_only(Gaps { sizes: @gaps.sizes + zeros })
}

inline fn Garbage.add_block(edit self, block: Size, dead: u64, objects: Objects) {
  proved require block < @block_words.size
  claim @block_words.size == old @block_words.size and @was_live == old @was_live
  claim every object: Size {
    @gap(object)
      == (old self).gap(object)
        + if has_bit(dead, object - block * block_size) { objects.size_of(object) } else { 0 }
  }

  var died = dead, words = 0
  while died != 0 {
    invariant @gaps.sizes.size == old @gaps.sizes.size and @gaps.sizes.sum() == @words + words

    invariant every offset in 0..block_size {
      if has_bit(died, offset) { has_bit(dead, offset) }
    }

    proof lowest_bit(died)
    object = block * block_size + died.trailing_zeros()
    words += objects.words_in(object, object + 1)
    @gaps = proof_only(@gaps.plus(object, objects.size_of(object)))
    died &= died - 1
  }

  @block_words[block] += words
  @words += words
}

spec fn Gaps.plus(self, object: Int, words: Int) -> Gaps {
  require 0 <= object < @sizes.size
  claim every block in 0..@sizes.size / block_size {
    result.sizes.size == @sizes.size
      and result.in_block(block)
        == @in_block(block) + if block == object / block_size { words } else { 0 }
  }

  Gaps { sizes: @sizes.with_item_at(object, @sizes[object] + words) }
}

// A block to compact from, and what lies before it, which is left in place.
internal data Cut { block: Size = 0, dead_words: Size = 0, live_objects: Size = 0 }

internal inline fn Cut.first_moved(self, objects: Objects) -> Pointer {
  min(@block * block_size, objects.count())
}

// Whether a cut has counted just the garbage that's before it.
internal spec fn Garbage.agrees_with(self, cut: Cut) -> Bool {
  cut.block <= @block_words.size and cut.dead_words == @gaps.sizes[..cut.block * block_size].sum()
}

// Returns the cut that costs least, among those that leave no more than `most_words` of garbage. Of
// any that tie, it's the last.
internal inline fn Garbage.cheapest_cut(
  self,
  objects: Objects,
  live: LiveMap,
  most_words: Size,
) -> Cut {
  claim @agrees_with(result)

  dead_object_cost = @moves_per_freed_object(objects, live)
  var cut = Cut {}, best = Cut {}, best_cost = Int.max_value()
  while cut.dead_words <= most_words {
    invariant @agrees_with(cut) and @agrees_with(best)
    decreases @block_words.size - cut.block

    cost = @cost_of_moving(cut, objects) + cost_of_leaving(cut, objects, dead_object_cost)
    if cost <= best_cost { (best, best_cost) = (cut, cost) }
    if cut.block == @block_words.size { break }
    cut = Cut {
      block: cut.block + 1,
      dead_words: cut.dead_words + @block_words[cut.block],
      live_objects: cut.live_objects + live.blocks[cut.block].count_ones(),
    }
  }

  best
}

// How many words it's worth moving to be rid of one dead object, however small it is.
inline fn Garbage.moves_per_freed_object(self, objects: Objects, live: LiveMap) -> Int {
  live_words = objects.words_in(0, objects.count()) - @words
  live_objects = live.blocks.sum(bits => bits.count_ones())
  live_words.ceil_div(dead_per_live_object * live_objects + few_dead_objects)
}

// The live words after a cut. Both costs are counted in words moved.
inline fn Garbage.cost_of_moving(self, cut: Cut, objects: Objects) -> Int {
  objects.words_in(cut.first_moved(objects), objects.count()) - (@words - cut.dead_words)
}

// The dead before a cut take memory, and time in later collections. Whichever is worse counts.
inline fn cost_of_leaving(cut: Cut, objects: Objects, dead_object_cost: Int) -> Int {
  dead_objects = cut.first_moved(objects) - cut.live_objects
  max(moves_per_freed_word * cut.dead_words, dead_object_cost * dead_objects)
}

// Forgets the garbage from a cut on, since compaction is about to free it.
internal inline fn Garbage.forget_from(edit self, cut: Cut) {
  proved require @agrees_with(cut)
  claim every object: Size {
    @gap(object) == if object < cut.block * block_size { (old self).gap(object) } else { 0 }
  }

  @words = cut.dead_words
  @block_words.truncate(cut.block)
  @gaps = proof_only(Gaps { sizes: @gaps.sizes[..cut.block * block_size] })
}
