// Slides the live objects down over the dead ones, a run at a time.

part of objects

const most_words_cleared = 64 * 1024

// If a block has no more links than this for each live object, it's faster to update them all than
// to pick out the live ones'.
const most_links_per_survivor = 8

// Whether a live map is ready for these objects to be compacted.
internal spec fn Objects.can_follow(self, live: LiveMap) -> Bool {
  live.is_planned()
    and live.first_moved <= @count()
    and live.marks(null)
    and @count() < live.end()
    and every object: Size {
      if live.marks(object) { object < @count() }
    }
}

// Whether the objects before `end` that a map keeps are at their new positions. Their references
// are as they were.
spec fn Objects.has_moved(self, before: Objects, live: LiveMap, end: Int) -> Bool {
  every object in 0..end {
    if live.keeps(object) { @has_exact_copy(live.position(object), before, object) }
  }
}

spec fn Objects.has_exact_copy(self, object: Int, other: Objects, original: Int) -> Bool {
  @has_copy(object, other, original) and every field in 0..other.link_count(original) {
    @target(object, field) == other.target(original, field)
  }
}

// Whether the objects that a map keeps are at their new positions, with their shapes and data.
internal spec fn Objects.has_copies(self, before: Objects, live: LiveMap) -> Bool {
  @count() == live.position(before.count()) and every object in 0..before.count() {
    if live.keeps(object) { @has_copy(live.position(object), before, object) }
  }
}

// Whether the live objects in `first..end` refer to their targets' new positions.
internal spec fn Objects.has_updated(
  self,
  before: Objects,
  live: LiveMap,
  first: Int,
  end: Int,
) -> Bool {
  every object in first..end {
    every field: Size {
      if live.marks(object) and live.marks(before.target(object, field)) {
        @target(live.position(object), field) == live.position(before.target(object, field))
      }
    }
  }
}

// Moves the live objects to where the map says. No object before `first_to_update` is changed, even
// if it refers to one that moved.
internal fn Objects.compact(edit self, live: LiveMap, first_to_update: Pointer) {
  proved require @is_valid() and @can_follow(live) and first_to_update <= live.first_moved
  claim @is_valid() and @has_copies(old self, live)
  claim @has_updated(old self, live, first_to_update, (old self).count())
  claim @has_same_start(old self, first_to_update)

  first_gap = live.next_dead(live.first_moved, @count())
  prove every object in 0..=first_gap { live.position(object) == object }

  if first_gap == @count() { return }
  @close_gaps(first_gap, live)
  spec closed = self
  @update_survivors(first_to_update, live)
  prove every object in 0..(old self).count() {
    if live.keeps(object) {
      0 <= live.position(object) < @count()
        and (object < first_to_update or live.position(object) >= first_to_update)
    }
  } by {
    positions_are_in_order(live, object, (old self).count())
  }

  prove every object in 0..(old self).count() {
    every field: Size {
      if live.keeps(object) {
        closed.target(live.position(object), field) == (old self).target(object, field)
      }
    }
  }

  prove every object: Size {
    every field: Size { @target(object, field) == null or @linked.marks(object) }
  } by {
    if object < @count() { positions_leave_no_gaps(live, (old self).count(), object) }
  }
}

// Whether the objects before `end` have the same bounds and references.
internal spec fn Objects.has_same_start(self, before: Objects, end: Int) -> Bool {
  (every object in 0..=end { @start(object) == before.start(object) })
    and every at in 0..before.start(end).link { @link_at(at) == before.link_at(at) }
}

// How far `close_gaps` has got: the objects before `next` have been moved or dropped, and all
// that's from there on is untouched.
spec fn Objects.is_closed_up_to(
  self,
  next: Int,
  before: Objects,
  live: LiveMap,
  first_gap: Int,
) -> Bool {
  kept = live.position(next)
  0 < first_gap <= kept < next <= before.count()
    and @starts.size == before.starts.size
    and @links.size == before.links.size
    and @words.size == before.words.size
    and are_in_order(@starts[..kept + 1])
    and @start(kept).link <= before.start(next).link
    and @start(kept).word <= before.start(next).word
    and (every object in kept + 1..@starts.size { @starts[object] == before.starts[object] })
    and (every at in before.start(next).link..@links.size { @links[at] == before.links[at] })
    and (every at in before.start(next).word..@words.size { @words[at] == before.words[at] })
    and @has_same_start(before, first_gap)
    and @has_moved(before, live, next)
}

simd fn Objects.close_gaps(edit self, first_gap: Pointer, live: LiveMap) {
  proved require @is_laid_out() and @can_follow(live) and live.first_moved <= first_gap < @count()
  proved require not live.marks(first_gap)
    and every object in 0..=first_gap { live.position(object) == object }
  claim @is_laid_out() and @count() == live.position((old self).count())
  claim @has_moved(old self, live, (old self).count()) and @has_same_start(old self, first_gap)
  claim identical(@linked, old @linked)

  old_top = @starts[@count()]
  var kept = first_gap, top = copy @starts[first_gap]
  var unmoved = ~bits_below(kept)
  spec var next = first_gap + 1
  for block in kept / block_size..live.blocks.size {
    invariant unmoved
      == if block == first_gap / block_size { ~bits_below(first_gap) } else { u64.max_value() }
    invariant @is_closed_up_to(next, old self, live, first_gap)
      and kept == live.position(next)
      and top == @start(kept)
    invariant next <= max(first_gap + 1, block * block_size)

    var bits = live.blocks[block] & replace(edit unmoved, u64.max_value())
    while bits != 0 {
      invariant @is_closed_up_to(next, old self, live, first_gap)
        and kept == live.position(next)
        and top == @start(kept)
      invariant every object in next..block * block_size { not live.marks(object) }
      invariant every offset in 0..block_size {
        has_bit(bits, offset)
          == (block * block_size + offset >= next and live.marks(block * block_size + offset))
      }

      (offset, end_offset) = take_run(edit bits)
      (run, run_end) = (block * block_size + offset, block * block_size + end_offset)

      proof gap_takes_no_room(live, next, run)
      proof run_moves_as_one(live, run, run_end)
      spec unmoved_yet = self
      @move_run(run, run_end, edit kept, edit top)
      proof run_is_closed_up(self, unmoved_yet, old self, live, first_gap, next, run, run_end)
      spec next = run_end
    }
  }

  proof gap_takes_no_room(live, next, (old self).count())
  @free_from(kept, top, old_top)
  prove every object in 0..(old self).count() {
    if live.keeps(object) { @has_exact_copy(live.position(object), old self, object) }
  } by {
    positions_are_in_order(live, object, (old self).count())
  }
}

// Clears the lowest run of set bits, and returns where it began and ended.
inline fn take_run(edit bits: u64) -> (Int, Int) {
  require bits != 0
  claim 0 <= result.0 < result.1 <= block_size
  claim every offset in 0..block_size {
    if offset < result.1 { has_bit(old bits, offset) == (offset >= result.0) }
  }

  claim every offset in 0..block_size {
    has_bit(bits, offset) == (offset >= result.1 and has_bit(old bits, offset))
  }

  // Adding the lowest bit carries through the run that it begins.
  carried = bits +% (bits & ~(bits - 1))
  run = (bits.trailing_zeros(), carried.trailing_zeros())
  bits &= carried
  run
}

// Whether all that comes before an object is where it was.
spec fn Objects.has_same_memory(self, before: Objects, end: Int) -> Bool {
  @has_same_start(before, end)
    and every at in 0..before.start(end).word { @word_at(at) == before.word_at(at) }
}

// Whether the objects in `run..run_end` were copied to `place`, and nothing else was harmed.
spec fn Objects.has_slid(self, before: Objects, run: Int, run_end: Int, place: Int) -> Bool {
  (from, to, top) = (before.start(run), before.start(run_end), before.start(place))
  @starts.size == before.starts.size
    and @links.size == before.links.size
    and @words.size == before.words.size
    and @has_same_memory(before, place)
    and (every object in place..=place + run_end - run {
      @start(object).link == before.start(object - place + run).link - from.link + top.link
        and @start(object).word == before.start(object - place + run).word - from.word + top.word
    })
    and (every object in place + run_end - run + 1..@starts.size {
      @starts[object] == before.starts[object]
    })
    and (every at in from.link..to.link {
      @link_at(at - from.link + top.link) == before.link_at(at)
    })
    and (every at in from.word..to.word {
      @word_at(at - from.word + top.word) == before.word_at(at)
    })
    and (every at in to.link..@links.size { @links[at] == before.links[at] })
    and every at in to.word..@words.size { @words[at] == before.words[at] }
}

// Moves the objects in `run..run_end` to just after the `kept` ones, which end at `top`.
inline fn Objects.move_run(
  edit self,
  run: Pointer,
  run_end: Pointer,
  edit kept: Pointer,
  edit top: Start,
) {
  proved require kept < run < run_end <= @count() and top == @start(kept)
  proved require top.link <= @start(run).link <= @start(run_end).link
  proved require top.word <= @start(run).word <= @start(run_end).word
  claim @has_slid(old self, run, run_end, old kept) and identical(@linked, old @linked)
  claim kept == old kept + run_end - run and top == @start(kept)

  (from, to) = (@starts[run], @starts[run_end])
  @starts.prefetch(run + 256)
  for ahead in 512..576 by 8 { @words.prefetch(from.word + ahead) }
  slide(edit @links, from.link, top.link, to.link - from.link, usual: 4)
  slide(edit @words, from.word, top.word, to.word - from.word, usual: 32)
  (link_shift, word_shift) = (from.link - top.link, from.word - top.word)
  for object in run..run_end {
    invariant kept == old kept + object - run
      and @starts.size == old @starts.size
      and top == @starts[kept]

    end = @starts[object + 1]
    top = Start { link: end.link - link_shift, word: end.word - word_shift }
    kept += 1
    @starts[kept] = top
  }
}

// Moves `count` items down, over garbage. Copying a fixed number is faster where it does no harm.
inline fn slide<T: Plain>(edit items: [T], from: Size, to: Size, count: Int, usual: Size) {
  proved require to <= from
  claim every at in from..from + count { identical(items[at - from + to], (old items)[at]) }
  claim every at in 0..items.size {
    to <= at < from + max(count, 0) or identical(items[at], (old items)[at])
  }

  if count <= usual and to + usual <= from and from + usual <= items.size {
    items.copy_items(from, to, usual)
  } else {
    items.copy_items(from, to, count)
  }
}

// Drops the objects from `kept` on, which take up the memory between the two tops.
inline fn Objects.free_from(edit self, kept: Pointer, top: Start, old_top: Start) {
  proved require 0 < kept <= @count() and top == @start(kept) and are_in_order(@starts[..kept + 1])
  proved require @starts[0] == Start { link: 0, word: 0 } and @starts[1] == @starts[0]
  proved require every at in old_top.link..@links.size { @links[at] == null }
  proved require every at in old_top.word..@words.size { @words[at] == 0 }
  claim @is_laid_out() and @count() == kept and @has_same_memory(old self, kept)
  claim identical(@linked, old @linked)

  @starts.truncate(kept + 1)
  @links[top.link..old_top.link].fill(null)

  // Much freed memory is better cleared as it's needed, since that brings it into the cache.
  @words.truncate(top.word + most_words_cleared)
  @words[top.word..min(old_top.word, @words.size)].fill(0)
}

// Points the references of the objects from `first` on at their targets' new positions. It may pass
// over dead ones that were left in place, so that those don't slow every later collection.
simd fn Objects.update_survivors(edit self, first: Pointer, live: LiveMap) {
  proved require @is_laid_out() and live.is_planned() and first <= live.first_moved <= @count()
  claim @is_laid_out() and @starts == old @starts and @words == old @words
  claim @has_same_start(old self, first) and @linked.has_followed(old @linked, live, live.end())
  claim @is_updated_in(first, @count(), old self, live)

  var begin = first
  while begin < live.first_moved {
    invariant first <= begin <= live.first_moved
    invariant @is_laid_out() and @is_updated_in(first, begin, old self, live)

    end = min(begin + block_size, live.first_moved)
    survivors = live.blocks[begin / block_size].count_ones()
    if @starts[end].link - @starts[begin].link <= most_links_per_survivor * survivors {
      @update_links_of(begin, end, live)
    } else {
      for object in begin..end {
        invariant @is_laid_out() and @is_updated_in(first, object, old self, live)

        if live.has(object) { @update_links_of(object, object + 1, live) }
      }
    }

    begin = end
  }

  @update_links_of(begin, @count(), live)
  @linked.follow_moves(live)
}

// Whether the objects in `first..end` refer to their targets' new positions, but perhaps for dead
// ones, and no others have changed.
spec fn Objects.is_updated_in(self, first: Int, end: Int, before: Objects, live: LiveMap) -> Bool {
  @starts == before.starts
    and @words == before.words
    and @has_same_start(before, first)
    and every object: Size {
      every field: Size {
        (now, then) = (@target(object, field), before.target(object, field))
        if first <= object < end {
          now == live.position(then)
            or (now == then and object < live.first_moved and not live.marks(object))
        } else {
          now == then
        }
      }
    }
}

// Updates all the references of the objects in `first..end`, whether they're live or dead.
inline fn Objects.update_links_of(edit self, first: Pointer, end: Pointer, live: LiveMap) {
  proved require @is_laid_out() and live.is_planned() and first <= end <= @count()
  claim @is_laid_out() and @starts == old @starts and @words == old @words
  claim @has_same_start(old self, first) and identical(@linked, old @linked)
  claim every object: Size {
    every field: Size {
      target = (old self).target(object, field)
      @target(object, field) == if first <= object < end { live.position(target) } else { target }
    }
  }

  live.set_new_positions(edit @links[@starts[first].link..@starts[end].link])
}

// Points one reference, which is named by its place among all of them, at its target's new
// position.
internal inline fn Objects.update_link_at(edit self, link: Size, live: LiveMap) {
  proved require @is_valid() and live.is_planned()
  claim @is_valid() and @starts == old @starts and @words == old @words
  claim every at: Size {
    @link_at(at)
      == if at == link { live.position((old self).link_at(at)) } else { (old self).link_at(at) }
  }

  @links[link] = live.new_position(@links[link])
}
