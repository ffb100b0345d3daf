// The simulated heap's objects, in the order that they were allocated.
//
// Objects' bounds, references and data are kept in three lists. A collection reads only the first
// two, which are usually a small part of the whole.

import ./live_map { LiveMap, bits_below, block_size }

// An object's position among the objects. Compacting makes a pointer stale, unless it's updated.
internal type Pointer = Size

// The first object has no fields and never dies, so following null needs no special case.
internal const null: Pointer = 0

internal const word_bytes = 8

const most_words_cleared = 64 * 1024

// How many of each kind of 8-byte field an object has.
pub data Shape { references: u32 = 0, data_words: u32 = 0 }

// An object's size, including its 8-byte header.
pub fn Shape.bytes(self) -> Size { @words() * word_bytes }

internal fn Shape.words(self) -> Size { 1 + Int(@references) + Int(@data_words) }

// Where an object's references and data begin, and so where those of the one before it end.
internal data Start { link: Size, word: Size }

internal type Objects {
  // There's one for each object, and a last one for the next object to be allocated.
  internal readonly starts: List<Start> = List.filled(2, Start { link: 0, word: 0 }),
  // In both of these, all that comes after the last object is zero.
  internal links: List<Pointer> = [],
  words: List<u64> = [],
  // The objects that have ever been given a reference. A collection needn't scan the others.
  internal readonly linked: LiveMap = LiveMap.of_null(),
} where starts.size >= 2

internal fn Objects.new() -> Objects { Objects {} }

internal fn Objects.count(self) -> Size { @starts.size - 1 }

// The size of the objects in `first..end`, including their headers.
internal fn Objects.words_in(self, first: Pointer, end: Pointer) -> Size {
  (from, to) = (@starts[first], @starts[end])
  (end - first) + (to.link - from.link) + (to.word - from.word)
}

// Clears enough memory for an object of this shape, and for others of up to `more_words` in all.
internal fn Objects.prepare(edit self, shape: Shape, more_words: Size) {
  top = @starts[@count()]
  @links.grow_to(top.link + shape.references + more_words, null)
  @words.grow_to(top.word + shape.data_words + more_words, 0)
  @linked.cover(@count() + 1 + more_words)
}

// Makes an object whose references are null and whose data is zero, in memory that was prepared.
internal inline fn Objects.allocate(edit self, shape: Shape) -> Pointer {
  object = @count()
  top = @starts[object]
  @starts.push(Start { link: top.link + shape.references, word: top.word + shape.data_words })
  object
}

internal inline fn Objects.references(self, object: Pointer) -> [Pointer] {
  @links[@starts[object].link..@starts[object + 1].link]
}

internal inline fn Objects.set_reference(edit self, object: Pointer, field: Size, target: Pointer) {
  @links[@starts[object].link..@starts[object + 1].link][field] = target
  @linked.mark(object)
}

internal inline fn Objects.data(self, object: Pointer) -> edit [u64] {
  @words[@starts[object].word..@starts[object + 1].word]
}

// Moves the live objects to where the map says. No object before `first_to_update` is changed, even
// if it refers to one that moved.
internal fn Objects.compact(edit self, live: LiveMap, first_to_update: Pointer) {
  first_gap = live.next_dead(live.first_moved, @count())
  if first_gap == @count() { return }
  @close_gaps(first_gap, live)
  @update_links(first_to_update, live)
}

simd fn Objects.close_gaps(edit self, first_gap: Pointer, live: LiveMap) {
  old_top = @starts[@count()]
  var kept = first_gap, top = @starts[first_gap]
  var unmoved = ~bits_below(kept)
  for block in kept / block_size..live.blocks.size {
    var bits = live.blocks[block] & replace(edit unmoved, u64.max_value())
    while bits != 0 {
      // Adding the lowest bit carries through the run that it begins.
      carried = bits +% (bits & ~(bits - 1))
      run = block * block_size + bits.trailing_zeros()
      run_end = block * block_size + carried.trailing_zeros()
      bits &= carried

      (from, to) = (@starts[run], @starts[run_end])
      @starts.prefetch(run + 256)
      for ahead in 512..576 by 8 { @words.prefetch(from.word + ahead) }
      slide(edit @links, from.link, top.link, to.link - from.link, usual: 4)
      slide(edit @words, from.word, top.word, to.word - from.word, usual: 32)
      (link_shift, word_shift) = (from.link - top.link, from.word - top.word)
      for object in run..run_end {
        end = @starts[object + 1]
        top = Start { link: end.link - link_shift, word: end.word - word_shift }
        kept += 1
        @starts[kept] = top
      }
    }
  }

  @starts.truncate(kept + 1)
  @links[top.link..old_top.link].fill(null)

  // Much freed memory is better cleared as it's needed, since that brings it into the cache.
  @words.truncate(top.word + most_words_cleared)
  @words[top.word..min(old_top.word, @words.size)].fill(0)
}

// Moves `count` items down, over garbage. Copying a fixed number is faster where it does no harm.
inline fn slide<T: Plain>(edit items: [T], from: Size, to: Size, count: Int, usual: Size) {
  if count <= usual and to + usual <= from and from + usual <= items.size {
    items.copy_items(from, to, usual)
  } else {
    items.copy_items(from, to, count)
  }
}

// Points the references of the objects from `first` on at their targets' new positions.
simd fn Objects.update_links(edit self, first: Pointer, live: LiveMap) {
  @linked.follow_moves(live)
  for edit target in @links[@starts[first].link..@starts[@count()].link] {
    target = live.new_position(target)
  }
}
