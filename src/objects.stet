// The simulated heap's objects, in the order that they were allocated.
//
// Objects' bounds, references and data are kept in three lists. A collection reads only the first
// two, which are usually a small part of the whole.

part compaction, proofs/compaction

import ./live_map {
  LiveMap, bits_below, block_size, gap_takes_no_room, positions_are_in_order,
  positions_leave_no_gaps, run_moves_as_one,
}

// An object's position among the objects. Compacting makes a pointer stale, unless it's updated.
internal type Pointer = Size

// The first object has no fields and never dies, so following null needs no special case.
internal const null: Pointer = 0

internal const word_bytes = 8

// How many of each kind of 8-byte field an object has.
pub data Shape { references: u32 = 0, data_words: u32 = 0 }

// An object's size, including its 8-byte header.
pub fn Shape.bytes(self) -> Size {
  claim result == 8 + 8 * @references + 8 * @data_words

  @words() * word_bytes
}

internal fn Shape.words(self) -> Size { 1 + Int(@references) + Int(@data_words) }

// Where an object's references and data begin, and so where those of the one before it end.
internal data Start { link: Size, word: Size }

internal type Objects {
  // There's one for each object, and a last one for the next object to be allocated.
  internal readonly starts: List<Start> = List.filled(2, Start { link: 0, word: 0 }),
  internal readonly links: List<Pointer> = [],
  internal readonly words: List<u64> = [],
  // The objects that have ever been given a reference. A collection needn't scan the others.
  internal readonly linked: LiveMap = LiveMap.of_null(),
} where starts.size >= 2

// Memory that hasn't been prepared counts as zeros here, as it will be once it is.
internal spec fn Objects.link_at(self, at: Int) -> Pointer { @links.get(at) else null }

internal spec fn Objects.word_at(self, at: Int) -> u64 { @words.get(at) else 0 }

internal spec fn Objects.start(self, object: Int) -> Start {
  @starts.get(object) else Start { link: 0, word: 0 }
}

internal spec fn Objects.link_count(self, object: Int) -> Int {
  if 0 <= object < @count() { @start(object + 1).link - @start(object).link } else { 0 }
}

internal spec fn Objects.word_count(self, object: Int) -> Int {
  if 0 <= object < @count() { @start(object + 1).word - @start(object).word } else { 0 }
}

internal spec fn Objects.size_of(self, object: Int) -> Int {
  1 + @link_count(object) + @word_count(object)
}

// What one of an object's references points at. It's null if there's no such field.
internal spec fn Objects.target(self, object: Int, field: Int) -> Pointer {
  if 0 <= field < @link_count(object) { @link_at(@start(object).link + field) } else { null }
}

internal spec fn Objects.word(self, object: Int, field: Int) -> u64 {
  if 0 <= field < @word_count(object) { @word_at(@start(object).word + field) } else { 0 }
}

// Whether an object has the same shape and data as one in another heap.
internal spec fn Objects.has_copy(self, object: Int, other: Objects, original: Int) -> Bool {
  @link_count(object) == other.link_count(original)
    and @word_count(object) == other.word_count(original)
    and every field in 0..other.word_count(original) {
      @word(object, field) == other.word(original, field)
    }
}

// Whether the objects before `end` are where they were, with the same shapes, data and references.
internal spec fn Objects.is_unchanged_before(self, end: Int, before: Objects) -> Bool {
  (every object in 0..=end { @start(object) == before.start(object) })
    and (every object in 0..end { @has_copy(object, before, object) })
    and every object in 0..end {
      every field: Size { @target(object, field) == before.target(object, field) }
    }
}

internal spec fn are_in_order(starts: [Start]) -> Bool {
  every j in 0..starts.size {
    every i in 0..j {
      starts[i].link <= starts[j].link and starts[i].word <= starts[j].word
    }
  }
}

// Whether no two objects overlap, null has no fields, and all after the last object is zero.
internal spec fn Objects.is_laid_out(self) -> Bool {
  are_in_order(@starts)
    and @starts[0] == Start { link: 0, word: 0 }
    and @starts[1] == @starts[0]
    and (every at in @starts[@count()].link..@links.size { @links[at] == null })
    and every at in @starts[@count()].word..@words.size { @words[at] == 0 }
}

internal spec fn Objects.is_valid(self) -> Bool {
  @is_laid_out() and every object: Size {
    every field: Size { @target(object, field) == null or @linked.marks(object) }
  }
}

internal fn Objects.new() -> Objects {
  claim result.is_valid() and result.count() == 1

  Objects {}
}

internal fn Objects.count(self) -> Size { @starts.size - 1 }

// The size of the objects in `first..end`, including their headers.
internal fn Objects.words_in(self, first: Pointer, end: Pointer) -> Size {
  claim if end == first + 1 { result == @size_of(first) }

  (from, to) = (@starts[first], @starts[end])
  (end - first) + (to.link - from.link) + (to.word - from.word)
}

// Clears enough memory for an object of this shape, and for others of up to `more_words` in all.
internal fn Objects.prepare(edit self, shape: Shape, more_words: Size) {
  proved require @is_valid()
  claim @is_valid() and @starts == old @starts and @is_unchanged_before(@count(), old self)
  claim every at: Size { @link_at(at) == (old self).link_at(at) }

  top = @starts[@count()]
  @links.grow_to(top.link + shape.references + more_words, null)
  @words.grow_to(top.word + shape.data_words + more_words, 0)
  @linked.cover(@count() + 1 + more_words)
}

// Makes an object whose references are null and whose data is zero, in memory that was prepared.
internal inline fn Objects.allocate(edit self, shape: Shape) -> Pointer {
  proved require @is_valid()
  claim @is_valid() and result == (old self).count() and @count() == result + 1
  claim @is_unchanged_before(result, old self) and @is_blank(result, shape) and @links == old @links

  object = @count()
  top = @starts[object]
  @starts.push(Start { link: top.link + shape.references, word: top.word + shape.data_words })

  object
}

internal spec fn Objects.is_blank(self, object: Int, shape: Shape) -> Bool {
  @link_count(object) == shape.references
    and @word_count(object) == shape.data_words
    and every field: Size { @target(object, field) == null and @word(object, field) == 0 }
}

internal inline fn Objects.references(self, object: Pointer) -> [Pointer] {
  claim object < @count() and result.size == @link_count(object)
  claim every field in 0..result.size { result[field] == @target(object, field) }

  @links[@starts[object].link..@starts[object + 1].link]
}

internal inline fn Objects.set_reference(edit self, object: Pointer, field: Size, target: Pointer) {
  proved require @is_valid()
  claim @is_valid()
    and field < @link_count(object)
    and @is_relinked(old self, object, field, target)
  claim every at: Size {
    @link_at(at) == target or @link_at(at) == (old self).link_at(at)
  }

  @links[@starts[object].link..@starts[object + 1].link][field] = target
  @linked.mark(object)
}

// Whether one reference is all that changed.
internal spec fn Objects.is_relinked(
  self,
  before: Objects,
  object: Int,
  field: Int,
  target: Int,
) -> Bool {
  @starts == before.starts and @words == before.words and every each: Size {
    every at: Size {
      @target(each, at)
        == if each == object and at == field { target } else { before.target(each, at) }
    }
  }
}

internal inline fn Objects.data(self, object: Pointer) -> edit [u64] {
  @words[@starts[object].word..@starts[object + 1].word]
}
