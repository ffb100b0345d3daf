// The memory of the simulated heap, with bump allocation and a sliding mark-compact collector. It
// knows nothing of sampling.
//
// An object is a header word, then its references, then its data. The header has the number of
// references in its low half, and the number of data words in its high half.

import ./live_map { LiveMap }

// The position of an object's header, or null. A collection makes every pointer stale, apart from
// those in the roots and in the surviving objects.
internal type Pointer = u64
internal const null: Pointer = u64.max_value()

internal const word_bytes = 8

// How many of each kind of 8-byte field an object has.
pub data Shape { references: u32 = 0, data_words: u32 = 0 }

// An object's size, including its 8-byte header.
pub fn Shape.bytes(self) -> Size { @words() * word_bytes }

fn Shape.words(self) -> Size { 1 + Int(@references) + Int(@data_words) }

fn Shape.header(self) -> u64 { u64(@references) | (u64(@data_words) << 32) }

fn Shape.from_header(header: u64) -> Shape {
  Shape { references: u32.wrap(header), data_words: u32(header >> 32) }
}

internal type Space {
  words: List<u64>,
  // Objects fill the words before this one, with no gaps.
  internal readonly top: Size = 0,
  live: LiveMap,
  // The objects that have been reached but not yet scanned. It's kept only to reuse its memory.
  pending: List<Size> = [],
}

internal fn Space.new(words: Size) -> Space {
  Space { words: List.filled(words, u64(0)), live: LiveMap.new(words) }
}

internal fn Space.has_room(self, shape: Shape) -> Bool { shape.words() <= @words.size - @top }

// Makes an object whose references are null and whose data is zero.
internal fn Space.allocate(edit self, shape: Shape) -> Pointer {
  require @has_room(shape)

  start = @top
  data_start = start + 1 + shape.references
  @top += shape.words()
  @words[start] = shape.header()
  @words[start + 1..data_start].fill(null)
  @words[data_start..@top].fill(0)
  u64(start)
}

fn Space.shape_at(self, start: Size) -> Shape { Shape.from_header(@words[start]) }

internal fn Space.references(self, object: Pointer) -> edit [Pointer] {
  start = Size(object)
  @words[start + 1..][..@shape_at(start).references]
}

internal fn Space.data(self, object: Pointer) -> edit [u64] {
  start = Size(object)
  shape = @shape_at(start)
  @words[start + 1 + shape.references..start + shape.words()]
}

// Frees what the roots can't reach, slides the rest to the front, and updates every pointer.
internal fn Space.collect(edit self, edit roots: [Pointer]) {
  @mark(roots)
  live_words = @live.finish(@top)
  for edit root in roots { root = relocated(@live, root) }
  @compact()
  @top = live_words
}

// Says where an object from before the last collection went, or returns none if it was freed.
internal fn Space.forward(self, object: Pointer) -> Pointer? {
  if @live.has(Size(object)) { relocated(@live, object) } else { none }
}

fn Space.mark(edit self, roots: [Pointer]) {
  @live.clear(@top)
  for root in roots { @reach(root) }
  while @pending.pop() is some(start) {
    shape = @shape_at(start)
    @live.mark_range(start, start + shape.words() - 1)
    for field in 0..shape.references { @reach(@words[start + 1 + field]) }
  }
}

fn Space.reach(edit self, object: Pointer) {
  if object == null { return }
  start = Size(object)
  if @live.has(start) { return }
  @live.mark(start)
  @pending.push(start)
}

fn Space.compact(edit self) {
  var from = 0, to = 0
  while @live.next_live(from, @top) is some(start) {
    shape = @shape_at(start)
    for edit target in @words[start + 1..][..shape.references] { target = relocated(@live, target) }
    if to != start { @words.copy_items(start, to, shape.words()) }
    from = start + shape.words()
    to += shape.words()
  }
}

fn relocated(live: LiveMap, object: Pointer) -> Pointer {
  if object == null { null } else { u64(live.new_position(Size(object))) }
}
