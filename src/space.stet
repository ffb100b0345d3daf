// The memory of the simulated heap, with bump allocation and a sliding mark-compact collector. It
// knows nothing of sampling.

import ./live_map { LiveMap }
import ./objects { Objects, Pointer, Shape, null }
import ./tracer { Tracer }

internal type Space {
  capacity: Size,
  // The size of all the objects, including garbage.
  internal readonly used: Size = 0,
  internal objects: Objects = Objects.new(),
  live: LiveMap = LiveMap.new(),
  tracer: Tracer = Tracer.new(),
}

internal fn Space.new(capacity: Size) -> Space { Space { capacity } }

internal fn Space.has_room(self, shape: Shape) -> Bool { shape.words() <= @capacity - @used }

// Makes an object whose references are null and whose data is zero.
internal fn Space.allocate(edit self, shape: Shape) -> Pointer {
  require @has_room(shape)

  @used += shape.words()
  @objects.prepare(shape.words())
  @objects.allocate(shape)
}

// Frees what the roots can't reach, slides the rest to the front, and updates every pointer.
internal simd fn Space.collect(edit self, edit roots: [Pointer]) {
  @live.clear(@objects.count())
  @live.mark(null)
  for root in roots { @live.mark(root) }
  @tracer.trace(@objects, edit @live)
  @live.finish()

  @objects.compact(0, @live)
  for edit root in roots { root = @live.new_position(root) }
  for edit target in @objects.links { target = @live.new_position(target) }
  @used = @objects.words_in(null + 1, @objects.count())
}

// Says where an object from before the last collection went, or returns none if it was freed.
internal fn Space.forward(self, object: Pointer) -> Pointer? {
  if @live.has(object) { @live.new_position(object) } else { none }
}
