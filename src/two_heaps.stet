// Sampling never changes what a heap does. This file is only here for its proofs.

part of heap

// Whether two heaps have the same memory, roots and number of collections.
internal spec fn Heap.differs_only_in_sampler(self, other: Heap) -> Bool {
  identical(self, Heap {
    ..other,
    id: @id,
    sampler: @sampler,
    census: @census,
    began_new: @began_new,
  })
}

internal spec fn Root.differs_only_in_heap(self, other: Root) -> Bool { @slot == other.slot }

// Only `collect` and `allocate` use a heap's sampler. Each does the same to a heap whatever sampler
// it has, if any.
internal fn collect_both(edit a: Heap, edit b: Heap) {
  proved require a.differs_only_in_sampler(b)
  claim a.differs_only_in_sampler(b)

  a.collect()
  b.collect()
}

// Both heaps refuse the object, or both return the same root.
internal fn allocate_in_both(
  edit a: Heap,
  edit b: Heap,
  shape: Shape,
  site: Site,
) -> (Root?, Root?) {
  proved require a.differs_only_in_sampler(b)
  claim a.differs_only_in_sampler(b)
  claim (result.0 is none) == (result.1 is none)
  claim if result is (some(in_a), some(in_b)) { in_a.differs_only_in_heap(in_b) }

  proof {
    unfold try_allocate
    unfold Heap.allocate
    unfold Heap.make_room
    unfold Heap.collect
    cases a.space.fits_in_nursery(shape),
      a.space.has_room(shape),
      a.sampler is none,
      b.sampler is none
  }

  (try_allocate(edit a, shape, site), try_allocate(edit b, shape, site))
}

fn try_allocate(edit heap: Heap, shape: Shape, site: Site) -> Root? {
  heap.allocate(shape, site) catch _ { return none }
}
