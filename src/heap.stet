// A simulated compacting heap of a fixed size. It collects when an allocation doesn't fit, or when
// it's asked to.
//
// It also shows how a collector hosts a Sampler. Each hook is called once the heap has done its own
// work, and returns nothing, so sampling has no say in what survives or when collections happen.

import ./objects { Pointer, Shape, null, word_bytes }
import ./profile { Count, Site }
import ./sampler { Sampler }
import ./space { Space }

// Keeps one object alive, and finds it wherever it moves, until it's given to `release`. It can't
// be copied, so it can't be used after that. Use it only with the heap that it came from.
pub unique type Root { slot: Size }

pub type Heap {
  space: Space,
  // A vacant slot holds null.
  roots: List<Pointer> = [],
  vacant_roots: List<Size> = [],
  pub readonly collections: Count = 0,
  pub readonly sampler: Sampler?,
}

// An object didn't fit, even after a collection.
pub data HeapFull { wanted_bytes: Size }

HeapFull is Shown {
  fn text(self) -> Text { "the heap has no room for {@wanted_bytes} more bytes" }
}

// A sampler that's passed here can't be following any objects yet, since they aren't in this heap.
pub fn Heap.new(capacity_bytes: Size, take sampler: Sampler? = none) -> Heap {
  require if sampler is some(given) { given.sample_count() == 0 }

  Heap { space: Space.new(capacity_bytes / word_bytes), sampler }
}

// The size of all the objects, including any garbage that hasn't been collected yet.
pub fn Heap.used_bytes(self) -> Int { @space.used * word_bytes }

// Makes an object whose references are empty and whose data is zero.
pub fn Heap.allocate(edit self, shape: Shape, site: Site) -> Root fails HeapFull {
  if not @space.has_room(shape) {
    @collect()
    if not @space.has_room(shape) { fail HeapFull { wanted_bytes: shape.bytes() } }
  }

  object = @space.allocate(shape)
  if edit @sampler is some(sampler) { sampler.on_allocation(u64(object), shape.bytes(), site) }
  @add_root(object)
}

// Frees every object that no root leads to.
pub fn Heap.collect(edit self) {
  @space.collect(edit @roots)
  @collections += 1
  if edit @sampler is some(sampler) {
    sampler.on_collection(address => @space.forward(Pointer(address)).map(object => u64(object)))
  }
}

pub fn Heap.release(edit self, take root: Root) {
  @roots[root.slot] = null
  @vacant_roots.push(root.slot)
}

// Points one of an object's references at another object. Here and in the next two methods, `field`
// has to be less than the number of references in the object's shape.
pub fn Heap.link(edit self, from: Root, field: Size, to: Root) {
  @space.objects.references(@roots[from.slot])[field] = @roots[to.slot]
}

pub fn Heap.unlink(edit self, from: Root, field: Size) {
  @space.objects.references(@roots[from.slot])[field] = null
}

// Returns a new root for the object that a reference points at, or none if it's empty.
pub fn Heap.follow(edit self, from: Root, field: Size) -> Root? {
  target = @space.objects.references(@roots[from.slot])[field]
  if target == null { none } else { @add_root(target) }
}

// Returns an object's data words, which can be changed in place.
pub fn Heap.data(self, root: Root) -> edit [u64] { @space.objects.data(@roots[root.slot]) }

fn Heap.add_root(edit self, object: Pointer) -> Root {
  if @vacant_roots.pop() is some(slot) {
    @roots[slot] = object
    return Root { slot }
  }

  @roots.push(object)
  Root { slot: @roots.size - 1 }
}

// Whether two heaps have the same memory, roots and number of collections.
pub spec fn Heap.differs_only_in_sampler(self, other: Heap) -> Bool {
  identical(self, Heap { ..other, sampler: @sampler })
}
