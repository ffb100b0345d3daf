// A simulated compacting heap of a fixed size. It collects when an allocation doesn't fit, or when
// it's asked to.
//
// It also shows how a collector hosts a Sampler. Each hook is called once the heap has made its own
// choices, and returns nothing, so sampling has no say in what survives or when collections happen.

// `Heap.new` uses a port, which a method can only do if its type is declared in a public module.
pub module

part two_heaps

import ../survivors { Count, Sampler, Shape, Site }
import ./objects { word_bytes }
import ./space { Space }

// Keeps one object alive, and finds it wherever it moves, until it's given to `release`. It can't
// be copied, so it can't be used after that. It's a panic to give it to another heap.
pub unique type Root { heap: HeapId, slot: Size }

// It's drawn at random, since two heaps may be alike in all else, even in their samplers' seeds.
type HeapId = distinct Int

// A heap can't be copied, since the copy would accept its roots.
pub unique type Heap {
  id: HeapId,
  space: Space,
  pub readonly collections: Count = 0,
  pub readonly sampler: Sampler?,
}
  claim @space.is_valid()
  claim every method except [data] { @id == old @id }

// An object didn't fit, even after a collection.
pub data HeapFull { wanted_bytes: Size }

HeapFull is Shown {
  fn text(self) -> Text { "the heap has no room for {@wanted_bytes} more bytes" }
}

// A sampler that's passed here can't be following any objects yet, since they aren't in this heap.
pub fn Heap.new(capacity_bytes: Size, take sampler: Sampler? = none) -> Heap uses Random.below {
  require if sampler is some(given) { given.sample_count() == 0 }

  id = HeapId(Random.below(Int.max_value()))
  Heap { id, space: Space.new(capacity_bytes / word_bytes), sampler }
}

// Whether a root came from this heap.
pub inline fn Heap.owns(self, root: Root) -> Bool { root.heap == @id }

// The size of all the objects, including any garbage that hasn't been collected yet.
pub fn Heap.used_bytes(self) -> Int { @space.used() * word_bytes }

// Makes an object whose references are empty and whose data is zero.
pub inline fn Heap.allocate(edit self, shape: Shape, site: Site) -> Root fails HeapFull {
  claim if succeeds { @owns(result) }

  if not @space.fits_in_nursery(shape) { @make_room(shape) }
  slot = @space.allocate(shape)
  if edit @sampler is some(sampler) {
    sampler.on_allocation(@space.newest_address(), shape.bytes(), site)
  }

  Root { heap: @id, slot }
}

fn Heap.make_room(edit self, shape: Shape) {
  if not @space.has_room(shape) {
    @collect()
    if not @space.has_room(shape) { fail HeapFull { wanted_bytes: shape.bytes() } }
  }

  @space.renew_nursery(shape)
}

// Frees every object that no root leads to.
pub fn Heap.collect(edit self) {
  @space.begin_collection()
  if edit @sampler is some(sampler) { sampler.on_collection(address => @space.forward(address)) }
  @space.finish_collection()
  @collections += 1
}

pub inline fn Heap.release(edit self, take root: Root) {
  require @owns(root)

  @space.release(root.slot)
}

// Points one of an object's references at another object. Here and in the next two methods, `field`
// has to be less than the number of references in the object's shape.
pub fn Heap.link(edit self, from: Root, field: Size, to: Root) {
  require @owns(from), @owns(to)

  @space.link(from.slot, field, to.slot)
}

pub fn Heap.unlink(edit self, from: Root, field: Size) {
  require @owns(from)

  @space.unlink(from.slot, field)
}

// Returns a new root for the object that a reference points at, or none if it's empty.
pub fn Heap.follow(edit self, from: Root, field: Size) -> Root? {
  require @owns(from)
  claim if result is some(found) { @owns(found) }

  Root { heap: @id, slot: try @space.follow(from.slot, field) }
}

// Returns an object's data words, which can be changed in place.
pub inline fn Heap.data(self, root: Root) -> edit [u64] {
  require @owns(root)

  @space.data(root.slot)
}
