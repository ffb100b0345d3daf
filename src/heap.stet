// A simulated compacting heap of a fixed size. It collects when an allocation doesn't fit, or when
// it's asked to.
//
// It also shows how a collector hosts a Sampler. Each hook is called once the heap has made its own
// choices, and returns nothing, so sampling has no say in what survives or when collections happen.

// `Heap.new` uses a port, which a method can only do if its type is declared in a public module.
pub module

part heap_rules, two_heaps, proofs/heap

import ../survivors { Count, Profile, Sampler, Shape, Site }
import ./census { Census, allocation_is_followed, collection_is_followed, follows, report }
import ./objects { null, word_bytes }
import ./sample_table { are_survivors, records_deaths, dead_among }
import ./space { Space, forward_is_fate }

// Keeps one object alive, and finds it wherever it moves, until it's given to `release`. It can't
// be copied, so it can't be used after that. It's a panic to give it to another heap.
pub unique type Root { heap: HeapId, slot: Size }

// It's drawn at random, since two heaps may be alike in all else, even in their samplers' seeds.
type HeapId = distinct Int

// A heap can't be copied, since the copy would accept its roots.
pub unique type Heap {
  id: HeapId,
  space: Space,
  pub readonly collections: Count = 0,
  pub readonly sampler: Sampler?,
  // Every object that was ever allocated. The claims of `allocate` and `collect` say that it's
  // true.
  census: ProofOnly<Census> = proof_only(Census { live: [], dead: [] }),
  // Whether it was given a new sampler. A used one may have deaths that aren't in the census.
  began_new: ProofOnly<Bool>,
}
  claim @space.is_valid()
  claim every object in @census.live { object.address < @space.next_address() }
  claim if @began_new and @sampler is some(sampler) { follows(sampler, @census) }
  claim every method except [data, allocate, record_newest, make_room, collect] {
    @census == old @census and @collections == old @collections
  }
  claim every method except [data] { @sampler?.settings == (old @sampler)?.settings }
  claim every method except [data] { @id == old @id and @began_new == old @began_new }
  claim every method except [data] { @space.capacity == old @space.capacity }

// An object didn't fit, even after a collection.
pub data HeapFull { wanted_bytes: Size }

HeapFull is Shown {
  fn text(self) -> Text { "the heap has no room for {@wanted_bytes} more bytes" }
}

// A sampler that's passed here can't be following any objects yet, since they aren't in this heap.
pub fn Heap.new(capacity_bytes: Size, take sampler: Sampler? = none) -> Heap uses Random.below {
  require if sampler is some(given) { given.sample_count() == 0 }
  claim identical(result.sampler, sampler) and result.began_new == is_new(sampler)
  claim result.census == Census { live: [], dead: [] } and result.space.used_words() == 0
  claim 0 <= capacity_bytes - 8 * result.space.capacity < 8

  id = HeapId(Random.below(Int.max_value()))
  Heap {
    id,
    space: Space.new(capacity_bytes / word_bytes),
    began_new: proof_only(is_new(sampler)),
    sampler,
  }
}

// Whether a root came from this heap.
pub inline fn Heap.owns(self, root: Root) -> Bool { root.heap == @id }

// The size of all the objects, including any garbage that hasn't been collected yet.
pub fn Heap.used_bytes(self) -> Int {
  claim result == 8 * @space.used_words()

  @space.used() * word_bytes
}

// Makes an object whose references are empty and whose data is zero.
pub inline fn Heap.allocate(edit self, shape: Shape, site: Site) -> Root fails HeapFull {
  claim if succeeds {
    @owns(result) and @has_allocated(result.slot, shape, site, old self)
  }

  claim if fails { @has_collected(old self) and not @space.has_room(shape) }
  claim @collections == old @collections or not (old @space).has_room(shape)

  if not @space.fits_in_nursery(shape) { @make_room(shape) }
  spec ready = self
  prove ready.has_made_room(old self)
  slot = @space.allocate(shape)
  @record_newest(shape.bytes(), site)
  proof allocating_after_room(self, ready, old self, slot, shape, site)
  Root { heap: @id, slot }
}

// Tells the census and the sampler about the object that was just made. The proof about two heaps
// goes by these claims, so it doesn't have to look at how the sampler works.
inline fn Heap.record_newest(edit self, size: Size, site: Site) {
  proved require size > 0 and @space.next_address() >= 1
  claim identical(self, Heap { ..old self, sampler: @sampler, census: @census })
  claim u64.of(@space.next_address() - 1) is some(newest)
    and @census == (old @census).with_new(newest, size, site)

  @census = proof_only(@census.with_new(u64.of(@space.next_address() - 1) else 0, size, site))
  if edit @sampler is some(sampler) {
    spec earlier = sampler
    address = @space.newest_address()
    sampler.on_allocation(address, size, site)
    proof allocation_is_followed(sampler, earlier, old @census, address, size, site)
  }
}

fn Heap.make_room(edit self, shape: Shape) {
  claim if succeeds {
    @has_made_room(old self)
  } else {
    @has_collected(old self) and not @space.has_room(shape)
  }

  claim @collections == old @collections or not (old @space).has_room(shape)

  if not @space.has_room(shape) {
    @collect()
    if not @space.has_room(shape) { fail HeapFull { wanted_bytes: shape.bytes() } }
  }

  spec ready = self
  @space.renew_nursery(shape)
  proof if @collections > old @collections { nursery_after_collection(self, ready, old self) }
}

// Frees every object that no root leads to, and tells the sampler the size of what's left.
pub fn Heap.collect(edit self) {
  claim @has_collected(old self)
  claim if old @sampler is some(before) and @sampler is some(after) {
    after.has_judged_peak(8 * @space.used_words(), before)
  }

  @space.begin_collection()
  spec marked = @space
  @census = proof_only(@census.after_collection(address => marked.fate(address)))
  if edit @sampler is some(sampler) {
    spec earlier = sampler
    sampler.on_collection(address => @space.forward(address), @space.used() * word_bytes)
    proof {
      sampler_was_told(sampler, earlier, marked)
      collection_is_followed(sampler, earlier, old @census, address => marked.fate(address))
    }
  }

  @space.finish_collection()
  @collections += 1
  proof census_is_true(self, marked, old self)
}

pub inline fn Heap.release(edit self, take root: Root) {
  require @owns(root)
  claim @space.has_released(root.slot, old @space)

  @space.release(root.slot)
}

// Points one of an object's references at another object. Here and in the next two methods, `field`
// has to be less than the number of references in the object's shape.
pub fn Heap.link(edit self, from: Root, field: Size, to: Root) {
  require @owns(from), @owns(to)
  claim @space.has_linked(from.slot, field, @space.roots.object(to.slot), old @space)

  @space.link(from.slot, field, to.slot)
}

pub fn Heap.unlink(edit self, from: Root, field: Size) {
  require @owns(from)
  claim @space.has_linked(from.slot, field, null, old @space)

  @space.unlink(from.slot, field)
}

// Returns a new root for the object that a reference points at, or none if it's empty.
pub fn Heap.follow(edit self, from: Root, field: Size) -> Root? {
  require @owns(from)
  claim if result is some(found) { @owns(found) }
  claim @space.has_followed_link(from.slot, field, result?.slot, old @space)

  Root { heap: @id, slot: try @space.follow(from.slot, field) }
}

// Returns an object's data words, which can be changed in place.
pub inline fn Heap.data(self, root: Root) -> edit [u64] {
  require @owns(root)

  @space.data(root.slot)
}
