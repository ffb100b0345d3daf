// The memory of the simulated heap, with bump allocation and a sliding mark-compact collector. It
// knows nothing of sampling.
//
// The newest objects are young, and fill a nursery that fits in the processor's cache. When that's
// full, its reachable objects slide down to join the old ones, and the rest of it is used again. A
// caller can't tell: the garbage counts as used, and nothing ages, until the next collection.

import bitset { BitSet }
import ./garbage { Garbage }
import ./live_map { LiveMap }
import ./objects { Objects, Pointer, Shape, null }
import ./roots { Roots }
import ./tracer { Tracer }

// A new heap's nursery starts small and doubles, so that a short session clears little memory.
const smallest_nursery = 256
const largest_nursery = 64 * 1024

const nurseries_skipped_at_once = 7

// All its sizes are in words.
internal type Space {
  capacity: Size,
  // What will have been used once the nursery is full.
  reserved: Size = 0,
  nursery_room: Size = 0,
  nursery_size: Size = smallest_nursery,
  nurseries_to_skip: Size = 0,
  objects: Objects = Objects.new(),
  roots: Roots = Roots.new(),
  first_young: Pointer = null + 1,
  // Between collections, this has the old objects.
  live: LiveMap = LiveMap.of_null(),
  // The same objects, by their addresses.
  promoted: LiveMap = LiveMap.of_null(),
  // The old objects' links that may lead to young ones, as a list and as a set.
  remembered: List<Size> = [],
  is_remembered: BitSet = BitSet.new(),
  garbage: Garbage = Garbage.new(),
  tracer: Tracer = Tracer.new(),
}

internal fn Space.new(capacity: Size) -> Space { Space { capacity } }

// The size of the last collection's survivors, and of all that's been allocated since.
internal fn Space.used(self) -> Size { @reserved - @nursery_room }

internal fn Space.has_room(self, shape: Shape) -> Bool { shape.words() <= @capacity - @used() }

internal fn Space.fits_in_nursery(self, shape: Shape) -> Bool { shape.words() <= @nursery_room }

// Empties the nursery, and begins another that has room for this shape besides its usual size.
internal fn Space.renew_nursery(edit self, shape: Shape) {
  require @has_room(shape)

  if @first_young < @objects.count() { @empty_nursery() }
  @reserved -= @nursery_room
  @nursery_room = min(shape.words() + @nursery_size, @capacity - @reserved)
  @reserved += @nursery_room
  @nursery_size = min(2 * @nursery_size, largest_nursery)
  @objects.prepare(shape, @nursery_room - shape.words())
}

// Makes an object whose references are null and whose data is zero, and returns its root's slot.
internal inline fn Space.allocate(edit self, shape: Shape) -> Size {
  require @fits_in_nursery(shape)

  @nursery_room -= shape.words()
  @roots.add_young(@objects.allocate(shape))
}

// An address names an object until the next collection, even if it leaves the nursery before that.
internal inline fn Space.newest_address(self) -> u64 {
  u64(@promoted.position_after_append(@objects.count() - 1, @first_young))
}

internal inline fn Space.release(edit self, slot: Size) {
  if @is_young(@roots.get(slot)) { @roots.release_young(slot) } else { @roots.release_old(slot) }
}

internal inline fn Space.data(self, slot: Size) -> edit [u64] { @objects.data(@roots.get(slot)) }

internal inline fn Space.link(edit self, from_slot: Size, field: Size, to_slot: Size) {
  (object, target) = (@roots.get(from_slot), @roots.get(to_slot))
  @objects.set_reference(object, field, target)
  if not @is_young(object) and @is_young(target) {
    link = @objects.starts[object].link + field
    if @is_remembered.add(link) { @remembered.push(link) }
  }
}

internal fn Space.unlink(edit self, slot: Size, field: Size) {
  @objects.set_reference(@roots.get(slot), field, null)
}

// Returns the slot of a new root for what a reference points at.
internal fn Space.follow(edit self, slot: Size, field: Size) -> Size? {
  target = @objects.references(@roots.get(slot))[field]
  if target == null { return none }
  if @is_young(target) { @roots.add_young(target) } else { @roots.add_old(target) }
}

fn Space.is_young(self, object: Pointer) -> Bool { object >= @first_young }

// Tracing a nursery is wasted if most of it survives, so then the next few are promoted whole.
fn Space.empty_nursery(edit self) {
  if @nurseries_to_skip > 0 {
    @nurseries_to_skip -= 1
    return @promote_all()
  }

  first = @first_young
  young = @objects.count() - first
  @promote_reachable()
  survivors = @objects.count() - first
  if 4 * survivors > 3 * young { @nurseries_to_skip = nurseries_skipped_at_once }
}

// Promotes the young objects that a root or an old object leads to, and frees the others.
internal simd fn Space.promote_reachable(edit self) {
  @live.cover(@objects.count())
  @roots.mark_young(edit @live)
  for link in @remembered { @live.mark(@objects.links[link]) }
  @tracer.trace(@objects, @first_young, edit @live, proof_only([]))
  @promote_marked()
}

fn Space.promote_all(edit self) {
  @live.mark_only(@first_young, @objects.count())
  @promote_marked()
}

simd fn Space.promote_marked(edit self) {
  @reserved -= replace(edit @nursery_room, 0)
  first = @first_young
  @promoted.append(@live, first)

  @live.plan_moves(first)
  @objects.compact(@live, first_to_update: first)
  @roots.promote(@live)
  for link in @remembered {
    @objects.update_link(link, @live)
    @is_remembered.remove(link)
  }

  @remembered.clear()
  @first_young = @objects.count()
  @live.mark_only(first, @first_young)
}

// Finds what the roots can reach, and decides where it will go. Only `forward` may be called
// between this and `finish_collection`.
internal simd fn Space.begin_collection(edit self) {
  @promote_all()
  @promoted.plan_moves(0)

  // Garbage may only take up memory that the heap had no need of since the last collection.
  spare_words = @capacity - @old_words()
  @garbage.begin_collection(@live)
  @live.mark_only(0, null + 1)
  @live.cover(@objects.count())
  @roots.mark_all(edit @live)
  @tracer.trace(@objects, 0, edit @live, proof_only([]))
  @garbage.add_deaths(@objects, @live)
  @reserved = @old_words()
  @live.plan_moves(@garbage.plan_compaction(@objects, spare_words))
}

// The size of the old objects that haven't been found dead.
fn Space.old_words(self) -> Size { @objects.words_in(null + 1, @first_young) - @garbage.words }

// Returns the address that an object will have after this collection, or none if it's dead.
internal inline fn Space.forward(self, address: u64) -> u64? {
  u64(try @live.forward(try @promoted.forward(Size(address))))
}

// Slides the survivors over the garbage, and updates every pointer.
internal simd fn Space.finish_collection(edit self) {
  first = @live.first_moved
  if first < @objects.count() { @roots.update_all(@live) }
  @objects.compact(@live, first_to_update: null)
  @first_young = @objects.count()
  @live.mark_only(first, @first_young)
  @promoted.mark_only(0, @first_young)
}
