// The memory of the simulated heap, with bump allocation and a sliding mark-compact collector. It
// knows nothing of sampling.
//
// The newest objects are young, and fill a nursery that fits in the processor's cache. When that's
// full, its reachable objects slide down to join the old ones, and the rest of it is used again. A
// caller can't tell: the garbage counts as used, and nothing ages, until the next collection.

part space_rules, proofs/space

import bitset { BitSet }
import ./garbage { Garbage }
import ./live_map {
  LiveMap, block_size, counts_grow, gap_takes_no_room, is_set, positions_are_in_order,
  positions_leave_no_gaps, run_moves_as_one, set_before,
}
import ./objects { Objects, Pointer, Shape, null }
import ./roots { Roots }
import ./tracer { Bound, Tracer, is_closed, is_in, is_scanned, stays_in }

// A new heap's nursery starts small and doubles, so that a short session clears little memory.
const smallest_nursery = 256
const largest_nursery = 64 * 1024

const nurseries_skipped_at_once = 7

// All its sizes are in words.
internal type Space {
  internal readonly capacity: Size,
  // What will have been used once the nursery is full.
  reserved: Size = 0,
  nursery_room: Size = 0,
  nursery_size: Size = smallest_nursery,
  nurseries_to_skip: Size = 0,
  internal readonly objects: Objects = Objects.new(),
  internal readonly roots: Roots = Roots.new(),
  first_young: Pointer = null + 1,
  // Between collections, this has the old objects.
  live: LiveMap = LiveMap.of_null(),
  // The same objects, by their addresses.
  promoted: LiveMap = LiveMap.of_null(),
  // The old objects' links that may lead to young ones, as a list and as a set.
  remembered: List<Size> = [],
  is_remembered: BitSet = BitSet.new(),
  garbage: Garbage = Garbage.new(),
  tracer: Tracer = Tracer.new(),
}
  claim every method except [data] { @capacity == old @capacity }

internal fn Space.new(capacity: Size) -> Space {
  claim result.is_valid() and result.used_words() == 0 and result.next_address() > 0
  claim result.capacity == capacity

  Space { capacity }
}

// The size of the last collection's survivors, and of all that's been allocated since.
internal fn Space.used(self) -> Size { @reserved - @nursery_room }

internal fn Space.has_room(self, shape: Shape) -> Bool {
  claim result == (@used_words() + 1 + shape.references + shape.data_words <= @capacity)

  shape.words() <= @capacity - @used()
}

internal fn Space.fits_in_nursery(self, shape: Shape) -> Bool { shape.words() <= @nursery_room }

// Empties the nursery, and begins another that has room for this shape besides its usual size.
internal fn Space.renew_nursery(edit self, shape: Shape) {
  require @has_room(shape)
  proved require @is_valid()
  claim @is_valid() and @looks_like(old self)

  if @first_young < @objects.count() { @empty_nursery() }
  @begin_nursery(shape)
}

inline fn Space.begin_nursery(edit self, shape: Shape) {
  proved require @is_valid()
  claim @is_valid() and @looks_like(old self)

  @reserved -= @nursery_room
  @nursery_room = min(shape.words() + @nursery_size, @capacity - @reserved)
  @reserved += @nursery_room
  @nursery_size = min(2 * @nursery_size, largest_nursery)
  @objects.prepare(shape, @nursery_room - shape.words())
  prove every path: Path {
    @find(path) == (old self).find(path) and (old self).is_present(@find(path))
  } by {
    unmoved_path(self, old self, path)
  }
}

// Makes an object whose references are null and whose data is zero, and returns its root's slot.
internal inline fn Space.allocate(edit self, shape: Shape) -> Size {
  require @fits_in_nursery(shape)
  proved require @is_valid()
  claim @is_valid() and @keeps_graph(old self) and @keeps_addresses(old self)
  claim @has_new_object(result, shape, old self)
    and @used_words() == (old self).used_words() + shape.words()
  claim @next_address() == (old self).next_address() + 1
  claim every address: u64 {
    @leads_to(:root(result), address) == (address == (old self).next_address())
  }

  @nursery_room -= shape.words()
  slot = @roots.add_young(@objects.allocate(shape))
  prove every path: Path {
    if (old self).roots.holds(path.slot()) {
      @find(path) == (old self).find(path) and (old self).is_present(@find(path))
    }
  } by {
    if (old self).roots.holds(path.slot()) { unmoved_path(self, old self, path) }
  }

  prove every address in 0..@promoted.end() { @object_at(address) < @first_young } by {
    counts_grow(@promoted.blocks, address, @promoted.end())
  }

  slot
}

// An address names an object until the next collection, even if it leaves the nursery before that.
internal inline fn Space.newest_address(self) -> u64 {
  claim result == @next_address() - 1

  u64(@promoted.position_after_append(@objects.count() - 1, @first_young))
}

internal inline fn Space.release(edit self, slot: Size) {
  proved require @is_valid()
  claim @is_valid() and @has_released(slot, old self)

  if @is_young(@roots.get(slot)) { @roots.release_young(slot) } else { @roots.release_old(slot) }
}

internal inline fn Space.data(self, slot: Size) -> edit [u64] { @objects.data(@roots.get(slot)) }

internal inline fn Space.link(edit self, from_slot: Size, field: Size, to_slot: Size) {
  proved require @is_valid()
  claim @is_valid() and @has_linked(from_slot, field, @roots.object(to_slot), old self)

  (object, target) = (@roots.get(from_slot), @roots.get(to_slot))
  @objects.set_reference(object, field, target)
  if not @is_young(object) and @is_young(target) {
    link = @objects.starts[object].link + field
    if @is_remembered.add(link) { @remembered.push(link) }
  }

  prove @has_no_dangling()
  prove @guards_nursery()
}

internal fn Space.unlink(edit self, slot: Size, field: Size) {
  proved require @is_valid()
  claim @is_valid() and @has_linked(slot, field, null, old self)

  @objects.set_reference(@roots.get(slot), field, null)
}

// Returns the slot of a new root for what a reference points at.
internal fn Space.follow(edit self, slot: Size, field: Size) -> Size? {
  proved require @is_valid()
  claim @is_valid() and @has_followed_link(slot, field, result, old self)

  target = @objects.references(@roots.get(slot))[field]
  if target == null { return none }
  if @is_young(target) { @roots.add_young(target) } else { @roots.add_old(target) }
}

fn Space.is_young(self, object: Pointer) -> Bool { object >= @first_young }

// Tracing a nursery is wasted if most of it survives, so then the next few are promoted whole.
fn Space.empty_nursery(edit self) {
  proved require @is_valid()
  claim @is_valid() and @looks_like(old self)

  if @nurseries_to_skip > 0 {
    @nurseries_to_skip -= 1
    return @promote_all()
  }

  first = @first_young
  young = @objects.count() - first
  @promote_reachable()
  survivors = @objects.count() - first
  if 4 * survivors > 3 * young { @nurseries_to_skip = nurseries_skipped_at_once }
}

// Promotes the young objects that a root or an old object leads to, and frees the others.
internal simd fn Space.promote_reachable(edit self) {
  proved require @is_valid()
  claim @is_valid() and @looks_like(old self)

  spec present = @present_objects()
  @live.cover(@objects.count())
  @roots.mark_young(edit @live)
  spec rooted = @live
  for link in @remembered {
    invariant @live.includes(rooted) and every object: Size {
      if @live.marks(object) { (old self).is_present(object) }
    }

    @live.mark(@objects.links[link])
  }

  @tracer.trace(@objects, @first_young, edit @live, proof_only(present))
  prove every object: Size { @is_present(object) == (old self).is_present(object) }
  proof nursery_is_fully_marked(self)
  spec marked = self
  @promote_marked()
  proof marking_is_unseen(self, marked, old self)
}

fn Space.promote_all(edit self) {
  proved require @is_valid()
  claim @is_valid()
    and @looks_like(old self)
    and @has_empty_nursery()
    and @has_same_places(old self)

  @live.mark_only(@first_young, @objects.count())
  prove every object: Size {
    @live.marks(object) == (old self).is_present(object)
      and @is_present(object) == (old self).is_present(object)
  }

  spec marked = self
  @promote_marked()
  proof marking_is_unseen(self, marked, old self)
}

simd fn Space.promote_marked(edit self) {
  proved require @is_consistent() and @is_fully_marked()
  claim @is_valid() and @looks_like(old self) and @has_empty_nursery()
  claim if every object in old @first_young..(old @objects).count() { (old @live).marks(object) } {
    @has_same_places(old self)
  }

  @reserved -= replace(edit @nursery_room, 0)
  first = @first_young
  @live.plan_moves(first)
  spec planned = self
  @promoted.append(@live, first)
  @move_young()
  @first_young = @objects.count()
  @live.mark_only(first, @first_young)
  prove @has_moved(planned, planned.live) and @has_promoted(planned)
  proof {
    moving_keeps_graph(self, planned)
    moving_leaves_no_dangling(self, planned)
    moving_keeps_gaps(self, planned)
    promoting_keeps_addresses(self, planned)
    if every object in 0..planned.objects.count() { planned.live.keeps(object) } {
      nothing_moves(self, planned)
    }
  }
}

// Slides the marked young objects down, and updates the pointers to them.
inline fn Space.move_young(edit self) {
  proved require @objects.is_valid() and @guards_nursery() and @is_fully_marked()
  proved require @live.is_planned()
    and @live.first_moved == @first_young
    and @first_young <= @objects.count()
  claim @objects.is_valid() and @has_moved(old self, @live)
  claim @remembered.is_empty()
    and (every link: Size { not @is_remembered.has(link) })
    and every slot: Size { not @roots.is_young(slot) }

  @objects.compact(@live, first_to_update: @first_young)
  @roots.promote(@live)
  spec compacted = @objects
  for at, link in @remembered {
    invariant every each: Size {
      is_done = @remembered[..at].has(each)
      @objects.link_at(each)
          == (if is_done {
            @live.position(compacted.link_at(each))
          } else {
            compacted.link_at(each)
          })
        and @is_remembered.has(each) == ((old @is_remembered).has(each) and not is_done)
    }

    @objects.update_link_at(link, @live)
    @is_remembered.remove(link)
  }

  @remembered.clear()
  proof remembered_links_are_enough(@objects, compacted, old self)
}

// Finds what the roots can reach, and decides where it will go. Only `forward` may be called
// between this and `finish_collection`.
internal simd fn Space.begin_collection(edit self) {
  proved require @is_valid()
  claim @is_collecting()
    and @keeps_graph(old self)
    and @has_same_slots(old self)
    and @keeps_addresses(old self)
  claim every address: u64 {
    @is_reachable_at(address) == (old self).is_reachable_at(address)
  }

  claim @used_words() == (old self).reachable_words()

  @promote_all()
  spec promoted = self
  @promoted.plan_moves(0)

  // Garbage may only take up memory that the heap had no need of since the last collection.
  spare_words = @capacity - @old_words()
  @garbage.begin_collection(@live)
  proof reachable_is_closed(promoted)
  @mark_reachable(proof_only(promoted.reachable_objects()))

  @garbage.add_deaths(@objects, @live)
  proof reachable_words_add_up(self)
  proof same_reachable_words(self, old self)
  @reserved = @old_words()

  cut = @garbage.cheapest_cut(@objects, @live, spare_words)
  @garbage.forget_from(cut)
  @live.plan_moves(cut.first_moved(@objects))
}

inline fn Space.mark_reachable(edit self, reachable: Bound) {
  proved require @objects.is_valid()
    and is_closed(reachable, @objects)
    and reachable.size == @objects.count()
  proved require is_in(reachable, null)
    and every slot: Size { is_in(reachable, @roots.object(slot)) }
  claim @is_fully_marked() and stays_in(@live, reachable)

  @live.mark_only(0, null + 1)
  @live.cover(@objects.count())
  @roots.mark_all(edit @live)
  @tracer.trace(@objects, 0, edit @live, reachable)
}

// The size of the old objects that haven't been found dead.
fn Space.old_words(self) -> Size { @objects.words_in(null + 1, @first_young) - @garbage.words }

// Returns the address that an object will have after this collection, or none if it's dead.
internal inline fn Space.forward(self, address: u64) -> u64? {
  claim if @is_collecting() { result == @fate(address) }

  proof if @is_collecting() {
    prove every path: Path { @live.marks(@find(path)) } by { marked_path(self, path) }
  }

  u64(try @live.forward(try @promoted.forward(Size(address))))
}

// Slides the survivors over the garbage from the planned place on, and updates the roots and the
// survivors' references. Dead objects before that place stay there, and may keep stale references.
internal simd fn Space.finish_collection(edit self) {
  proved require @is_collecting()
  claim @is_valid()
    and @keeps_graph(old self)
    and @has_same_slots(old self)
    and @used_words() == (old self).used_words()
  claim @has_met_fates(old self)

  first = @live.first_moved
  if first < @objects.count() { @roots.update_all(@live) }
  @objects.compact(@live, first_to_update: null)
  @first_young = @objects.count()
  @live.mark_only(first, @first_young)
  @promoted.mark_only(0, @first_young)
  proof {
    moving_keeps_graph(self, old self)
    moving_leaves_no_dangling(self, old self)
    moving_keeps_gaps(self, old self)
    full_map_counts(@promoted, @first_young, @promoted.end())
  }

  prove every path: Path {
    @is_present(@find(path)) and @object_at(@find(path)) == @find(path)
  } by {
    present_path(self, path)
    full_map_counts(@promoted, @first_young, @find(path))
  }
}
