// The slots that hold a heap's roots.
//
// Roots of young objects get their slots from a pool of their own, so that emptying the nursery
// needn't look at any others.

import ./objects { Pointer, null }

const refill_size = 16

// A vacant slot holds a negative number. In the young pool, that's a link to the next slot.
const end_of_pool = -1

fn link_to(slot: Size) -> Int { -2 - slot }

fn slot_at(link: Int) -> Int { -2 - link }

internal type Roots {
  slots: List<Int> = [],
  // These are scattered, so following links between them would miss the cache each time.
  old_pool: List<Size> = [],
  young_pool: Int = end_of_pool,
  // Each slot that's in the young pool or holds a young object, once.
  young_slots: List<Size> = [],
}

internal fn Roots.new() -> Roots { Roots {} }

internal inline fn Roots.get(self, slot: Size) -> Pointer { @slots[slot] }

internal inline fn Roots.add_old(edit self, object: Pointer) -> Size {
  if @old_pool.pop() is some(slot) {
    @slots[slot] = object
    return slot
  }

  @slots.push(object)
  @slots.size - 1
}

internal inline fn Roots.add_young(edit self, object: Pointer) -> Size {
  if @young_pool == end_of_pool { @refill_young_pool() }
  slot = slot_at(@young_pool)
  @young_pool = replace(edit @slots[slot], object)
  slot
}

// Slots move in batches, which start small for the sake of tiny heaps.
fn Roots.refill_young_pool(edit self) {
  for _ in 0..@young_slots.size.clamp(1, refill_size) {
    if @old_pool.get(@old_pool.size - 2 * refill_size) is some(later) { @slots.prefetch(later) }
    slot = @add_old(null)
    @young_slots.push(slot)
    @release_young(slot)
  }
}

internal inline fn Roots.release_old(edit self, slot: Size) {
  @slots[slot] = end_of_pool
  @old_pool.push(slot)
}

internal inline fn Roots.release_young(edit self, slot: Size) {
  @slots[slot] = replace(edit @young_pool, link_to(slot))
}

// Visits each root's object, and null for each vacant slot, since skipping those would be slower.
internal inline fn Roots.visit_all(self, visit: fn(Pointer)) {
  for held in @slots { visit(max(held, null)) }
}

internal inline fn Roots.visit_young(self, visit: fn(Pointer)) {
  for slot in @young_slots { visit(max(@slots[slot], null)) }
}

// `moved` gives an object's new position, and has to leave null as it is.
internal inline fn Roots.update_all(edit self, moved: fn(Pointer) -> Pointer) {
  for edit held in @slots { held = min(held, moved(max(held, null))) }
}

// Updates the roots of young objects, which count as old from now on.
internal inline fn Roots.promote(edit self, moved: fn(Pointer) -> Pointer) {
  for at in 0..@young_slots.size {
    slot = @young_slots[at]
    held = @slots[slot]
    if held < 0 { @release_old(slot) } else { @slots[slot] = moved(held) }
  }

  @young_slots.clear()
  @young_pool = end_of_pool
}
