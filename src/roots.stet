// The slots that hold a heap's roots.
//
// Roots of young objects get their slots from a pool of their own, so that emptying the nursery
// needn't look at any others. When most slots are vacant they're retired, so that a collection
// needn't look at those.

import ./live_map { LiveMap }
import ./objects { Pointer, null }

const refill_size = 16

// A vacant slot holds a negative number. In the young pool, that's a link to the next slot.
const end_of_pool = -1

fn link_to(slot: Size) -> Int { -2 - slot }

fn slot_at(link: Int) -> Int { -2 - link }

internal type Roots {
  slots: List<Int> = [],
  // The slots that hold a root or are in a pool.
  active_slots: List<Size> = [],
  // The others, which are used again once the old pool is empty.
  retired_slots: List<Size> = [],
  // These are scattered, so following links between them would miss the cache each time.
  old_pool: List<Size> = [],
  young_pool: Int = end_of_pool,
  // The slots that those links lead through, with the first one last.
  young_pool_slots: ProofOnly<List<Size>> = proof_only([]),
  // Each slot that's in the young pool or holds a young object, once.
  internal readonly young_slots: List<Size> = [],
}
  claim @active_slots.all_distinct(slot => slot) and @retired_slots.all_distinct(slot => slot)
  claim every slot in @active_slots { slot < @slots.size }
  claim every slot in @retired_slots { slot < @slots.size and not @active_slots.has(slot) }
  claim every slot: Size {
    if @holds(slot) or @old_pool.has(slot) or @young_slots.has(slot) { @active_slots.has(slot) }
  }
  claim @old_pool.all_distinct(slot => slot) and @young_slots.all_distinct(slot => slot)
  claim every slot in @old_pool {
    slot < @slots.size and @slots[slot] < 0 and not @young_slots.has(slot)
  }
  claim every slot in @young_slots { slot < @slots.size }
  claim @young_pool_slots.all_distinct(slot => slot)
  claim @young_pool == link_to_last(@young_pool_slots, @young_pool_slots.size)
  claim every at, slot in @young_pool_slots {
    @young_slots.has(slot) and @slots.get(slot) == link_to_last(@young_pool_slots, at)
  }

spec fn link_to_last(pool: [Size], count: Int) -> Int {
  if pool.get(count - 1) is some(slot) { link_to(slot) } else { end_of_pool }
}

internal spec fn Roots.holds(self, slot: Int) -> Bool {
  0 <= slot < @slots.size and @slots[slot] >= 0
}

// It's null if the slot is vacant.
internal spec fn Roots.object(self, slot: Int) -> Int {
  if @holds(slot) { @slots[slot] } else { null }
}

internal spec fn Roots.is_young(self, slot: Int) -> Bool { @holds(slot) and @young_slots.has(slot) }

internal spec fn Roots.differs_only_in(self, slot: Int, before: Roots) -> Bool {
  every other: Size {
    other == slot
      or (@holds(other) == before.holds(other)
        and @object(other) == before.object(other)
        and @is_young(other) == before.is_young(other))
  }
}

// Whether a vacant slot was given an object, and nothing else changed.
internal spec fn Roots.has_added(self, slot: Int, object: Int, before: Roots) -> Bool {
  not before.holds(slot)
    and @holds(slot)
    and @object(slot) == object
    and @differs_only_in(slot, before)
}

internal fn Roots.new() -> Roots {
  claim every slot: Size { not result.holds(slot) }

  Roots {}
}

internal inline fn Roots.get(self, slot: Size) -> Pointer {
  claim @holds(slot) and result == @object(slot)

  @slots[slot]
}

internal inline fn Roots.add_old(edit self, object: Pointer) -> Size {
  claim @has_added(result, object, old self) and not @is_young(result)

  if @old_pool.pop() is some(slot) {
    @slots[slot] = object
    return slot
  }

  @add_active(object)
}

fn Roots.add_active(edit self, object: Pointer) -> Size {
  claim @has_added(result, object, old self) and not @is_young(result)
  claim not @young_slots.has(result)

  slot = @retired_slots.pop() else @slots.size
  if slot == @slots.size { @slots.push(object) } else { @slots[slot] = object }
  @active_slots.push(slot)
  slot
}

internal inline fn Roots.add_young(edit self, object: Pointer) -> Size {
  claim @has_added(result, object, old self) and @is_young(result)

  if @young_pool == end_of_pool { @refill_young_pool() }
  slot = slot_at(@young_pool)
  @young_pool = replace(edit @slots[slot], object)
  @young_pool_slots = proof_only(@young_pool_slots[..@young_pool_slots.size - 1])
  slot
}

// Slots move in batches, which start small for the sake of tiny heaps.
fn Roots.refill_young_pool(edit self) {
  claim @differs_only_in(-1, old self)

  for _ in 0..@young_slots.size.clamp(1, refill_size) {
    if @old_pool.get(@old_pool.size - 2 * refill_size) is some(later) { @slots.prefetch(later) }
    slot = @add_old(null)
    @young_slots.push(slot)
    @release_young(slot)
  }
}

internal inline fn Roots.release_old(edit self, slot: Size) {
  proved require @holds(slot) and not @is_young(slot)
  claim not @holds(slot) and @differs_only_in(slot, old self)

  @slots[slot] = end_of_pool
  @old_pool.push(slot)
}

internal inline fn Roots.release_young(edit self, slot: Size) {
  proved require @is_young(slot)
  claim not @holds(slot) and @differs_only_in(slot, old self)

  @slots[slot] = replace(edit @young_pool, link_to(slot))
  @young_pool_slots = proof_only(@young_pool_slots + [slot])
}

// Marks each root's object, and null for each vacant slot, since skipping those would be slower.
internal inline fn Roots.mark_all(self, edit live: LiveMap) {
  claim live.includes(old live) and every slot: Size {
    if @holds(slot) { live.marks(@object(slot)) }
  }

  claim @explains(live, old live)

  for slot in @active_slots { live.mark(max(@slots[slot], null)) }
}

internal inline fn Roots.mark_young(self, edit live: LiveMap) {
  claim live.includes(old live) and every slot: Size {
    if @is_young(slot) { live.marks(@object(slot)) }
  }

  claim @explains(live, old live)

  for slot in @young_slots { live.mark(max(@slots[slot], null)) }
}

// Whether each new mark is a root's, or null's.
internal spec fn Roots.explains(self, live: LiveMap, before: LiveMap) -> Bool {
  every object: Size {
    if live.marks(object) {
      before.marks(object) or any slot: Size { @object(slot) == object }
    }
  }
}

internal inline fn Roots.update_all(edit self, live: LiveMap) {
  proved require live.is_planned()
  claim every slot: Size {
    @holds(slot) == (old self).holds(slot)
      and @is_young(slot) == (old self).is_young(slot)
      and @object(slot) == live.position((old self).object(slot))
  }

  update_slots(edit @slots, @active_slots, live)
}

inline fn update_slots(edit slots: [Int], active: [Size], live: LiveMap) {
  proved require live.is_planned() and active.all_distinct(slot => slot)
  claim every slot, held in old slots {
    if held >= 0 and active.has(slot) {
      slots[slot] == live.position(held) and slots[slot] >= 0
    } else {
      slots[slot] == held
    }
  }

  for slot in active {
    edit held = slots[slot]
    held = min(held, live.new_position(max(held, null)))
  }
}

// Updates the roots of young objects, which count as old from now on.
internal inline fn Roots.promote(edit self, live: LiveMap) {
  proved require live.is_planned()
  claim every slot: Size {
    object = (old self).object(slot)
    @holds(slot) == (old self).holds(slot)
      and not @is_young(slot)
      and @object(slot) == if (old self).is_young(slot) { live.position(object) } else { object }
  }

  for at in 0..@young_slots.size {
    invariant every later in at..@young_slots.size {
      not @old_pool.has(@young_slots[later])
        and @slots[@young_slots[later]] == (old @slots)[@young_slots[later]]
    }

    slot = @young_slots[at]
    held = @slots[slot]
    if held < 0 { @old_pool.push(slot) } else { @slots[slot] = live.new_position(held) }
  }

  @young_slots.clear()
  @young_pool = end_of_pool
  @young_pool_slots = proof_only([])
  if 4 * @old_pool.size > 3 * @active_slots.size { @retire_old_pool() }
}

fn Roots.retire_old_pool(edit self) {
  proved require @young_slots.is_empty()
  claim @slots == old @slots and @young_slots.is_empty()

  @active_slots.retain(slot => @slots[slot] >= 0)
  @retired_slots.extend(@old_pool)
  @old_pool.clear()
}
