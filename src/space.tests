const node = Shape { references: 1, data_words: 1 }

fn Space.add(edit self, shape: Shape) -> Size {
  if not @fits_in_nursery(shape) { @renew_nursery(shape) }
  @allocate(shape)
}

fn Space.collect(edit self) {
  @begin_collection()
  @finish_collection()
}

test "survivors slide over the garbage, and keep their links and data" {
  var space = Space.new(12), addresses = List<u64>()
  [garbage, first, more_garbage, second] = List.filled_by(4, _ => {
    slot = space.add(node)
    addresses.push(space.newest_address())
    slot
  }) else panic("four")

  space.link(first, 0, second)
  space.link(second, 0, first)
  space.link(garbage, 0, more_garbage)
  space.link(more_garbage, 0, garbage)
  space.data(second)[0] = 42
  expect not space.has_room(Shape {})

  // The garbage may die young or old.
  if each(false, true) { space.promote_reachable() }
  for slot in [garbage, more_garbage, second] { space.release(slot) }
  if each(false, true) { space.promote_reachable() }
  space.begin_collection()
  expect addresses.map(address => space.forward(address)) == [none, 1, none, 2]
  space.finish_collection()

  objects = space.objects
  expect space.roots.get(first) == 1 and space.used() == 6 and objects.count() == 3
  expect objects.references(1) == [2] and objects.references(2) == [1] and objects.data(2) == [42]
}

test "data that looks like a pointer keeps nothing alive, and isn't rewritten" {
  var space = Space.new(9)
  space.release(space.add(node))
  garbage = space.add(node)
  pointer = u64(space.roots.get(garbage))
  kept = space.add(node)
  space.data(kept)[0] = pointer
  space.release(garbage)
  space.collect()
  expect space.used() == 3 and space.data(kept)[0] == pointer
}

test "a new object shows nothing of the one whose memory it reuses" {
  var space = Space.new(3)
  earlier = space.add(node)
  space.link(earlier, 0, earlier)
  space.data(earlier).fill(7)
  space.release(earlier)
  space.collect()
  object = space.add(node)
  expect space.follow(object, 0) is none
  expect space.data(object)[0] == 0
}

test "young garbage counts as used, though its memory is used again" {
  var space = Space.new(1 << 20)
  for _ in 0..1000 { space.release(space.add(Shape { data_words: 999 })) }
  expect space.used() == 1_000_000
  expect space.objects.words_in(null + 1, space.objects.count()) <= largest_nursery + 1000
}

test "linking and following a young object over and over takes no more memory" {
  var space = Space.new(100)
  holder = space.add(node)
  space.collect()
  young = space.add(node)
  for _ in 0..100 {
    space.link(holder, 0, young)
    space.release(space.follow(holder, 0) else panic("it was just linked"))
    space.unlink(holder, 0)
  }

  expect space.remembered.size == 1 and space.roots.young_slots.size == 2
}

test "a few gaps are left in place, and are closed once they add up" {
  var space = Space.new(10_000)
  slots = List.filled_by(1000, _ => space.add(node))
  for at, slot in slots { space.data(slot)[0] = u64(at) }
  space.promote_reachable()
  for round in 0..10 {
    for at in round..1000 by 10 { space.release(slots[at]) }
    space.collect()

    expect space.used() == 3 * (900 - 100 * round)
    expect 2 * space.garbage.words <= space.used()
    if round == 0 { expect space.garbage.words == 300 }
    for at, slot in slots {
      if at % 10 > round { expect space.data(slot)[0] == u64(at) }
    }
  }
}

test "a heap that needed all of its memory leaves no gaps" {
  var space = Space.new(3000)
  slots = List.filled_by(1000, _ => space.add(node))
  space.release(slots[0])
  space.collect()
  expect space.garbage.words == 0 and space.objects.count() == 1 + 999
}

// This is slow to move, so the dead before it are never worth compacting for their memory.
const texture = Shape { data_words: 100_000 }

test "however little memory the dead take, few are left for each live object" (
  runs: List<(Bool, u8)>,
) {
  var space = Space.new(1 << 24), doomed = List<Size>(), living = 1
  for (lives, length) in runs.first_items(30) {
    for _ in 0..if lives { length % 8 } else { length } {
      slot = space.add(Shape {})
      if lives { living += 1 } else { doomed.push(slot) }
    }
  }

  _ = space.add(texture)
  for slot in doomed { space.release(slot) }
  space.collect()
  dead = space.objects.count() - 1 - living
  expect dead <= 4 * (living + 1) + 512

  // But a few deaths don't move the texture.
  if doomed.size <= 100 { expect dead == doomed.size }
}

test "a survivor's links are updated, though a dead neighbor's are passed over" {
  var space = Space.new(1 << 24)
  [first, dead, last] =
    [node, Shape { references: 1000 }, node].map(shape => space.add(shape)) else panic("three")
  for _ in 0..block_size { _ = space.add(Shape { data_words: 1000 }) }
  garbage = List.filled_by(2 * block_size, _ => space.add(node))
  target = space.add(node)
  for slot in [first, dead, last] { space.link(slot, 0, target) }
  before = space.roots.get(target)
  for slot in garbage + [dead] { space.release(slot) }
  space.collect()

  moved = space.roots.get(target)
  expect moved < before and space.objects.references(2)[0] == before
  for slot in [first, last] {
    expect space.objects.references(space.roots.get(slot)) == [moved]
  }
}
