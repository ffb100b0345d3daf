// One bit for each object in the heap, set if the object is live.
//
// Compaction keeps objects in order, so an object's new position is the number of live ones before
// it. The map can therefore say where an object went even after its old place is overwritten.

part proofs/live_map

internal const block_size = 64

internal type LiveMap {
  internal readonly blocks: List<u64>,
  // The objects before this one stay where they are.
  internal readonly first_moved: Size = 0,
  // For each block from that object's on, the new position of its first live object.
  block_positions: List<Size> = [],
}

internal spec fn is_set(blocks: [u64], object: Int) -> Bool {
  0 <= object < blocks.size * block_size
    and has_bit(blocks[object / block_size], object % block_size)
}

// How many of the objects before this one have their bits set.
internal spec fn set_before(blocks: [u64], object: Int) -> Int {
  claim 0 <= result <= max(object, 0)

  if object <= 0 {
    0
  } else {
    set_before(blocks, object - 1) + Int(is_set(blocks, object - 1))
  }
}

internal spec fn LiveMap.marks(self, object: Int) -> Bool { is_set(@blocks, object) }

// Whether it has all of another map's marks, and the same size.
internal spec fn LiveMap.includes(self, other: LiveMap) -> Bool {
  @blocks.size == other.blocks.size and every object: Size {
    if other.marks(object) { @marks(object) }
  }
}

// The first object that the map has no room for.
internal spec fn LiveMap.end(self) -> Int { @blocks.size * block_size }

// Whether an object has a place after compaction. One that's left as a gap does.
internal spec fn LiveMap.keeps(self, object: Int) -> Bool {
  0 <= object < @first_moved or @marks(object)
}

// Where an object is after compaction.
internal spec fn LiveMap.position(self, object: Int) -> Int {
  if object <= @first_moved { return object }
  @first_moved + set_before(@blocks, object) - set_before(@blocks, @first_moved)
}

internal spec fn LiveMap.is_planned(self) -> Bool {
  @first_moved < @end()
    and @blocks.size <= @block_positions.size
    and every block in @first_moved / block_size..@blocks.size {
      @block_positions[block]
        == @first_moved
          + set_before(@blocks, block * block_size)
          - set_before(@blocks, @first_moved)
    }
}

// Returns a map in which only the first object is live.
internal fn LiveMap.of_null() -> LiveMap {
  claim every object: Size { result.marks(object) == (object == 0) }
  claim set_before(result.blocks, result.end()) == 1

  LiveMap { blocks: [1] }
}

// Makes room for `count` objects. Those that are new to the map aren't marked.
internal fn LiveMap.cover(edit self, count: Size) {
  claim count < @end() and every object: Size { @marks(object) == (old self).marks(object) }

  @blocks.grow_to(count / block_size + 1, 0)
}

internal inline fn LiveMap.has(self, object: Size) -> Bool {
  claim result == @marks(object)

  (@blocks[object / block_size] & bit_of(object)) != 0
}

internal inline fn LiveMap.mark(edit self, object: Size) {
  claim @blocks.size == old @blocks.size
  claim every each: Size { @marks(each) == (each == object or (old self).marks(each)) }

  @blocks[object / block_size] |= bit_of(object)
}

// Marks the objects in `first..end`, and forgets all after them.
internal fn LiveMap.mark_only(edit self, first: Size, end: Size) {
  require first <= end
  claim @blocks.size == end / block_size + 1
  claim every object: Size {
    @marks(object) == if object < first { (old self).marks(object) } else { object < end }
  }

  @blocks.truncate(first / block_size + 1)
  @blocks[first / block_size] |= ~bits_below(first)
  @blocks.grow_to(end / block_size + 1, u64.max_value())
  prove every object in 0..@end() {
    @marks(object) == (object >= first or (old self).marks(object))
  }

  @blocks[end / block_size] &= bits_below(end)
}

// Adds another map's objects from `first` on, after a gap that keeps their places in their blocks.
internal fn LiveMap.append(edit self, other: LiveMap, first: Size) {
  spec shift = (old @blocks.size - first / block_size) * block_size

  claim @end() == other.end() + shift
  claim every object in 0..(old self).end() { @marks(object) == (old self).marks(object) }
  claim every object in (old self).end()..@end() {
    @marks(object) == (object - shift >= first and other.marks(object - shift))
  }

  @blocks.push(other.blocks[first / block_size] & ~bits_below(first))
  @blocks.extend(other.blocks[first / block_size + 1..])
}

// Where an object would be in this map, if another's from `first` on were appended now.
internal inline fn LiveMap.position_after_append(self, object: Size, first: Size) -> Int {
  object + (@blocks.size - first / block_size) * block_size
}

// Ends the marking, and works out where the objects will be if those from `first` on are compacted.
internal inline fn LiveMap.plan_moves(edit self, first: Size) {
  claim @is_planned() and @first_moved == first and @blocks == old @blocks

  @first_moved = first
  @block_positions.grow_to(@blocks.size, 0)
  var position = first - (@blocks[first / block_size] & bits_below(first)).count_ones()
  proof count_below(@blocks, first)
  for block in first / block_size..@blocks.size {
    invariant position
      == first + set_before(@blocks, block * block_size) - set_before(@blocks, first)
    invariant every done in first / block_size..block {
      @block_positions[done]
        == first + set_before(@blocks, done * block_size) - set_before(@blocks, first)
    }

    proof count_in_block(@blocks, block, 64)
    @block_positions[block] = position
    position += @blocks[block].count_ones()
  }
}

internal inline fn LiveMap.new_position(self, object: Size) -> Size {
  claim result <= object and if @is_planned() { result == @position(object) }

  // No object moves up, so `max` and `min` pick out those that stay, with no branch to mispredict.
  moved = max(object, @first_moved)
  block = moved / block_size
  proof count_below(@blocks, moved)
  proof counts_grow(@blocks, @first_moved, moved)
  min(object, @block_positions[block] + (@blocks[block] & bits_below(moved)).count_ones())
}

// Replaces each of a list's objects with its new position.
internal inline fn LiveMap.set_new_positions(self, edit objects: [Size]) {
  proved require @is_planned()
  claim every at, object in objects { object == @position((old objects)[at]) }

  for edit object in objects { object = @new_position(object) }
}

internal inline fn LiveMap.forward(self, object: Size) -> Size? {
  claim (result is not none) == @marks(object)
  claim if @is_planned() and result is some(position) { position == @position(object) }

  if @has(object) { @new_position(object) } else { none }
}

// Moves each of this map's marks to where `live` says that its object goes, or drops it.
internal inline fn LiveMap.follow_moves(edit self, live: LiveMap) {
  proved require live.is_planned()
  claim @has_followed(old self, live, live.end())

  var moving = ~bits_below(live.first_moved)
  for block in live.first_moved / block_size..live.blocks.size {
    invariant moving
      == if block == live.first_moved / block_size {
        ~bits_below(live.first_moved)
      } else {
        u64.max_value()
      }

    invariant @has_followed(old self, live, max(block * block_size, live.first_moved))
    invariant every object in block * block_size..live.end() {
      if (old self).marks(object) { @marks(object) }
    }

    spec done = max(block * block_size, live.first_moved)
    var bits = @blocks[block] & moving & live.blocks[block]
    @blocks[block] &= ~replace(edit moving, u64.max_value())

    prove every object in 0..done {
      if live.keeps(object) { 0 <= live.position(object) < done }
    } by {
      positions_are_in_order(live, object, done)
    }

    while bits != 0 {
      invariant @has_followed(old self, live, done) and @blocks.size == old @blocks.size

      invariant every object in done..(block + 1) * block_size {
        if live.marks(object) and (old self).marks(object) {
          has_bit(bits, object % block_size) or @marks(live.position(object))
        }
      }

      proof lowest_bit(bits)
      @mark(live.new_position(block * block_size + bits.trailing_zeros()))
      bits &= bits - 1
    }
  }
}

// Whether the marks that a map had before `end` are at their objects' new positions.
internal spec fn LiveMap.has_followed(self, before: LiveMap, live: LiveMap, end: Int) -> Bool {
  every object in 0..end {
    if before.marks(object) and live.keeps(object) { @marks(live.position(object)) }
  }
}

// Returns the first dead object in `start..end`, or else `end`.
internal inline fn LiveMap.next_dead(self, start: Size, end: Size) -> Size {
  claim min(start, end) <= result <= end and (result == end or not @marks(result))
  claim every object in start..result { @marks(object) }

  var mask = ~bits_below(start)
  for block in start / block_size..end.ceil_div(block_size) {
    invariant mask == if block == start / block_size { ~bits_below(start) } else { u64.max_value() }
    invariant every object in start..block * block_size { @marks(object) }

    bits = ~@blocks[block] & mask
    prove every offset in 0..block_size {
      has_bit(bits, offset)
        == (block * block_size + offset >= start and not @marks(block * block_size + offset))
    }

    if bits != 0 { return min(block * block_size + bits.trailing_zeros(), end) }
    mask = u64.max_value()
  }

  end
}

// The bit of an object's block that stands for it.
internal fn bit_of(object: Size) -> u64 { u64(1) << (object % block_size) }

// The bits of an object's block that stand for the objects before it.
internal fn bits_below(object: Size) -> u64 { bit_of(object) - 1 }
