// One bit for each object in the heap, set if the object is live.
//
// Compaction keeps objects in order, so an object's new position is the number of live ones before
// it. The map can therefore say where an object went even after its old place is overwritten.

internal const block_size = 64

internal type LiveMap {
  internal readonly blocks: List<u64>,
  // The objects before this one stay where they are.
  internal readonly first_moved: Size = 0,
  // For each block from that object's on, the new position of its first live object.
  block_positions: List<Size> = [],
}

// Returns a map in which only the first object is live.
internal fn LiveMap.of_null() -> LiveMap { LiveMap { blocks: [1] } }

// Makes room for `count` objects. Those that are new to the map aren't marked.
internal fn LiveMap.cover(edit self, count: Size) { @blocks.grow_to(count / block_size + 1, 0) }

internal inline fn LiveMap.has(self, object: Size) -> Bool {
  (@blocks[object / block_size] & bit_of(object)) != 0
}

internal inline fn LiveMap.mark(edit self, object: Size) {
  @blocks[object / block_size] |= bit_of(object)
}

// Marks the objects in `first..end`, and forgets all after them.
internal fn LiveMap.mark_only(edit self, first: Size, end: Size) {
  require first <= end

  @blocks.truncate(first / block_size + 1)
  @blocks[first / block_size] |= ~bits_below(first)
  @blocks.grow_to(end / block_size + 1, u64.max_value())
  @blocks[end / block_size] &= bits_below(end)
}

// Adds another map's objects from `first` on, after a gap that keeps their places in their blocks.
internal fn LiveMap.append(edit self, other: LiveMap, first: Size) {
  @blocks.push(other.blocks[first / block_size] & ~bits_below(first))
  @blocks.extend(other.blocks[first / block_size + 1..])
}

// Where an object would be in this map, if another's from `first` on were appended now.
internal inline fn LiveMap.position_after_append(self, object: Size, first: Size) -> Int {
  object + (@blocks.size - first / block_size) * block_size
}

// Ends the marking, and works out where the objects will be if those from `first` on are compacted.
internal inline fn LiveMap.plan_moves(edit self, first: Size) {
  @first_moved = first
  @block_positions.grow_to(@blocks.size, 0)
  var position = first - (@blocks[first / block_size] & bits_below(first)).count_ones()
  for block in first / block_size..@blocks.size {
    @block_positions[block] = position
    position += @blocks[block].count_ones()
  }
}

internal inline fn LiveMap.new_position(self, object: Size) -> Size {
  // No object moves up, so `max` and `min` pick out those that stay, with no branch to mispredict.
  moved = max(object, @first_moved)
  block = moved / block_size
  min(object, @block_positions[block] + (@blocks[block] & bits_below(moved)).count_ones())
}

internal inline fn LiveMap.forward(self, object: Size) -> Size? {
  if @has(object) { @new_position(object) } else { none }
}

// Moves each of this map's marks to where `live` says that its object goes, or drops it.
internal inline fn LiveMap.follow_moves(edit self, live: LiveMap) {
  var moving = ~bits_below(live.first_moved)
  for block in live.first_moved / block_size..live.blocks.size {
    var bits = @blocks[block] & moving & live.blocks[block]
    @blocks[block] &= ~replace(edit moving, u64.max_value())
    while bits != 0 {
      @mark(live.new_position(block * block_size + bits.trailing_zeros()))
      bits &= bits - 1
    }
  }
}

// Returns the first dead object in `start..end`, or else `end`.
internal inline fn LiveMap.next_dead(self, start: Size, end: Size) -> Size {
  var mask = ~bits_below(start)
  for block in start / block_size..end.ceil_div(block_size) {
    bits = ~@blocks[block] & mask
    if bits != 0 { return min(block * block_size + bits.trailing_zeros(), end) }
    mask = u64.max_value()
  }

  end
}

// The bit of an object's block that stands for it.
internal fn bit_of(object: Size) -> u64 { u64(1) << (object % block_size) }

// The bits of an object's block that stand for the objects before it.
internal fn bits_below(object: Size) -> u64 { bit_of(object) - 1 }
