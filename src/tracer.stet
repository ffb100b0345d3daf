// Finds every object that the marked ones lead to.
//
// Following each reference as it's found would miss the cache at every step. So the tracer sweeps
// from the newest object to the oldest, and scans those that are marked. Only an object that the
// sweep has passed goes on a stack. If many do, they're left for another sweep.

import ./live_map { LiveMap, bit_of, bits_below, block_size }
import ./objects { Objects, Pointer }

// Its lists are kept between collections only to reuse their memory.
internal type Tracer {
  // A bit for each object that has been scanned, or is on the stack.
  claimed: List<u64> = [],
  stack: List<Pointer> = [],
  stack_limit: Size = 0,
  has_overflowed: Bool = false,
}

internal fn Tracer.new() -> Tracer { Tracer {} }

// Marks all that the marked objects from `first` on lead to. Those before it aren't scanned.
internal simd fn Tracer.trace(edit self, objects: Objects, first: Pointer, edit live: LiveMap) {
  first_block = first / block_size
  @claimed.truncate(first_block)
  @claimed.grow_to(live.blocks.size, 0)
  @claimed[first_block] = bits_below(first)
  @stack_limit = live.blocks.size - first_block
  loop {
    @has_overflowed = false
    for block in reverse first_block..@claimed.size {
      swept_from = block * block_size
      var bits = live.blocks[block] & ~@claimed[block]
      @claimed[block] |= bits
      while bits != 0 {
        @scan(objects.references(swept_from + bits.trailing_zeros()), swept_from, edit live)
        bits &= bits - 1
      }

      while @stack.pop() is some(object) {
        @scan(objects.references(object), swept_from, edit live)
      }
    }

    if not @has_overflowed { return }
  }
}

inline fn Tracer.scan(edit self, targets: [Pointer], swept_from: Pointer, edit live: LiveMap) {
  for target in targets {
    if target >= swept_from and not live.has(target) { @push(target) }
    live.mark(target)
  }
}

// The stack holds an object for each block that a sweep looks at. So each extra sweep is paid for
// by as many newly marked objects, and tracing takes linear time.
inline fn Tracer.push(edit self, object: Pointer) {
  if @stack.size == @stack_limit {
    @has_overflowed = true
  } else {
    @claimed[object / block_size] |= bit_of(object)
    @stack.push(object)
  }
}
