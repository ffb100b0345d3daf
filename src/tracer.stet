// Finds every object that the marked ones lead to.
//
// Following each reference as it's found would miss the cache at every step. So the tracer sweeps
// from the newest object to the oldest, and scans those that are marked. Only an object that the
// sweep has passed goes on a stack. If many do, they're left for another sweep.

import ./live_map { LiveMap, bit_of, block_size }
import ./objects { Objects, Pointer }

// Its lists are kept between collections only to reuse their memory.
internal type Tracer {
  // A bit for each object that has been scanned, or is on the stack.
  claimed: List<u64> = [],
  stack: List<Pointer> = [],
  has_overflowed: Bool = false,
}

internal fn Tracer.new() -> Tracer { Tracer {} }

internal simd fn Tracer.trace(edit self, objects: Objects, edit live: LiveMap) {
  @claimed.clear()
  @claimed.grow_to(live.blocks.size, 0)
  loop {
    @has_overflowed = false
    for block in reverse 0..@claimed.size {
      swept_from = block * block_size
      var bits = live.blocks[block] & ~@claimed[block]
      @claimed[block] |= bits
      while bits != 0 {
        @scan(objects.references(swept_from + bits.trailing_zeros()), swept_from, edit live)
        bits &= bits - 1
      }

      while @stack.pop() is some(object) {
        @scan(objects.references(object), swept_from, edit live)
      }
    }

    if not @has_overflowed { return }
  }
}

inline fn Tracer.scan(edit self, targets: [Pointer], swept_from: Pointer, edit live: LiveMap) {
  for target in targets {
    if target >= swept_from and not live.has(target) { @push(target) }
    live.mark(target)
  }
}

// The stack holds an object for each block that a sweep looks at. So each extra sweep is paid for
// by as many newly marked objects, and tracing takes linear time.
inline fn Tracer.push(edit self, object: Pointer) {
  if @stack.size == @claimed.size {
    @has_overflowed = true
  } else {
    @claimed[object / block_size] |= bit_of(object)
    @stack.push(object)
  }
}
