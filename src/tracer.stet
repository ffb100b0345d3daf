// Finds every object that the marked ones lead to.
//
// Following each reference as it's found would miss the cache at every step. So the tracer sweeps
// from the newest object to the oldest, and scans those that are marked. Only an object that the
// sweep has passed goes on a stack. If many do, they're left for another sweep.

import ./live_map { LiveMap, bit_of, bits_below, block_size }
import ./objects { Objects, Pointer, null }

const few_links = 4
const batch_size = few_links * block_size

// Its lists are kept between collections only to reuse their memory.
internal type Tracer {
  // A bit for each object that has been scanned, or is on the stack.
  claimed: List<u64> = [],
  stack: List<Pointer> = [],
  stack_limit: Size = 0,
  has_overflowed: Bool = false,
}

internal fn Tracer.new() -> Tracer { Tracer {} }

// Marks all that the marked objects from `first` on lead to. Those before it aren't scanned.
internal simd fn Tracer.trace(edit self, objects: Objects, first: Pointer, edit live: LiveMap) {
  first_block = first / block_size
  @claimed.truncate(first_block)
  @claimed.grow_to(live.blocks.size, 0)
  @claimed[first_block] = bits_below(first)
  @stack_limit = live.blocks.size - first_block
  var batch = [null; batch_size]
  loop {
    @has_overflowed = false
    for block in reverse first_block..@claimed.size {
      bits = live.blocks[block] & ~@claimed[block]
      if bits == 0 { continue }
      @claimed[block] |= bits
      swept_from = block * block_size
      if first == 0 { prefetch_before(objects, swept_from) }
      @scan_block(objects, swept_from, bits, edit batch, edit live)
      while @stack.pop() is some(object) {
        @scan(objects.references(object), swept_from, edit live)
      }
    }

    if not @has_overflowed { return }
  }
}

inline fn prefetch_before(objects: Objects, swept_from: Pointer) {
  if swept_from < 6 * block_size { return }
  for offset in 0..block_size by 4 {
    objects.starts.prefetch(swept_from - 6 * block_size + offset)
  }

  from = objects.starts[swept_from - 3 * block_size].link
  for offset in 0..2 * block_size by 8 { objects.links.prefetch(from + offset) }
}

// A loop over each object's few references would often be mispredicted. So those are gathered in a
// batch, by copying a fixed number and keeping as many as the object has.
inline fn Tracer.scan_block(
  edit self,
  objects: Objects,
  first: Pointer,
  to_scan: u64,
  edit batch: [Pointer; batch_size],
  edit live: LiveMap,
) {
  starts = objects.starts[first..]
  links = objects.links[..]
  var bits = to_scan, gathered = 0, large: u64 = 0
  while bits != 0 {
    offset = bits.trailing_zeros()
    from = starts[offset].link
    count = starts[offset + 1].link - from
    if count <= few_links and from + few_links <= links.size {
      batch[gathered..][..few_links].copy_from(links[from..][..few_links])
      gathered += count
    } else {
      large |= bit_of(offset)
    }

    bits &= bits - 1
  }

  @scan(batch[..gathered], first, edit live)
  while large != 0 {
    @scan(objects.references(first + large.trailing_zeros()), first, edit live)
    large &= large - 1
  }
}

inline fn Tracer.scan(edit self, targets: [Pointer], swept_from: Pointer, edit live: LiveMap) {
  for target in targets {
    if (target >= swept_from) & (not live.has(target)) { @push(target) }
    live.mark(target)
  }
}

// The stack holds an object for each block that a sweep looks at. So each extra sweep is paid for
// by as many newly marked objects, and tracing takes linear time.
inline fn Tracer.push(edit self, object: Pointer) {
  if @stack.size == @stack_limit {
    @has_overflowed = true
  } else {
    @claimed[object / block_size] |= bit_of(object)
    @stack.push(object)
  }
}
