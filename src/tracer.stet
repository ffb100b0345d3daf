// Finds every object that the marked ones lead to.
//
// Following each reference as it's found would miss the cache at every step. So the tracer sweeps
// from the newest block of objects to the oldest, and scans those that are marked. Only an object
// that the sweep has passed goes on a stack. If many do, they're left for another sweep.

import ./live_map { LiveMap, bit_of, bits_below, block_size }
import ./objects { Objects, Pointer, null }

const few_links = 4
const batch_size = few_links * block_size

// Its lists are kept between collections only to reuse their memory.
internal type Tracer {
  // A bit for each object that has been scanned, or is on the stack.
  claimed: List<u64> = [],
  stack: List<Pointer> = [],
  stack_limit: Size = 0,
  has_overflowed: Bool = false,
}

internal fn Tracer.new() -> Tracer { Tracer {} }

// Marks all that the marked objects from `first` on lead to. Those before it aren't scanned.
internal simd fn Tracer.trace(edit self, objects: Objects, first: Pointer, edit live: LiveMap) {
  first_block = first / block_size
  @claimed.truncate(first_block)
  @claimed.grow_to(live.blocks.size, 0)
  @claimed[first_block] = bits_below(first)
  @stack_limit = live.blocks.size - first_block

  var batch = [null; batch_size]
  loop {
    @has_overflowed = false
    for block in reverse first_block..@claimed.size {
      bits = @claim_block(block, objects, live)
      if bits == 0 { continue }
      if first == null { prefetch_before(objects, block) }  // A nursery is in the cache already.
      (gathered, skipped) = gather_links(objects, block, bits, edit batch)
      @scan(batch[..gathered], block, edit live)
      @finish_block(block, skipped, objects, edit live)
    }

    if not @has_overflowed { return }
  }
}

// Returns the bits of a block's objects that are waiting to be scanned, for the caller to do that.
inline fn Tracer.claim_block(edit self, block: Size, objects: Objects, live: LiveMap) -> u64 {
  bits = live.blocks[block] & objects.linked.blocks[block] & ~@claimed[block]
  @claimed[block] |= bits
  bits
}

// Scans the skipped objects one at a time, and then any more in this block or on the stack.
inline fn Tracer.finish_block(
  edit self,
  block: Size,
  skipped: u64,
  objects: Objects,
  edit live: LiveMap,
) {
  var bits = skipped
  loop {
    while bits != 0 {
      @scan(objects.references(block * block_size + bits.trailing_zeros()), block, edit live)
      bits &= bits - 1
    }

    while @stack.pop() is some(object) { @scan(objects.references(object), block, edit live) }
    bits = @claim_block(block, objects, live)
    if bits == 0 { return }
  }
}

// `block` is the one that the sweep has reached.
inline fn Tracer.scan(edit self, targets: [Pointer], block: Size, edit live: LiveMap) {
  for target in targets {
    if target / block_size > block and not live.has(target) { @push(target) }
    live.mark(target)
  }
}

// The stack holds an object for each block that a sweep looks at. So each extra sweep is paid for
// by as many newly marked objects, and tracing takes linear time.
inline fn Tracer.push(edit self, object: Pointer) {
  if @stack.size == @stack_limit {
    @has_overflowed = true
  } else {
    @claimed[object / block_size] |= bit_of(object)
    @stack.push(object)
  }
}

// A loop over each object's few references would often be mispredicted. So this gathers them in a
// batch, by copying a fixed number and keeping as many as the object has. It returns how many it
// gathered, and the bits of the objects that it had to skip.
inline fn gather_links(
  objects: Objects,
  block: Size,
  wanted: u64,
  edit batch: [Pointer; batch_size],
) -> (Int, u64) {
  starts = objects.starts[block * block_size..]
  links = objects.links[..]
  var bits = wanted, gathered = 0, skipped: u64 = 0
  while bits != 0 {
    offset = bits.trailing_zeros()
    from = starts[offset].link
    count = starts[offset + 1].link - from
    if count <= few_links and from + few_links <= links.size {
      batch[gathered..][..few_links].copy_from(links[from..][..few_links])
      gathered += count
    } else {
      skipped |= bit_of(offset)
    }

    bits &= bits - 1
  }

  (gathered, skipped)
}

// Fetches the starts of a block that's well ahead of the sweep, and the links of a nearer one.
inline fn prefetch_before(objects: Objects, block: Size) {
  if block < 6 { return }
  for offset in 0..block_size by 4 { objects.starts.prefetch((block - 6) * block_size + offset) }
  from = objects.starts[(block - 3) * block_size].link
  for offset in 0..2 * block_size by 8 { objects.links.prefetch(from + offset) }
}
