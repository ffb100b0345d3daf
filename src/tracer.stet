// Finds every object that the marked ones lead to.
//
// Following each reference as it's found would miss the cache at every step. So the tracer sweeps
// from the newest block of objects to the oldest, and scans those that are marked. Only an object
// that the sweep has passed goes on a stack. If many do, they're left for another sweep.

import ./live_map { LiveMap, bit_of, bits_below, block_size, is_set, lowest_bit }
import ./objects { Objects, Pointer, null }

const few_links = 4
const batch_size = few_links * block_size

// Its lists are kept between collections only to reuse their memory.
internal type Tracer {
  // A bit for each object that has been scanned, or is on the stack.
  claimed: List<u64> = [],
  stack: List<Pointer> = [],
  stack_limit: Size = 0,
  has_overflowed: Bool = false,
}

internal fn Tracer.new() -> Tracer { Tracer {} }

// A set of objects, for proofs, with a flag for each one.
internal type Bound = ProofOnly<List<Bool>>

internal spec fn is_in(bound: [Bool], object: Int) -> Bool { bound.get(object) == true }

// Whether no reference leads out of a set.
internal spec fn is_closed(bound: [Bool], objects: Objects) -> Bool {
  every object: Size {
    every field: Size {
      if is_in(bound, object) { is_in(bound, objects.target(object, field)) }
    }
  }
}

internal spec fn stays_in(live: LiveMap, bound: [Bool]) -> Bool {
  every object: Size {
    if live.marks(object) { is_in(bound, object) }
  }
}

// Whether all of an object's targets are marked.
internal spec fn is_scanned(object: Int, objects: Objects, live: LiveMap) -> Bool {
  every field in 0..objects.link_count(object) { live.marks(objects.target(object, field)) }
}

// Marks all that the marked objects from `first` on lead to. Those before it aren't scanned.
// It marks nothing else, since it stays within any closed set that it starts in.
internal simd fn Tracer.trace(
  edit self,
  objects: Objects,
  first: Pointer,
  edit live: LiveMap,
  bound: Bound,
) {
  proved require objects.is_valid()
    and live.marks(null)
    and is_closed(bound, objects)
    and stays_in(live, bound)
  claim live.includes(old live) and stays_in(live, bound)
  claim every object in first..live.end() {
    if live.marks(object) { is_scanned(object, objects, live) }
  }

  first_block = first / block_size
  @claimed.truncate(first_block)
  @claimed.grow_to(live.blocks.size, 0)
  @claimed[first_block] = bits_below(first)
  @stack.clear()
  @stack_limit = live.blocks.size - first_block

  var batch = [null; batch_size]
  loop {
    invariant live.includes(old live) and @is_sound(live, bound) and @stack.is_empty()
    invariant every object in first..live.end() { not @owes(object, objects, live) }

    @has_overflowed = false
    for block in reverse first_block..@claimed.size {
      // All that's claimed has been scanned, and only an overflow leaves any behind the sweep.
      invariant every object in first..live.end() { not @owes(object, objects, live) }
      invariant @has_swept(block, objects, live)

      bits = @claim_block(block, objects, live)
      if bits == 0 { continue }
      if first == null { prefetch_before(objects, block) }  // A nursery is in the cache already.
      (gathered, skipped) = gather_links(objects, block, bits, edit batch, bound)
      @scan(batch[..gathered], block, edit live, proof_only(objects), bound)
      prove every offset in 0..block_size {
        if has_bit(bits, offset) and not has_bit(skipped, offset) {
          is_scanned(block * block_size + offset, objects, live)
        }
      }

      @finish_block(block, skipped, objects, edit live, bound)
    }

    if not @has_overflowed { return }
  }
}

spec fn Tracer.is_sound(self, live: LiveMap, bound: [Bool]) -> Bool {
  @claimed.size == live.blocks.size
    and stays_in(live, bound)
    and every object in @stack { is_in(bound, object) }
}

// Whether an object has been claimed, but has yet to be scanned and isn't on the stack.
spec fn Tracer.owes(self, object: Int, objects: Objects, live: LiveMap) -> Bool {
  is_set(@claimed, object)
    and not is_scanned(object, objects, live)
    and not any held in @stack { held == object }
}

spec fn Tracer.is_waiting(self, object: Int, objects: Objects, live: LiveMap) -> Bool {
  live.marks(object) and objects.linked.marks(object) and not is_set(@claimed, object)
}

// Whether nothing is waiting from this block on, or else there will be another sweep.
spec fn Tracer.has_swept(self, block: Int, objects: Objects, live: LiveMap) -> Bool {
  @has_overflowed
    or every object in block * block_size..live.end() { not @is_waiting(object, objects, live) }
}

// Whether all of some bits of a block are for objects in a set.
spec fn are_in(bound: [Bool], block: Int, bits: u64) -> Bool {
  every offset in 0..block_size {
    if has_bit(bits, offset) { is_in(bound, block * block_size + offset) }
  }
}

spec fn is_among(object: Int, block: Int, bits: u64) -> Bool {
  has_bit(bits, object - block * block_size)
}

// Returns the bits of a block's objects that are waiting to be scanned, for the caller to do that.
inline fn Tracer.claim_block(edit self, block: Size, objects: Objects, live: LiveMap) -> u64 {
  claim @claimed.size == old @claimed.size
  claim every offset in 0..block_size {
    has_bit(result, offset) == (old self).is_waiting(block * block_size + offset, objects, live)
  }

  claim every object: Size {
    is_set(@claimed, object) == (is_set(old @claimed, object) or is_among(object, block, result))
  }

  claim every object in block * block_size..(block + 1) * block_size {
    not @is_waiting(object, objects, live)
  }

  bits = live.blocks[block] & objects.linked.blocks[block] & ~@claimed[block]
  @claimed[block] |= bits
  bits
}

// Scans the skipped objects one at a time, and then any more in this block or on the stack.
inline fn Tracer.finish_block(
  edit self,
  block: Size,
  skipped: u64,
  objects: Objects,
  edit live: LiveMap,
  bound: Bound,
) {
  proved require is_closed(bound, objects)
    and @is_sound(live, bound)
    and are_in(bound, block, skipped)
  proved require @has_swept(block + 1, objects, live)
  claim live.includes(old live)
    and @is_sound(live, bound)
    and @stack.is_empty()
    and @has_swept(block, objects, live)
  claim every object: Size {
    if @owes(object, objects, live) {
      (old self).owes(object, objects, old live) and not is_among(object, block, skipped)
    }
  }

  var bits = skipped
  loop {
    invariant every object: Size {
      if @owes(object, objects, live) and not is_among(object, block, bits) {
        (old self).owes(object, objects, old live) and not is_among(object, block, skipped)
      }
    }

    @scan_each(block, bits, objects, edit live, bound)
    @scan_stack(block, objects, edit live, bound)
    bits = @claim_block(block, objects, live)
    if bits == 0 { return }
  }
}

// Whether some scanning has left a tracer sound, and owing nothing that it didn't before.
spec fn Tracer.has_advanced(
  self,
  live: LiveMap,
  before: Tracer,
  live_before: LiveMap,
  block: Int,
  objects: Objects,
  bound: [Bool],
) -> Bool {
  live.includes(live_before)
    and @is_sound(live, bound)
    and @has_swept(block + 1, objects, live)
    and every object: Size {
      if @owes(object, objects, live) { before.owes(object, objects, live_before) }
    }
}

inline fn Tracer.scan_each(
  edit self,
  block: Size,
  wanted: u64,
  objects: Objects,
  edit live: LiveMap,
  bound: Bound,
) {
  proved require is_closed(bound, objects)
    and @is_sound(live, bound)
    and are_in(bound, block, wanted)
  proved require @has_swept(block + 1, objects, live)
  claim @has_advanced(live, old self, old live, block, objects, bound)
  claim every object: Size {
    if is_among(object, block, wanted) { is_scanned(object, objects, live) }
  }

  var bits = wanted
  while bits != 0 {
    proof lowest_bit(bits)
    @scan_object(block * block_size + bits.trailing_zeros(), block, objects, edit live, bound)
    bits &= bits - 1
  }
}

inline fn Tracer.scan_stack(
  edit self,
  block: Size,
  objects: Objects,
  edit live: LiveMap,
  bound: Bound,
) {
  proved require is_closed(bound, objects)
    and @is_sound(live, bound)
    and @has_swept(block + 1, objects, live)
  claim @has_advanced(live, old self, old live, block, objects, bound) and @stack.is_empty()

  while @stack.pop() is some(object) {
    invariant @has_advanced(live, old self, old live, block, objects, bound)

    @scan_object(object, block, objects, edit live, bound)
  }
}

inline fn Tracer.scan_object(
  edit self,
  object: Pointer,
  block: Size,
  objects: Objects,
  edit live: LiveMap,
  bound: Bound,
) {
  proved require is_closed(bound, objects) and @is_sound(live, bound) and is_in(bound, object)
  proved require @has_swept(block + 1, objects, live)
  claim @has_advanced(live, old self, old live, block, objects, bound)
    and is_scanned(object, objects, live)

  @scan(objects.references(object), block, edit live, proof_only(objects), bound)
}

// `block` is the one that the sweep has reached.
inline fn Tracer.scan(
  edit self,
  targets: [Pointer],
  block: Size,
  edit live: LiveMap,
  objects: ProofOnly<Objects>,
  bound: Bound,
) {
  proved require @is_sound(live, bound) and every target in targets { is_in(bound, target) }
  proved require @has_swept(block + 1, objects, live)
  claim @has_advanced(live, old self, old live, block, objects, bound)
  claim every target in targets { live.marks(target) }

  for target in targets {
    if target / block_size > block and not live.has(target) { @push(target) }
    live.mark(target)
  }
}

// The stack holds an object for each block that a sweep looks at. So each extra sweep is paid for
// by as many newly marked objects, and tracing takes linear time.
inline fn Tracer.push(edit self, object: Pointer) {
  claim @claimed.size == old @claimed.size
  claim (@has_overflowed and @stack == old @stack and @claimed == old @claimed)
    or (@has_overflowed == old @has_overflowed
      and @stack == old @stack + [object]
      and every each: Size {
        is_set(@claimed, each) == (each == object or is_set(old @claimed, each))
      })

  if @stack.size == @stack_limit {
    @has_overflowed = true
  } else {
    @claimed[object / block_size] |= bit_of(object)
    @stack.push(object)
  }
}

// A loop over each object's few references would often be mispredicted. So this gathers them in a
// batch, by copying a fixed number and keeping as many as the object has. It returns how many it
// gathered, and the bits of the objects that it had to skip.
inline fn gather_links(
  objects: Objects,
  block: Size,
  wanted: u64,
  edit batch: [Pointer; batch_size],
  bound: Bound,
) -> (Int, u64) {
  proved require objects.is_laid_out()
    and is_closed(bound, objects)
    and are_in(bound, block, wanted)
  claim 0 <= result.0 <= batch_size and are_in(bound, block, result.1)
  claim every at in 0..result.0 { is_in(bound, batch[at]) }
  claim every offset in 0..block_size {
    if has_bit(wanted, offset) {
      has_bit(result.1, offset)
        or is_gathered_in(batch[..result.0], block * block_size + offset, objects)
    }
  }

  starts = objects.starts[block * block_size..]
  links = objects.links[..]
  var bits = wanted, gathered = 0, skipped: u64 = 0
  while bits != 0 {
    invariant 0 <= gathered <= batch_size
      and are_in(bound, block, skipped)
      and are_in(bound, block, bits)
    invariant every each in 0..block_size {
      if has_bit(wanted, each) {
        has_bit(bits, each)
          or has_bit(skipped, each)
          or is_gathered_in(batch[..gathered], block * block_size + each, objects)
      }
    }

    proof lowest_bit(bits)
    offset = bits.trailing_zeros()
    from = starts[offset].link
    count = starts[offset + 1].link - from
    spec object = block * block_size + offset
    prove count == objects.link_count(object) and count >= 0 and is_in(bound, object)
    if count <= few_links and from + few_links <= links.size {
      spec before = batch[..gathered]
      batch[gathered..][..few_links].copy_from(links[from..][..few_links])
      prove every field in 0..count { batch[gathered + field] == objects.target(object, field) }

      gathered += count
      prove before.is_prefix_of(batch[..gathered])
      prove is_gathered_in(batch[..gathered], object, objects)
    } else {
      skipped |= bit_of(offset)
    }

    bits &= bits - 1
  }

  (gathered, skipped)
}

spec fn is_gathered_in(batch: [Pointer], object: Int, objects: Objects) -> Bool {
  every field in 0..objects.link_count(object) { batch.has(objects.target(object, field)) }
}

// Fetches the starts of a block that's well ahead of the sweep, and the links of a nearer one.
inline fn prefetch_before(objects: Objects, block: Size) {
  if block < 6 { return }
  for offset in 0..block_size by 4 { objects.starts.prefetch((block - 6) * block_size + offset) }
  from = objects.starts[(block - 3) * block_size].link
  for offset in 0..2 * block_size by 8 { objects.links.prefetch(from + offset) }
}
