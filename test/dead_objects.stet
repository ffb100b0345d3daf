// Collections don't stay slow because of objects that have died, wherever they lay among the
// living. This draws heaps, and times each against one that only ever had its survivors.

import random { Rng }
import survivors { Heap, Root, Shape, Site }
import ./timing { play_frame, stays_quick, time_of_frames }

const site = Site(1)
const heaps = 150
const frames = 50
const tries = 7

// Objects that are allocated together. Every `spacing`th of them lives, or none does.
data Batch { objects: Size, shape: Shape, spacing: Size? }

// Each order of magnitude is about as likely as another.
fn draw_up_to(most: Size, edit rng: Rng) -> Size {
  F64(most + 1).pow(rng.float()).to_int_clamped(1, most)
}

fn draw_batch(edit rng: Rng) -> Batch {
  // Textures are quick to collect and slow to move.
  if rng.chance(0.5) {
    return Batch { objects: rng.between(1, 20), shape: Shape { data_words: 131_071 }, spacing: 1 }
  }

  fields = draw_up_to(if rng.chance(0.7) { 8 } else { 500_000 }, edit rng)
  references = if rng.chance(0.5) { fields } else { 0 }
  Batch {
    objects: draw_up_to(100, edit rng) * 5000 / fields + 1,
    shape: Shape { references: u32(references), data_words: u32(fields - references) },
    spacing: if rng.chance(0.5) { none } else { 1 + draw_up_to(10_000, edit rng) },
  }
}

// The others die in stages, with a collection after each.
fn heap_of(batches: [Batch], stages: Size, has_others: Bool) -> Heap {
  var heap = Heap.new(1 << 30), doomed = List<Root>()
  for batch in batches {
    for at in 1..=batch.objects {
      lives = batch.spacing is some(spacing) and at % spacing == 0
      if not lives and not has_others { continue }
      object = heap.allocate(batch.shape, site)
      if batch.shape.references > 0 { heap.link(object, 0, object) }
      if not lives { doomed.push(object) }
    }
  }

  for stage in reverse 0..stages {
    for root in take doomed.split_off(doomed.size * stage / (stage + 1)) { heap.release(root) }
    heap.collect()
  }

  heap
}

fn main() -> u8 {
  var status: u8 = 0
  for seed in 0..heaps {
    var rng = random.new(u64(seed))
    batches = List.filled_by(rng.between(2, 6), _ => draw_batch(edit rng))
    stages = rng.between(1, 3)
    var fresh = heap_of(batches, stages, false), used = heap_of(batches, stages, true)

    // At first, the frames' own garbage may still be left in the survivors' last block.
    for _ in 0..frames {
      play_frame(edit fresh)
      play_frame(edit used)
    }

    is_quick = stays_quick(
      "heap {seed}",
      tries,
      limit => time_of_frames(frames, limit, () => play_frame(edit fresh)),
      limit => time_of_frames(frames, limit, () => play_frame(edit used)),
    )
    if not is_quick {
      Console.print("  that's too slow, for {batches}")
      status = 1
    }
  }

  status
}
