// A collection's time depends on what the heap holds now, and not on the most that it ever held.

import survivors { Heap, Sampler, Settings, Shape, Site }

const site = Site(1)
const peak_size = 1_000_000
const node = Shape { references: 1 }

// Any work for each thing that's gone, or even for each 64 of them, takes far longer than this.
const most_slowdown = 10

type Peak = allocated_roots | followed_roots | chain | old_links | large_object

// Fills the heap in one way, and lets go of it all.
fn pass_through(edit heap: Heap, peak: Peak) {
  match peak {
    :allocated_roots => {
      roots = List.filled_by(peak_size, _ => heap.allocate(node, site))
      for root in take roots { heap.release(root) }
    }
    :followed_roots => {
      object = heap.allocate(node, site)
      heap.link(object, 0, object)
      roots = List.filled_by(peak_size, _ => heap.follow(object, 0) else panic("it was linked"))
      for root in take roots { heap.release(root) }
      heap.release(object)
    }
    :chain => {
      var head = heap.allocate(node, site)
      for _ in 0..peak_size {
        next = heap.allocate(node, site)
        heap.link(next, 0, head)
        heap.release(replace(edit head, next))
      }

      heap.release(head)
    }
    :old_links => {
      holder = heap.allocate(Shape { references: peak_size }, site)
      heap.collect()
      young = heap.allocate(node, site)
      for field in 0..peak_size { heap.link(holder, field, young) }
      heap.release(young)
      heap.release(holder)
    }
    :large_object => heap.release(heap.allocate(Shape { data_words: peak_size }, site))
  }
}

// This takes the best of many tries, so that a busy machine doesn't matter.
fn time_of_frames(edit heap: Heap) -> Duration {
  // A root that's made now may get the last of the slots that the peak needed.
  kept = heap.allocate(node, site)
  var best: Duration = 1h
  for _ in 0..20 {
    start = Clock.monotonic()
    for _ in 0..100 {
      object = heap.allocate(node, site)
      heap.link(kept, 0, object)
      heap.release(object)
      heap.collect()
    }

    best = min(best, Clock.monotonic() - start)
  }

  best
}

fn new_heap() -> Heap {
  Heap.new(64 << 20, Sampler.new(1, Settings { mean_interval: 1, table_size: 2 * peak_size }))
}

fn main() -> u8 {
  var status: u8 = 0
  for peak in Peak.all {
    var fresh = new_heap(), used = new_heap()
    pass_through(edit used, peak)
    (usual, after_peak) = (time_of_frames(edit fresh), time_of_frames(edit used))
    Console.print("{peak}: 100 frames take {after_peak}, and {usual} in a new heap")
    if after_peak > usual * most_slowdown { status = 1 }
  }

  status
}
