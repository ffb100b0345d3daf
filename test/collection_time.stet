// A collection's time depends on what the heap holds now, and not on the most that it ever held.

import survivors { Heap, Root, Sampler, Settings, Shape, Site }
import ./timing { stays_quick, time_of_frames }

const site = Site(1)
const peak_size = 1_000_000
const node = Shape { references: 1 }
const frames = 100
const tries = 20

type Peak = allocated_roots | followed_roots | chain | old_links | large_object

// Fills the heap in one way, and lets go of it all.
fn pass_through(edit heap: Heap, peak: Peak) {
  match peak {
    :allocated_roots => {
      roots = List.filled_by(peak_size, _ => heap.allocate(node, site))
      for root in take roots { heap.release(root) }
    }
    :followed_roots => {
      object = heap.allocate(node, site)
      heap.link(object, 0, object)
      roots = List.filled_by(peak_size, _ => heap.follow(object, 0) else panic("it was linked"))
      for root in take roots { heap.release(root) }
      heap.release(object)
    }
    :chain => {
      var head = heap.allocate(node, site)
      for _ in 0..peak_size {
        next = heap.allocate(node, site)
        heap.link(next, 0, head)
        heap.release(replace(edit head, next))
      }

      heap.release(head)
    }
    :old_links => {
      holder = heap.allocate(Shape { references: peak_size }, site)
      heap.collect()
      young = heap.allocate(node, site)
      for field in 0..peak_size { heap.link(holder, field, young) }
      heap.release(young)
      heap.release(holder)
    }
    :large_object => heap.release(heap.allocate(Shape { data_words: peak_size }, site))
  }
}

// This frame points an old object at a new one, so that the record of such links is used too.
fn play_linking_frame(edit heap: Heap, kept: Root) {
  object = heap.allocate(node, site)
  heap.link(kept, 0, object)
  heap.release(object)
  heap.collect()
}

fn new_heap() -> Heap {
  Heap.new(64 << 20, Sampler.new(1, Settings { mean_interval: 1, table_size: 2 * peak_size }))
}

fn is_quick_after(peak: Peak) -> Bool {
  var fresh = new_heap(), used = new_heap()
  pass_through(edit used, peak)

  // A root that's made now may get the last of the slots that the peak needed.
  (fresh_root, used_root) = (fresh.allocate(node, site), used.allocate(node, site))
  stays_quick(
    "{peak}",
    tries,
    limit => time_of_frames(frames, limit, () => play_linking_frame(edit fresh, fresh_root)),
    limit => time_of_frames(frames, limit, () => play_linking_frame(edit used, used_root)),
  )
}

fn main() -> u8 {
  var status: u8 = 0
  for peak in Peak.all {
    if not is_quick_after(peak) { status = 1 }
  }

  status
}
