// Times a heap's frames against a fresh heap's, for the scripts beside this. It isn't one itself.

import survivors { Heap, Shape, Site }

// Any work for each thing that's gone, or even for each 64 of them, takes far longer than this.
const most_slowdown = 10

// A frame makes a little garbage, and collects.
pub fn play_frame(edit heap: Heap) {
  heap.release(heap.allocate(Shape { data_words: 1 }, Site(3)))
  kept = heap.allocate(Shape { data_words: 1 }, Site(3))
  heap.collect()
  heap.release(kept)
}

// It gives up soon after the limit.
pub fn time_of_frames<E>(frames: Int, limit: Duration, play: fn() fails E) -> Duration fails E {
  start = Clock.monotonic()
  for played in 1..=frames {
    play()
    if played % 100 == 0 and Clock.monotonic() - start > limit { break }
  }

  Clock.monotonic() - start
}

// Whether a used heap's frames are nearly as quick as a fresh one's. Each closure times one try,
// and is given a limit. The two take turns and their best tries count, so a busy machine doesn't
// matter.
pub fn stays_quick<E>(
  name: Str,
  tries: Int,
  time_fresh: fn(Duration) -> Duration fails E,
  time_used: fn(Duration) -> Duration fails E,
) -> Bool fails E {
  var fresh: Duration = 1h, used: Duration = 1h
  for _ in 0..tries {
    fresh = min(fresh, time_fresh(1h))
    used = min(used, time_used(fresh * most_slowdown))
  }

  Console.print("{name}: the frames take {used}, and {fresh} in a fresh heap")
  used <= fresh * most_slowdown
}
