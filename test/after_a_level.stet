// Frames are quick once a level has been collected, though textures that lay after it still live.

import survivors { Heap, Sampler, Shape, Site }

const frames = 36_000
const most_slowdown = 10

// A busy machine may spoil a try, so any one of these will do.
const tries = 5

data Level { objects: Size, shape: Shape }

const levels = [
  Level { objects: 800_000, shape: Shape { references: 4 } },
  Level { objects: 1, shape: Shape { references: 4_000_000 } },
  Level { objects: 800_000, shape: Shape { data_words: 4 } },
]

fn heap_after(level: Level) -> Heap {
  var heap = Heap.new(256 << 20, Sampler.new(1))
  roots = List.filled_by(level.objects, _ => heap.allocate(level.shape, Site(1)))
  for _ in 0..100 { _ = heap.allocate(Shape { data_words: 131_071 }, Site(2)) }
  for root in take roots { heap.release(root) }
  heap.collect()
  if heap.used_bytes() != 104_857_600 { panic("just the textures should be left") }
  heap
}

// It gives up soon after the limit.
fn time_of_frames(take heap: Heap, limit: Duration) -> Duration {
  start = Clock.monotonic()
  for _ in 0..frames / 100 {
    for _ in 0..100 {
      heap.release(heap.allocate(Shape { data_words: 1 }, Site(3)))
      kept = heap.allocate(Shape { data_words: 1 }, Site(3))
      heap.collect()
      heap.release(kept)
    }

    if Clock.monotonic() - start > limit { break }
  }

  Clock.monotonic() - start
}

fn is_quick_after(level: Level) -> Bool {
  for _ in 0..tries {
    usual = time_of_frames(heap_after(Level { ..level, objects: 0 }), 1h)
    limit = usual * most_slowdown
    after_level = time_of_frames(heap_after(level), limit)
    Console.print("{level}: frames take {after_level}, and {usual} with no level")
    if after_level <= limit { return true }
  }

  false
}

fn main() -> u8 {
  var status: u8 = 0
  for level in levels {
    if not is_quick_after(level) { status = 1 }
  }

  status
}
