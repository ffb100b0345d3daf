// Frames are quick once a level has been collected, though textures that lay after it still live.

import survivors { Heap, Sampler, Shape, Site }
import ./timing { play_frame, stays_quick, time_of_frames }

const frames = 36_000
const tries = 5

data Level { objects: Size, shape: Shape }

const levels = [
  Level { objects: 800_000, shape: Shape { references: 4 } },
  Level { objects: 1, shape: Shape { references: 4_000_000 } },
  Level { objects: 800_000, shape: Shape { data_words: 4 } },
]

fn heap_after(level: Level) -> Heap {
  var heap = Heap.new(256 << 20, Sampler.new(1))
  roots = List.filled_by(level.objects, _ => heap.allocate(level.shape, Site(1)))
  for _ in 0..100 { _ = heap.allocate(Shape { data_words: 131_071 }, Site(2)) }
  for root in take roots { heap.release(root) }
  heap.collect()
  if heap.used_bytes() != 104_857_600 { panic("just the textures should be left") }
  heap
}

// Each try has a new heap, so the first frames after the level always count.
fn time_after(level: Level, limit: Duration) -> Duration {
  var heap = heap_after(level)
  time_of_frames(frames, limit, () => play_frame(edit heap))
}

fn is_quick_after(level: Level) -> Bool {
  stays_quick(
    "{level}",
    tries,
    limit => time_after(Level { ..level, objects: 0 }, limit),
    limit => time_after(level, limit),
  )
}

fn main() -> u8 {
  var status: u8 = 0
  for level in levels {
    if not is_quick_after(level) { status = 1 }
  }

  status
}
