// A pretend game that runs on the simulated heap. It has one leak: the chat log is never trimmed.

import random
import survivors { Heap, Root, Shape, Site }

pub type CallSite = start_up | load_texture | spawn_enemy | log_chat | emit_particle | format_score

pub fn play(edit heap: Heap, frames: Int, seed: u64) {
  var rng = random.new(seed)
  textures = allocate(edit heap, :start_up, Shape { references: 12 })
  enemies = allocate(edit heap, :start_up, Shape { references: 500 })
  var chat = allocate(edit heap, :start_up, Shape {})

  for _ in 0..frames {
    if rng.below(40) == 0 {
      texture = allocate(edit heap, :load_texture, Shape { data_words: 32 * 1024 })
      keep(edit heap, textures, rng.below(12), texture)
    }

    enemy = allocate(edit heap, :spawn_enemy, Shape { data_words: 160 })
    keep(edit heap, enemies, rng.below(500), enemy)

    message = allocate(edit heap, :log_chat, Shape { references: 1, data_words: 100 })
    heap.link(message, 0, chat)
    heap.release(replace(edit chat, message))

    heap.release(allocate(edit heap, :format_score, Shape { data_words: 40 }))
    for _ in 0..rng.below(200) {
      heap.release(allocate(edit heap, :emit_particle, Shape { data_words: 15 }))
    }
  }
}

fn allocate(edit heap: Heap, call_site: CallSite, shape: Shape) -> Root {
  heap.allocate(shape, Site(u64(Int(call_site))))
}

// Puts an object in a table, in place of whatever was there.
fn keep(edit heap: Heap, table: Root, slot: Size, take object: Root) {
  heap.link(table, slot, object)
  heap.release(object)
}
