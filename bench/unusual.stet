// Loads that are unlike the game's, to show what tuning for it costs elsewhere. Each returns the
// profile that it ends with.

import random
import survivors { Heap, Profile, Sampler, Settings, Shape, Site }
import ./phone { sampler_of }

// Many whole sessions of twenty allocations.
pub fn tiny_sessions() -> Profile {
  var merged = Profile.new()
  for seed in 0..200_000 {
    var heap = Heap.new(256, Sampler.new(u64(seed), Settings { mean_interval: 32, table_size: 4 }))
    for at in 0..20 {
      heap.release(heap.allocate(Shape { data_words: 3 }, Site(u64(at % 3))))
    }

    merged.merge(Profile.decode(sampler_of(heap).profile().encode()))
  }

  merged
}

// One huge object holds all the survivors, and they die at random whatever their age.
pub fn random_deaths() -> Profile {
  slots = 1_000_000
  var heap = Heap.new(128 << 20, Sampler.new(1)), rng = random.new(1)
  world = heap.allocate(Shape { references: u32(slots) }, Site(0))
  for at in 0..50_000_000 {
    object = heap.allocate(Shape { references: 1, data_words: u32(at % 13) }, Site(u64(at % 300)))
    if at % 4 == 0 { heap.link(world, rng.below(slots), object) }
    heap.release(object)
  }

  sampler_of(heap).profile()
}

// Every object joins one chain, which is dropped whenever it has grown to two million.
pub fn long_chains() -> Profile {
  var heap = Heap.new(40 << 20, Sampler.new(1))
  var head = heap.allocate(Shape {}, Site(0))
  for at in 0..50_000_000 {
    next = heap.allocate(Shape { references: 1 }, Site(1))
    if at % 2_000_000 != 0 { heap.link(next, 0, head) }
    heap.release(replace(edit head, next))
  }

  sampler_of(heap).profile()
}
