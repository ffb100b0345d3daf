// What allocating and collecting do to a heap, and why its sampler's totals are exact. This file is
// only here for proofs.

part of heap

spec fn is_new_and_exact(sampler: Sampler?) -> Bool {
  sampler is some(given) and given.settings.mean_interval == 1 and given.estimated_bytes() == 0
}

// With every allocation sampled and no thinning, a heap's profile is its census.
internal fn exact_profile_of(heap: Heap) -> Profile? {
  claim if heap.began_exact and heap.sampler is some(sampler) and sampler.thinnings() == 0 {
    result is some(profile) and heap.census.is_reported_by(profile)
  }

  report(try heap.sampler, heap.census)
}

// `data` lends just the words of its root's object.
internal fn read_word(heap: Heap, root: Root, field: Size) -> (u64, Size) {
  spec object = heap.space.roots.object(root.slot)

  claim result.0 == heap.space.objects.word(object, field)
    and result.1 == heap.space.objects.word_count(object)

  (heap.data(root)[field], heap.data(root).size)
}

internal fn write_word(edit heap: Heap, root: Root, field: Size, value: u64) {
  spec before = old heap.space

  claim heap.space.objects.starts == before.objects.starts
    and heap.space.objects.links == before.objects.links
  claim every object: Size {
    every at: Size {
      is_written = object == before.roots.object(root.slot) and at == field
      heap.space.objects.word(object, at)
        == if is_written { value } else { before.objects.word(object, at) }
    }
  }

  heap.data(root)[field] = value
}

// Whether just the reachable objects of a census have survived, one collection older, and their new
// addresses name the same objects.
spec fn has_aged(census: Census, space: Space, before: Heap) -> Bool {
  alive = before.census.live.filter(object => before.space.is_reachable_at(object.address))
  dead = before.census.live.filter(object => not before.space.is_reachable_at(object.address))
  census.dead == before.census.dead + dead
    and census.live.size == alive.size
    and every at, object in alive {
      now = census.live[at]
      now.site == object.site
        and now.bytes == object.bytes
        and now.age == object.age + 1
        and space.has_followed(object.address, now.address, before.space)
    }
}

// Whether there was one collection, which kept all that's reachable and nothing else.
spec fn Heap.has_collected(self, before: Heap) -> Bool {
  @collections == before.collections + 1
    and @space.keeps_graph(before.space)
    and @space.has_same_slots(before.space)
    and @space.used_words() == before.space.reachable_words()
    and has_aged(@census, @space, before)
}

spec fn Heap.has_made_room(self, before: Heap) -> Bool {
  @has_collected(before)
    or (@collections == before.collections
      and @census == before.census
      and @space.looks_like(before.space))
}

// Whether there's one new object, with a root and an entry in the census, perhaps after a
// collection.
spec fn Heap.has_allocated(self, slot: Size, shape: Shape, site: Site, before: Heap) -> Bool {
  newest = @census.live.last() else return false
  others = Census { ..@census, live: @census.live[..@census.live.size - 1] }
  used_by_others = @space.used_words() - shape.words()
  @space.keeps_graph(before.space)
    and @space.has_new_object(slot, shape, before.space)
    and newest.site == site
    and newest.bytes == shape.words() * word_bytes
    and newest.age == 0
    and @space.leads_to(:root(slot), newest.address)
    and (every object in others.live { not @space.leads_to(:root(slot), object.address) })
    and if @collections == before.collections {
      others == before.census
        and @space.keeps_addresses(before.space)
        and used_by_others == before.space.used_words()
    } else {
      @collections == before.collections + 1
        and has_aged(others, @space, before)
        and used_by_others == before.space.reachable_words()
    }
}

proof fn graph_is_still_kept(after: Space, middle: Space, before: Space) {
  require after.keeps_graph(middle), middle.keeps_graph(before)
  claim after.keeps_graph(before)

  unfold after.keeps_graph(middle)
  unfold middle.keeps_graph(before)
  unfold after.keeps_graph(before)
}

proof fn still_aged(census: Census, after: Space, middle: Space, before: Heap) {
  require has_aged(census, middle, before),
    after.keeps_addresses(middle),
    middle.has_same_slots(before.space)
  claim has_aged(census, after, before)

  unfold after.keeps_addresses(middle)
  prove every from: u64 {
    every to: u64 {
      if middle.has_followed(from, to, before.space) { after.has_followed(from, to, before.space) }
    }
  }
}

proof fn nursery_after_collection(after: Heap, middle: Heap, before: Heap) {
  require middle.has_collected(before), after.space.looks_like(middle.space)
  require after.census == middle.census, after.collections == middle.collections
  claim after.has_collected(before)

  unfold after.space.looks_like(middle.space)
  graph_is_still_kept(after.space, middle.space, before.space)
  still_aged(after.census, after.space, middle.space, before)
}

proof fn allocating_after_room(
  after: Heap,
  ready: Heap,
  before: Heap,
  slot: Size,
  shape: Shape,
  site: Site,
) {
  address = ready.space.next_address()

  require ready.has_made_room(before), after.collections == ready.collections
  require after.space.keeps_graph(ready.space), after.space.keeps_addresses(ready.space)
  require after.space.has_new_object(slot, shape, ready.space)
  require after.space.used_words() == ready.space.used_words() + shape.words()
  require every each: u64 { after.space.leads_to(:root(slot), each) == (each == address) }
  require u64.of(address) is some(newest)
    and after.census == ready.census.with_new(newest, shape.words() * word_bytes, site)

  claim after.has_allocated(slot, shape, site, before)

  unfold ready.space.looks_like(before.space)
  unfold after.space.has_new_object(slot, shape, ready.space)
  unfold after.space.has_new_object(slot, shape, before.space)
  graph_is_still_kept(after.space, ready.space, before.space)
  prove after.census.live[..after.census.live.size - 1] == ready.census.live
  if ready.has_collected(before) {
    still_aged(ready.census, after.space, ready.space, before)
  } else {
    prove after.space.keeps_addresses(before.space)
  }
}

proof fn sampler_was_told(after: Sampler, before: Sampler, space: Space) {
  samples = before.table.samples()

  require space.is_collecting()
  require are_survivors(after.table.samples(), samples, address => space.forward(address))
  require records_deaths(after.deaths, before.deaths, samples, address => space.forward(address))

  claim are_survivors(after.table.samples(), samples, address => space.fate(address))
  claim records_deaths(after.deaths, before.deaths, samples, address => space.fate(address))

  prove every sample in samples { space.forward(sample.address) == space.fate(sample.address) } by {
    forward_is_fate(space, sample.address)
  }

  prove dead_among(samples, address => space.forward(address))
    == dead_among(samples, address => space.fate(address))
  filter_same(
    samples,
    sample => space.forward(sample.address) is not none,
    sample => space.fate(sample.address) is not none,
  )
}

proof fn census_is_true(after: Heap, marked: Space, before: Heap) {
  require marked.keeps_graph(before.space),
    marked.keeps_addresses(before.space),
    marked.has_same_slots(before.space)
  require after.space.keeps_graph(marked),
    after.census == before.census.after_collection(address => marked.fate(address))
  require every address: u64 {
    marked.is_reachable_at(address) == before.space.is_reachable_at(address)
  }

  require after.space.has_met_fates(marked)
  claim after.space.keeps_graph(before.space) and has_aged(after.census, after.space, before)

  graph_is_still_kept(after.space, marked, before.space)
  unfold marked.keeps_addresses(before.space)
  live = before.census.live
  filter_same(
    live,
    object => marked.fate(object.address) is none,
    object => not before.space.is_reachable_at(object.address),
  )
  filter_same(
    live,
    object => marked.fate(object.address) is not none,
    object => before.space.is_reachable_at(object.address),
  )
  prove every from: u64 {
    if marked.fate(from) is some(to) { after.space.has_followed(from, to, before.space) }
  }
}
