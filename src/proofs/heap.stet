// Why a heap's census stays true through a collection, a new nursery and an allocation.

part of heap

proof fn graph_is_still_kept(after: Space, middle: Space, before: Space) {
  require after.keeps_graph(middle), middle.keeps_graph(before)
  claim after.keeps_graph(before)
}

proof fn still_aged(census: Census, after: Space, middle: Space, before: Heap) {
  require has_aged(census, middle, before),
    after.keeps_addresses(middle),
    middle.has_same_slots(before.space)
  claim has_aged(census, after, before)
}

proof fn nursery_after_collection(after: Heap, middle: Heap, before: Heap) {
  require middle.has_collected(before), after.space.looks_like(middle.space)
  require after.census == middle.census, after.collections == middle.collections
  claim after.has_collected(before)

  graph_is_still_kept(after.space, middle.space, before.space)
}

proof fn allocating_after_room(
  after: Heap,
  ready: Heap,
  before: Heap,
  slot: Size,
  shape: Shape,
  site: Site,
) {
  address = ready.space.next_address()

  require ready.has_made_room(before), after.collections == ready.collections
  require after.space.keeps_graph(ready.space), after.space.keeps_addresses(ready.space)
  require after.space.has_new_object(slot, shape, ready.space)
  require after.space.used_words() == ready.space.used_words() + shape.words()
  require every each: u64 { after.space.leads_to(:root(slot), each) == (each == address) }
  require u64.of(address) is some(newest)
    and after.census == ready.census.with_new(newest, shape.words() * word_bytes, site)

  claim after.has_allocated(slot, shape, site, before)

  graph_is_still_kept(after.space, ready.space, before.space)
  prove after.census.live[..after.census.live.size - 1] == ready.census.live
  if ready.has_collected(before) {
    still_aged(ready.census, after.space, ready.space, before)
  } else {
    prove after.space.keeps_addresses(before.space)
  }
}

proof fn sampler_was_told(after: Sampler, before: Sampler, space: Space) {
  samples = before.table.samples()

  require space.is_collecting()
  require are_survivors(after.table.samples(), samples, address => space.forward(address))
  require records_deaths(after.deaths, before.deaths, samples, address => space.forward(address))

  claim are_survivors(after.table.samples(), samples, address => space.fate(address))
  claim records_deaths(after.deaths, before.deaths, samples, address => space.fate(address))

  prove every sample in samples { space.forward(sample.address) == space.fate(sample.address) } by {
    forward_is_fate(space, sample.address)
  }

  prove dead_among(samples, address => space.forward(address))
    == dead_among(samples, address => space.fate(address))
  filter_same(
    samples,
    sample => space.forward(sample.address) is not none,
    sample => space.fate(sample.address) is not none,
  )
}

proof fn census_is_true(after: Heap, marked: Space, before: Heap) {
  require marked.keeps_graph(before.space),
    marked.keeps_addresses(before.space),
    marked.has_same_slots(before.space)
  require after.space.keeps_graph(marked),
    after.census == before.census.after_collection(address => marked.fate(address))
  require every address: u64 {
    marked.is_reachable_at(address) == before.space.is_reachable_at(address)
  }

  require after.space.has_met_fates(marked)
  claim after.space.keeps_graph(before.space) and has_aged(after.census, after.space, before)

  unfold marked.keeps_addresses(before.space)
  live = before.census.live
  filter_same(
    live,
    object => marked.fate(object.address) is none,
    object => not before.space.is_reachable_at(object.address),
  )
}
