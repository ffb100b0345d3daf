// What allocating and collecting do to a heap, and what its sampler reports. This file is
// only here for proofs.

part of heap

spec fn is_new(sampler: Sampler?) -> Bool {
  sampler is some(given) and given.estimated_bytes() == 0
}

// With every allocation sampled and no thinning, a heap's profile is its census.
internal fn exact_profile_of(heap: Heap) -> Profile? {
  claim if heap.began_new
      and heap.sampler is some(sampler)
      and sampler.settings.mean_interval == 1
      and sampler.thinnings() == 0 {
    result is some(profile) and heap.census.is_reported_by(profile, :all)
  }

  // With any settings, that's true of the watched site, if thinning has always passed over it.
  claim if heap.began_new and heap.sampler is some(sampler) and sampler.watched_thinnings() == 0 {
    result is some(profile)
      and heap.census.is_reported_by(profile, :only(sampler.settings.watched_site))
  }

  report(try heap.sampler, heap.census)
}

// `data` lends just the words of its root's object.
internal fn read_word(heap: Heap, root: Root, field: Size) -> (u64, Size) {
  spec object = heap.space.roots.object(root.slot)

  claim result.0 == heap.space.objects.word(object, field)
    and result.1 == heap.space.objects.word_count(object)

  (heap.data(root)[field], heap.data(root).size)
}

internal fn write_word(edit heap: Heap, root: Root, field: Size, value: u64) {
  spec before = old heap.space

  claim heap.space.objects.starts == before.objects.starts
    and heap.space.objects.links == before.objects.links
  claim every object: Size {
    every at: Size {
      is_written = object == before.roots.object(root.slot) and at == field
      heap.space.objects.word(object, at)
        == if is_written { value } else { before.objects.word(object, at) }
    }
  }

  heap.data(root)[field] = value
}

// Whether just the reachable objects of a census have survived, one collection older, and their new
// addresses name the same objects.
spec fn has_aged(census: Census, space: Space, before: Heap) -> Bool {
  alive = before.census.live.filter(object => before.space.is_reachable_at(object.address))
  dead = before.census.live.filter(object => not before.space.is_reachable_at(object.address))
  census.dead == before.census.dead + dead
    and census.live.size == alive.size
    and every at, object in alive {
      now = census.live[at]
      now.site == object.site
        and now.bytes == object.bytes
        and now.age == object.age + 1
        and space.has_followed(object.address, now.address, before.space)
    }
}

// Whether there was one collection, which kept all that's reachable and nothing else.
spec fn Heap.has_collected(self, before: Heap) -> Bool {
  opaque

  @collections == before.collections + 1
    and @space.keeps_graph(before.space)
    and @space.has_same_slots(before.space)
    and @space.used_words() == before.space.reachable_words()
    and has_aged(@census, @space, before)
}

spec fn Heap.has_made_room(self, before: Heap) -> Bool {
  opaque

  @has_collected(before)
    or (@collections == before.collections
      and @census == before.census
      and @space.looks_like(before.space))
}

// Whether there's one new object, with a root and an entry in the census, perhaps after a
// collection.
spec fn Heap.has_allocated(self, slot: Size, shape: Shape, site: Site, before: Heap) -> Bool {
  opaque

  newest = @census.live.last() else return false
  others = Census { ..@census, live: @census.live[..@census.live.size - 1] }
  used_by_others = @space.used_words() - shape.words()
  @space.keeps_graph(before.space)
    and @space.has_new_object(slot, shape, before.space)
    and newest.site == site
    and newest.bytes == shape.words() * word_bytes
    and newest.age == 0
    and @space.leads_to(:root(slot), newest.address)
    and (every object in others.live { not @space.leads_to(:root(slot), object.address) })
    and if @collections == before.collections {
      others == before.census
        and @space.keeps_addresses(before.space)
        and used_by_others == before.space.used_words()
    } else {
      @collections == before.collections + 1
        and has_aged(others, @space, before)
        and used_by_others == before.space.reachable_words()
    }
}
