// The words that the heap's claims use: what a caller can see, and what holds between calls.

part of space

// A way to get to an object: a root's slot, and then any number of references.
internal spec type Path = root(Size) | field(Path, Size)

internal spec fn Path.slot(self) -> Size {
  match self {
    :root(slot) => slot
    :field(earlier, _) => earlier.slot()
  }
}

// Where a path leads. It's null if a slot is vacant, or a reference is empty or doesn't exist.
spec fn end_of(path: Path, roots: Roots, objects: Objects) -> Int {
  match path {
    :root(slot) => roots.object(slot)
    :field(earlier, field) => objects.target(end_of(earlier, roots, objects), field)
  }
}

internal spec fn Space.find(self, path: Path) -> Int { end_of(path, @roots, @objects) }

internal spec fn Space.is_reachable(self, object: Int) -> Bool {
  opaque

  any path: Path { @find(path) == object }
}

// The size of an object if it's reachable, and otherwise 0.
spec fn Space.reachable_size(self, object: Int) -> Int {
  if @is_reachable(object) { @objects.size_of(object) } else { 0 }
}

internal spec fn Space.reachable_words(self) -> Int {
  opaque

  range_list(null + 1, @objects.count()).sum(object => @reachable_size(object))
}

// Whether every root is still there, and all that it led to looks the same, wherever it now is.
internal spec fn Space.keeps_graph(self, before: Space) -> Bool {
  opaque

  (every slot: Size {
    if before.roots.holds(slot) { @roots.holds(slot) }
  })
    and (every path: Path {
      if before.roots.holds(path.slot()) {
        @objects.has_copy(@find(path), before.objects, before.find(path))
          and (@find(path) == null) == (before.find(path) == null)
      }
    })
    and every a: Path {
      every b: Path {
        if before.roots.holds(a.slot()) and before.roots.holds(b.slot()) {
          (@find(a) == @find(b)) == (before.find(a) == before.find(b))
        }
      }
    }
}

internal spec fn Space.has_same_slots(self, before: Space) -> Bool {
  every slot: Size { @roots.holds(slot) == before.roots.holds(slot) }
}

// The object that an address names, or -1 if there's none.
internal spec fn Space.object_at(self, address: Int) -> Int {
  if address < @promoted.end() {
    return if @promoted.marks(address) { set_before(@promoted.blocks, address) } else { -1 }
  }

  object = address - @young_shift()
  if @first_young <= object < @objects.count() { object } else { -1 }
}

spec fn Space.young_shift(self) -> Int { @promoted.end() - @first_young / block_size * block_size }

// Addresses only grow between collections, so no two objects get the same one.
internal spec fn Space.next_address(self) -> Int { @objects.count() + @young_shift() }

internal spec fn Space.leads_to(self, path: Path, address: Int) -> Bool {
  @find(path) == @object_at(address)
}

internal spec fn Space.is_reachable_at(self, address: Int) -> Bool {
  @is_reachable(@object_at(address))
}

// Whether each reachable object has the address that it had.
internal spec fn Space.keeps_addresses(self, before: Space) -> Bool {
  opaque

  @next_address() >= before.next_address() and every path: Path {
    every address: u64 {
      if before.roots.holds(path.slot()) {
        @leads_to(path, address) == before.leads_to(path, address)
      }
    }
  }
}

// Whether nothing changed that a caller or a sampler could see.
internal spec fn Space.looks_like(self, before: Space) -> Bool {
  opaque

  @keeps_graph(before)
    and @has_same_slots(before)
    and @keeps_addresses(before)
    and (every address: u64 { @is_reachable_at(address) == before.is_reachable_at(address) })
    and @used_words() == before.used_words()
}

internal spec fn Space.used_words(self) -> Int { @reserved - @nursery_room }

// Whether there's one more root, whose object is blank and isn't one that was reachable before.
internal spec fn Space.has_new_object(self, slot: Size, shape: Shape, before: Space) -> Bool {
  opaque

  object = @roots.object(slot)
  not before.roots.holds(slot)
    and object != null
    and @objects.is_blank(object, shape)
    and (every other: Size {
      other == slot or @roots.holds(other) == before.roots.holds(other)
    })
    and every path: Path {
      if before.roots.holds(path.slot()) { @find(path) != object }
    }
}

// Whether no object was made, moved or freed.
spec fn Space.has_same_objects(self, before: Space) -> Bool {
  @used_words() == before.used_words()
    and @next_address() == before.next_address()
    and every address: u64 { @object_at(address) == before.object_at(address) }
}

internal spec fn Space.has_released(self, slot: Size, before: Space) -> Bool {
  @has_same_objects(before)
    and identical(@objects, before.objects)
    and not @roots.holds(slot)
    and @roots.differs_only_in(slot, before.roots)
}

internal spec fn Space.has_linked(
  self,
  slot: Size,
  field: Size,
  target: Int,
  before: Space,
) -> Bool {
  @has_same_objects(before)
    and identical(@roots, before.roots)
    and @objects.is_relinked(before.objects, @roots.object(slot), field, target)
}

internal spec fn Space.has_followed_link(
  self,
  slot: Size,
  field: Size,
  added: Size?,
  before: Space,
) -> Bool {
  target = @objects.target(before.roots.object(slot), field)
  @has_same_objects(before)
    and identical(@objects, before.objects)
    and (added is none) == (target == null)
    and if added is some(root) {
      @roots.has_added(root, target, before.roots)
    } else {
      identical(@roots, before.roots)
    }
}

// Whether an object exists, and hasn't been found dead.
spec fn Space.is_present(self, object: Int) -> Bool {
  0 <= object < @objects.count() and (object >= @first_young or @live.marks(object))
}

// Whether no root or reference dangles.
spec fn Space.has_no_dangling(self) -> Bool {
  @is_present(null)
    and (every slot: Size { @is_present(@roots.object(slot)) })
    and every object: Size {
      every field: Size {
        if @is_present(object) { @is_present(@objects.target(object, field)) }
      }
    }
}

// Whether every root and old object that leads straight into the nursery is known.
spec fn Space.guards_nursery(self) -> Bool {
  (every slot: Size {
    @roots.is_young(slot) == (@roots.object(slot) >= @first_young)
  })
    and @remembered.all_distinct(link => link)
    and (every link: Size { @is_remembered.has(link) == @remembered.has(link) })
    and (every link in @remembered {
      link < @objects.start(@first_young).link and @is_present(@objects.link_at(link))
    })
    and every object in 0..@first_young {
      every field: Size {
        if @live.marks(object) and @objects.target(object, field) >= @first_young {
          @is_remembered.has(@objects.start(object).link + field)
        }
      }
    }
}

// Whether the garbage is just the dead objects before `end`.
spec fn Space.counts_gaps(self, end: Int) -> Bool {
  every object: Size {
    @garbage.gap(object)
      == if object < end and not @live.marks(object) { @objects.size_of(object) } else { 0 }
  }
}

// This doesn't depend on which young objects are marked.
spec fn Space.is_consistent(self) -> Bool {
  @objects.is_valid()
    and null < @first_young <= @objects.count()
    and @has_no_dangling()
    and @guards_nursery()
    and @counts_gaps(@first_young)
    and @promoted.marks(null)
    and set_before(@promoted.blocks, @promoted.end()) == @first_young
}

// What holds between collections.
internal spec fn Space.is_valid(self) -> Bool {
  opaque

  @is_consistent() and every object: Size {
    if @live.marks(object) { object < @first_young }
  }
}

// Whether the marked objects include the roots', and lead only to each other.
spec fn Space.is_fully_marked(self) -> Bool {
  @objects.count() < @live.end()
    and @live.marks(null)
    and (every slot: Size { @live.marks(@roots.object(slot)) })
    and every object: Size {
      every field: Size {
        if @live.marks(object) {
          object < @objects.count() and @live.marks(@objects.target(object, field))
        }
      }
    }
}

spec fn Space.has_empty_nursery(self) -> Bool {
  @first_young == @objects.count()
    and @nursery_room == 0
    and @remembered.is_empty()
    and (every link: Size { not @is_remembered.has(link) })
    and every slot: Size { not @roots.is_young(slot) }
}

// What holds between `begin_collection` and `finish_collection`.
internal spec fn Space.is_collecting(self) -> Bool {
  opaque

  @objects.is_valid()
    and @has_empty_nursery()
    and @is_fully_marked()
    and @objects.can_follow(@live)
    and @counts_gaps(@live.first_moved)
    and @promoted.is_planned()
    and @promoted.first_moved == 0
    and every object: Size {
      if @live.marks(object) { @is_reachable(object) }
    }
}

// The address that an object will have after this collection, or none if it's unreachable.
internal spec fn Space.fate(self, address: u64) -> u64? {
  if @is_reachable_at(address) { u64.of(@live.position(@object_at(address))) } else { none }
}

// Whether a new address names the object that an old one did.
internal spec fn Space.has_followed(self, from: u64, to: u64, before: Space) -> Bool {
  every path: Path {
    if before.roots.holds(path.slot()) and before.leads_to(path, from) { @leads_to(path, to) }
  }
}

// Whether each reachable object is at the address that the collection gave it.
internal spec fn Space.has_met_fates(self, before: Space) -> Bool {
  every address: u64 {
    if before.fate(address) is some(moved) {
      moved < @next_address() and @has_followed(address, moved, before)
    } else {
      not before.is_reachable_at(address)
    }
  }
}

// Whether the marked objects and the roots have moved as planned.
spec fn Space.has_moved(self, before: Space, plan: LiveMap) -> Bool {
  @objects.has_copies(before.objects, plan)
    and @objects.has_updated(before.objects, plan, 0, before.objects.count())
    and @has_same_slots(before)
    and every slot: Size {
      @roots.object(slot) == plan.position(before.roots.object(slot))
    }
}
