// Why emptying the nursery and collecting keep all that's reachable, and its addresses.

part of space

proof fn marked_path(space: Space, path: Path) {
  require space.is_fully_marked()
  claim space.live.marks(space.find(path))

  if path is :field(earlier, _) { marked_path(space, earlier) }
}

proof fn present_path(space: Space, path: Path) {
  require space.has_no_dangling()
  claim space.is_present(space.find(path))

  if path is :field(earlier, _) { present_path(space, earlier) }
}

// An old object's young targets are remembered, so tracing needn't scan it.
proof fn nursery_is_fully_marked(space: Space) {
  require space.has_no_dangling(),
    space.guards_nursery(),
    space.objects.count() < space.live.end(),
    null < space.first_young
  require every object: Size {
    if space.live.marks(object) { space.is_present(object) }
  }

  require every slot: Size {
    if space.roots.is_young(slot) { space.live.marks(space.roots.object(slot)) }
  }

  require every link in space.remembered { space.live.marks(space.objects.link_at(link)) }
  require every object in space.first_young..space.live.end() {
    if space.live.marks(object) { is_scanned(object, space.objects, space.live) }
  }

  claim space.is_fully_marked()

  prove every object: Size {
    every field: Size {
      if space.live.marks(object) { space.live.marks(space.objects.target(object, field)) }
    }
  } by {
    if space.live.marks(object) {
      target = space.objects.target(object, field)
      if object < space.first_young and target >= space.first_young {
        link = space.objects.start(object).link + field
        prove space.is_remembered.has(link) and target == space.objects.link_at(link)
      }
    }
  }
}

proof fn marking_is_unseen(after: Space, marked: Space, before: Space) {
  require after.looks_like(marked),
    identical(marked, Space { ..before, live: marked.live, tracer: marked.tracer })
  claim after.looks_like(before)

  prove every path: Path { marked.find(path) == before.find(path) }
  prove after.keeps_graph(before)
}

proof fn moved_path(after: Space, before: Space, path: Path) {
  require before.is_fully_marked(), after.has_moved(before, before.live)
  claim after.find(path) == before.live.position(before.find(path))

  if path is :field(earlier, field) {
    moved_path(after, before, earlier)
    marked_path(before, earlier)
  }
}

proof fn positions_differ(plan: LiveMap, a: Int, b: Int) {
  require plan.marks(a), plan.marks(b)
  claim (plan.position(a) == plan.position(b)) == (a == b)

  if a < b { positions_are_in_order(plan, a, b) } else { positions_are_in_order(plan, b, a) }
}

proof fn moving_keeps_graph(after: Space, before: Space) {
  require before.is_fully_marked(), after.has_moved(before, before.live)
  claim after.keeps_graph(before)
  claim every path: Path {
    before.live.marks(before.find(path))
      and after.find(path) == before.live.position(before.find(path))
  }

  plan = before.live
  prove every path: Path {
    plan.marks(before.find(path)) and after.find(path) == plan.position(before.find(path))
  } by {
    marked_path(before, path)
    moved_path(after, before, path)
  }

  prove every a: Path {
    every b: Path {
      (after.find(a) == after.find(b)) == (before.find(a) == before.find(b))
    }
  } by {
    positions_differ(plan, before.find(a), before.find(b))
  }
}

// Once the objects have moved, those that moved are all marked, and there's no nursery.
proof fn moving_leaves_no_dangling(after: Space, before: Space) {
  require before.is_fully_marked(),
    after.has_moved(before, before.live),
    before.live.first_moved <= before.objects.count()
  require after.first_young == after.objects.count()
  require every object: Size {
    after.live.marks(object)
      == if object < before.live.first_moved {
        before.live.marks(object)
      } else {
        object < after.first_young
      }
  }

  claim after.has_no_dangling() and before.live.first_moved <= after.first_young

  (plan, count) = (before.live, before.objects.count())
  positions_are_in_order(plan, plan.first_moved, count)
  prove every object: Size {
    if plan.marks(object) { after.is_present(plan.position(object)) }
  } by {
    if object < count { positions_are_in_order(plan, object, count) }
    if plan.first_moved <= object { positions_are_in_order(plan, plan.first_moved, object) }
  }

  prove every object: Size {
    every field: Size {
      if after.is_present(object) { after.is_present(after.objects.target(object, field)) }
    }
  } by {
    if after.is_present(object) { positions_leave_no_gaps(plan, count, object) }
  }
}

proof fn moving_keeps_gaps(after: Space, before: Space) {
  require after.objects.has_copies(before.objects, before.live),
    before.counts_gaps(before.live.first_moved)
  require before.live.first_moved <= before.objects.count(),
    after.garbage.gaps == before.garbage.gaps,
    before.live.first_moved <= after.first_young
  require every object: Size {
    after.live.marks(object)
      == if object < before.live.first_moved {
        before.live.marks(object)
      } else {
        object < after.first_young
      }
  }

  claim after.counts_gaps(after.first_young)
}

// Compacting updates the young objects' references, and the remembered links are all the others
// that need it.
proof fn remembered_links_are_enough(after: Objects, compacted: Objects, before: Space) {
  require before.guards_nursery(),
    before.is_fully_marked(),
    before.objects.is_laid_out(),
    compacted.is_laid_out()
  require before.live.first_moved == before.first_young,
    before.first_young <= before.objects.count()
  require compacted.has_copies(before.objects, before.live),
    compacted.has_same_start(before.objects, before.first_young)
  require compacted.has_updated(
    before.objects,
    before.live,
    before.first_young,
    before.objects.count(),
  )
  require after.starts == compacted.starts, after.words == compacted.words
  require every link: Size {
    after.link_at(link)
      == if before.is_remembered.has(link) {
        before.live.position(compacted.link_at(link))
      } else {
        compacted.link_at(link)
      }
  }

  claim after.has_copies(before.objects, before.live)
  claim after.has_updated(before.objects, before.live, 0, before.objects.count())

  (plan, first, objects) = (before.live, before.first_young, before.objects)
  prove every object in 0..objects.count() {
    every field: Size {
      if plan.marks(object) {
        after.target(plan.position(object), field) == plan.position(objects.target(object, field))
      }
    }
  } by {
    if plan.marks(object) {
      moved = plan.position(object)
      positions_are_in_order(plan, object, objects.count())
      if field < objects.link_count(object) {
        link = compacted.start(moved).link + field
        if object < first {
          prove link == objects.start(object).link + field and link < objects.start(first).link
        } else {
          positions_are_in_order(plan, first, object)
          prove link >= objects.start(first).link and not before.is_remembered.has(link)
        }
      }
    }
  }
}

// Whether the marked young objects were added to the map of addresses.
spec fn Space.has_promoted(self, before: Space) -> Bool {
  @promoted.end() == before.live.end() + before.young_shift()
    and (every address in 0..before.promoted.end() {
      @promoted.marks(address) == before.promoted.marks(address)
    })
    and every address in before.promoted.end()..@promoted.end() {
      object = address - before.young_shift()
      @promoted.marks(address) == (object >= before.first_young and before.live.marks(object))
    }
}

proof fn promoted_counts(after: Space, before: Space, address: Int) {
  require after.has_promoted(before),
    0 <= address <= after.promoted.end(),
    before.live.first_moved == before.first_young
  require set_before(before.promoted.blocks, before.promoted.end()) == before.first_young
  decreases address
  claim set_before(after.promoted.blocks, address)
    == if address <= before.promoted.end() {
      set_before(before.promoted.blocks, address)
    } else {
      before.live.position(max(address - before.young_shift(), before.first_young))
    }

  if address > 0 { promoted_counts(after, before, address - 1) }
}

proof fn promoted_address(after: Space, before: Space, address: u64) {
  require after.has_promoted(before),
    before.live.first_moved == before.first_young,
    before.is_fully_marked()
  require set_before(before.promoted.blocks, before.promoted.end()) == before.first_young
  require after.first_young == after.objects.count(), before.first_young <= before.objects.count()
  claim after.object_at(address)
    == if before.live.keeps(before.object_at(address)) {
      before.live.position(before.object_at(address))
    } else {
      -1
    }

  if address < after.promoted.end() { promoted_counts(after, before, address) }
  if address < before.promoted.end() {
    counts_grow(before.promoted.blocks, address, before.promoted.end())
  }
}

proof fn promoting_keeps_addresses(after: Space, before: Space) {
  require after.has_promoted(before),
    before.live.first_moved == before.first_young,
    before.is_fully_marked()
  require set_before(before.promoted.blocks, before.promoted.end()) == before.first_young
  require after.first_young == after.objects.count(), before.first_young <= before.objects.count()
  require after.has_moved(before, before.live)
  claim set_before(after.promoted.blocks, after.promoted.end()) == after.first_young
  claim after.keeps_addresses(before)
  claim every address: u64 {
    after.is_reachable_at(address) == before.is_reachable_at(address)
  }

  plan = before.live
  promoted_counts(after, before, after.promoted.end())
  gap_takes_no_room(plan, before.objects.count(), plan.end())
  prove every path: Path {
    every address: u64 {
      after.leads_to(path, address) == before.leads_to(path, address)
    }
  } by {
    marked_path(before, path)
    moved_path(after, before, path)
    promoted_address(after, before, address)
    (a, b) = (before.find(path), before.object_at(address))
    if 0 <= b {
      if a < b { positions_are_in_order(plan, a, b) } else { positions_are_in_order(plan, b, a) }
    }
  }
}

proof fn nothing_moves(after: Space, before: Space) {
  require before.is_fully_marked(), after.has_moved(before, before.live)
  require every object in 0..before.objects.count() { before.live.keeps(object) }
  claim after.has_same_places(before)

  prove every object in 0..=before.objects.count() { before.live.position(object) == object }

  prove every path: Path { after.find(path) == before.find(path) } by {
    marked_path(before, path)
    moved_path(after, before, path)
  }
}

spec fn Space.has_same_places(self, before: Space) -> Bool {
  @objects.count() == before.objects.count()
    and (every path: Path { @find(path) == before.find(path) })
    and every object in 0..@objects.count() {
      @objects.size_of(object) == before.objects.size_of(object)
    }
}

proof fn same_reachable_words(after: Space, before: Space) {
  require after.has_same_places(before)
  claim after.reachable_words() == before.reachable_words()

  prove every object in 0..after.objects.count() {
    after.reachable_size(object) == before.reachable_size(object)
  }
}

spec fn Space.present_objects(self) -> [Bool] {
  claim every object: Size { is_in(result, object) == @is_present(object) }

  range_list(0, @objects.count()).map(object => @is_present(object))
}

spec fn Space.reachable_objects(self) -> [Bool] {
  range_list(0, @objects.count()).map(object => @is_reachable(object))
}

proof fn reachable_is_closed(space: Space) {
  require space.has_no_dangling(), space.objects.is_laid_out()
  claim is_closed(space.reachable_objects(), space.objects)
  claim every object: Size {
    is_in(space.reachable_objects(), object) == space.is_reachable(object)
  }

  claim every object: Size {
    if space.is_reachable(object) { space.is_present(object) }
  }

  claim space.is_reachable(null)
    and every slot: Size { space.is_reachable(space.roots.object(slot)) }

  prove every path: Path { space.is_present(space.find(path)) } by { present_path(space, path) }
  prove every slot: Size { space.is_reachable(space.roots.object(slot)) } by {
    prove space.find(:root(slot)) == space.roots.object(slot)
  }

  prove every path: Path {
    every field: Size {
      space.is_reachable(space.objects.target(space.find(path), field))
    }
  } by {
    prove space.find(:field(path, field)) == space.objects.target(space.find(path), field)
  }

  prove space.find(:field(:root(0), 1 << 56)) == null
}

proof fn reachable_words_up_to(space: Space, end: Int) {
  require 1 <= end <= space.objects.count(), space.garbage.gap(null) == 0
  require every object in 1..space.objects.count() {
    space.garbage.gap(object) + space.reachable_size(object) == space.objects.size_of(object)
  }

  decreases end
  claim range_list(1, end).sum(object => space.reachable_size(object))
      + space.garbage.gaps.sizes[..min(end, space.garbage.gaps.sizes.size)].sum()
    == end
      - 1
      + space.objects.start(end).link
      - space.objects.start(1).link
      + space.objects.start(end).word
      - space.objects.start(1).word

  if end > 1 { reachable_words_up_to(space, end - 1) }
}

proof fn reachable_words_add_up(space: Space) {
  require space.is_fully_marked(), space.counts_gaps(space.objects.count())
  require every object: Size {
    if space.live.marks(object) { space.is_reachable(object) }
  }

  claim space.reachable_words() + space.garbage.words
    == space.objects.count()
      - 1
      + space.objects.start(space.objects.count()).link
      - space.objects.start(1).link
      + space.objects.start(space.objects.count()).word
      - space.objects.start(1).word

  prove every path: Path { space.live.marks(space.find(path)) } by { marked_path(space, path) }

  reachable_words_up_to(space, space.objects.count())
  sizes = space.garbage.gaps.sizes
  end = min(space.objects.count(), sizes.size)
  prove every at in end..sizes.size { sizes[at] == 0 } by { prove space.garbage.gap(at) == 0 }
  prove sizes[end..].sum() == 0
}

proof fn full_map_counts(map: LiveMap, count: Int, end: Int) {
  require 0 <= count,
    0 <= end,
    every object: Size { map.marks(object) == (object < count) },
    end <= 1 << 56
  decreases end
  claim set_before(map.blocks, end) == min(end, count)

  if end > 0 { full_map_counts(map, count, end - 1) }
}

proof fn unmoved_path(after: Space, before: Space, path: Path) {
  require before.has_no_dangling(),
    after.objects.is_unchanged_before(before.objects.count(), before.objects)
  require after.roots.object(path.slot()) == before.roots.object(path.slot())
  claim after.find(path) == before.find(path) and before.is_present(before.find(path))

  if path is :field(earlier, _) { unmoved_path(after, before, earlier) }
}

// To a proof, `forward` gives none if it would panic, so this shows that it doesn't for a survivor.
internal proof fn forward_is_fate(space: Space, address: u64) {
  require space.is_collecting()
  claim space.forward(address) == space.fate(address)

  prove every path: Path { space.live.marks(space.find(path)) } by { marked_path(space, path) }
}
