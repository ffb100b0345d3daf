// Why moving one run after another keeps every live object whole.

part of objects

// An object isn't harmed by changes to the memory after it.
proof fn copy_is_kept(
  after: Objects,
  before: Objects,
  end: Int,
  object: Int,
  first: Objects,
  original: Int,
) {
  require 0 <= object < end,
    end <= before.count(),
    end <= after.count(),
    are_in_order(before.starts[..end + 1])
  require after.has_same_memory(before, end), before.has_exact_copy(object, first, original)
  claim after.has_exact_copy(object, first, original)

  prove before.start(object + 1).link <= before.start(end).link
    and before.start(object + 1).word <= before.start(end).word
  prove after.start(object) == before.start(object)
    and after.start(object + 1) == before.start(object + 1)
}

proof fn run_is_closed_up(
  after: Objects,
  before: Objects,
  first: Objects,
  live: LiveMap,
  first_gap: Int,
  next: Int,
  run: Int,
  run_end: Int,
) {
  require first.is_laid_out(), before.is_closed_up_to(next, first, live, first_gap)
  require live.first_moved <= next <= run < run_end <= first.count()
  require every object in next..run_end { live.marks(object) == (object >= run) }
  require after.has_slid(before, run, run_end, live.position(next))
  claim after.is_closed_up_to(run_end, first, live, first_gap)

  place = live.position(next)
  gap_takes_no_room(live, next, run)
  run_moves_as_one(live, run, run_end)
  prove every object in run..=run_end { before.start(object) == first.start(object) }
  prove first.start(next).link <= first.start(run).link
    and first.start(next).word <= first.start(run).word
  prove first.start(run).link <= first.start(run_end).link
    and first.start(run).word <= first.start(run_end).word
  prove before.start(first_gap).link <= before.start(place).link
  prove are_in_order(after.starts[..place + run_end - run + 1])
  prove every object in 0..next {
    if live.keeps(object) { after.has_exact_copy(live.position(object), first, object) }
  } by {
    positions_are_in_order(live, object, next)
    if live.keeps(object) {
      copy_is_kept(after, before, place, live.position(object), first, object)
    }
  }

  prove every object in run..run_end {
    after.has_exact_copy(live.position(object), first, object)
  } by {
    run_moves_as_one(live, run, object)
    slid_object_is_copy(after, before, first, run, run_end, place, object)
  }
}

proof fn slid_object_is_copy(
  after: Objects,
  before: Objects,
  first: Objects,
  run: Int,
  run_end: Int,
  place: Int,
  object: Int,
) {
  require first.is_laid_out(), 0 <= place < run <= object < run_end <= first.count()
  require after.has_slid(before, run, run_end, place), before.count() == first.count()
  require every each in run..=run_end { before.start(each) == first.start(each) }
  require before.links.size == first.links.size, before.words.size == first.words.size
  require every at in first.start(run).link..first.links.size {
    before.links[at] == first.links[at]
  }

  require every at in first.start(run).word..first.words.size {
    before.words[at] == first.words[at]
  }

  claim after.has_exact_copy(object - run + place, first, object)

  moved = object - run + place
  (from, to, top) = (first.start(run), first.start(run_end), before.start(place))
  (start, end) = (first.start(object), first.start(object + 1))
  prove before.start(object) == start
    and before.start(object + 1) == end
    and before.start(run) == from
    and before.start(run_end) == to
  prove from.link <= start.link
    and end.link <= to.link
    and from.word <= start.word
    and end.word <= to.word
  prove after.start(moved).link == start.link - from.link + top.link
    and after.start(moved).word == start.word - from.word + top.word
  prove after.start(moved + 1).link == end.link - from.link + top.link
    and after.start(moved + 1).word == end.word - from.word + top.word
  prove every field in 0..first.link_count(object) {
    after.target(moved, field) == first.target(object, field)
  } by {
    prove before.link_at(start.link + field) == first.link_at(start.link + field)
  }

  prove every field in 0..first.word_count(object) {
    after.word(moved, field) == first.word(object, field)
  } by {
    prove before.word_at(start.word + field) == first.word_at(start.word + field)
  }
}
