// Why moving one run after another keeps every live object whole.

part of objects

proof fn run_is_closed_up(
  after: Objects,
  before: Objects,
  first: Objects,
  live: LiveMap,
  first_gap: Int,
  next: Int,
  run: Int,
  run_end: Int,
) {
  require first.is_laid_out(), before.is_closed_up_to(next, first, live, first_gap)
  require live.first_moved <= next <= run < run_end <= first.count()
  require every object in next..run_end { live.marks(object) == (object >= run) }
  require after.has_slid(before, run, run_end, live.position(next))
  claim after.is_closed_up_to(run_end, first, live, first_gap)

  place = live.position(next)
  gap_takes_no_room(live, next, run)
  run_moves_as_one(live, run, run_end)
  prove every object in run..=run_end { before.start(object) == first.start(object) }
  prove first.start(next).link <= first.start(run).link
    and first.start(next).word <= first.start(run).word
  prove are_in_order(after.starts[..place + run_end - run + 1])
  prove every object in 0..next {
    if live.keeps(object) { after.has_exact_copy(live.position(object), first, object) }
  } by {
    positions_are_in_order(live, object, next)
  }

  prove every object in run..run_end {
    after.has_exact_copy(live.position(object), first, object)
  } by {
    run_moves_as_one(live, run, object)
  }
}
