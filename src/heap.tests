import ../tests/lockstep { Lockstep, Step, census, long_run }
import ./sampler { Settings }

// A test's heap is too small to fill many nurseries, so this empties them early.
fn expect_nursery_is_unseen(steps: [Step], steps_per_nursery: Int) {
  sampler = Sampler.new(1, Settings { mean_interval: 1, table_size: 1024 })
  var run = Lockstep.new(8192, sampler)
  for at, step in steps {
    run.take_step(step)
    if at % steps_per_nursery == 0 { run.heap.space.promote_reachable() }
    run.expect_same_heaps()
    expect run.heap.sampler?.profile().cohorts == census(run.model)
  }
}

test "emptying the nursery changes nothing that a caller or a sampler sees" (steps: List<Step>) {
  expect_nursery_is_unseen(steps, each(1, 3))
}

test "the nursery is still unseen after a long run" {
  expect_nursery_is_unseen(long_run(each(8, 9)), each(1, 7))
}
