import sim
import survivors { Cohort, Heap, Peaks, Sampler, Settings, Shape, Site, Tally }
import tasks
import ./helpers { sampler_of }
import ./lockstep { Lockstep, Step, census, long_run }

fn expect_exact_totals(steps: [Step]) {
  var run = Lockstep.new(2048, Sampler.new(1, Settings { mean_interval: 1, table_size: 256 }))
  for step in steps {
    run.take_step(step)
    expect sampler_of(run.heap).thinnings() == 0
    expect sampler_of(run.heap).profile().cohorts == census(run.model)
  }
}

test "with everything sampled and no thinning, a profile is a census" (steps: List<Step>) {
  expect_exact_totals(steps)
}

test "a profile is still a census after a long run" { expect_exact_totals(long_run(each(4, 5, 6))) }

// The model has no sampler, so a heap that agrees with it wasn't affected by its own.
fn run_undisturbed(settings: Settings, seed: u64, steps: [Step]) -> Lockstep {
  var run = Lockstep.new(2048, Sampler.new(seed, settings))
  for step in steps {
    run.take_step(step)
    run.expect_same_heaps()
    expect sampler_of(run.heap).sample_count() <= settings.table_size
  }

  run
}

test "sampling changes neither survivors nor collections" (steps: List<Step>, seed: u64) {
  _ = run_undisturbed(Settings { mean_interval: each(1, 100), table_size: 3 }, seed, steps)
}

test "over a long, thinned run, the heap is undisturbed and each sample is of a real object" {
  settings = Settings { mean_interval: each(1, 30), table_size: each(2, 7) }
  run = run_undisturbed(settings, 9, long_run(7))
  expect sampler_of(run.heap).thinnings() > 0

  truth = census(run.model)
  for cohort, tally in sampler_of(run.heap).profile().cohorts {
    expect tally.live_samples <= truth[cohort].live_samples
    expect tally.dead_samples <= truth[cohort].dead_samples
    expect tally.peak_samples <= truth[cohort].peak_samples
  }
}

test "over a long, thinned run, the heap is undisturbed and the watched site's totals are exact" {
  settings = Settings { mean_interval: each(1, 30), table_size: 16, watched_site: Site(1) }
  run = run_undisturbed(settings, 9, long_run(7))
  sampler = sampler_of(run.heap)
  expect sampler.thinnings() > 0 and sampler.watched_thinnings() == 0

  (profile, truth) = (sampler.profile(), census(run.model))
  for age_band in 0..8 {
    cohort = Cohort { site: Site(1), age_band }
    expect profile.tally(cohort) == (truth.get(cohort) else Tally {})
  }
}

test "a sampled object dies as soon as it's unreachable" {
  var heap = Heap.new(1024, Sampler.new(1, Settings { mean_interval: 1 }))
  object = heap.allocate(Shape { data_words: 3 }, Site(9))
  for _ in 0..70 { heap.collect() }
  heap.release(object)
  heap.collect()

  expect heap.used_bytes() == 0
  oldest = sampler_of(heap).profile().tally(Cohort { site: Site(9), age_band: 7 })
  expect oldest == Tally { dead_bytes: 32, dead_samples: 1 }
}

fn sampler_with_one_object() -> Sampler {
  var sampler = Sampler.new(1, Settings { mean_interval: 1 })
  sampler.on_allocation(0, 100, Site(1))
  sampler
}

test "a heap refuses a sampler that's following an object" {
  sim.allow_panics(1)
  expect tasks.isolated(
    () => Heap.new(1024, sampler_with_one_object()).used_bytes()
  ) fails tasks.StopReport { .. }
}

test "a heap takes a sampler whose objects have died, and its deaths still count" {
  var sampler = sampler_with_one_object()
  sampler.on_collection(_ => none)
  var heap = Heap.new(1024, sampler)
  _ = heap.allocate(Shape { data_words: 2 }, Site(2))
  heap.collect()

  profile = sampler_of(heap).profile()
  expect profile.allocated_bytes == 124 and profile.peaks == Peaks { sessions: 1, size_sum: 24 }
  expect profile.tally(Cohort { site: Site(1), age_band: 0 })
    == Tally { dead_bytes: 100, dead_samples: 1 }
  expect profile.tally(Cohort { site: Site(2), age_band: 1 })
    == Tally { live_bytes: 24, live_samples: 1, peak_bytes: 24, peak_samples: 1 }
}

// Thousands of objects are live here, so nurseries fill by themselves, and gaps are left in place.
test "a large heap agrees with the model, and its profile is a census" {
  set_time_limit(120s)
  var run = Lockstep.new(1 << 20, Sampler.new(1, Settings { mean_interval: 1, table_size: 10_000 }))
  for seed in 0..12 {
    for _ in 0..150 {
      run.take_step(Step { action: :allocate(2, 30), root: 0, field: 0 })
    }

    for step in long_run(u8(seed)) {
      if step.action is not :collect or step.root < 8 { run.take_step(step) }
    }

    run.expect_same_heaps()
    expect sampler_of(run.heap).profile().cohorts == census(run.model)
  }
}
