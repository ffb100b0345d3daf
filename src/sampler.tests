import ./profile { AgeBand, Cohort }

fn Sampler.tally(self, site: u64, age_band: AgeBand) -> Tally {
  @profile().tally(Cohort { site: Site(site), age_band })
}

test "an object is followed through its moves, and its death is recorded at its age" {
  var sampler = Sampler.new(1, Settings { mean_interval: 1 })
  sampler.on_allocation(1000, 24, Site(7))
  expect sampler.tally(7, 0) == Tally { live_bytes: 24, live_samples: 1 }

  for (from, to) in [(u64(1000), u64.max_value()), (u64.max_value(), u64(0))] {
    sampler.on_collection(address => if address == from { to } else { none })
  }

  expect sampler.tally(7, 2) == Tally { live_bytes: 24, live_samples: 1 }
  sampler.on_collection(_ => none)
  expect sampler.tally(7, 2) == Tally { dead_bytes: 24, dead_samples: 1 }
  expect sampler.sample_count() == 0
  expect sampler.profile().cohorts.size == 1 and sampler.profile().sessions == 1
}

// The proofs only cover a `forward` that changes nothing, and a copying collector's does.
test "forward is asked once about each sample, and each answer goes to that sample" (
  survives: List<Bool>,
) {
  var sampler = Sampler.new(1, Settings { mean_interval: 1, table_size: survives.size + 2 })
  for at in 0..survives.size { sampler.on_allocation(u64(at), 1 + at, Site(u64(at))) }

  var asked = List<Int>()
  sampler.on_collection(address => {
    asked.push(Int(address))
    if survives[Int(address)] { u64(1000 + asked.size) } else { none }
  })

  expect asked.sorted() == List.filled_by(survives.size, at => at)
  for sample in sampler.table.samples() {
    expect asked[Int(sample.address) - 1001] == Int(u64(sample.site))
  }

  for at, is_alive in survives {
    expect sampler.tally(u64(at), 1).live_bytes == if is_alive { 1 + at } else { 0 }
    expect sampler.tally(u64(at), 0).dead_bytes == if is_alive { 0 } else { 1 + at }
  }
}

test "an allocation of no bytes is never sampled" {
  var sampler = Sampler.new(1, Settings { mean_interval: 1 })
  sampler.on_allocation(0, 0, Site(1))
  expect sampler.sample_count() == 0
}

test "the largest interval and allocation don't overflow" (seed: u64) {
  var sampler = Sampler.new(seed, Settings { mean_interval: 1 << 56, table_size: 2 })
  for at in 0..8 { sampler.on_allocation(u64(at), 1 << 56, Site(1)) }
  expect sampler.profile().allocated_bytes < 1 << 60
}

test "gaps are geometric" {
  var rng = random.new(4), counts = [0; 4]
  for _ in 0..64_000 {
    counts[min(draw_gap(4, log_miss_chance_of(4), edit rng), 3)] += 1
  }

  for gap, expected in [16_000, 12_000, 9000, 27_000] {
    expect (counts[gap] - expected).abs() < 4 * expected.isqrt()
  }
}

// The sizes add up to a multiple of each interval, which would fool a sampler with a fixed stride.
test "objects smaller and larger than the interval are all estimated without bias" {
  sizes = [1, 15, 64, 176, 1792]
  rounds = 30_000
  mean_interval = each(2, 64, 2048)
  var sampler = Sampler.new(5, Settings { mean_interval, table_size: 8 })
  for _ in 0..rounds {
    for site, size in sizes { sampler.on_allocation(u64(site), size, Site(u64(site))) }
    sampler.on_collection(_ => none)
  }

  for site, size in sizes {
    standard_error = (size * rounds * mean_interval).isqrt()
    expect (sampler.tally(u64(site), 0).dead_bytes - size * rounds).abs() < 4 * standard_error
  }
}

test "with one interval and no thinning, the error is about bytes / sqrt(samples)" {
  fleets = 200
  truth = 5 * 1000 * 40
  var squared_errors = 0.0
  for fleet in 0..fleets {
    var merged = Profile.new()
    for phone in 0..5 {
      var sampler =
        Sampler.new(u64(5 * fleet + phone), Settings { mean_interval: 2000, table_size: 64 })
      for at in 0..1000 { sampler.on_allocation(u64(at), 40, Site(1)) }
      expect sampler.thinnings() == 0
      merged.merge(sampler.profile())
    }

    estimate = merged.rank(:live)[0].estimate(:live)
    stated_error = F64(estimate.bytes) / F64(estimate.samples).sqrt()
    squared_errors += (F64(estimate.bytes - truth) / stated_error).powi(2)
  }

  // The standard error of this ratio is 0.05.
  expect 0.8 < (squared_errors / F64(fleets)).sqrt() < 1.2
}

// One object in ten lives on, so the old samples sit through many thinnings among short-lived ones.
test "early survivors are estimated as well as late ones, despite thinning" {
  sessions = 400
  var merged = Profile.new()
  for seed in 0..sessions {
    var sampler = Sampler.new(u64(seed), Settings { mean_interval: 100, table_size: 32 })
    for phase in 0..4 {
      for at in 0..500 {
        sampler.on_allocation(u64(phase * 500 + at), 40, Site(u64(phase)))
      }

      sampler.on_collection(address => if address % 10 == 0 { address } else { none })
    }

    expect sampler.thinnings() > 20
    merged.merge(sampler.profile())
  }

  for phase, age_band in [3, 2, 2, 1] {
    tally = merged.tally(Cohort { site: Site(u64(phase)), age_band })
    truth = sessions * 50 * 40
    expect tally.live_samples > 500
    expect (tally.live_bytes - truth).abs() < 4 * truth / tally.live_samples.isqrt()
  }
}

test "a long session's churn doesn't wear away the samples of what it loaded first" {
  var sampler = Sampler.new(u64(each(0..8)), Settings { mean_interval: 10, table_size: 128 })
  for _ in 0..1000 { sampler.on_allocation(0, 100, Site(0)) }
  for _ in 0..200 {
    for _ in 0..1000 { sampler.on_allocation(1, 100, Site(1)) }
    sampler.on_collection(address => if address == 0 { address } else { none })
  }

  loaded = sampler.tally(0, 7)
  expect loaded.live_samples >= 32
  expect (loaded.live_bytes - 100_000).abs() < 25_000
}
