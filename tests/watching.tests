// Watching one call site exactly, as a user of the package sees it.

import survivors { AgeBand, Cohort, Fleet, Heap, Peaks, Profile, Sampler, Settings, Site, Tally }
import ./helpers { allocate, old_upload, sampler_of }

const watching = Settings { watched_site: Site(7) }

fn tally_of(profile: Profile, site: u64, age_band: AgeBand = 0) -> Tally {
  profile.tally(Cohort { site: Site(site), age_band })
}

fn after_small_objects(seed: u64, site: Site) -> Sampler {
  var sampler = Sampler.new(seed, Settings { watched_site: site })
  for at, size in [100, 24, 0] { sampler.on_allocation(u64(at), size, site) }
  sampler
}

test "each of the watched site's objects is sampled at its size, unless it has no bytes" (
  seed: u64,
) {
  site: u64 = each(7, 0, u64.max_value())
  sampler = after_small_objects(seed, Site(site))
  expect sampler.sample_count() == 2
  expect tally_of(sampler.profile(), site) == Tally { live_bytes: 124, live_samples: 2 }
}

test "watched objects move, age and die, and are in the peak" (seed: u64) {
  var heap = Heap.new(1 << 20, Sampler.new(seed, watching))
  _ = allocate(edit heap, 7, 800)
  second = allocate(edit heap, 7, 1600)
  _ = allocate(edit heap, 7, 80)
  heap.collect()
  heap.release(second)
  heap.collect()
  _ = allocate(edit heap, 7, 8)

  profile = sampler_of(heap).profile()
  expect profile.cohorts.size == 3 and profile.peaks == Peaks { sessions: 1, size_sum: 2480 }
  expect tally_of(profile, 7, 2) == Tally { live_bytes: 880, live_samples: 2 }
  expect tally_of(profile, 7, 0) == Tally { live_bytes: 8, live_samples: 1 }
  expect tally_of(profile, 7, 1)
    == Tally { dead_bytes: 1600, dead_samples: 1, peak_bytes: 2480, peak_samples: 3 }
}

test "thinning makes its room among the other sites, even if they have just one slot" (seed: u64) {
  var sampler = Sampler.new(seed, Settings { ..watching, mean_interval: 1, table_size: 8 })
  (objects, first) = (each(5, 7), each(0, 1000))
  for at in 0..1000 + objects {
    (size, site) = if first <= at < first + objects { (8, 7) } else { (1000, 1 + at % 2) }
    sampler.on_allocation(u64(at), size, Site(u64(site)))
  }

  profile = sampler.profile()
  expect sampler.thinnings() > 0 and sampler.watched_thinnings() == 0
  expect tally_of(profile, 7) == Tally { live_bytes: 8 * objects, live_samples: objects }
  expect tally_of(profile, 1).live_bytes + tally_of(profile, 2).live_bytes == 1_000_000
}

test "a site that takes turns with the watched one is still right on average" {
  set_time_limit(120s)
  var total = 0
  for seed in 0..10_000 {
    var sampler = Sampler.new(u64(seed), Settings { ..watching, mean_interval: 64 * 1024 })
    for turn in 1..=2000 {
      sampler.on_allocation(0, 1000, Site(7))
      sampler.on_allocation(1, 1000, Site(1))
      if turn % 100 == 0 { sampler.on_collection(_ => none) }
    }

    profile = sampler.profile()
    expect tally_of(profile, 7) == Tally { dead_bytes: 2_000_000, dead_samples: 2000 }
    total += tally_of(profile, 1).dead_bytes
  }

  expect (total / 10_000 - 2_000_000).abs() <= 20_000
}

fn after_two_sites(watched_site: Site?) -> Sampler {
  var sampler = Sampler.new(1, Settings { mean_interval: 1000, table_size: 4, watched_site })
  for at in 0..200 { sampler.on_allocation(u64(at), 100, Site(u64(1 + at % 2))) }
  sampler
}

test "a seed gives what it always has, if no site is watched or that site allocates nothing" {
  sampler = after_two_sites(none)
  expect sampler.thinnings() == 13
  expect tally_of(sampler.profile(), 1) == Tally { live_bytes: 12_589, live_samples: 3 }
  expect tally_of(sampler.profile(), 2) == Tally { live_bytes: 5203, live_samples: 1 }
  expect after_two_sites(Site(7)).profile().encode() == sampler.profile().encode()
}

test "a watched session's upload merges like any other" (seed: u64) {
  var fleet = Fleet.new()
  fleet.merge_upload(after_small_objects(seed, Site(7)).profile().encode())
  fleet.merge_upload(old_upload())

  ranking = fleet.rank(:live)
  expect fleet.sessions == 2 and fleet.allocated_bytes == 524
  expect ranking.map(totals => (u64(totals.site), Int(totals.estimate(:live).bytes)))
    == [(7, 224), (9, 0)]
  expect ranking[0].estimate(:live).samples == 3
}

test "a watched site that fills the table is thinned, and the sampler says so" (seed: u64) {
  var sampler = Sampler.new(seed, Settings { ..watching, mean_interval: 1, table_size: 8 })
  for at in 0..8 { sampler.on_allocation(u64(at), 10, Site(7)) }
  expect sampler.thinnings() == 0 and sampler.watched_thinnings() == 0

  sampler.on_allocation(8, 10, Site(each(1, 7)))
  expect sampler.thinnings() == 1 and sampler.watched_thinnings() == 1
  expect sampler.sample_count() <= 8 and sampler.profile().allocated_bytes == 90
}

// The watched site has 20 objects, so it overflows the smaller tables and crowds the largest.
test "every site is right on average, however little room the watched one leaves" {
  set_time_limit(120s)
  sessions = 20_000
  settings = Settings { ..watching, mean_interval: 50, table_size: each(2, 3, 8, 21, 22) }
  requests: [(u64, Int); 3] = [(7, 24), (1, 16), (2, 100)]
  var merged = Profile.new()
  for seed in 0..sessions {
    var sampler = Sampler.new(u64(seed), settings)
    for turn in 0..20 {
      for (site, size) in requests { sampler.on_allocation(u64(turn), size, Site(site)) }
    }

    // The older half survive.
    sampler.on_collection(address => if address < 10 { address } else { none })
    expect (sampler.watched_thinnings() > 0) == (settings.table_size <= 21)
    merged.merge(sampler.profile())
  }

  // At worst one sample ends with all of a session's 2,800 bytes, which bounds the variance.
  for (site, size) in requests {
    truth = sessions * 10 * size
    standard_error = (truth * 2800).isqrt()
    expect (tally_of(merged, site, 1).live_bytes - truth).abs() < 4 * standard_error
    expect (tally_of(merged, site, 0).dead_bytes - truth).abs() < 4 * standard_error
  }
}

test "until a thinning, other sites get the samples that they would if the watched one were idle" (
  requests: List<(Bool, u8)>,
  seed: u64,
) {
  settings = Settings { mean_interval: 100, table_size: requests.size + 2 }
  var plain = Sampler.new(seed, settings)
  var watched = Sampler.new(seed, Settings { ..settings, watched_site: Site(7) })
  for (is_watched, size) in requests {
    watched.on_allocation(0, size, Site(if is_watched { 7 } else { 1 }))
    if not is_watched { plain.on_allocation(0, size, Site(1)) }
  }

  expect tally_of(watched.profile(), 1) == tally_of(plain.profile(), 1)
}

// This would time out if each of site 1's objects made a thinning read the whole table.
test "thinning stays quick when the watched site fills its share of a large table" {
  objects = 210_000
  var sampler =
    Sampler.new(1, Settings { ..watching, mean_interval: 1, table_size: 240_000 + each(0, 1) })
  for site in [7, 1] {
    for at in 0..objects { sampler.on_allocation(u64(at), 8, Site(u64(site))) }
  }

  expect tally_of(sampler.profile(), 7) == Tally { live_bytes: 8 * objects, live_samples: objects }
  expect tally_of(sampler.profile(), 1).live_bytes == 8 * objects
}

test "a flood from the watched site leaves the slots that are kept for the others" (seed: u64) {
  var sampler = Sampler.new(seed, Settings { ..watching, mean_interval: 1 })
  for site in 1001..=1256 { sampler.on_allocation(0, 1000, Site(u64(site))) }
  for _ in 0..100_000 { sampler.on_allocation(0, 8, Site(7)) }

  profile = sampler.profile()
  expect tally_of(profile, 7).live_bytes == 800_000
  for site in 1001..=1256 {
    expect tally_of(profile, u64(site)) == Tally { live_bytes: 1000, live_samples: 1 }
  }
}

test "the watched site is exact in the slots that aren't kept, and is thinned past them" (
  seed: u64,
) {
  objects = each(14, 15)
  var sampler = Sampler.new(seed, Settings { ..watching, mean_interval: 1, table_size: 16 })
  for _ in 0..objects { sampler.on_allocation(0, 8, Site(7)) }
  for at in 0..1000 { sampler.on_allocation(0, 1000, Site(u64(1 + at % 2))) }

  profile = sampler.profile()
  expect (sampler.watched_thinnings() == 0) == (objects == 14)
  expect tally_of(profile, 7).live_bytes == 8 * objects
  expect (tally_of(profile, 7).live_samples == objects) == (objects == 14)
  expect tally_of(profile, 1).live_bytes + tally_of(profile, 2).live_bytes == 1_000_000
}

test "the eighth that's kept is rounded down, so 23 slots leave as many as 24" (seed: u64) {
  objects = each(21, 22)
  var sampler =
    Sampler.new(seed, Settings { ..watching, mean_interval: 1, table_size: each(23, 24) })
  for _ in 0..objects { sampler.on_allocation(0, 8, Site(7)) }
  for _ in 0..100 { sampler.on_allocation(0, 1000, Site(1)) }

  profile = sampler.profile()
  expect (sampler.watched_thinnings() > 0) == (objects == 22)
  expect tally_of(profile, 7).live_bytes == 8 * objects
  expect tally_of(profile, 1).live_bytes == 100_000
}

test "in two slots, the watched site's older sample is paired with the other site's" {
  var watched_won = 0
  for seed in 0..4000 {
    var sampler = Sampler.new(u64(seed), Settings { ..watching, mean_interval: 1, table_size: 2 })
    sampler.on_allocation(0, 10, Site(7))
    sampler.on_allocation(1, 30, Site(1))
    sampler.on_allocation(2, 5, Site(7))
    expect sampler.thinnings() == 1 and sampler.watched_thinnings() == 1
    expect sampler.sample_count() == 2

    profile = sampler.profile()
    live_bytes = (tally_of(profile, 7).live_bytes, tally_of(profile, 1).live_bytes)
    expect live_bytes == (45, 0) or live_bytes == (5, 40)
    if live_bytes == (45, 0) { watched_won += 1 }
  }

  // The standard error is 27.
  expect (watched_won - 1000).abs() < 4 * 27
}

test "the watched site may take the kept slots while they're free" (seed: u64) {
  var sampler = Sampler.new(seed, watching)
  for _ in 0..2048 { sampler.on_allocation(0, 8, Site(7)) }
  expect sampler.thinnings() == 0
  expect tally_of(sampler.profile(), 7) == Tally { live_bytes: 16_384, live_samples: 2048 }
}
