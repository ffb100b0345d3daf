import random { Rng }
import ./profile { Site }

// Each upload has its own share of the sites, so the cursor meets short gaps and long ones.
fn draw_upload(edit rng: Rng, sites: [Site], most_bytes: Int) -> List<u8> {
  has_peak = rng.chance(0.7)
  peaks = if has_peak { Peaks { sessions: 1, size_sum: rng.below(most_bytes) } } else { Peaks {} }
  var profile = Profile.of_totals(1, 0, peaks, Map())
  for _ in 0..rng.below(2 * sites.size) {
    cohort = Cohort { site: sites[rng.below(sites.size)], age_band: rng.below(8) }
    (live_bytes, dead_bytes) = (rng.below(2) * rng.below(most_bytes), 1 + rng.below(most_bytes))
    live_samples = min(1 + live_bytes % 30, live_bytes)
    tally = Tally { live_bytes, live_samples, dead_bytes, dead_samples: 1 }
    profile.add(cohort, tally)
    if has_peak and rng.chance(0.5) {
      at_peak = Cohort { site: sites[rng.below(sites.size)], age_band: rng.below(8) }
      profile.add(at_peak, Tally { peak_bytes: 1 + rng.below(dead_bytes), peak_samples: 1 })
    }
  }

  var upload = profile.encode()
  match rng.below(8) {
    0 => upload.truncate(rng.below(upload.size))
    1 => upload.push(0)
    2 => upload[rng.below(upload.size)] = u8(rng.below(256))
    else => {}
  }

  upload
}

// With these, a fleet refuses no more than a profile does.
const no_limits = UploadLimits {
  sessions: Int.max_value(),
  live_bytes: Int.max_value(),
  allocated_bytes: Int.max_value(),
}

fn refusal_of<E: Shown>(merge: fn() fails E) -> Text? {
  merge() catch problem { return "{problem}" }
  none
}

fn expect_merges_alike(edit fleet: Fleet, edit plain: Profile, upload: [u8]) {
  refusal = refusal_of(() => fleet.merge_upload(upload))
  expect refusal == refusal_of(() => plain.merge(Profile.decode(upload)))
  expect fleet.profile() == plain and fleet.allocated_bytes == plain.allocated_bytes
  expect Measure.all.all(measure => fleet.rank(measure) == plain.rank(measure))
}

test "a fleet merges, ranks and refuses as a profile does" (seed: u64) {
  var rng = random.new(seed), fleet = Fleet.new(no_limits), plain = Profile.new()
  sites = List.filled_by(30, at => Site(if at % 3 == 0 { u64(at) } else { rng.next() }))

  // With the largest of these, the totals soon don't fit.
  most_bytes = each(3, 100_000, 1 << 56)
  for _ in 0..40 {
    expect_merges_alike(edit fleet, edit plain, draw_upload(edit rng, sites, most_bytes))
  }
}

test "an upload that would overflow at its last row leaves no trace" {
  var fleet = Fleet.new(no_limits), plain = Profile.new()
  var huge = Profile.of_sessions(1), small = Profile.of_sessions(1)
  huge.add(
    Cohort { site: Site(1), age_band: 0 },
    Tally { live_bytes: Int.max_value() - 2, live_samples: 1 },
  )
  for site in 0..3 {
    small.add(
      Cohort { site: Site(u64(site)), age_band: 0 },
      Tally { live_bytes: 1, live_samples: 1 },
    )
  }

  expect_merges_alike(edit fleet, edit plain, huge.encode())
  expect_merges_alike(edit fleet, edit plain, small.encode())
  expect fleet.profile() == huge
}

test "a fleet refuses too many sessions" {
  var fleet = Fleet.new(), one = Profile.of_sessions(1)
  one.add(Cohort { site: Site(1), age_band: 0 }, Tally { live_bytes: 1, live_samples: 1 })
  fleet.merge(Profile.of_sessions(Int.max_value()))
  expect fleet.merge_upload(one.encode()) fails TooLarge {}
  expect fleet.rank(:live).is_empty() and fleet.allocated_bytes == 0
}

test "a fleet adds up and ranks peaks as a profile does, until their sizes don't fit" {
  var fleet = Fleet.new(), plain = Profile.new()
  var one = Profile.of_totals(1, 0, Peaks { sessions: 1, size_sum: (1 << 62) - 1 }, Map())
  one.add(Cohort { site: Site(1), age_band: 0 }, Tally { live_bytes: 9, live_samples: 1 })
  one.add(Cohort { site: Site(2), age_band: 1 }, Tally { peak_bytes: 7, peak_samples: 2 })
  for _ in 0..2 {
    fleet.merge(one)
    plain.merge(one)
  }

  expect fleet.merge(one) fails TooLarge {}
  expect fleet.profile() == plain and fleet.peaks.sessions == 2
  expect Measure.all.all(measure => fleet.rank(measure) == plain.rank(measure))
}
