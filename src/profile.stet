// Estimated bytes by call site and age, for one session or for many.
//
// Every total is a whole number and merging only adds, so the order of merges can't matter.

part encoding, ranking, proofs/encoding

import bytes { Bytes }
import ./quick_reader {
  QuickReader, Row, adds_rows, allocated_bytes_in_rows, live_bytes_in_rows, peak_bytes_in_rows,
}

// Names a call site. Any number will do, such as an offset in the code or a hash of the stack, as
// long as it means the same on every device.
pub type Site = distinct u64

pub type Count = Int where it >= 0

// An object's age is the number of collections that it has survived. Profiles keep ages in bands
// that double in width: 0, 1, 2-3, 4-7, 8-15, 16-31, 32-63, and 64 or more.
pub const age_band_count = 8
pub type AgeBand = Int where 0 <= it < age_band_count

pub spec fn band_of(age: Int) -> Int {
  match age {
    0 => 0
    1 => 1
    2..=3 => 2
    4..=7 => 3
    8..=15 => 4
    16..=31 => 5
    32..=63 => 6
    else => 7
  }
}

pub fn age_band(age: Count) -> AgeBand {
  claim result == band_of(age)

  min(Int(u64(age).bit_width()), age_band_count - 1)
}

// The objects from one site that are in one band of ages: now, at their deaths or at the peak.
pub data Cohort { site: Site, age_band: AgeBand }

// Estimated bytes, and how many samples each estimate rests on. A sample stands for at least one
// byte, so the counts of samples can't overflow unless the bytes do.
pub data Tally {
  live_bytes: Count = 0,
  live_samples: Count = 0,
  dead_bytes: Count = 0,
  dead_samples: Count = 0,
  // What was live at the peak. Those bytes are also live or dead now, so they aren't allocated
  // again.
  peak_bytes: Count = 0,
  peak_samples: Count = 0,
} where live_samples <= live_bytes and dead_samples <= dead_bytes and peak_samples <= peak_bytes

// Whether any bytes that it has come from a sample. This isn't in Tally's `where`, so that a caller
// can still add to one field at a time.
pub spec fn Tally.rests_on_samples(self) -> Bool {
  (@live_bytes == 0 or @live_samples >= 1)
    and (@dead_bytes == 0 or @dead_samples >= 1)
    and (@peak_bytes == 0 or @peak_samples >= 1)
}

pub spec fn Tally.has_sample(self) -> Bool {
  @live_samples >= 1 or @dead_samples >= 1 or @peak_samples >= 1
}

// Whether a sampler could have written a row with these counts.
internal inline fn could_report(
  live_bytes: Count,
  live_samples: Count,
  dead_bytes: Count,
  dead_samples: Count,
  peak_bytes: Count,
  peak_samples: Count,
) -> Bool {
  could_estimate(live_bytes, live_samples)
    and could_estimate(dead_bytes, dead_samples)
    and could_estimate(peak_bytes, peak_samples)
    and (live_samples | dead_samples | peak_samples) != 0
}

// Whether a sampler could have estimated this many bytes from this many samples.
inline fn could_estimate(bytes: Count, samples: Count) -> Bool {
  claim result == (min(bytes, 1) <= samples <= bytes)

  // This form is faster. A count of 0 wraps to the largest u64, so 0 samples need 0 bytes.
  samples <= bytes and u64.wrap(samples - 1) <= u64.wrap(bytes - 1)
}

internal fn Tally.plus(self, other: Tally) -> Tally {
  Tally {
    live_bytes: @live_bytes + other.live_bytes,
    live_samples: @live_samples + other.live_samples,
    dead_bytes: @dead_bytes + other.dead_bytes,
    dead_samples: @dead_samples + other.dead_samples,
    peak_bytes: @peak_bytes + other.peak_bytes,
    peak_samples: @peak_samples + other.peak_samples,
  }
}

// This is faster than `plus` in a large table, since most of an upload's rows have no peak bytes.
internal inline fn Tally.add(edit self, other: Tally) {
  claim @is_sum_of(old self, other)

  @live_bytes += other.live_bytes
  @live_samples += other.live_samples
  @dead_bytes += other.dead_bytes
  @dead_samples += other.dead_samples
  if other.peak_bytes == 0 { return }
  @peak_bytes += other.peak_bytes
  @peak_samples += other.peak_samples
}

// Whether taking another tally away would leave a valid one.
internal spec fn Tally.includes(self, other: Tally) -> Bool {
  0 <= @live_samples - other.live_samples <= @live_bytes - other.live_bytes
    and 0 <= @dead_samples - other.dead_samples <= @dead_bytes - other.dead_bytes
    and 0 <= @peak_samples - other.peak_samples <= @peak_bytes - other.peak_bytes
}

internal fn Tally.minus(self, other: Tally) -> Tally {
  Tally {
    live_bytes: @live_bytes - other.live_bytes,
    live_samples: @live_samples - other.live_samples,
    dead_bytes: @dead_bytes - other.dead_bytes,
    dead_samples: @dead_samples - other.dead_samples,
    peak_bytes: @peak_bytes - other.peak_bytes,
    peak_samples: @peak_samples - other.peak_samples,
  }
}

pub spec fn Tally.is_sum_of(self, a: Tally, b: Tally) -> Bool {
  @live_bytes == a.live_bytes + b.live_bytes
    and @live_samples == a.live_samples + b.live_samples
    and @dead_bytes == a.dead_bytes + b.dead_bytes
    and @dead_samples == a.dead_samples + b.dead_samples
    and @peak_bytes == a.peak_bytes + b.peak_bytes
    and @peak_samples == a.peak_samples + b.peak_samples
}

// How many sessions have a peak, and the sum of those peaks' true sizes. A session's peak is the
// collection that left its heap fullest.
pub data Peaks { sessions: Count = 0, size_sum: Count = 0 }

// Whether samplers could have had these peaks, along with a profile's other totals.
pub spec fn Peaks.are_possible(self, sessions: Int, peak_bytes: Int, allocated_bytes: Int) -> Bool {
  @sessions <= sessions
    and peak_bytes <= allocated_bytes
    and (@sessions > 0 or (@size_sum == 0 and peak_bytes == 0))
}

internal fn Peaks.agree_with(
  self,
  sessions: Count,
  peak_bytes: Count,
  allocated_bytes: Count,
) -> Bool {
  claim result == @are_possible(sessions, peak_bytes, allocated_bytes)

  if @sessions == 0 { return @size_sum == 0 and peak_bytes == 0 }
  @sessions <= sessions and peak_bytes <= allocated_bytes
}

// Returns none if the sums don't fit.
internal fn Peaks.plus(self, other: Peaks) -> Peaks? {
  Peaks {
    sessions: try @sessions.checked_add(other.sessions),
    size_sum: try @size_sum.checked_add(other.size_sum),
  }
}

pub spec fn Peaks.is_sum_of(self, a: Peaks, b: Peaks) -> Bool {
  @sessions == a.sessions + b.sessions and @size_sum == a.size_sum + b.size_sum
}

pub type Profile {
  // How many samplers' profiles were merged to make this one.
  pub readonly sessions: Count,
  // All the estimated bytes, live and dead. Since this fits in an Int, so does any part of it, and
  // so do the peak bytes.
  pub readonly allocated_bytes: Count = 0,
  pub readonly peaks: Peaks = Peaks {},
  pub readonly cohorts: Map<Cohort, Tally> = Map(),
}
  claim @allocated_bytes == allocated_bytes_in_tallies(@cohorts.values())
  claim @peaks.are_possible(@sessions, peak_bytes_in_tallies(@cohorts.values()), @allocated_bytes)
  claim all_have_samples(@cohorts)

internal spec fn all_have_samples(cohorts: Map<Cohort, Tally>) -> Bool {
  every _, tally in cohorts { tally.rests_on_samples() and tally.has_sample() }
}

internal spec fn allocated_bytes_in_tallies(tallies: [Tally]) -> Int {
  tallies.sum(tally => tally.live_bytes + tally.dead_bytes)
}

pub spec fn live_bytes_in_tallies(tallies: [Tally]) -> Int {
  tallies.sum(tally => tally.live_bytes)
}

pub spec fn peak_bytes_in_tallies(tallies: [Tally]) -> Int {
  tallies.sum(tally => tally.peak_bytes)
}

// The merged bytes, sessions or peak sizes wouldn't fit in an Int.
pub data TooLarge {}

TooLarge is Shown {
  fn text(self) -> Text { "the merged profile's totals would pass 2^63 - 1" }
}

// Returns a profile of no sessions, to merge others into.
pub fn Profile.new() -> Profile { Profile { sessions: 0 } }

internal fn Profile.of_sessions(sessions: Count) -> Profile { Profile { sessions } }

internal fn Profile.of_totals(
  sessions: Count,
  allocated_bytes: Count,
  peaks: Peaks,
  take cohorts: Map<Cohort, Tally>,
) -> Profile {
  proved require allocated_bytes == allocated_bytes_in_tallies(cohorts.values())
    and all_have_samples(cohorts)
  proved require peaks.are_possible(
    sessions,
    peak_bytes_in_tallies(cohorts.values()),
    allocated_bytes,
  )

  Profile { sessions, allocated_bytes, peaks, cohorts }
}

// Gives one session's profile its peak. Its peak bytes can then be added.
internal fn Profile.set_peak_size(edit self, size: Count) {
  proved require @sessions == 1

  @peaks = Peaks { sessions: 1, size_sum: size }
}

pub fn Profile.tally(self, cohort: Cohort) -> Tally { tally_in(@cohorts, cohort) }

internal fn tally_in(cohorts: Map<Cohort, Tally>, cohort: Cohort) -> Tally {
  cohorts.get(cohort) else Tally {}
}

internal fn Profile.live_bytes(self) -> Count {
  claim never panics
  claim result == live_bytes_in_tallies(@cohorts.values())

  live_estimate(@cohorts.values()).bytes
}

internal fn Profile.peak_bytes(self) -> Count {
  claim never panics
  claim result == peak_bytes_in_tallies(@cohorts.values())

  peak_estimate(@cohorts.values()).bytes
}

internal inline fn Profile.add(edit self, cohort: Cohort, tally: Tally) {
  proved require tally.rests_on_samples() and tally.has_sample()
  proved require @peaks.are_possible(
    @sessions,
    peak_bytes_in_tallies(@cohorts.values()) + tally.peak_bytes,
    @allocated_bytes + tally.live_bytes + tally.dead_bytes,
  )
  claim @sessions == old @sessions and @peaks == old @peaks
  claim @allocated_bytes == old @allocated_bytes + tally.live_bytes + tally.dead_bytes
  claim peak_bytes_in_tallies(@cohorts.values())
    == peak_bytes_in_tallies((old @cohorts).values()) + tally.peak_bytes
  claim @tally(cohort).is_sum_of((old self).tally(cohort), tally)
  claim every other: Cohort { other == cohort or @tally(other) == (old self).tally(other) }
  claim every other: Cohort {
    @cohorts.has(other) == (other == cohort or (old @cohorts).has(other))
  }

  @allocated_bytes += tally.live_bytes + tally.dead_bytes
  add_tally(edit @cohorts, cohort, tally)
}

// This takes just the cohorts, since part of a profile can have more peak bytes than allocated
// ones.
inline fn add_tally(edit cohorts: Map<Cohort, Tally>, cohort: Cohort, tally: Tally) {
  claim allocated_bytes_in_tallies(cohorts.values())
    == allocated_bytes_in_tallies((old cohorts).values()) + tally.live_bytes + tally.dead_bytes
  claim peak_bytes_in_tallies(cohorts.values())
    == peak_bytes_in_tallies((old cohorts).values()) + tally.peak_bytes
  claim tally_in(cohorts, cohort).is_sum_of(tally_in(old cohorts, cohort), tally)
  claim every other: Cohort {
    other == cohort or cohorts.get(other) == (old cohorts).get(other)
  }

  claim cohorts.has(cohort)

  edit total = cohorts.get_or_insert(cohort, Tally {})
  total = total.plus(tally)
}

// Adds a site's tallies, apart from those that are empty.
internal fn add_site(edit cohorts: Map<Cohort, Tally>, totals: SiteTotals) {
  spec bytes_before = allocated_bytes_in_tallies((old cohorts).values())
  spec peak_before = peak_bytes_in_tallies((old cohorts).values())

  proved require allocated_bytes_in_tallies(cohorts.values()) + totals.all_bytes()
    <= Int.max_value()
  proved require peak_bytes_in_tallies(cohorts.values()) + totals.peak_bytes() <= Int.max_value()
  proved require all_have_samples(cohorts)
    and every tally in totals.by_age { tally.rests_on_samples() }
  claim never panics
  claim all_have_samples(cohorts)
    and allocated_bytes_in_tallies(cohorts.values()) == bytes_before + totals.all_bytes()
  claim peak_bytes_in_tallies(cohorts.values()) == peak_before + totals.peak_bytes()
  claim every cohort: Cohort {
    added = if cohort.site == totals.site { totals.by_age[cohort.age_band] } else { Tally {} }
    tally_in(cohorts, cohort).is_sum_of(tally_in(old cohorts, cohort), added)
  }

  for age_band, tally in totals.by_age {
    invariant all_have_samples(cohorts)
    invariant allocated_bytes_in_tallies(cohorts.values())
      == bytes_before + allocated_bytes_in_tallies(totals.by_age[..age_band])
    invariant peak_bytes_in_tallies(cohorts.values())
      == peak_before + peak_bytes_in_tallies(totals.by_age[..age_band])
    invariant every cohort: Cohort {
      is_done = cohort.site == totals.site and cohort.age_band < age_band
      tally_in(cohorts, cohort).is_sum_of(
        tally_in(old cohorts, cohort),
        if is_done { totals.by_age[cohort.age_band] } else { Tally {} },
      )
    }

    if tally != Tally {} {
      add_tally(edit cohorts, Cohort { site: totals.site, age_band }, tally)
    }
  }
}

// Adds another profile to this one. The two needn't have been sampled with the same settings.
pub fn Profile.merge(edit self, other: Profile) fails TooLarge {
  claim fails
    == (old @sessions + other.sessions > Int.max_value()
      or old @allocated_bytes + other.allocated_bytes > Int.max_value()
      or old @peaks.size_sum + other.peaks.size_sum > Int.max_value())
  claim never panics
  claim if fails { identical(self, old self) }
  claim if succeeds {
    @sessions == old @sessions + other.sessions
      and @allocated_bytes == old @allocated_bytes + other.allocated_bytes
      and @peaks.is_sum_of(old @peaks, other.peaks)
  }

  claim if succeeds {
    every cohort: Cohort {
      @tally(cohort).is_sum_of((old self).tally(cohort), other.tally(cohort))
    }
  }

  sessions = @sessions.checked_add(other.sessions) else fail TooLarge {}
  allocated_bytes = @allocated_bytes.checked_add(other.allocated_bytes) else fail TooLarge {}
  peaks = @peaks.plus(other.peaks) else fail TooLarge {}
  (@sessions, @allocated_bytes, @peaks) = (sessions, allocated_bytes, peaks)
  for cohort, tally in other.cohorts {
    spec done = other.cohorts.values()[..other.cohorts.size - _rest.size()]

    invariant allocated_bytes_in_tallies(@cohorts.values())
      == old @allocated_bytes + allocated_bytes_in_tallies(done)
    invariant peak_bytes_in_tallies(@cohorts.values())
      == peak_bytes_in_tallies((old @cohorts).values()) + peak_bytes_in_tallies(done)
    invariant all_have_samples(@cohorts)
    invariant every each: Cohort {
      added = if _rest.has(each) { Tally {} } else { other.tally(each) }
      tally_in(@cohorts, each).is_sum_of((old self).tally(each), added)
    }

    add_tally(edit @cohorts, cohort, tally)
  }
}
