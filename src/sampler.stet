// The add-on itself: two hooks for a collector to call, and the profile that they build up.
//
// Each allocated byte is chosen with a chance of one in `mean_interval`, independently of the
// others, so no rhythm in a program's allocations can hide a site. An object is sampled if any of
// its bytes is chosen. The sampler counts down to the next such byte, so most allocations cost one
// comparison and one subtraction. The watched site's objects are all sampled, and their bytes are
// left out of that count.

import random { Rng }
import ./profile { Cohort, Count, Peaks, Profile, Site, Tally, peak_bytes_in_tallies }
import ./sample_table {
  Address, Sample, SampleTable, TableSize, all_have_weight, are_survivors, count_in, records_deaths,
  watched_share, weight_in, weight_of,
}

// A game may seed its own generator with the sampler's seed. If they then drew the same numbers,
// what's sampled could depend on what the game does. Any unusual index avoids that.
const private_stream = 0x5a3b_17e5

pub type Interval = Size where it >= 1

pub data Settings {
  // The mean number of allocated bytes between samples. With 1, every allocation is sampled.
  mean_interval: Interval = 256 * 1024,
  // The most objects to follow at once. Each takes 32 bytes, 8 more if the table is thinned, and
  // 32 more if there's a peak.
  table_size: TableSize = 2048,
  // A site whose every allocation is sampled, at its true size. Its totals are exact as long as its
  // objects fit in the table, less the eighth of it (or one slot, if that's more) that's kept for
  // other sites. Garbage that hasn't been collected yet counts.
  watched_site: Site? = none,
}

pub type Sampler {
  pub readonly settings: Settings,
  // How many more bytes will be passed over before one is chosen.
  gap: Count,
  // If a site is watched, this counts down instead, and `gap` stays at 0 so that every allocation
  // gets a closer look. Other sessions then pay nothing to test for the site.
  gap_while_watching: Count,
  log_miss_chance: F64,
  rng: Rng,
  internal readonly table: SampleTable,
  internal readonly deaths: Profile,
  // The largest size that a collection has had, and a copy of the samples that it left.
  internal readonly peak_size: Count? = none,
  internal readonly peak_samples: List<Sample> = [],
}
  claim @table.slots.size == @settings.table_size and @table.watched_site == @settings.watched_site
  claim if @settings.mean_interval == 1 { @gap == 0 and @gap_while_watching == 0 }
  claim if @settings.watched_site is not none { @gap == 0 }
  claim @deaths.sessions == 1 and @deaths.peaks == Peaks {}
  claim every cohort: Cohort { @deaths.tally(cohort).live_bytes == 0 }
  claim @peak_samples.size <= @settings.table_size and all_have_weight(@peak_samples)
  claim weight_of(@peak_samples) <= weight_of(@table.samples()) + @deaths.allocated_bytes
  claim if @peak_size is none { @peak_samples.is_empty() }

// Give each session a seed of its own, so that their errors cancel when profiles are merged.
pub fn Sampler.new(seed: u64, settings: Settings = Settings {}) -> Sampler {
  claim result.settings == settings and result.estimated_bytes() == 0
  claim result.sample_count() == 0 and result.thinnings() == 0 and result.peak_size is none
  claim result.watched_thinnings() == 0

  var rng = random.stream(seed, private_stream)
  log_miss_chance = log_miss_chance_of(settings.mean_interval)
  gap = draw_gap(settings.mean_interval, log_miss_chance, edit rng)
  is_watching = settings.watched_site is not none
  Sampler {
    settings,
    gap: if is_watching { 0 } else { gap },
    gap_while_watching: if is_watching { gap } else { 0 },
    log_miss_chance,
    rng,
    table: SampleTable.new(settings.table_size, settings.watched_site),
    deaths: Profile.of_sessions(1),
  }
}

// How many objects are being followed.
pub fn Sampler.sample_count(self) -> Size {
  claim result <= @settings.table_size

  @table.size
}

// How many times the table has been thinned to make room.
pub fn Sampler.thinnings(self) -> Count { @table.thinnings }

// How many of those thinnings included the watched site, because it had outgrown its share. While
// this is 0, that site's totals are exact.
pub fn Sampler.watched_thinnings(self) -> Count { @table.watched_thinnings }

// The estimate of all the bytes allocated so far.
pub spec fn Sampler.estimated_bytes(self) -> Int {
  weight_of(@table.samples()) + @deaths.allocated_bytes
}

pub spec fn Sampler.has_peak_of(self, other: Sampler) -> Bool {
  @peak_size == other.peak_size and @peak_samples == other.peak_samples
}

// Whether a collection of this size became the peak just if it was larger than all before it.
pub spec fn Sampler.has_judged_peak(self, heap_size: Int?, before: Sampler) -> Bool {
  if heap_size is some(size) and size > (before.peak_size else -1) {
    @peak_size == size and @peak_samples == @table.samples()
  } else {
    @has_peak_of(before)
  }
}

// Whether the watched site's samples are as they were, but for any that an allocation is due. They
// may only have been thinned if they would have taken slots that are kept for other sites.
internal spec fn Sampler.has_watched(self, exact: Sample, before: Sampler) -> Bool {
  opaque

  is_due = exact.site == @settings.watched_site and exact.weight > 0
  wanted = if is_due { before.table.watched() + [exact] } else { before.table.watched() }
  if @watched_thinnings() == before.watched_thinnings() {
    @table.watched() == wanted
  } else {
    @watched_thinnings() > before.watched_thinnings()
      and wanted.size > watched_share(@settings.table_size)
  }
}

// Call this for every new object, after any collection that made room for it.
pub inline fn Sampler.on_allocation(edit self, address: Address, size: Size, site: Site) {
  claim never allocates
  claim @settings == old @settings and identical(@deaths, old @deaths) and @has_peak_of(old self)
  claim if @settings.mean_interval == 1 {
    @estimated_bytes() == (old self).estimated_bytes() + size
  }

  // The table is only thinned when it's full, and an object of no bytes is never sampled.
  claim @thinnings() == (old self).thinnings()
    or (@thinnings() > (old self).thinnings() and (old self).sample_count() == @settings.table_size)
  claim if size == 0 { identical(self, old self) }

  // With an interval of 1 and no thinning, each object gets a sample that weighs just its size.
  claim if @settings.mean_interval == 1 and size > 0 and @thinnings() == (old self).thinnings() {
    @table.samples() == (old self).table.samples() + [Sample { address, site, weight: size }]
  }

  // So does each of the watched site's objects, whatever the interval and however full the table.
  claim if site == @settings.watched_site and size > 0 {
    @table.samples().last() == Sample { address, site, weight: size }
  }

  claim @has_watched(Sample { address, site, weight: size }, old self)
  claim @table.spares_others(old @table)

  if size <= @gap { @gap -= size } else { @look_closer(address, size, site) }
}

fn Sampler.look_closer(edit self, address: Address, size: Size, site: Site) {
  require @gap < size

  if @settings.watched_site is none {
    @gap = @take_sample(address, size, site, @gap)
  } else if site == @settings.watched_site {
    @table.add(Sample { address, site, weight: size }, edit @rng)
  } else if size <= @gap_while_watching {
    @gap_while_watching -= size
  } else {
    @gap_while_watching = @take_sample(address, size, site, @gap_while_watching)
  }
}

// Samples an object whose chosen byte comes after `gap` others, and returns the next gap.
fn Sampler.take_sample(edit self, address: Address, size: Size, site: Site, gap: Count) -> Count {
  require gap < size

  // The chosen byte stands for a whole interval. The bytes after it were never drawn for, so each
  // stands for itself. That makes an object's expected weight its size, with nothing to round.
  weight = @settings.mean_interval + (size - gap - 1)
  @table.add(Sample { address, site, weight }, edit @rng)
  draw_gap(@settings.mean_interval, @log_miss_chance, edit @rng)
}

// Call this once for each collection, when it's known what survives and before the next allocation.
// `forward` is given a followed object's old address, and returns its new one, or none if it died.
// For an object that stayed where it was, or wasn't examined, it returns the same address.
//
// `heap_size` is the true bytes that the collection leaves. The first collection to have the
// largest size is the session's peak, and one that has no size never is.
pub fn Sampler.on_collection(
  edit self,
  forward: fn(Address) -> Address?,
  heap_size: Count? = none,
) {
  claim @settings == old @settings and @thinnings() == (old self).thinnings()
  claim @watched_thinnings() == (old self).watched_thinnings()
  claim @estimated_bytes() == (old self).estimated_bytes()
  claim are_survivors(@table.samples(), (old self).table.samples(), forward)
  claim records_deaths(@deaths, old @deaths, (old self).table.samples(), forward)
  claim @has_judged_peak(heap_size, old self)

  @table.sweep(edit @deaths, forward)
  size = heap_size else return
  if @peak_size is some(largest) and size <= largest { return }
  @peak_size = size

  // With room for a whole table, the list is allocated once and never grows past that.
  @peak_samples.clear()
  @peak_samples.reserve(@settings.table_size)
  @peak_samples.extend(@table.samples())
}

// Returns what's live now, what was live at the peak, and all that has died since the sampler was
// made. A later profile includes the same deaths, so merge only one from each session.
pub fn Sampler.profile(self) -> Profile {
  claim result.sessions == 1 and result.allocated_bytes == @estimated_bytes()
  claim every cohort: Cohort {
    result.tally(cohort).live_bytes == weight_in(@table.samples(), cohort)
      and result.tally(cohort).live_samples == count_in(@table.samples(), cohort)
      and result.tally(cohort).dead_bytes == @deaths.tally(cohort).dead_bytes
      and result.tally(cohort).dead_samples == @deaths.tally(cohort).dead_samples
  }

  claim result.peaks.sessions == Int(@peak_size is not none)
    and result.peaks.size_sum == (@peak_size else 0)
  claim every cohort: Cohort {
    result.tally(cohort).peak_bytes == weight_in(@peak_samples, cohort)
      and result.tally(cohort).peak_samples == count_in(@peak_samples, cohort)
  }

  var profile = @deaths
  add_live(edit profile, @table.samples())
  if @peak_size is some(size) { add_peak(edit profile, size, @peak_samples) }
  profile
}

fn add_live(edit profile: Profile, samples: [Sample]) {
  proved require all_have_weight(samples)
  claim profile.sessions == old profile.sessions and profile.peaks == old profile.peaks
  claim profile.allocated_bytes == old profile.allocated_bytes + weight_of(samples)
  claim adds_samples(profile, old profile, samples, [])

  for at, sample in samples {
    invariant adds_samples(profile, old profile, samples[..at], [])

    profile.add(sample.cohort(), Tally { live_bytes: sample.weight, live_samples: 1 })
  }
}

fn add_peak(edit profile: Profile, size: Count, samples: [Sample]) {
  proved require profile.sessions == 1 and profile.peaks == Peaks {}
  proved require all_have_weight(samples) and weight_of(samples) <= profile.allocated_bytes
  claim profile.sessions == 1 and profile.peaks == Peaks { sessions: 1, size_sum: size }
  claim profile.allocated_bytes == old profile.allocated_bytes
  claim adds_samples(profile, old profile, [], samples)

  profile.set_peak_size(size)
  for at, sample in samples {
    invariant peak_bytes_in_tallies(profile.cohorts.values()) == weight_of(samples[..at])
    invariant adds_samples(profile, old profile, [], samples[..at])

    prove weight_of(samples[..at + 1]) <= weight_of(samples)
    profile.add(sample.cohort(), Tally { peak_bytes: sample.weight, peak_samples: 1 })
  }
}

// Whether each cohort's tally grew by just its live samples, and its samples at the peak.
spec fn adds_samples(after: Profile, before: Profile, live: [Sample], peak: [Sample]) -> Bool {
  every cohort: Cohort {
    (now, then) = (after.tally(cohort), before.tally(cohort))
    now.live_bytes == then.live_bytes + weight_in(live, cohort)
      and now.live_samples == then.live_samples + count_in(live, cohort)
      and now.dead_bytes == then.dead_bytes
      and now.dead_samples == then.dead_samples
      and now.peak_bytes == then.peak_bytes + weight_in(peak, cohort)
      and now.peak_samples == then.peak_samples + count_in(peak, cohort)
  }
}

// The logarithm of the chance that a byte isn't chosen.
fn log_miss_chance_of(mean_interval: Interval) -> F64 { (-1.0 / F64(mean_interval)).log1p() }

// Draws the number of bytes before the next chosen one, which has a geometric distribution.
inline fn draw_gap(mean_interval: Interval, log_miss_chance: F64, edit rng: Rng) -> Count {
  if mean_interval == 1 { return 0 }
  gap = (1.0 - rng.float()).ln() / log_miss_chance
  gap.floor().to_int(low: 0) else panic("a 53-bit draw gives a gap of under 37 intervals")
}
