// A fixed number of slots for samples, which makes room for more by thinning.
//
// Thinning pairs up the lighter half of the samples, and draws one of each pair to carry the weight
// of both, with odds in proportion to their weights. So each sample's expected weight is unchanged,
// the total is exactly the same, and the weights stay whole. Unlike a coin toss for each sample, it
// always frees a known number of slots.
//
// It passes over the watched site's samples, unless they would take slots that are kept for the
// other sites. Then it passes over the others instead.

part proofs/sample_table

import random { Rng }
import ./profile { Cohort, Count, Profile, Site, Tally, age_band, band_of }
import ./sample_sort { sort_for_pairing, sort_heaviest_first }

// Where an object is. The sampler only hands this back to the collector, and never follows it.
pub type Address = u64

// Thinning needs a pair.
pub type TableSize = Size where it >= 2

// The weight is how many allocated bytes this sample stands for.
internal data Sample { address: Address, site: Site, weight: Count, age: Count = 0 }

internal spec fn Sample.is_in(self, cohort: Cohort) -> Bool {
  @site == cohort.site and band_of(@age) == cohort.age_band
}

internal fn Sample.cohort(self) -> Cohort {
  claim @is_in(result)

  Cohort { site: @site, age_band: age_band(@age) }
}

internal type SampleTable {
  internal readonly slots: List<Sample>,
  // The first `size` slots are in use.
  internal readonly size: Size = 0,
  internal readonly thinnings: Count = 0,
  internal readonly watched_site: Site?,
  // How many of the thinnings couldn't pass over the watched site.
  internal readonly watched_thinnings: Count = 0,
  // The first `gathered` samples are known to be the watched site's, so a thinning of the others
  // needn't search the table from the start.
  gathered: Size = 0,
  // Scratch space for thinning, which mustn't allocate.
  sort_keys: List<u64>,
} where slots.size >= 2
  claim @size <= @slots.size
  // This isn't a range on the field, because the unused slots have to be all zeros.
  claim all_have_weight(@slots[..@size])
  claim @gathered <= @size and every sample in @slots[..@gathered] { sample.site == @watched_site }
  claim every method {
    @slots.size == old @slots.size and @watched_site == old @watched_site
  }

// Whether each sample stands for at least one byte.
internal spec fn all_have_weight(samples: [Sample]) -> Bool {
  every sample in samples { sample.weight >= 1 }
}

internal spec fn weight_of(samples: [Sample]) -> Int { samples.sum(sample => sample.weight) }

// The weight of the samples that are in one cohort.
internal spec fn weight_in(samples: [Sample], cohort: Cohort) -> Int {
  samples.sum(sample => if sample.is_in(cohort) { sample.weight } else { 0 })
}

internal spec fn count_in(samples: [Sample], cohort: Cohort) -> Int {
  samples.count(sample => sample.is_in(cohort))
}

// The samples that are from one site, in their order.
internal spec fn from_site(samples: [Sample], site: Site?) -> [Sample] {
  samples.filter(sample => sample.site == site)
}

spec fn none_from(samples: [Sample], site: Site?) -> Bool {
  every sample in samples { sample.site != site }
}

// How many of a table's slots are kept for the sites that aren't watched.
internal spec fn kept_slots(table_size: Int) -> Int { max(table_size / 8, 1) }

// How many slots the watched site can fill, and be sure not to be thinned.
internal spec fn watched_share(table_size: Int) -> Int { table_size - kept_slots(table_size) }

internal fn SampleTable.new(capacity: TableSize, watched_site: Site? = none) -> SampleTable {
  claim result.slots.size == capacity and result.size == 0 and result.thinnings == 0
  claim result.watched_site == watched_site and result.watched_thinnings == 0

  // The system only gives memory to slots of zeros once they're used.
  SampleTable {
    slots: List.filled(capacity, Sample { address: 0, site: Site(0), weight: 0 }),
    watched_site,
    sort_keys: List.filled(capacity, u64(0)),
  }
}

internal fn SampleTable.samples(self) -> [Sample] { @slots[..@size] }

internal spec fn SampleTable.watched(self) -> [Sample] { from_site(@samples(), @watched_site) }

// Whether the other sites still have each of their samples, if they held less than is kept for
// them.
internal spec fn SampleTable.spares_others(self, before: SampleTable) -> Bool {
  opaque

  if before.size - before.watched().size < kept_slots(before.slots.size) {
    every other: Sample {
      other.site == before.watched_site
        or @samples().count(each => each == other) >= before.samples().count(each => each == other)
    }
  }
}

// Whether the watched site's samples are just at the front.
spec fn SampleTable.is_gathered(self) -> Bool { none_from(@slots[@gathered..@size], @watched_site) }

// Adds a sample, after thinning the table if it's full.
internal fn SampleTable.add(edit self, sample: Sample, edit rng: Rng) {
  proved require sample.weight >= 1
  claim weight_of(@samples()) == weight_of((old self).samples()) + sample.weight
  claim @thinnings == old @thinnings + Int(old @size == @slots.size)
  claim if old @size < @slots.size { @samples() == (old self).samples() + [sample] }
  claim if sample.site == @watched_site { @samples().last() == sample }
  claim @spares_others(old self)

  // The watched site's samples are left alone, unless they would take a full table's kept slots.
  spec wanted = (old self).watched() + from_site([sample], old @watched_site)
  spec is_crowded = old @size == old @slots.size and wanted.size > watched_share(old @slots.size)
  claim @watched_thinnings == old @watched_thinnings + Int(is_crowded)
  claim is_crowded or @watched() == wanted

  newest = if @size == @slots.size { @make_room(sample, edit rng) } else { sample }
  @slots.prefetch(@size + 64)
  spec roomy = @samples()
  @slots[@size] = newest
  @size += 1
  prove @samples() == roomy + [newest]
}

// Frees a slot in a full table, and returns the sample that should take it.
inline fn SampleTable.make_room(edit self, sample: Sample, edit rng: Rng) -> Sample {
  proved require @size == @slots.size and sample.weight >= 1

  @thinnings += 1
  @gather_watched()
  match @choose_thinning(sample) {
    :watched => {
      spec full = self
      @thin_watched(edit rng)
      proof others_outlast_thinning(self, full, old self)
      sample
    }
    :others => {
      @thin_others(edit rng)
      proof front_is_watched(self)
      sample
    }
    :last_pair => {
      @size -= 1
      proof front_is_watched(self)
      draw_one(@slots[@size], sample, edit rng)
    }
  }
}

// What a thinning pairs up: the watched site's samples, the other sites', or the new sample and the
// only one that the other sites have.
type Thinning = watched | others | last_pair

// The table is full, and the watched site's samples have been gathered.
fn SampleTable.choose_thinning(self, sample: Sample) -> Thinning {
  // An eighth of the table is kept for the other sites, so a busy watched site can't hide them.
  kept_for_others = max(@size / 8, 1)
  watched_samples = @gathered + Int(sample.site == @watched_site)
  if watched_samples > @size - kept_for_others { return :watched }
  if @size - @gathered >= 2 { :others } else { :last_pair }
}

// Moves all of the watched site's samples to the front. If it has none, nothing moves.
fn SampleTable.gather_watched(edit self) {
  claim @is_gathered() and @slots[..@gathered] == (old self).watched()
  claim is_permutation(@samples(), (old self).samples())

  site = @watched_site else return
  for at in @gathered..@size {
    // The watched samples keep their order, which is how they're matched with a census.
    invariant @slots[..@gathered] == from_site((old @slots)[..at], site)
    invariant every later in at..@size { @slots[later] == (old @slots)[later] }
    invariant is_permutation(@samples(), (old self).samples())

    if @slots[at].site != site { continue }
    @slots.swap(@gathered, at)
    @gathered += 1
  }
}

fn SampleTable.thin_others(edit self, edit rng: Rng) {
  proved require @size == @slots.size and @is_gathered()
  claim @size < old @size and weight_of(@samples()) == weight_of((old self).samples())
  claim @is_gathered() and @slots[..@gathered] == old @slots[..@gathered]

  @size = @gathered + thin(edit @slots[@gathered..], edit @sort_keys[@gathered..], edit rng)
}

fn SampleTable.thin_watched(edit self, edit rng: Rng) {
  proved require @size == @slots.size
  claim @size < old @size and weight_of(@samples()) == weight_of((old self).samples())
  claim @samples().ends_with((old @slots)[max(old @gathered, 2)..])

  // The other samples are left out, unless a table of two slots needs one for its pair.
  end = max(@gathered, 2)
  others = @size - end
  remaining = thin(edit @slots[..end], edit @sort_keys[..end], edit rng)
  @slots.copy_items(end, remaining, others)
  @size = remaining + others
  @gathered = 0
  @watched_thinnings += 1
}

// Gives each survivor its new address and age, and moves the weight of the others to `deaths`.
internal fn SampleTable.sweep(edit self, edit deaths: Profile, forward: fn(Address) -> Address?) {
  spec before = (old self).samples()
  spec total = weight_of(before) + (old deaths).allocated_bytes

  claim weight_of(@samples()) + deaths.allocated_bytes == total
  claim are_survivors(@samples(), before, forward)
  claim records_deaths(deaths, old deaths, before, forward)
  claim deaths.sessions == old deaths.sessions and deaths.peaks == old deaths.peaks
  claim @thinnings == old @thinnings and @watched_thinnings == old @watched_thinnings

  var survivors = 0
  for at in 0..@size {
    invariant survivors <= at and all_have_weight(@slots[..@size])
    invariant every later in at..@size { @slots[later] == before[later] }
    invariant are_survivors(@slots[..survivors], before[..at], forward)
    invariant records_deaths(deaths, old deaths, before[..at], forward)
    invariant weight_of(@slots[..survivors]) + weight_of(@slots[at..@size]) + deaths.allocated_bytes
      == total

    @slots.prefetch(at + 64)
    sample = @slots[at]
    spec earlier = deaths
    if forward(sample.address) is some(address) {
      prove dead_among(before[..at + 1], forward) == dead_among(before[..at], forward)
      @slots[survivors] = Sample { ..sample, address, age: sample.age + 1 }
      survivors += 1
    } else {
      deaths.add(sample.cohort(), Tally { dead_bytes: sample.weight, dead_samples: 1 })
      prove dead_among(before[..at + 1], forward) == dead_among(before[..at], forward) + [sample]
      proof one_more_death(deaths, earlier, old deaths, dead_among(before[..at], forward), sample)
    }
  }

  @size = survivors
  @gathered = 0
}

// Whether `after` is just the samples whose objects survived, moved and one collection older.
internal spec fn are_survivors(
  after: [Sample],
  before: [Sample],
  forward: fn(Address) -> Address?,
) -> Bool {
  alive = before.filter(sample => forward(sample.address) is not none)
  after.size == alive.size and every at, sample in alive {
    forward(sample.address) == after[at].address
      and after[at].age == sample.age + 1
      and after[at].site == sample.site
      and after[at].weight == sample.weight
  }
}

// Whether each cohort's deaths grew by just those of its samples whose objects died.
internal spec fn records_deaths(
  after: Profile,
  before: Profile,
  samples: [Sample],
  forward: fn(Address) -> Address?,
) -> Bool {
  adds_deaths(after, before, dead_among(samples, forward))
}

internal spec fn dead_among(samples: [Sample], forward: fn(Address) -> Address?) -> [Sample] {
  samples.filter(sample => forward(sample.address) is none)
}

spec fn adds_deaths(after: Profile, before: Profile, dead: [Sample]) -> Bool {
  every cohort: Cohort {
    after.tally(cohort).dead_bytes == before.tally(cohort).dead_bytes + weight_in(dead, cohort)
      and after.tally(cohort).dead_samples
        == before.tally(cohort).dead_samples + count_in(dead, cohort)
      and after.tally(cohort).live_bytes == before.tally(cohort).live_bytes
  }
}

spec fn has_no_new_site(after: [Sample], before: [Sample]) -> Bool {
  every site: Site? {
    if none_from(before, site) { none_from(after, site) }
  }
}

// Drops a quarter of the samples, moves the others to the front, and returns how many those are.
fn thin(edit samples: [Sample], edit keys: [u64], edit rng: Rng) -> Size {
  require samples.size >= 2
  proved require all_have_weight(samples)
  claim result < samples.size and all_have_weight(samples)
  claim weight_of(samples[..result]) == weight_of(old samples)
  claim has_no_new_site(samples, old samples)

  pairs = max(1, samples.size / 4)
  heavy = samples.size - 2 * pairs
  sort_heaviest_first(edit samples, edit keys)
  prove weight_of(samples) == weight_of(old samples)
  prove weight_of(samples) == weight_of(samples[..heavy]) + weight_of(samples[heavy..])
  halve(edit samples[heavy..], edit keys[heavy..], edit rng)
  prove samples[..heavy + pairs] == samples[..heavy] + samples[heavy..][..pairs]
  heavy + pairs
}

// Leaves the weight of all the samples in their first half.
fn halve(edit samples: [Sample], edit keys: [u64], edit rng: Rng) {
  require samples.size % 2 == 0
  proved require all_have_weight(samples)
  claim all_have_weight(samples)
  claim weight_of(samples[..samples.size / 2]) == weight_of(old samples)
  claim has_no_new_site(samples, old samples)

  // Any pairing would be unbiased. With this one, little weight moves between sites or ages.
  sort_for_pairing(edit samples, edit keys)
  for pair in 0..samples.size / 2 {
    invariant weight_of(samples[..pair]) + weight_of(samples[2 * pair..]) == weight_of(old samples)

    samples[pair] = draw_one(samples[2 * pair], samples[2 * pair + 1], edit rng)
  }
}

fn draw_one(a: Sample, b: Sample, edit rng: Rng) -> Sample {
  weight = a.weight + b.weight
  if rng.below(weight) < a.weight { Sample { ..a, weight } } else { Sample { ..b, weight } }
}
