// What a session's peak holds, as a user of the package sees it.

import survivors {
  Fleet, Heap, HeapFull, Measure, Peaks, Profile, Sampler, Settings, Site, Tally, UploadLimits,
}
import ./helpers { allocate, old_upload, sampler_of }

const exact = Settings { mean_interval: 1 }

// Each site in order, with its bytes.
fn ranked(profile: Profile, measure: Measure) -> List<(u64, Int)> {
  profile.rank(measure).map(totals => (u64(totals.site), Int(totals.estimate(measure).bytes)))
}

fn one_peak(size: Int) -> Peaks { Peaks { sessions: 1, size_sum: size } }

// Each site and band of ages that has peak bytes, in the order of the peak ranking.
fn peak_bands(profile: Profile) -> List<(u64, Int)> {
  var bands = List<(u64, Int)>()
  for totals in profile.rank(:peak) {
    for age_band, tally in totals.by_age {
      if tally.peak_bytes > 0 { bands.push((u64(totals.site), age_band)) }
    }
  }

  bands
}

// Site 2 fills the heap at the first collection, and is gone by the second.
fn heap_after_load() -> Heap {
  var heap = Heap.new(1 << 20, Sampler.new(1, exact))
  _ = allocate(edit heap, 1, 800)
  level = allocate(edit heap, 2, 8000)
  heap.collect()
  heap.release(level)
  _ = allocate(edit heap, 3, 1600)
  heap.release(allocate(edit heap, 4, 80_000))
  heap.collect()
  heap
}

test "a peak shows what has since died, but not what came and went between collections" {
  profile = sampler_of(heap_after_load()).profile()
  expect profile.peaks == one_peak(8800) and profile.allocated_bytes == 90_400
  expect ranked(profile, :peak) == [(2, 8000), (1, 800), (3, 0), (4, 0)]
  expect peak_bands(profile) == [(2, 1), (1, 1)]
  expect ranked(profile, :live) == [(3, 1600), (1, 800), (2, 0), (4, 0)]
}

test "a tie leaves the peak where it was, and one more word moves it" {
  var heap = heap_after_load()
  _ = allocate(edit heap, 5, 6400)
  heap.collect()
  tied = sampler_of(heap).profile()
  expect heap.used_bytes() == 8800 and tied.peaks == one_peak(8800)
  expect ranked(tied, :peak) == [(2, 8000), (1, 800), (3, 0), (4, 0), (5, 0)]
  expect peak_bands(tied) == [(2, 1), (1, 1)]

  _ = allocate(edit heap, 6, 8)
  heap.collect()
  moved = sampler_of(heap).profile()
  expect moved.peaks == one_peak(8808)
  expect ranked(moved, :peak) == [(5, 6400), (3, 1600), (1, 800), (6, 8), (2, 0), (4, 0)]
  expect peak_bands(moved) == [(5, 2), (3, 2), (1, 3), (6, 1)]
}

fn full_heap() -> Profile {
  var heap = Heap.new(1000, Sampler.new(1, exact))
  _ = allocate(edit heap, 1, 800)
  expect sampler_of(heap).profile().peaks == Peaks {}
  expect allocate(edit heap, 2, 400) fails HeapFull { .. }
  sampler_of(heap).profile()
}

test "the collection before a failed allocation can be the peak" {
  expect full_heap().peaks == one_peak(800) and ranked(full_heap(), :peak) == [(1, 800)]
}

test "peaks merge with an old upload in any order, into a profile or a fleet" {
  var uploads: List<List<u8>> = [
    old_upload(),
    sampler_of(heap_after_load()).profile().encode(),
    full_heap().encode(),
  ]

  var merged = Profile.new(), fleet = Fleet.new()
  for next in [each(0..3), each(0..2), 0] {
    upload = uploads.remove(next)
    merged.merge(Profile.decode(upload))
    fleet.merge_upload(upload)
  }

  expect merged.sessions == 3 and merged.allocated_bytes == 91_600
  expect merged.peaks == Peaks { sessions: 2, size_sum: 9600 }
  expect ranked(merged, :peak) == [(2, 8000), (1, 1600), (3, 0), (4, 0), (7, 0), (9, 0)]
  expect merged.rank(:peak).map(totals => Int(totals.estimate(:peak).samples)) == [1, 2, 0, 0, 0, 0]
  expect fleet.profile() == merged and fleet.peaks == merged.peaks
  expect fleet.rank(:peak) == merged.rank(:peak)
}

// The estimates grow at each collection, but the first has the largest size.
fn other_collector() -> Profile {
  var sampler = Sampler.new(1, exact)
  sampler.on_allocation(0, 100, Site(7))
  sampler.on_collection(address => address, heap_size: 5000)
  sampler.on_allocation(1, 900, Site(8))
  sampler.on_collection(address => address, heap_size: 4000)
  sampler.on_allocation(2, 50, Site(9))
  sampler.on_collection(address => address)
  sampler.profile()
}

test "the collector's sizes choose the peak, and estimates have no say" {
  profile = other_collector()
  expect ranked(profile, :live) == [(8, 900), (7, 100), (9, 50)]
  expect profile.peaks == one_peak(5000) and profile.allocated_bytes == 1050
  expect ranked(profile, :peak) == [(7, 100), (8, 0), (9, 0)]
}

fn empty_session(heap_size: Int?) -> Profile {
  var sampler = Sampler.new(1, exact)
  sampler.on_collection(address => address, heap_size)
  sampler.profile()
}

test "any size makes a peak, even 0, and no size makes none" {
  expect empty_session(none).peaks == Peaks {}
  size = each(0, Int.max_value())
  expect empty_session(size).peaks == one_peak(size)
  expect Profile.decode(empty_session(size).encode()) == empty_session(size)
}

test "thinning after the peak leaves it exact, here and at the studio" (seed: u64) {
  var sampler = Sampler.new(seed, Settings { ..exact, table_size: 2 }), fleet = Fleet.new()
  sampler.on_allocation(0, 100, Site(1))
  sampler.on_allocation(1, 300, Site(2))
  sampler.on_collection(address => address, heap_size: 400)
  sampler.on_allocation(2, 50, Site(3))
  fleet.merge_upload(sampler.profile().encode())

  for profile in [sampler.profile(), Profile.decode(sampler.profile().encode()), fleet.profile()] {
    expect ranked(profile, :peak) == [(2, 300), (1, 100), (3, 0)] and profile.allocated_bytes == 450
    expect ranked(profile, :live).map(entry => entry.1) == [400, 50, 0]
    expect Measure.all.all(measure => profile.rank(measure).size == 3)
    expect Measure.all.all(measure => profile.rank(measure) == fleet.rank(measure))
  }
}

// The collector gives a size that's far below the estimate.
fn understated_peak() -> Profile {
  var sampler = Sampler.new(1, exact)
  sampler.on_allocation(0, 900, Site(1))
  sampler.on_collection(address => address, heap_size: 10)
  sampler.on_collection(_ => none, heap_size: 0)
  sampler.profile()
}

test "the live limit judges live bytes, peak bytes and peak sizes, each by itself" {
  (profile, limit) = each(
    (sampler_of(heap_after_load()).profile(), 8800),
    (other_collector(), 5000),
    (understated_peak(), 900),
  )

  var roomy = Fleet.new(UploadLimits { live_bytes: limit })
  var tight = Fleet.new(UploadLimits { live_bytes: limit - 1 })
  roomy.merge_upload(profile.encode())
  expect tight.merge_upload(profile.encode()) fails :live_bytes
  expect roomy.profile() == profile and tight.profile() == Profile.new()
}

// With so few sizes, collections often tie.
type Few = Int where 0 <= it <= 3

// An object's address is the number of collections that it has left.
type Step = allocate(Few, Few, u8) | collect(Few?)

fn take_step(edit sampler: Sampler, step: Step) {
  match step {
    :allocate(site, lifetime, size) => sampler.on_allocation(u64(lifetime), size, Site(u64(site)))
    :collect(size) => sampler.on_collection(left => if left == 0 { none } else { left - 1 }, size)
  }
}

test "the peak is what was live after the fullest collection, and changes nothing else" (
  steps: List<Step>,
  seed: u64,
) {
  set_time_limit(120s)
  settings = Settings { mean_interval: each(1, 50), table_size: each(2, 5, 1000) }
  var sized = Sampler.new(seed, settings), unsized = Sampler.new(seed, settings)
  var collections = List<(Int, Profile)>()
  for step in steps + steps {
    take_step(edit sized, step)
    take_step(edit unsized, if step is :collect(_) { :collect(none) } else { step })
    (profile, plain) = (sized.profile(), unsized.profile())
    if step is :collect(some(size)) { collections.push((size, plain)) }

    if collections.sorted_by(entry => -entry.0).first() is some((size, fullest)) {
      expect profile.peaks == one_peak(size)
      for cohort in profile.cohorts.keys() + fullest.cohorts.keys() {
        (now, then) = (profile.tally(cohort), fullest.tally(cohort))
        expect now.peak_bytes == then.live_bytes and now.peak_samples == then.live_samples
      }
    } else {
      expect profile == plain
    }

    expect plain.peaks == Peaks {} and profile.allocated_bytes == plain.allocated_bytes
    for cohort, tally in profile.cohorts {
      expect Tally { ..tally, peak_bytes: 0, peak_samples: 0 } == plain.tally(cohort)
    }
  }
}

// Returns the live bytes after the first collection, and the peak bytes at the end.
fn steady_heap(seed: u64) -> (Int, Int) {
  var sampler = Sampler.new(seed, Settings { mean_interval: 64 * 1024 }), first = 0
  for round in 0..50 {
    for _ in 0..2000 { sampler.on_allocation(u64(round), 1000, Site(1)) }
    sampler.on_collection(address => if address == u64(round) { address } else { none }, 2_000_000)
    if round == 0 {
      first = ranked(sampler.profile(), :live).sum(entry => entry.1)
    }
  }

  (first, ranked(sampler.profile(), :peak).sum(entry => entry.1))
}

test "a steady heap's peak isn't its luckiest estimate" {
  set_time_limit(120s)
  var total = 0
  for seed in 0..10_000 {
    (first, peak) = steady_heap(u64(seed))
    expect peak == first
    total += peak
  }

  expect (total / 10_000 - 2_000_000).abs() <= 20_000
}

// The table is thinned before the peak and after it, when all that was live has died.
test "each site's peak bytes are right on average, despite thinning" {
  sessions = 2000
  sizes = [8, 40, 700]
  var merged = Profile.new()
  for seed in 0..sessions {
    var sampler = Sampler.new(u64(seed), Settings { mean_interval: 100, table_size: 16 })
    for round, objects in [10, 30, 20] {
      for at in 0..3 * objects {
        sampler.on_allocation(u64(round), sizes[at % 3], Site(u64(at % 3)))
      }

      sampler.on_collection(
        address => if address == u64(round) { address } else { none },
        objects * sizes.sum(),
      )
    }

    expect sampler.thinnings() > 2
    merged.merge(sampler.profile())
  }

  for totals in merged.rank(:peak) {
    (estimate, truth) = (totals.estimate(:peak), sessions * 30 * sizes[Int(u64(totals.site))])
    expect estimate.samples > 200
    expect (estimate.bytes - truth).abs() < 4 * truth / estimate.samples.isqrt()
  }
}
