// A full count of every object, to compare a sampler's with. This file is only here for proofs.

part peak_rules, watch_rules

import ./profile { Cohort, Count, Peaks, Profile, Site, band_of }
import ./sample_table {
  Address, Sample, TableSize, are_survivors, count_in, from_site, kept_slots, records_deaths,
  weight_in,
}
import ./sampler { Sampler, Settings }

// What a collector tells the hooks. A collection lists its survivors' old and new addresses, and
// may give the heap's size. The list can stand for any `forward` that goes by the address alone, so
// the hooks' own claims are proved for all of those too.
pub type Event = allocated(Address, Size, Site) | collected(Map<Address, Address>, Count?)

pub spec data Object { address: Address, site: Site, bytes: Int, age: Int }

// Every object that was ever allocated. A dead one keeps the age at which it died.
pub spec data Census { live: List<Object>, dead: List<Object> }

pub spec fn census_of(events: [Event]) -> Census {
  last = events.last() else return Census { live: [], dead: [] }
  before = census_of(events[..events.size - 1])
  match last {
    :allocated(_, 0, _) => before
    :allocated(address, bytes, site) => before.with_new(address, bytes, site)
    :collected(moves, _) => before.after_collection(address => moves.get(address))
  }
}

pub spec fn Census.with_new(self, address: Address, bytes: Int, site: Site) -> Census {
  Census { ..self, live: @live + [Object { address, site, bytes, age: 0 }] }
}

pub spec fn Census.after_collection(self, forward: fn(Address) -> Address?) -> Census {
  survivors = @live.filter(object => forward(object.address) is not none)
  Census {
    live: survivors.map(object => Object {
      ..object,
      address: forward(object.address) else 0,
      age: object.age + 1,
    }),
    dead: @dead + @live.filter(object => forward(object.address) is none),
  }
}

pub spec fn Census.is_reported_by(self, profile: Profile) -> Bool {
  every cohort: Cohort {
    profile.tally(cohort).live_bytes == bytes_of(@live, cohort)
      and profile.tally(cohort).live_samples == number_of(@live, cohort)
      and profile.tally(cohort).dead_bytes == bytes_of(@dead, cohort)
      and profile.tally(cohort).dead_samples == number_of(@dead, cohort)
  }
}

pub spec fn Object.is_in(self, cohort: Cohort) -> Bool {
  @site == cohort.site and band_of(@age) == cohort.age_band
}

pub spec fn bytes_of(objects: [Object], cohort: Cohort) -> Int {
  objects.sum(object => if object.is_in(cohort) { object.bytes } else { 0 })
}

pub spec fn number_of(objects: [Object], cohort: Cohort) -> Int {
  objects.count(object => object.is_in(cohort))
}

// Runs a whole session with every allocation sampled. It returns none if the table was thinned.
pub fn exact_profile(seed: u64, table_size: TableSize, events: [Event]) -> Profile? {
  claim if result is some(profile) { census_of(events).is_reported_by(profile) }

  // A table that has room for all that's ever live at once is never thinned.
  claim if every done in 0..=events.size { census_of(events[..done]).live.size <= table_size } {
    result is not none
  }

  var sampler = Sampler.new(seed, Settings { mean_interval: 1, table_size })
  for at, event in events {
    invariant sampler.settings.mean_interval == 1 and sampler.settings.table_size == table_size
    invariant sampler.thinnings() == 0
    invariant is_exact(sampler, census_of(events[..at]))

    spec before = census_of(events[..at])
    spec after = census_of(events[..at + 1])
    match event {
      :allocated(address, size, site) => {
        sampler.on_allocation(address, size, site)
        prove size == 0 or after.live.size == before.live.size + 1
        if sampler.thinnings() > 0 { return none }
      }
      :collected(moves, heap_size) => {
        spec earlier = sampler
        sampler.on_collection(address => moves.get(address), heap_size)
        proof collection_is_exact(sampler, earlier, before, address => moves.get(address))
      }
    }
  }

  report(sampler, proof_only(census_of(events)))
}

internal fn report(sampler: Sampler, census: ProofOnly<Census>) -> Profile {
  claim if is_exact(sampler, census) { census.is_reported_by(result) }
  claim if is_watch_exact(sampler, census) {
    census.is_reported_for(sampler.settings.watched_site, result)
  }

  spec site = sampler.settings.watched_site
  spec samples = sampler.table.samples()
  proof if is_watch_exact(sampler, census) {
    prove every cohort: Cohort {
      if cohort.site == site {
        weight_in(samples, cohort) == bytes_of(census.live, cohort)
          and count_in(samples, cohort) == number_of(census.live, cohort)
      }
    } by {
      if cohort.site == site { site_sums_alike(samples, census.live, site, cohort) }
    }
  }

  sampler.profile()
}

// Whether a sampler has a sample for each live object, and has counted each dead one.
internal spec fn is_exact(sampler: Sampler, census: Census) -> Bool {
  opaque

  objects_of(sampler.table.samples()) == census.live and counts_deaths(sampler.deaths, census.dead)
}

spec fn objects_of(samples: [Sample]) -> [Object] {
  samples.map(sample => Object {
    address: sample.address,
    site: sample.site,
    bytes: sample.weight,
    age: sample.age,
  })
}

spec fn counts_deaths(deaths: Profile, dead: [Object]) -> Bool {
  every cohort: Cohort {
    deaths.tally(cohort).dead_bytes == bytes_of(dead, cohort)
      and deaths.tally(cohort).dead_samples == number_of(dead, cohort)
  }
}

proof fn filters_alike(samples: [Sample], forward: fn(Address) -> Address?) {
  claim objects_of(samples.filter(sample => forward(sample.address) is not none))
    == objects_of(samples).filter(object => forward(object.address) is not none)
  claim objects_of(samples.filter(sample => forward(sample.address) is none))
    == objects_of(samples).filter(object => forward(object.address) is none)
}

proof fn sums_alike(samples: [Sample], cohort: Cohort) {
  claim weight_in(samples, cohort) == bytes_of(objects_of(samples), cohort)
  claim count_in(samples, cohort) == number_of(objects_of(samples), cohort)
}

proof fn sums_join(a: [Object], b: [Object], cohort: Cohort) {
  claim bytes_of(a + b, cohort) == bytes_of(a, cohort) + bytes_of(b, cohort)
  claim number_of(a + b, cohort) == number_of(a, cohort) + number_of(b, cohort)
}

internal proof fn allocation_is_exact(
  after: Sampler,
  before: Sampler,
  census: Census,
  address: Address,
  size: Size,
  site: Site,
) {
  require identical(after.deaths, before.deaths)
  claim if is_exact(before, census)
      and after.table.samples()
        == before.table.samples() + [Sample { address, site, weight: size }] {
    is_exact(after, census.with_new(address, size, site))
  }
}

internal proof fn collection_is_exact(
  after: Sampler,
  before: Sampler,
  census: Census,
  forward: fn(Address) -> Address?,
) {
  require are_survivors(after.table.samples(), before.table.samples(), forward)
  require records_deaths(after.deaths, before.deaths, before.table.samples(), forward)
  claim if is_exact(before, census) { is_exact(after, census.after_collection(forward)) }

  samples = before.table.samples()
  filters_alike(samples, forward)
  died = samples.filter(sample => forward(sample.address) is none)
  if is_exact(before, census) {
    prove objects_of(after.table.samples()) == census.after_collection(forward).live
    prove every cohort: Cohort {
      after.deaths.tally(cohort).dead_bytes == bytes_of(census.dead + objects_of(died), cohort)
        and after.deaths.tally(cohort).dead_samples
          == number_of(census.dead + objects_of(died), cohort)
    } by {
      sums_alike(died, cohort)
      sums_join(census.dead, objects_of(died), cohort)
    }
  }
}
