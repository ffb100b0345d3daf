// Laws about a sampler in any collector. This file is only here for its proofs.

import ./profile { Cohort, Profile, Site, band_of }
import ./sample_table { Address, Sample, TableSize, count_in, records_deaths, weight_in }
import ./sampler { Sampler, Settings }

// What a collector tells the hooks. A collection lists its survivors' old and new addresses. That
// can stand for any `forward` that goes by the address alone, so the hooks' own claims are proved
// for all of those too.
pub type Event = allocated(Address, Size, Site) | collected(Map<Address, Address>)

pub spec data Object { address: Address, site: Site, bytes: Int, age: Int }

// Every object that was ever allocated. A dead one keeps the age at which it died.
pub spec data Census { live: List<Object>, dead: List<Object> }

pub spec fn census_of(events: [Event]) -> Census {
  last = events.last() else return Census { live: [], dead: [] }
  before = census_of(events[..events.size - 1])
  match last {
    :allocated(_, 0, _) => before
    :allocated(address, bytes, site) => Census {
      ..before,
      live: before.live + [Object { address, site, bytes, age: 0 }],
    }
    :collected(moves) => Census {
      live: survivors(before.live, moves),
      dead: before.dead + lost(before.live, moves),
    }
  }
}

pub spec fn survivors(objects: [Object], moves: Map<Address, Address>) -> [Object] {
  objects.filter(object => moves.has(object.address)).map(object => {
    Object { ..object, address: moves.get(object.address) else 0, age: object.age + 1 }
  })
}

pub spec fn lost(objects: [Object], moves: Map<Address, Address>) -> [Object] {
  objects.filter(object => not moves.has(object.address))
}

pub spec fn Object.is_in(self, cohort: Cohort) -> Bool {
  @site == cohort.site and band_of(@age) == cohort.age_band
}

pub spec fn bytes_of(objects: [Object], cohort: Cohort) -> Int {
  objects.sum(object => if object.is_in(cohort) { object.bytes } else { 0 })
}

pub spec fn number_of(objects: [Object], cohort: Cohort) -> Int {
  objects.count(object => object.is_in(cohort))
}

// Runs a whole session with every allocation sampled. It returns none if the table was thinned.
pub fn exact_profile(seed: u64, table_size: TableSize, events: [Event]) -> Profile? {
  spec truth = census_of(events)

  claim if result is some(profile) {
    every cohort: Cohort {
      profile.tally(cohort).live_bytes == bytes_of(truth.live, cohort)
        and profile.tally(cohort).live_samples == number_of(truth.live, cohort)
        and profile.tally(cohort).dead_bytes == bytes_of(truth.dead, cohort)
        and profile.tally(cohort).dead_samples == number_of(truth.dead, cohort)
    }
  }

  // A table that has room for all that's ever live at once is never thinned.
  claim if every done in 0..=events.size { census_of(events[..done]).live.size <= table_size } {
    result is not none
  }

  var sampler = Sampler.new(seed, Settings { mean_interval: 1, table_size })
  for at, event in events {
    invariant sampler.settings.mean_interval == 1 and sampler.settings.table_size == table_size
    invariant sampler.thinnings() == 0
    invariant is_exact(sampler, census_of(events[..at]))

    spec before = census_of(events[..at])
    spec after = census_of(events[..at + 1])
    match event {
      :allocated(address, size, site) => {
        sampler.on_allocation(address, size, site)
        prove size == 0 or after.live.size == before.live.size + 1
        if sampler.thinnings() > 0 { return none }
      }
      :collected(moves) => collect(edit sampler, moves, proof_only(before))
    }
  }

  sampler.profile()
}

fn collect(edit sampler: Sampler, moves: Map<Address, Address>, before: ProofOnly<Census>) {
  proved require is_exact(sampler, before)
  claim sampler.settings == old sampler.settings
    and sampler.thinnings() == (old sampler).thinnings()
  claim objects_of(sampler.table.samples()) == survivors(before.live, moves)
  claim counts_deaths(sampler.deaths, before.dead + lost(before.live, moves))

  spec samples = sampler.table.samples()
  spec deaths = sampler.deaths
  sampler.on_collection(address => moves.get(address))
  proof filters_alike(samples, moves)
  proof deaths_add_up(sampler.deaths, deaths, samples, before.dead, moves)
}

spec fn is_exact(sampler: Sampler, census: Census) -> Bool {
  objects_of(sampler.table.samples()) == census.live and counts_deaths(sampler.deaths, census.dead)
}

spec fn objects_of(samples: [Sample]) -> [Object] {
  samples.map(sample => Object {
    address: sample.address,
    site: sample.site,
    bytes: sample.weight,
    age: sample.age,
  })
}

spec fn counts_deaths(deaths: Profile, dead: [Object]) -> Bool {
  every cohort: Cohort {
    deaths.tally(cohort).dead_bytes == bytes_of(dead, cohort)
      and deaths.tally(cohort).dead_samples == number_of(dead, cohort)
  }
}

proof fn filters_alike(samples: [Sample], moves: Map<Address, Address>) {
  claim objects_of(samples.filter(sample => moves.get(sample.address) is not none))
    == objects_of(samples).filter(object => moves.has(object.address))
  claim objects_of(samples.filter(sample => moves.get(sample.address) is none))
    == lost(objects_of(samples), moves)
}

proof fn sums_alike(samples: [Sample], cohort: Cohort) {
  claim weight_in(samples, cohort) == bytes_of(objects_of(samples), cohort)
  claim count_in(samples, cohort) == number_of(objects_of(samples), cohort)
}

proof fn sums_join(a: [Object], b: [Object], cohort: Cohort) {
  claim bytes_of(a + b, cohort) == bytes_of(a, cohort) + bytes_of(b, cohort)
  claim number_of(a + b, cohort) == number_of(a, cohort) + number_of(b, cohort)
}

proof fn deaths_add_up(
  after: Profile,
  before: Profile,
  samples: [Sample],
  dead: [Object],
  moves: Map<Address, Address>,
) {
  require counts_deaths(before, dead)
  require records_deaths(after, before, samples, address => moves.get(address))
  claim counts_deaths(after, dead + lost(objects_of(samples), moves))

  filters_alike(samples, moves)
  died = samples.filter(sample => moves.get(sample.address) is none)
  prove every cohort: Cohort {
    after.tally(cohort).dead_bytes == bytes_of(dead + objects_of(died), cohort)
      and after.tally(cohort).dead_samples == number_of(dead + objects_of(died), cohort)
  } by {
    sums_alike(died, cohort)
    sums_join(dead, objects_of(died), cohort)
  }
}
