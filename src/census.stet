// A full count of every object, to compare a sampler's with. This file is only here for proofs.

part session_rules, peak_rules, proofs/census

import ./profile { Cohort, Count, Peaks, Profile, Site, band_of }
import ./sample_table {
  Address, Sample, TableSize, are_survivors, count_in, from_site, records_deaths, watched_share,
  weight_in,
}
import ./sampler { Sampler, Settings }

pub spec data Object { address: Address, site: Site, bytes: Int, age: Int }

// Every object that was ever allocated. A dead one keeps the age at which it died.
pub spec data Census { live: List<Object>, dead: List<Object> }

pub spec fn Census.with_new(self, address: Address, bytes: Int, site: Site) -> Census {
  Census { ..self, live: @live + [Object { address, site, bytes, age: 0 }] }
}

pub spec fn Census.after_collection(self, forward: fn(Address) -> Address?) -> Census {
  survivors = @live.filter(object => forward(object.address) is not none)
  Census {
    live: survivors.map(object => object.moved_by(forward)),
    dead: @dead + @live.filter(object => forward(object.address) is none),
  }
}

pub spec fn Object.moved_by(self, forward: fn(Address) -> Address?) -> Object {
  Object { ..self, address: forward(@address) else 0, age: @age + 1 }
}

// The sites that a rule about exactness covers. `only(none)` has no sites.
pub type Sites = all | only(Site?)

pub spec fn Sites.has(self, site: Site) -> Bool {
  match self {
    :all => true
    :only(chosen) => site == chosen
  }
}

pub spec fn objects_from(objects: [Object], sites: Sites) -> [Object] {
  objects.filter(object => sites.has(object.site))
}

// Whether a profile has some sites' true bytes and numbers of objects, in each band of age.
pub spec fn Census.is_reported_by(self, profile: Profile, sites: Sites) -> Bool {
  every cohort: Cohort {
    if sites.has(cohort.site) {
      profile.tally(cohort).live_bytes == true_bytes_in(@live, cohort)
        and profile.tally(cohort).live_samples == true_count_in(@live, cohort)
        and profile.tally(cohort).dead_bytes == true_bytes_in(@dead, cohort)
        and profile.tally(cohort).dead_samples == true_count_in(@dead, cohort)
    }
  }
}

pub spec fn Object.is_in(self, cohort: Cohort) -> Bool {
  @site == cohort.site and band_of(@age) == cohort.age_band
}

pub spec fn true_bytes_in(objects: [Object], cohort: Cohort) -> Int {
  objects.sum(object => if object.is_in(cohort) { object.bytes } else { 0 })
}

pub spec fn true_count_in(objects: [Object], cohort: Cohort) -> Int {
  objects.count(object => object.is_in(cohort))
}

// The two cases in which the package promises exact totals: for all sites if every allocation is
// sampled and the table was never thinned, and for the watched site if thinning has passed over it.
pub spec fn should_be_exact(sampler: Sampler, sites: Sites) -> Bool {
  match sites {
    :all => sampler.settings.mean_interval == 1 and sampler.thinnings() == 0
    :only(site) => site == sampler.settings.watched_site and sampler.watched_thinnings() == 0
  }
}

// Whether a sampler is exact wherever it should be. Both hooks keep this true.
internal spec fn follows(sampler: Sampler, census: Census) -> Bool {
  opaque

  every sites: Sites {
    if should_be_exact(sampler, sites) { is_exact(sampler, census, sites) }
  }
}

// Whether a sampler has a sample for each of some sites' live objects, and has counted each of
// their dead ones.
spec fn is_exact(sampler: Sampler, census: Census, sites: Sites) -> Bool {
  objects_from(objects_of(sampler.table.samples()), sites) == objects_from(census.live, sites)
    and counts_deaths(sampler.deaths, census.dead, sites)
}

spec fn objects_of(samples: [Sample]) -> [Object] {
  samples.map(sample => Object {
    address: sample.address,
    site: sample.site,
    bytes: sample.weight,
    age: sample.age,
  })
}

spec fn counts_deaths(deaths: Profile, dead: [Object], sites: Sites) -> Bool {
  every cohort: Cohort {
    if sites.has(cohort.site) {
      deaths.tally(cohort).dead_bytes == true_bytes_in(dead, cohort)
        and deaths.tally(cohort).dead_samples == true_count_in(dead, cohort)
    }
  }
}

// A sampler that follows a census reports it, wherever it should be exact.
internal fn report(sampler: Sampler, census: ProofOnly<Census>) -> Profile {
  claim every sites: Sites {
    if follows(sampler, census) and should_be_exact(sampler, sites) {
      census.is_reported_by(result, sites)
    }
  }

  spec samples = sampler.table.samples()
  prove every sites: Sites {
    every cohort: Cohort {
      if is_exact(sampler, census, sites) and sites.has(cohort.site) {
        weight_in(samples, cohort) == true_bytes_in(census.live, cohort)
          and count_in(samples, cohort) == true_count_in(census.live, cohort)
      }
    }
  } by {
    if is_exact(sampler, census, sites) and sites.has(cohort.site) {
      sums_alike(samples, census.live, sites, cohort)
    }
  }

  sampler.profile()
}
