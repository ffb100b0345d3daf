// What a whole session reports for its watched site. This file is only here for its proofs.

part of census

pub spec fn objects_from(objects: [Object], site: Site?) -> [Object] {
  objects.filter(object => object.site == site)
}

// Whether a profile has one site's true bytes and numbers of objects, in each band of age.
pub spec fn Census.is_reported_for(self, site: Site?, profile: Profile) -> Bool {
  every cohort: Cohort {
    if cohort.site == site {
      profile.tally(cohort).live_bytes == bytes_of(@live, cohort)
        and profile.tally(cohort).live_samples == number_of(@live, cohort)
        and profile.tally(cohort).dead_bytes == bytes_of(@dead, cohort)
        and profile.tally(cohort).dead_samples == number_of(@dead, cohort)
    }
  }
}

// Runs a whole session with any settings. It returns none if the watched site was thinned.
pub fn watched_profile(seed: u64, settings: Settings, events: [Event]) -> Profile? {
  spec site = settings.watched_site

  claim if result is some(profile) { census_of(events).is_reported_for(site, profile) }

  // It never is if its objects always fit in the slots that aren't kept, whatever other sites do.
  claim if every done in 0..=events.size {
    objects_from(census_of(events[..done]).live, site).size
      <= settings.table_size - kept_slots(settings.table_size)
  } {
    result is not none
  }

  var sampler = Sampler.new(seed, settings)
  for at, event in events {
    invariant is_watch_exact(sampler, census_of(events[..at]))

    prove events[..at + 1] == events[..at] + [event]
    tell(edit sampler, event, proof_only(events[..at]))
    if sampler.watched_thinnings() > 0 { return none }
  }

  report(sampler, proof_only(census_of(events)))
}

// Whether a sampler has a sample for each of the watched site's live objects, and has counted each
// of its dead ones.
internal spec fn is_watch_exact(sampler: Sampler, census: Census) -> Bool {
  opaque

  site = sampler.settings.watched_site
  objects_of(sampler.table.watched()) == objects_from(census.live, site) and every cohort: Cohort {
    if cohort.site == site {
      sampler.deaths.tally(cohort).dead_bytes == bytes_of(census.dead, cohort)
        and sampler.deaths.tally(cohort).dead_samples == number_of(census.dead, cohort)
    }
  }
}

// A cohort's totals only depend on its own site's objects.
proof fn site_sums_alike(samples: [Sample], objects: [Object], site: Site?, cohort: Cohort) {
  require objects_of(from_site(samples, site)) == objects_from(objects, site), cohort.site == site
  claim weight_in(samples, cohort) == bytes_of(objects, cohort)
  claim count_in(samples, cohort) == number_of(objects, cohort)

  only_own_site_counts(objects, site, cohort)
  sites_alike(samples, site)
}

proof fn only_own_site_counts(objects: [Object], site: Site?, cohort: Cohort) {
  require cohort.site == site
  claim bytes_of(objects_from(objects, site), cohort) == bytes_of(objects, cohort)
  claim number_of(objects_from(objects, site), cohort) == number_of(objects, cohort)
}

proof fn sites_alike(samples: [Sample], site: Site?) {
  claim objects_of(from_site(samples, site)) == objects_from(objects_of(samples), site)
}

// A collection does the same to one site's objects, whatever others there are.
proof fn sites_collect_apart(live: [Object], site: Site?, forward: fn(Address) -> Address?) {
  all = Census { live, dead: [] }.after_collection(forward)
  own = Census { live: objects_from(live, site), dead: [] }.after_collection(forward)

  claim objects_from(all.live, site) == own.live and objects_from(all.dead, site) == own.dead
}

internal proof fn watched_allocation_is_exact(
  after: Sampler,
  before: Sampler,
  census: Census,
  address: Address,
  size: Size,
  site: Site,
) {
  require after.settings == before.settings, identical(after.deaths, before.deaths), size > 0
  require after.has_watched(Sample { address, site, weight: size }, before)
  claim if after.watched_thinnings() == 0 {
    before.watched_thinnings() == 0
      and if is_watch_exact(before, census) {
        is_watch_exact(after, census.with_new(address, size, site))
      }
  }
}

internal proof fn watched_collection_is_exact(
  after: Sampler,
  before: Sampler,
  census: Census,
  forward: fn(Address) -> Address?,
) {
  require after.settings == before.settings
  require are_survivors(after.table.samples(), before.table.samples(), forward)
  require records_deaths(after.deaths, before.deaths, before.table.samples(), forward)
  claim if is_watch_exact(before, census) {
    is_watch_exact(after, census.after_collection(forward))
  }

  (site, samples) = (before.settings.watched_site, before.table.samples())
  sampled = Census { live: objects_of(samples), dead: [] }.after_collection(forward)
  filters_alike(samples, forward)
  prove objects_of(after.table.samples()) == sampled.live
  sites_alike(samples, site)
  sites_alike(after.table.samples(), site)
  sites_collect_apart(objects_of(samples), site, forward)
  sites_collect_apart(census.live, site, forward)
  if is_watch_exact(before, census) {
    died = samples.filter(sample => forward(sample.address) is none)
    lost = census.live.filter(object => forward(object.address) is none)
    sites_alike(died, site)
    prove objects_of(after.table.watched())
      == objects_from(census.after_collection(forward).live, site)
    prove objects_of(from_site(died, site)) == objects_from(lost, site)
    prove every cohort: Cohort {
      if cohort.site == site {
        after.deaths.tally(cohort).dead_bytes == bytes_of(census.dead + lost, cohort)
          and after.deaths.tally(cohort).dead_samples == number_of(census.dead + lost, cohort)
      }
    } by {
      if cohort.site == site { site_sums_alike(died, lost, site, cohort) }
      sums_join(census.dead, lost, cohort)
    }
  }
}
