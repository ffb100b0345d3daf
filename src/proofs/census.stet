// Why each hook keeps a sampler exact, for any sites that it should be exact for.

part of census

internal proof fn allocation_is_followed(
  after: Sampler,
  before: Sampler,
  census: Census,
  address: Address,
  size: Size,
  site: Site,
) {
  exact = Sample { address, site, weight: size }

  require after.settings == before.settings, identical(after.deaths, before.deaths), size > 0
  require after.thinnings() >= before.thinnings(), after.has_watched(exact, before)
  require if should_be_exact(after, :all) {
    after.table.samples() == before.table.samples() + [exact]
  }

  claim if follows(before, census) { follows(after, census.with_new(address, size, site)) }

  prove every sites: Sites {
    if follows(before, census) and should_be_exact(after, sites) {
      is_exact(after, census.with_new(address, size, site), sites)
    }
  } by {
    if follows(before, census) and should_be_exact(after, sites) {
      exact_after_allocation(after, before, census, sites, exact)
    }
  }
}

proof fn exact_after_allocation(
  after: Sampler,
  before: Sampler,
  census: Census,
  sites: Sites,
  exact: Sample,
) {
  (now, then) = (after.table.samples(), before.table.samples())
  grown = census.with_new(exact.address, exact.weight, exact.site)

  require is_exact(before, census, sites), identical(after.deaths, before.deaths), exact.age == 0
  require match sites {
    :all => now == then + [exact]
    :only(site) => from_site(now, site) == from_site(then + [exact], site)
  }

  claim is_exact(after, grown, sites)

  if sites is :only(site) {
    watched_alike(now, site)
    watched_alike(then + [exact], site)
  }

  prove objects_of(then + [exact]) == objects_of(then) + objects_of([exact])
}

internal proof fn collection_is_followed(
  after: Sampler,
  before: Sampler,
  census: Census,
  forward: fn(Address) -> Address?,
) {
  require after.settings == before.settings, after.thinnings() == before.thinnings()
  require after.watched_thinnings() == before.watched_thinnings()
  require are_survivors(after.table.samples(), before.table.samples(), forward)
  require records_deaths(after.deaths, before.deaths, before.table.samples(), forward)
  claim if follows(before, census) { follows(after, census.after_collection(forward)) }

  prove every sites: Sites {
    if follows(before, census) and should_be_exact(after, sites) {
      is_exact(after, census.after_collection(forward), sites)
    }
  } by {
    if is_exact(before, census, sites) {
      exact_after_collection(after, before, census, sites, forward)
    }
  }
}

proof fn exact_after_collection(
  after: Sampler,
  before: Sampler,
  census: Census,
  sites: Sites,
  forward: fn(Address) -> Address?,
) {
  samples = before.table.samples()

  require is_exact(before, census, sites), are_survivors(after.table.samples(), samples, forward)
  require records_deaths(after.deaths, before.deaths, samples, forward)

  claim is_exact(after, census.after_collection(forward), sites)

  sampled = Census { live: objects_of(samples), dead: [] }.after_collection(forward)
  filters_alike(samples, forward)
  prove objects_of(after.table.samples()) == sampled.live
  sites_collect_apart(objects_of(samples), sites, forward)
  sites_collect_apart(census.live, sites, forward)

  died = samples.filter(sample => forward(sample.address) is none)
  lost = census.live.filter(object => forward(object.address) is none)
  prove objects_from(objects_of(died), sites) == objects_from(lost, sites)
  prove every cohort: Cohort {
    if sites.has(cohort.site) {
      after.deaths.tally(cohort).dead_bytes == true_bytes_in(census.dead + lost, cohort)
        and after.deaths.tally(cohort).dead_samples == true_count_in(census.dead + lost, cohort)
    }
  } by {
    if sites.has(cohort.site) { sums_alike(died, lost, sites, cohort) }
    sums_join(census.dead, lost, cohort)
  }
}

// A collection does the same to some sites' objects, whatever others there are.
proof fn sites_collect_apart(live: [Object], sites: Sites, forward: fn(Address) -> Address?) {
  all = Census { live, dead: [] }.after_collection(forward)
  own = Census { live: objects_from(live, sites), dead: [] }.after_collection(forward)

  claim objects_from(all.live, sites) == own.live and objects_from(all.dead, sites) == own.dead

  sites_age_apart(live.filter(object => forward(object.address) is not none), sites, forward)
  sites_survive_apart(live, sites, forward)
}

proof fn sites_survive_apart(live: [Object], sites: Sites, forward: fn(Address) -> Address?) {
  claim objects_from(live.filter(object => forward(object.address) is not none), sites)
    == objects_from(live, sites).filter(object => forward(object.address) is not none)
  claim objects_from(live.filter(object => forward(object.address) is none), sites)
    == objects_from(live, sites).filter(object => forward(object.address) is none)
}

proof fn sites_age_apart(alive: [Object], sites: Sites, forward: fn(Address) -> Address?) {
  claim objects_from(alive.map(object => object.moved_by(forward)), sites)
    == objects_from(alive, sites).map(object => object.moved_by(forward))
}

proof fn filters_alike(samples: [Sample], forward: fn(Address) -> Address?) {
  claim objects_of(samples.filter(sample => forward(sample.address) is not none))
    == objects_of(samples).filter(object => forward(object.address) is not none)
  claim objects_of(samples.filter(sample => forward(sample.address) is none))
    == objects_of(samples).filter(object => forward(object.address) is none)
}

proof fn watched_alike(samples: [Sample], site: Site?) {
  claim objects_of(from_site(samples, site)) == objects_from(objects_of(samples), :only(site))
}

// A cohort's totals only depend on its own site's objects.
proof fn sums_alike(samples: [Sample], objects: [Object], sites: Sites, cohort: Cohort) {
  require objects_from(objects_of(samples), sites) == objects_from(objects, sites)
  require sites.has(cohort.site)
  claim weight_in(samples, cohort) == true_bytes_in(objects, cohort)
  claim count_in(samples, cohort) == true_count_in(objects, cohort)

  only_own_site_counts(objects, sites, cohort)
  only_own_site_counts(objects_of(samples), sites, cohort)
}

proof fn only_own_site_counts(objects: [Object], sites: Sites, cohort: Cohort) {
  require sites.has(cohort.site)
  claim true_bytes_in(objects_from(objects, sites), cohort) == true_bytes_in(objects, cohort)
  claim true_count_in(objects_from(objects, sites), cohort) == true_count_in(objects, cohort)
}

proof fn sums_join(a: [Object], b: [Object], cohort: Cohort) {
  claim true_bytes_in(a + b, cohort) == true_bytes_in(a, cohort) + true_bytes_in(b, cohort)
  claim true_count_in(a + b, cohort) == true_count_in(a, cohort) + true_count_in(b, cohort)
}
