// Ranks a profile's call sites.

part of profile

// - `live`: bytes that no collection has found dead, so including the newest garbage.
// - `survived`: the live bytes that have come through at least one collection.
// - `churn`: bytes that were allocated and have since died.
// - `peak`: bytes that were live just after each session's fullest collection.
pub type Measure = live | survived | churn | peak

// One site's tallies, indexed by AgeBand.
pub data SiteTotals { site: Site, by_age: [Tally; age_band_count] }

internal fn SiteTotals.blank(site: Site) -> SiteTotals {
  SiteTotals { site, by_age: [Tally {}; age_band_count] }
}

internal spec fn SiteTotals.all_bytes(self) -> Int { allocated_bytes_in_tallies(@by_age) }

internal spec fn SiteTotals.peak_bytes(self) -> Int { peak_bytes_in_tallies(@by_age) }

pub spec fn SiteTotals.has_sample(self) -> Bool {
  any tally in @by_age { tally.has_sample() }
}

// Estimated bytes, and the number of samples behind them. For small objects, the error is roughly
// `bytes / sqrt(samples)`, if all the sessions had the same interval, and none was thinned or
// watched this site. Otherwise the samples differ in weight, and it can be many times that. A site
// that every session watched has no error, unless one of them had a watched thinning.
pub data Estimate { bytes: Count, samples: Count }

pub spec fn SiteTotals.bytes_by(self, measure: Measure) -> Int {
  match measure {
    :live => @by_age.sum(tally => tally.live_bytes)
    :survived => @by_age.sum(tally => tally.live_bytes) - @by_age[0].live_bytes
    :churn => @by_age.sum(tally => tally.dead_bytes)
    :peak => @by_age.sum(tally => tally.peak_bytes)
  }
}

pub spec fn SiteTotals.samples_by(self, measure: Measure) -> Int {
  match measure {
    :live => @by_age.sum(tally => tally.live_samples)
    :survived => @by_age.sum(tally => tally.live_samples) - @by_age[0].live_samples
    :churn => @by_age.sum(tally => tally.dead_samples)
    :peak => @by_age.sum(tally => tally.peak_samples)
  }
}

pub fn SiteTotals.estimate(self, measure: Measure) -> Estimate {
  claim result.bytes == @bytes_by(measure) and result.samples == @samples_by(measure)

  match measure {
    :live => live_estimate(@by_age)
    :survived => live_estimate(@by_age[1..])
    :churn => churn_estimate(@by_age)
    :peak => peak_estimate(@by_age)
  }
}

fn live_estimate(tallies: [Tally]) -> Estimate {
  Estimate {
    bytes: tallies.sum(tally => Int(tally.live_bytes)),
    samples: tallies.sum(tally => Int(tally.live_samples)),
  }
}

fn churn_estimate(tallies: [Tally]) -> Estimate {
  Estimate {
    bytes: tallies.sum(tally => Int(tally.dead_bytes)),
    samples: tallies.sum(tally => Int(tally.dead_samples)),
  }
}

fn peak_estimate(tallies: [Tally]) -> Estimate {
  Estimate {
    bytes: tallies.sum(tally => Int(tally.peak_bytes)),
    samples: tallies.sum(tally => Int(tally.peak_samples)),
  }
}

// Whether the sites with the most bytes come first, and the lower of any two that tie.
pub spec fn is_ranked(sites: [SiteTotals], measure: Measure) -> Bool {
  every j in 0..sites.size {
    every i in 0..j {
      sites[i].bytes_by(measure) > sites[j].bytes_by(measure)
        or (sites[i].bytes_by(measure) == sites[j].bytes_by(measure)
          and sites[i].site <= sites[j].site)
    }
  }
}

// Whether a list has each of a profile's sites once, with its tallies, and no others.
pub spec fn Profile.is_listed_by(self, sites: [SiteTotals]) -> Bool {
  sites.all_distinct(totals => totals.site)
    and (every cohort, _ in @cohorts {
      any totals in sites { totals.site == cohort.site }
    })
    and every totals in sites { @has_totals(totals) }
}

pub spec fn Profile.has_totals(self, totals: SiteTotals) -> Bool {
  (any age_band in 0..age_band_count { @cohorts.has(Cohort { site: totals.site, age_band }) })
    and every age_band in 0..age_band_count {
      totals.by_age[age_band] == @tally(Cohort { site: totals.site, age_band })
    }
}

// Lists every site in the profile, with the most bytes first. A tie goes to the lower site, so the
// order in which profiles were merged doesn't show.
pub fn Profile.rank(self, measure: Measure) -> List<SiteTotals> {
  claim is_ranked(result, measure) and @is_listed_by(result)
  claim every totals in result { totals.has_sample() }

  rank_sites(@by_site(), measure)
}

fn Profile.by_site(self) -> List<SiteTotals> {
  claim @is_listed_by(result)

  var positions = Map<Site, Size>(), sites = List<SiteTotals>()
  for cohort, tally in @cohorts {
    invariant is_index_of(positions, sites)
    invariant every done, _ in @cohorts { _rest.has(done) or positions.has(done.site) }
    invariant every totals in sites {
      any age_band in 0..age_band_count { @cohorts.has(Cohort { site: totals.site, age_band }) }
    }

    invariant every totals in sites {
      every age_band in 0..age_band_count {
        each = Cohort { site: totals.site, age_band }
        totals.by_age[age_band] == if _rest.has(each) { Tally {} } else { @tally(each) }
      }
    }

    position = positions.get_or_insert(cohort.site, sites.size)
    if position == sites.size { sites.push(SiteTotals.blank(cohort.site)) }
    sites[position].by_age[cohort.age_band] = tally
  }

  sites
}

// Whether a map gives the position of each site in a list, and has no others.
internal spec fn is_index_of(positions: Map<Site, Size>, sites: [SiteTotals]) -> Bool {
  (every at, totals in sites { positions.get(totals.site) == at })
    and every site, at in positions { at < sites.size and sites[at].site == site }
}

data RankKey { bytes: Count, site: Site, position: Size }

spec fn is_key_in(key: RankKey, sites: [SiteTotals], measure: Measure) -> Bool {
  key.position < sites.size
    and key.site == sites[key.position].site
    and key.bytes == sites[key.position].bytes_by(measure)
}

// A site's totals are large, so this sorts small keys, and copies each site only once.
internal fn rank_sites(sites: [SiteTotals], measure: Measure) -> List<SiteTotals> {
  claim is_permutation(result, sites) and is_ranked(result, measure)

  var keys = List.filled_by(sites.size, position => {
    RankKey { bytes: sites[position].estimate(measure).bytes, site: sites[position].site, position }
  })

  spec unsorted = keys
  prove unsorted.map(key => sites.get(key.position) else sites[0]) == sites
  keys.sort_by(key => key.site)
  keys.sort_by_int(key => -key.bytes)
  prove every key in keys { is_key_in(key, sites, measure) }

  ranked = keys.map(key => sites[key.position])
  prove ranked == keys.map(key => sites.get(key.position) else sites[0])
  ranked
}
