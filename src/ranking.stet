// Ranks a profile's call sites.

part of profile

// - `live`: bytes that no collection has found dead, so including the newest garbage.
// - `survived`: the live bytes that have come through at least one collection.
// - `churn`: bytes that were allocated and have since died.
pub type Measure = live | survived | churn

// One site's tallies, indexed by AgeBand.
pub data SiteTotals { site: Site, by_age: [Tally; age_band_count] }

internal fn SiteTotals.blank(site: Site) -> SiteTotals {
  SiteTotals { site, by_age: [Tally {}; age_band_count] }
}

// Estimated bytes, and the number of samples behind them. For small objects, the error is roughly
// `bytes / sqrt(samples)`.
pub data Estimate { bytes: Count, samples: Count }

pub fn SiteTotals.estimate(self, measure: Measure) -> Estimate {
  match measure {
    :live => live_in(@by_age)
    :survived => live_in(@by_age[1..])
    :churn => dead_in(@by_age)
  }
}

fn live_in(tallies: [Tally]) -> Estimate {
  Estimate {
    bytes: tallies.sum(tally => Int(tally.live_bytes)),
    samples: tallies.sum(tally => Int(tally.live_samples)),
  }
}

fn dead_in(tallies: [Tally]) -> Estimate {
  Estimate {
    bytes: tallies.sum(tally => Int(tally.dead_bytes)),
    samples: tallies.sum(tally => Int(tally.dead_samples)),
  }
}

// Lists every site in the profile, with the most bytes first. A tie goes to the lower site, so the
// order in which profiles were merged doesn't show.
pub fn Profile.rank(self, measure: Measure) -> List<SiteTotals> {
  var positions = Map<Site, Size>(), sites = List<SiteTotals>()
  for cohort, tally in @cohorts {
    position = positions.get_or_insert(cohort.site, sites.size)
    if position == sites.size { sites.push(SiteTotals.blank(cohort.site)) }
    sites[position].by_age[cohort.age_band] = tally
  }

  rank_sites(sites, measure)
}

data RankKey { bytes: Count, site: Site, position: Size }

// A site's totals are large, so this sorts small keys, and copies each site only once.
internal fn rank_sites(sites: [SiteTotals], measure: Measure) -> List<SiteTotals> {
  var keys = List.filled_by(sites.size, position => {
    RankKey { bytes: sites[position].estimate(measure).bytes, site: sites[position].site, position }
  })

  keys.sort_by(key => key.site)
  keys.sort_by_int(key => -key.bytes)
  keys.map(key => sites[key.position])
}
