// Why adding an upload's rows lifts a tally only so far, and taking them back leaves it as it was.

part of fleet

proof fn tallies_grow_within_totals(after: SiteTable, before: SiteTable, rows: [Row]) {
  require has_added(after, before, rows)
  claim every cohort: Cohort {
    after.tally(cohort).live_bytes <= before.tally(cohort).live_bytes + live_bytes_in_rows(rows)
      and after.tally(cohort).peak_bytes
        <= before.tally(cohort).peak_bytes + peak_bytes_in_rows(rows)
  }
}

proof fn samples_are_within_bytes(rows: [Row], cohort: Cohort) {
  claim 0
    <= rows.sum(row => row.share(cohort).live_samples)
    <= rows.sum(row => row.share(cohort).live_bytes)
  claim 0
    <= rows.sum(row => row.share(cohort).dead_samples)
    <= rows.sum(row => row.share(cohort).dead_bytes)
  claim 0
    <= rows.sum(row => row.share(cohort).peak_samples)
    <= rows.sum(row => row.share(cohort).peak_bytes)
}

proof fn same_totals(after: SiteTable, before: SiteTable) {
  require after.extends(before), has_added(after, before, [])
  claim after.totals[..before.totals.size] == before.totals

  prove every at, totals in before.totals {
    every age_band in 0..age_band_count {
      after.totals[at].by_age[age_band] == totals.by_age[age_band]
    }
  } by {
    cohort = Cohort { site: totals.site, age_band }
    prove adds_rows(after.tally(cohort), before.tally(cohort), [], cohort)
  }
}
