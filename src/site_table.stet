// A fleet's tallies by site, laid out for adding one upload after another.
//
// An upload's rows are sorted by site. Most of the table's sites are too, so it adds an upload by
// walking through both together, with no hashing.

import ./profile { Cohort, Count, Site, SiteTotals, Tally, is_index_of }

internal type SiteTable {
  // The sorted sites come first, and then the others in the order that they arrived.
  internal readonly totals: List<SiteTotals> = [],
  internal readonly sorted_sites: List<Site> = [],
  internal readonly positions: Map<Site, Size> = Map(),
  // How many rows have gone to the unsorted sites.
  unsorted_rows: Count = 0,
}
  claim is_index_of(@positions, @totals)
  claim @sorted_sites.size <= @totals.size
    and every at, site in @sorted_sites { @totals[at].site == site }

internal fn SiteTable.new() -> SiteTable { SiteTable {} }

internal spec fn SiteTable.tally(self, cohort: Cohort) -> Tally {
  at = @positions.get(cohort.site) else return Tally {}
  @totals[at].by_age[cohort.age_band]
}

internal spec fn SiteTable.bytes(self) -> Int { @totals.sum(totals => totals.all_bytes()) }

internal spec fn SiteTable.peak_bytes(self) -> Int { @totals.sum(totals => totals.peak_bytes()) }

internal spec fn SiteTable.has_room_for(self, tally: Tally) -> Bool {
  @bytes() + tally.live_bytes + tally.dead_bytes <= Int.max_value()
    and @peak_bytes() + tally.peak_bytes <= Int.max_value()
}

// Whether each site has a sample, and so do any bytes in a tally.
internal spec fn SiteTable.rests_on_samples(self) -> Bool {
  (every totals in @totals { totals.has_sample() })
    and every cohort: Cohort { @tally(cohort).rests_on_samples() }
}

// Whether it has another's sites in the same places, and perhaps more unsorted ones.
internal spec fn SiteTable.extends(self, before: SiteTable) -> Bool {
  @sorted_sites == before.sorted_sites
    and before.totals.size <= @totals.size
    and every at, totals in before.totals { @totals[at].site == totals.site }
}

// Whether one cohort's tally is the only difference between two tables' tallies.
internal spec fn SiteTable.is_sum_of(
  self,
  before: SiteTable,
  cohort: Cohort,
  tally: Tally,
) -> Bool {
  @bytes() == before.bytes() + tally.live_bytes + tally.dead_bytes
    and @peak_bytes() == before.peak_bytes() + tally.peak_bytes
    and @tally(cohort).is_sum_of(before.tally(cohort), tally)
    and every other: Cohort { other == cohort or @tally(other) == before.tally(other) }
}

internal inline fn SiteTable.add(edit self, cohort: Cohort, tally: Tally) {
  proved require @has_room_for(tally)
  claim never panics
  claim @is_sum_of(old self, cohort, tally)

  position = @find_or_add(cohort.site)
  @add_at(position, cohort, tally)
}

// This is faster than `add` if the site is at the cursor or just after it. It moves the cursor
// there, if the site is a sorted one.
internal inline fn SiteTable.add_near(edit self, edit cursor: Size, cohort: Cohort, tally: Tally) {
  proved require @has_room_for(tally)
  claim never panics
  claim @is_sum_of(old self, cohort, tally) and @extends(old self) and @positions.has(cohort.site)

  position = @find_near(edit cursor, cohort.site)
  @totals.prefetch(position + 16)
  @add_at(position, cohort, tally)
}

inline fn SiteTable.add_at(edit self, position: Size, cohort: Cohort, tally: Tally) {
  proved require @positions.get(cohort.site) == position
  proved require @has_room_for(tally)
  claim never panics
  claim @is_sum_of(old self, cohort, tally) and @extends(old self)

  prove @tally(cohort).peak_bytes <= @totals[position].peak_bytes()
  prove @totals[position].peak_bytes() <= @peak_bytes()
  @totals[position].by_age[cohort.age_band].add(tally)
}

// Undoes an `add`, though the site stays.
internal fn SiteTable.subtract(edit self, cohort: Cohort, tally: Tally) {
  proved require @positions.has(cohort.site) and @tally(cohort).includes(tally)
  claim never panics
  claim (old self).tally(cohort).is_sum_of(@tally(cohort), tally)
  claim every other: Cohort { other == cohort or @tally(other) == (old self).tally(other) }
  claim @extends(old self) and identical(@positions, old @positions)

  edit total = @totals[@positions[cohort.site]].by_age[cohort.age_band]
  total = total.minus(tally)
}

// Keeps only the first sites.
internal fn SiteTable.truncate(edit self, site_count: Size) {
  proved require @sorted_sites.size <= site_count <= @totals.size
  claim never panics
  claim @totals == (old @totals)[..site_count]

  while @totals.size > site_count and @totals.pop() is some(last) {
    invariant is_index_of(@positions, @totals)
    invariant site_count <= @totals.size <= old @totals.size
      and @totals == (old @totals)[..@totals.size]

    @positions.swap_remove(last.site)
  }
}

internal fn SiteTable.sort_if_it_pays(edit self) {
  claim never panics
  claim @bytes() == (old self).bytes() and @peak_bytes() == (old self).peak_bytes()
  claim every cohort: Cohort { @tally(cohort) == (old self).tally(cohort) }
  claim if (old self).rests_on_samples() { @rests_on_samples() }

  // Past this, looking up the unsorted sites has cost about as much as sorting them will.
  if @unsorted_rows <= 8 * @totals.size { return }
  @totals.sort_by(totals => totals.site)
  proof permutation_distinct(@totals, old @totals, totals => totals.site)
  proof permutation_has_same_items(@totals, old @totals)
  @sorted_sites = @totals.map(totals => totals.site)
  for position, site in @sorted_sites {
    invariant every done in 0..position { @positions.get(@totals[done].site) == done }
    invariant every each, _ in @positions { (old @positions).has(each) }

    @positions[site] = position
  }

  @unsorted_rows = 0
  prove every site, _ in @positions {
    any totals in @totals { totals.site == site }
  }

  prove is_index_of(@positions, @totals)
  prove every site, at in @positions { (old @totals)[(old @positions)[site]] == @totals[at] }
}

spec fn SiteTable.has_tallies_of(self, before: SiteTable) -> Bool {
  @extends(before)
    and @bytes() == before.bytes()
    and @peak_bytes() == before.peak_bytes()
    and every cohort: Cohort { @tally(cohort) == before.tally(cohort) }
}

inline fn SiteTable.find_near(edit self, edit cursor: Size, site: Site) -> Size {
  claim never panics
  claim @positions.get(site) == result and @has_tallies_of(old self)

  if @sorted_sites.slice(cursor, cursor + 3) is some(near) {
    cursor += Int(near[0] < site) + Int(near[1] < site)
    if @sorted_sites[cursor] == site { return cursor }
  }

  position = @find_or_add(site)
  if position < @sorted_sites.size {
    cursor = position
  } else {
    @unsorted_rows = @unsorted_rows.saturating_add(1)
  }

  position
}

fn SiteTable.find_or_add(edit self, site: Site) -> Size {
  claim never panics
  claim @positions.get(site) == result and @has_tallies_of(old self)

  position = @positions.get_or_insert(site, @totals.size)
  if position == @totals.size { @totals.push(SiteTotals.blank(site)) }
  position
}
