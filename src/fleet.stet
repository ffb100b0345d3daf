// The studio's running totals, laid out for adding one upload after another.
//
// An upload's rows are sorted by site. Most of a fleet's sites are too, so it adds an upload by
// walking through both together, with no hashing and no Profile in between.

import ./profile {
  Cohort, Count, DecodeError, Measure, Profile, Site, SiteTotals, Tally, TooLarge, rank_sites,
}
import ./quick_reader { QuickReader }

pub type Fleet {
  // These two mean what they do in a Profile.
  pub readonly sessions: Count = 0,
  pub readonly allocated_bytes: Count = 0,
  // The sorted sites come first, and then the others in the order that they arrived.
  totals: List<SiteTotals> = [],
  sorted_sites: List<Site> = [],
  positions: Map<Site, Size> = Map(),
  // How many rows have gone to the unsorted sites.
  unsorted_rows: Count = 0,
}

pub fn Fleet.new() -> Fleet { Fleet {} }

// Adds what `Profile.encode` wrote. It refuses just what `Profile.decode` and `merge` would, and
// then changes nothing.
pub fn Fleet.merge_upload(edit self, upload: [u8]) fails DecodeError | TooLarge {
  if not @merge_quickly(upload) { @merge(Profile.decode(upload)) }

  // By now, looking up the unsorted sites has cost about as much as sorting them will.
  if @unsorted_rows > 8 * @totals.size { @sort_sites() }
}

pub fn Fleet.merge(edit self, other: Profile) fails TooLarge {
  allocated_bytes = @allocated_bytes.checked_add(other.allocated_bytes) else fail TooLarge {}
  @sessions = @sessions.checked_add(other.sessions) else fail TooLarge {}
  @allocated_bytes = allocated_bytes
  for cohort, tally in other.cohorts {
    position = @find_or_add(cohort.site)
    edit total = @totals[position].by_age[cohort.age_band]
    total = total.plus(tally)
  }
}

// Lists every site, as `Profile.rank` does.
pub fn Fleet.rank(self, measure: Measure) -> List<SiteTotals> { rank_sites(@totals, measure) }

// Returns the totals so far, to encode or to merge elsewhere. It leaves out any cohort that has no
// bytes, though no sampler reports one.
pub fn Fleet.profile(self) -> Profile {
  var profile = Profile.of_sessions(@sessions)
  for totals in @totals {
    for age_band, tally in totals.by_age {
      if tally != Tally {} { profile.add(Cohort { site: totals.site, age_band }, tally) }
    }
  }

  profile
}

// Adds each row as it's read. If the reader gives up, this takes them back and returns false.
simd fn Fleet.merge_quickly(edit self, upload: [u8]) -> Bool {
  start = QuickReader.of(upload) else return false
  sessions = @sessions.checked_add(start.sessions) else return false
  site_count = @totals.size

  var reader = copy start, cursor: Size = 0, allocated_bytes = @allocated_bytes, added = 0
  while reader.next_row() is some(row) {
    allocated_bytes =
      allocated_bytes.checked_add(row.tally.live_bytes + row.tally.dead_bytes) else break
    position = @find_near(edit cursor, row.cohort.site)
    @totals.prefetch(position + 16)
    edit total = @totals[position].by_age[row.cohort.age_band]
    total = total.plus(row.tally)
    added += 1
  }

  is_whole = reader.is_finished() and added == start.rows_left
  if is_whole {
    (@sessions, @allocated_bytes) = (sessions, allocated_bytes)
  } else {
    @take_back(start, added, site_count)
  }

  is_whole
}

// Subtracts the first rows that the reader gives, and keeps only the first `site_count` sites.
fn Fleet.take_back(edit self, start: QuickReader, row_count: Size, site_count: Size) {
  var reader = copy start
  for _ in 0..row_count {
    row = reader.next_row() else panic("it gave this row before")
    edit total = @totals[@positions[row.cohort.site]].by_age[row.cohort.age_band]
    total = total.minus(row.tally)
  }

  for totals in @totals.split_off(site_count) { @positions.swap_remove(totals.site) }
}

// Returns a site's position, which is usually at the cursor or just after it, and moves the cursor
// there if it's a sorted one.
inline fn Fleet.find_near(edit self, edit cursor: Size, site: Site) -> Size {
  if @sorted_sites.slice(cursor, cursor + 3) is some(near) {
    cursor += Int(near[0] < site) + Int(near[1] < site)
    if @sorted_sites[cursor] == site { return cursor }
  }

  position = @find_or_add(site)
  if position < @sorted_sites.size { cursor = position } else { @unsorted_rows += 1 }
  position
}

fn Fleet.find_or_add(edit self, site: Site) -> Size {
  position = @positions.get_or_insert(site, @totals.size)
  if position == @totals.size { @totals.push(SiteTotals.blank(site)) }
  position
}

fn Fleet.sort_sites(edit self) {
  @totals.sort_by(totals => totals.site)
  @sorted_sites = @totals.map(totals => totals.site)
  for position, site in @sorted_sites { @positions[site] = position }
  @unsorted_rows = 0
}
