// The studio's running totals. It adds an upload's rows as it reads them, with no Profile in
// between.

part proofs/fleet

import ./profile {
  Cohort, Count, DecodeError, Measure, Peaks, Profile, SiteTotals, Tally, TooLarge, add_site,
  age_band_count, all_have_samples, allocated_bytes_in_tallies, decode_quickly, is_ranked,
  live_bytes_in_tallies, peak_bytes_in_tallies, rank_sites, tally_in,
}
import ./quick_reader {
  QuickReader, Row, adds_rows, allocated_bytes_in_rows, live_bytes_in_rows, peak_bytes_in_rows,
}
import ./site_table { SiteTable }

// The most that one upload may claim. Its bytes are summed over all of its rows.
pub data UploadLimits {
  sessions: Count = 1,
  // This judges the live bytes, the peak bytes and the sum of the peaks' sizes, each by itself. An
  // honest estimate can be larger than the heap, so leave room as README.md advises.
  live_bytes: Count = 1 << 34,
  // Live plus dead.
  allocated_bytes: Count = 1 << 44,
}

// The limit that an upload was over. If it was over several, this is the first.
pub type OverLimit = sessions | live_bytes | allocated_bytes

OverLimit is Shown {
  fn text(self) -> Text { "the upload is over the fleet's `{@name}` limit" }
}

// What one upload claims in all, which is what the limits judge.
data UploadTotals {
  sessions: Count,
  peaks: Peaks,
  live_bytes: Count = 0,
  peak_bytes: Count = 0,
  allocated_bytes: Count = 0,
}

fn UploadTotals.of(upload: Profile) -> UploadTotals {
  UploadTotals {
    sessions: upload.sessions,
    peaks: upload.peaks,
    live_bytes: upload.live_bytes(),
    peak_bytes: upload.peak_bytes(),
    allocated_bytes: upload.allocated_bytes,
  }
}

// Adds a row, and returns whether the allocated bytes and the peak bytes are each still within
// `room`.
inline fn UploadTotals.add(edit self, tally: Tally, room: Count) -> Bool {
  @allocated_bytes =
    @allocated_bytes.checked_add(tally.live_bytes + tally.dead_bytes) else return false
  if @allocated_bytes > room { return false }
  @live_bytes += tally.live_bytes
  if tally.peak_bytes == 0 { return true }
  @peak_bytes = @peak_bytes.checked_add(tally.peak_bytes) else return false
  @peak_bytes <= room
}

fn UploadTotals.are_possible(self) -> Bool {
  @peaks.agree_with(@sessions, @peak_bytes, @allocated_bytes)
}

spec fn UploadTotals.are_sums_of(self, start: QuickReader, rows: [Row]) -> Bool {
  @sessions == start.sessions
    and @peaks == start.peaks
    and @live_bytes == live_bytes_in_rows(rows)
    and @peak_bytes == peak_bytes_in_rows(rows)
    and @allocated_bytes == allocated_bytes_in_rows(rows)
}

fn UploadLimits.first_exceeded(self, upload: UploadTotals) -> OverLimit? {
  most_live = max(upload.live_bytes, max(upload.peak_bytes, upload.peaks.size_sum))
  if upload.sessions > @sessions { return :sessions }
  if most_live > @live_bytes { return :live_bytes }
  if upload.allocated_bytes > @allocated_bytes { return :allocated_bytes }
  none
}

pub spec fn UploadLimits.allow(self, upload: Profile) -> Bool {
  claim if result {
    every cohort: Cohort {
      upload.tally(cohort).live_bytes <= @live_bytes
        and upload.tally(cohort).peak_bytes <= @live_bytes
    }
  }

  upload.sessions <= @sessions
    and live_bytes_in_tallies(upload.cohorts.values()) <= @live_bytes
    and peak_bytes_in_tallies(upload.cohorts.values()) <= @live_bytes
    and upload.peaks.size_sum <= @live_bytes
    and upload.allocated_bytes <= @allocated_bytes
}

pub type Fleet {
  pub readonly limits: UploadLimits,
  // These three mean what they do in a Profile.
  pub readonly sessions: Count = 0,
  pub readonly allocated_bytes: Count = 0,
  pub readonly peaks: Peaks = Peaks {},
  sites: SiteTable = SiteTable.new(),
}
  claim @allocated_bytes == @sites.bytes()
  claim @peaks.are_possible(@sessions, @sites.peak_bytes(), @allocated_bytes)
  claim @sites.rests_on_samples()
  claim every method { @limits == old @limits }

pub fn Fleet.new(limits: UploadLimits = UploadLimits {}) -> Fleet {
  claim result.limits == limits and result.sessions == 0 and result.allocated_bytes == 0
  claim result.peaks == Peaks {} and every cohort: Cohort { result.tally(cohort) == Tally {} }

  Fleet { limits }
}

pub spec fn Fleet.tally(self, cohort: Cohort) -> Tally { @sites.tally(cohort) }

pub spec fn Fleet.has_room_for(self, other: Profile) -> Bool {
  @sessions + other.sessions <= Int.max_value()
    and @allocated_bytes + other.allocated_bytes <= Int.max_value()
    and @peaks.size_sum + other.peaks.size_sum <= Int.max_value()
}

pub spec fn Fleet.is_sum_of(self, before: Fleet, other: Profile) -> Bool {
  @sessions == before.sessions + other.sessions
    and @allocated_bytes == before.allocated_bytes + other.allocated_bytes
    and @peaks.is_sum_of(before.peaks, other.peaks)
    and every cohort: Cohort {
      @tally(cohort).is_sum_of(before.tally(cohort), other.tally(cohort))
    }
}

// Whether two fleets have the same limits, sites and totals, which is all that a caller can see.
pub spec fn Fleet.looks_like(self, other: Fleet) -> Bool {
  @limits == other.limits
    and @sessions == other.sessions
    and @allocated_bytes == other.allocated_bytes
    and @peaks == other.peaks
    and @sites.totals == other.sites.totals
    and every cohort: Cohort { @tally(cohort) == other.tally(cohort) }
}

// Adds what `Profile.encode` wrote. It refuses what `Profile.decode` would, then what's over a
// limit, and then what `merge` would. A refusal changes nothing.
pub fn Fleet.merge_upload(edit self, upload: [u8]) fails DecodeError | OverLimit | TooLarge {
  claim never panics
  claim if fails { @looks_like(old self) }
  claim if Profile.decode(upload) fails :not_a_profile { fails :not_a_profile }
  claim if Profile.decode(upload) fails :impossible_totals { fails :impossible_totals }
  claim if Profile.decode(upload) returns other {
    if other.sessions > @limits.sessions {
      fails :sessions
    } else if live_bytes_in_tallies(other.cohorts.values()) > @limits.live_bytes
        or peak_bytes_in_tallies(other.cohorts.values()) > @limits.live_bytes
        or other.peaks.size_sum > @limits.live_bytes {
      fails :live_bytes
    } else if other.allocated_bytes > @limits.allocated_bytes {
      fails :allocated_bytes
    } else if (old self).has_room_for(other) {
      succeeds and @is_sum_of(old self, other)
    } else {
      fails TooLarge
    }
  }

  // Whatever a player sends, it only takes so much of the fleet's room, or lifts a tally so far.
  claim @sessions <= old @sessions + @limits.sessions
  claim @allocated_bytes <= old @allocated_bytes + @limits.allocated_bytes
  claim @peaks.size_sum <= old @peaks.size_sum + @limits.live_bytes
  claim every cohort: Cohort {
    @tally(cohort).live_bytes <= (old self).tally(cohort).live_bytes + @limits.live_bytes
      and @tally(cohort).peak_bytes <= (old self).tally(cohort).peak_bytes + @limits.live_bytes
  }

  if not @merge_quickly(upload) { @merge_plainly(upload) }
  @sites.sort_if_it_pays()
}

// Adds the studio's own totals, so the limits on an upload don't apply.
pub fn Fleet.merge(edit self, other: Profile) fails TooLarge {
  claim never panics
  claim succeeds == (old self).has_room_for(other)
  claim if succeeds { @is_sum_of(old self, other) } else { identical(self, old self) }

  sessions = @sessions.checked_add(other.sessions) else fail TooLarge {}
  allocated_bytes = @allocated_bytes.checked_add(other.allocated_bytes) else fail TooLarge {}
  peaks = @peaks.plus(other.peaks) else fail TooLarge {}
  (@sessions, @allocated_bytes, @peaks) = (sessions, allocated_bytes, peaks)
  for cohort, tally in other.cohorts {
    spec done = other.cohorts.values()[..other.cohorts.size - _rest.size()]

    invariant @sites.bytes() == old @allocated_bytes + allocated_bytes_in_tallies(done)
    invariant @sites.peak_bytes() == (old @sites).peak_bytes() + peak_bytes_in_tallies(done)
    invariant every each: Cohort {
      @sites.tally(each).is_sum_of(
        (old self).tally(each),
        if _rest.has(each) { Tally {} } else { other.tally(each) },
      )
    }

    @sites.add(cohort, tally)
  }
}

// Lists every site, as `Profile.rank` does.
pub fn Fleet.rank(self, measure: Measure) -> List<SiteTotals> {
  claim is_ranked(result, measure) and result.all_distinct(totals => totals.site)
  claim every totals in result { totals.has_sample() }
  claim every totals in result {
    every age_band in 0..age_band_count {
      totals.by_age[age_band] == @tally(Cohort { site: totals.site, age_band })
    }
  }

  claim every cohort: Cohort {
    @tally(cohort) == Tally {} or any totals in result { totals.site == cohort.site }
  }

  rank_sites(@sites.totals, measure)
}

// Returns the totals so far, to encode or to merge elsewhere.
pub fn Fleet.profile(self) -> Profile {
  claim never panics
  claim result.sessions == @sessions and result.allocated_bytes == @allocated_bytes
  claim result.peaks == @peaks and every cohort: Cohort { result.tally(cohort) == @tally(cohort) }

  var cohorts = Map<Cohort, Tally>()
  for at, totals in @sites.totals {
    spec done = @sites.totals[..at]

    invariant allocated_bytes_in_tallies(cohorts.values()) == done.sum(each => each.all_bytes())
    invariant peak_bytes_in_tallies(cohorts.values()) == done.sum(each => each.peak_bytes())
    invariant all_have_samples(cohorts)
    invariant every cohort: Cohort {
      tally_in(cohorts, cohort)
        == if @sites.positions.get(cohort.site) is some(place) and place < at {
          @tally(cohort)
        } else {
          Tally {}
        }
    }

    prove @sites.totals[..at + 1].sum(each => each.all_bytes()) <= @allocated_bytes
    prove @sites.totals[..at + 1].sum(each => each.peak_bytes()) <= @sites.peak_bytes()
    prove every age_band, tally in totals.by_age { tally.rests_on_samples() } by {
      prove tally == @sites.tally(Cohort { site: totals.site, age_band })
    }

    add_site(edit cohorts, totals)
  }

  Profile.of_totals(@sessions, @allocated_bytes, @peaks, cohorts)
}

// Decodes an upload in full, and so can say why it's refused.
fn Fleet.merge_plainly(edit self, upload: [u8]) fails DecodeError | OverLimit | TooLarge {
  other = Profile.decode(upload)
  if @limits.first_exceeded(UploadTotals.of(other)) is some(limit) { fail limit }
  prove @limits.allow(other)
  @merge(other)
}

// Returns false, with nothing changed, if the quick reader gives up, the upload is impossible or
// over a limit, or the totals don't fit.
simd fn Fleet.merge_quickly(edit self, upload: [u8]) -> Bool {
  claim never panics
  claim if result {
    decode_quickly(upload) is some(other) and @limits.allow(other) and @is_sum_of(old self, other)
  } else {
    @looks_like(old self)
  }

  claim every cohort: Cohort {
    @tally(cohort).live_bytes <= (old self).tally(cohort).live_bytes + @limits.live_bytes
      and @tally(cohort).peak_bytes <= (old self).tally(cohort).peak_bytes + @limits.live_bytes
  }

  start = QuickReader.of(upload) else return false
  sessions = @sessions.checked_add(start.sessions) else return false
  peaks = @peaks.plus(start.peaks) else return false

  // The fleet's peak bytes are no more than its allocated ones, so they have this much room too.
  room = Int.max_value() - @allocated_bytes
  site_count = @sites.totals.size

  // The arms are alike, but each gets a copy of the loop that's compiled for just its layout. An
  // old upload then doesn't pay for peaks.
  (rows_added, whole) = match start.layout {
    :with_peaks => add_rows(edit @sites, start, room)
    :before_peaks => add_rows(edit @sites, start, room)
  }

  if whole is some(totals) and totals.are_possible() and @limits.first_exceeded(totals) is none {
    (@sessions, @peaks) = (sessions, peaks)
    @allocated_bytes += totals.allocated_bytes
    proof tallies_grow_within_totals(@sites, old @sites, start.remaining())
    return true
  }

  take_back(edit @sites, start, rows_added, site_count, proof_only(old @sites))
  false
}

// Adds each row as it's read, and returns how many it added. It also returns the upload's totals,
// unless it stopped because the reader gave up or the bytes would pass `room`.
inline fn add_rows(
  edit sites: SiteTable,
  start: QuickReader,
  room: Count,
) -> (Size, UploadTotals?) {
  spec rows = start.remaining()

  proved require max(sites.bytes(), sites.peak_bytes()) + room <= Int.max_value()
  proved require sites.rests_on_samples()
  claim never panics
  claim result.0 <= rows.size and has_taken(sites, old sites, rows[..result.0])
  claim if result.1 is some(totals) {
    start.will_finish()
      and result.0 == rows.size
      and totals.are_sums_of(start, rows)
      and totals.allocated_bytes <= room
  }

  var reader = copy start, cursor: Size = 0
  var totals = UploadTotals { sessions: start.sessions, peaks: start.peaks }

  // Following the reader's own count is faster than keeping a count of the rows that were added.
  var rows_to_add: Size = reader.rows_left
  loop {
    spec added = start.rows_left - rows_to_add

    invariant rows_to_add == reader.rows_left
    invariant 0 <= added <= rows.size and reader.remaining() == rows[added..]
    invariant reader.will_finish() == start.will_finish()
    invariant totals.are_sums_of(start, rows[..added])
    invariant totals.live_bytes <= totals.allocated_bytes <= room and totals.peak_bytes <= room

    // These spell out `has_taken`. If they call it, a caller's release can't show that
    // `merge_upload` never panics.
    invariant sites.bytes() == (old sites).bytes() + allocated_bytes_in_rows(rows[..added])
    invariant sites.peak_bytes() == (old sites).peak_bytes() + peak_bytes_in_rows(rows[..added])
    invariant sites.extends(old sites) and has_added(sites, old sites, rows[..added])
    invariant sites.rests_on_samples()
    invariant every at in 0..added { sites.positions.has(rows[at].cohort.site) }

    row = reader.next_row() else {
      if reader.is_finished() { return (start.rows_left, totals) }
      break
    }

    if not totals.add(row.tally, room) { break }
    prove rows[..added + 1] == rows[..added] + [row]
    sites.add_near(edit cursor, row.cohort, row.tally)
    rows_to_add = reader.rows_left
  }

  (start.rows_left - rows_to_add, none)
}

// Whether a table grew by just these rows, and has a place for each one's site.
spec fn has_taken(after: SiteTable, before: SiteTable, rows: [Row]) -> Bool {
  after.extends(before)
    and after.rests_on_samples()
    and after.bytes() == before.bytes() + allocated_bytes_in_rows(rows)
    and after.peak_bytes() == before.peak_bytes() + peak_bytes_in_rows(rows)
    and has_added(after, before, rows)
    and every row in rows { after.positions.has(row.cohort.site) }
}

spec fn has_added(after: SiteTable, before: SiteTable, rows: [Row]) -> Bool {
  every cohort: Cohort {
    adds_rows(after.tally(cohort), before.tally(cohort), rows, cohort)
  }
}

// Undoes `add_rows`. It subtracts the first rows that the reader gives, and drops the sites that
// they brought.
fn take_back(
  edit sites: SiteTable,
  start: QuickReader,
  row_count: Size,
  site_count: Size,
  before: ProofOnly<SiteTable>,
) {
  spec rows = start.remaining()

  proved require row_count <= rows.size and has_taken(sites, before, rows[..row_count])
  proved require site_count == before.totals.size
  claim never panics
  claim sites.totals == before.totals and has_added(sites, before, [])

  var reader = copy start
  for at in 0..row_count {
    invariant reader.remaining() == rows[at..] and identical(sites.positions, old sites.positions)
    invariant sites.extends(before) and has_added(sites, before, rows[at..row_count])

    row = reader.next_row() else panic("it gave this row before")
    prove rows[at..row_count] == [row] + rows[at + 1..row_count]
    proof samples_are_within_bytes(rows[at + 1..row_count], row.cohort)
    prove adds_rows(
      sites.tally(row.cohort),
      before.tally(row.cohort),
      rows[at..row_count],
      row.cohort,
    )
    sites.subtract(row.cohort, row.tally)
  }

  prove sites.totals[..site_count] == before.totals by { same_totals(sites, before) }
  sites.truncate(site_count)
}
