// A profile as bytes, to send from a device or to keep between merges.

part of profile

// The rows are flat because Stet's binary format then names their fields only once.
data EncodedProfile is Bytes { sessions: Count, rows: List<EncodedRow> }

data EncodedRow {
  site: Site,
  age_band: AgeBand,
  live_bytes: Count,
  live_samples: Count,
  dead_bytes: Count,
  dead_samples: Count,
}

pub type DecodeError = not_a_profile | impossible_totals

DecodeError is Shown {
  fn text(self) -> Text {
    match self {
      :not_a_profile => "the bytes aren't a whole profile"
      :impossible_totals => "the profile has totals that no sampler could have made"
    }
  }
}

// The rows are sorted, so the order in which profiles were merged doesn't show.
pub fn Profile.encode(self) -> List<u8> {
  bytes.encode(EncodedProfile { sessions: @sessions, rows: sorted_rows(@cohorts) })
}

// Hashed sites are spread evenly, so dealing the rows into buckets by their sites' highest bits
// leaves only a few to sort in each.
fn sorted_rows(cohorts: Map<Cohort, Tally>) -> List<EncodedRow> {
  var site_bits: u64 = 0
  for cohort, _ in cohorts { site_bits |= u64(cohort.site) }
  shift = max(site_bits.bit_width() - u64(cohorts.size).bit_width(), 0)

  var ends = List.filled(Int(site_bits >> shift) + 1, 0), total = 0
  for cohort, _ in cohorts { ends[Int(u64(cohort.site) >> shift)] += 1 }
  for edit end in ends { total += replace(edit end, total) }

  blank = EncodedRow.new(Cohort { site: Site(0), age_band: 0 }, Tally {})
  var rows = List.filled(cohorts.size, blank)
  for cohort, tally in cohorts {
    edit end = ends[Int(u64(cohort.site) >> shift)]
    rows[end] = EncodedRow.new(cohort, tally)
    end += 1
  }

  var start = 0
  for end in ends {
    if end - start > 1 { rows[start..end].sort_by(row => (row.site, row.age_band)) }
    start = end
  }

  rows
}

fn EncodedRow.new(cohort: Cohort, tally: Tally) -> EncodedRow {
  EncodedRow {
    site: cohort.site,
    age_band: cohort.age_band,
    live_bytes: tally.live_bytes,
    live_samples: tally.live_samples,
    dead_bytes: tally.dead_bytes,
    dead_samples: tally.dead_samples,
  }
}

// Reads what `encode` wrote. It's safe to call on bytes from anywhere.
pub fn Profile.decode(input: [u8]) -> Profile fails DecodeError {
  claim never panics
  tested claim same as decode_any_layout

  decode_quickly(input) else decode_any_layout(input)
}

simd fn decode_quickly(input: [u8]) -> Profile? {
  var reader = try QuickReader.of(input), cohorts = Map<Cohort, Tally>()
  cohorts.reserve(reader.rows_left)

  // If a cohort is listed twice, the general decoder has to add its tallies.
  var allocated_bytes: Count = 0, has_every_row = true
  is_whole = reader.read_rows((cohort, tally) => {
    invariant if has_every_row { allocated_bytes == bytes_in(cohorts.values()) }

    total = allocated_bytes.checked_add(tally.live_bytes + tally.dead_bytes)
    if cohorts.put(cohort, tally) is none and total is some(sum) {
      allocated_bytes = sum
    } else {
      has_every_row = false
    }
  })

  if not is_whole or not has_every_row { return none }
  Profile { sessions: reader.sessions, allocated_bytes, cohorts }
}

fn decode_any_layout(input: [u8]) -> Profile fails DecodeError {
  encoded = bytes.try_decode<EncodedProfile>(input) else fail :not_a_profile

  // A caller that averages over sessions would divide by zero.
  if encoded.sessions == 0 and not encoded.rows.is_empty() { fail :impossible_totals }

  var profile = Profile.of_sessions(encoded.sessions)
  profile.cohorts.reserve(encoded.rows.size)
  for row in encoded.rows {
    tally = row.tally() else fail :impossible_totals
    room = Int.max_value() - profile.allocated_bytes
    if tally.live_bytes > room - tally.dead_bytes { fail :impossible_totals }
    profile.add(Cohort { site: row.site, age_band: row.age_band }, tally)
  }

  profile
}

fn EncodedRow.tally(self) -> Tally? {
  if @live_samples > @live_bytes or @dead_samples > @dead_bytes { return none }
  Tally {
    live_bytes: @live_bytes,
    live_samples: @live_samples,
    dead_bytes: @dead_bytes,
    dead_samples: @dead_samples,
  }
}
