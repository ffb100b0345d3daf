// A profile as bytes, to send from a device or to keep between merges.

part of profile

// The rows are flat because Stet's binary format then names their fields only once. What was
// written before there were peaks lacks their fields, which then get their defaults.
data EncodedProfile is Bytes {
  sessions: Count,
  peak_sessions: Count = 0,
  peak_size_sum: Count = 0,
  rows: List<EncodedRow>,
}

data EncodedRow {
  site: Site,
  age_band: AgeBand,
  live_bytes: Count,
  live_samples: Count,
  dead_bytes: Count,
  dead_samples: Count,
  peak_bytes: Count = 0,
  peak_samples: Count = 0,
}

pub type DecodeError = not_a_profile | impossible_totals

DecodeError is Shown {
  fn text(self) -> Text {
    match self {
      :not_a_profile => "the bytes aren't a whole profile"
      :impossible_totals => "the profile has totals that no sampler could have made"
    }
  }
}

// The rows are sorted, so the order in which profiles were merged doesn't show.
pub fn Profile.encode(self) -> List<u8> {
  bytes.encode(EncodedProfile {
    sessions: @sessions,
    peak_sessions: @peaks.sessions,
    peak_size_sum: @peaks.size_sum,
    rows: sorted_rows(@cohorts),
  })
}

spec fn rows_of(cohorts: Map<Cohort, Tally>) -> [EncodedRow] {
  cohorts.entry_list().map(entry => EncodedRow.new(entry.key, entry.value))
}

// Hashed sites are spread evenly, so dealing the rows into buckets by their sites' highest bits
// leaves only a few to sort in each.
fn sorted_rows(cohorts: Map<Cohort, Tally>) -> List<EncodedRow> {
  claim is_permutation(result, rows_of(cohorts))

  var site_bits: u64 = 0
  for cohort, _ in cohorts { site_bits |= u64(cohort.site) }
  shift = max(site_bits.bit_width() - u64(cohorts.size).bit_width(), 0)

  var ends = bucket_starts(cohorts, shift, Int(site_bits >> shift) + 1)
  var rows = deal_rows(cohorts, shift, edit ends), start = 0
  for end in ends {
    if end - start > 1 { rows[start..end].sort_by(row => (row.site, row.age_band)) }
    start = end
  }

  rows
}

type Shift = Int where 0 <= it < 64

fn bucket_of(site: Site, shift: Shift) -> u64 { u64(site) >> shift }

// Returns where each bucket's rows begin.
fn bucket_starts(cohorts: Map<Cohort, Tally>, shift: Shift, buckets: Size) -> List<Int> {
  spec all = rows_of(cohorts)

  claim every bucket, start in result { start == rows_before_bucket(all, shift, bucket) }

  var starts = List.filled(buckets, 0), total = 0
  for cohort, _ in cohorts {
    invariant every bucket, count in starts {
      count == rows_in_bucket(all[..cohorts.size - _rest.size()], shift, bucket)
    }

    starts[Int(bucket_of(cohort.site, shift))] += 1
  }

  for at in 0..starts.size {
    invariant total == rows_before_bucket(all, shift, at)

    total += replace(edit starts[at], total)
  }

  starts
}

// Puts each row at its bucket's end, which is at first where that bucket begins.
fn deal_rows(cohorts: Map<Cohort, Tally>, shift: Shift, edit ends: [Int]) -> List<EncodedRow> {
  spec all = rows_of(cohorts)

  proved require every bucket, end in ends { end == rows_before_bucket(all, shift, bucket) }
  claim is_permutation(result, all)

  blank = EncodedRow.new(Cohort { site: Site(0), age_band: 0 }, Tally {})
  var rows = List.filled(cohorts.size, blank)
  spec var places: [Int] = []
  for cohort, tally in cohorts {
    spec done = cohorts.size - _rest.size()

    invariant every bucket, end in ends {
      end == rows_before_bucket(all, shift, bucket) + rows_in_bucket(all[..done], shift, bucket)
    }

    invariant every at in 0..done {
      places[at] == place_of(all, shift, at)
        and 0 <= places[at] < rows.size
        and rows[places[at]] == all[at]
    }

    prove all[places.size] == EncodedRow.new(cohort, tally)
    prove every at in 0..places.size {
      place_of(all, shift, at) != place_of(all, shift, places.size)
    } by {
      places_differ(all, shift, at, places.size)
    }

    edit end = ends[Int(bucket_of(cohort.site, shift))]
    spec places = places + [end]
    rows[end] = EncodedRow.new(cohort, tally)
    end += 1
  }

  prove every j in 0..all.size {
    every i in 0..j { places[i] != places[j] }
  } by {
    places_differ(all, shift, i, j)
  }

  proof scattering_permutes(rows, all, places)
  rows
}

fn EncodedRow.new(cohort: Cohort, tally: Tally) -> EncodedRow {
  EncodedRow {
    site: cohort.site,
    age_band: cohort.age_band,
    live_bytes: tally.live_bytes,
    live_samples: tally.live_samples,
    dead_bytes: tally.dead_bytes,
    dead_samples: tally.dead_samples,
    peak_bytes: tally.peak_bytes,
    peak_samples: tally.peak_samples,
  }
}

// The general decoder reads back what `encode` wrote. That the quick one agrees is only tested.
internal fn reads_back(profile: Profile) -> Profile fails DecodeError {
  proved require profile.sessions > 0 or profile.cohorts.is_empty()
  claim succeeds and result == profile

  proof any_order_has_rows(profile, sorted_rows(profile.cohorts))
  decode_any_layout(profile.encode())
}

// Reads what `encode` wrote. It's safe to call on bytes from anywhere.
pub fn Profile.decode(input: [u8]) -> Profile fails DecodeError {
  claim never panics
  tested claim same as decode_any_layout

  decode_quickly(input) else decode_any_layout(input)
}

internal simd fn decode_quickly(input: [u8]) -> Profile? {
  claim never panics
  claim if QuickReader.of(input) is some(start) {
    (result is not none) == (start.will_finish() and start.has_possible_totals())
  }

  claim if QuickReader.of(input) is some(start) and result is some(profile) {
    profile.sessions == start.sessions
      and profile.peaks == start.peaks
      and profile.allocated_bytes == allocated_bytes_in_rows(start.remaining())
      and live_bytes_in_tallies(profile.cohorts.values()) == live_bytes_in_rows(start.remaining())
      and peak_bytes_in_tallies(profile.cohorts.values()) == peak_bytes_in_rows(start.remaining())
      and every cohort: Cohort {
        adds_rows(profile.tally(cohort), Tally {}, start.remaining(), cohort)
      }
  }

  var reader = try QuickReader.of(input), cohorts = Map<Cohort, Tally>()
  var allocated_bytes: Count = 0, peak_bytes: Count = 0
  cohorts.reserve(reader.rows_left)
  spec start = reader
  spec var done: [Row] = []
  while reader.next_row() is some(row) {
    invariant done + reader.remaining() == start.remaining()
      and reader.will_finish() == start.will_finish()
    invariant allocated_bytes == allocated_bytes_in_rows(done)
      and allocated_bytes == allocated_bytes_in_tallies(cohorts.values())
    invariant live_bytes_in_tallies(cohorts.values()) == live_bytes_in_rows(done)
    invariant peak_bytes == peak_bytes_in_rows(done)
      and peak_bytes == peak_bytes_in_tallies(cohorts.values())
    invariant all_have_samples(cohorts)
    invariant every cohort: Cohort { adds_rows(tally_in(cohorts, cohort), Tally {}, done, cohort) }

    spec done = done + [row]
    prove allocated_bytes_in_rows(done) <= allocated_bytes_in_rows(start.remaining())
    allocated_bytes = try allocated_bytes.checked_add(row.tally.live_bytes + row.tally.dead_bytes)
    prove peak_bytes_in_rows(done) <= peak_bytes_in_rows(start.remaining())
    peak_bytes = try peak_bytes.checked_add(row.tally.peak_bytes)

    // No tally can overflow, since their totals fit.
    prove if cohorts.get(row.cohort) is some(tally) {
      tally.live_bytes + tally.dead_bytes <= allocated_bytes_in_tallies(cohorts.values())
        and tally.peak_bytes <= peak_bytes_in_tallies(cohorts.values())
    }

    // A cohort is almost never listed twice, so this is faster than `add_tally`.
    if cohorts.put(row.cohort, row.tally) is some(earlier) {
      cohorts[row.cohort] = earlier.plus(row.tally)
    }
  }

  if not reader.is_finished() { return none }
  if not reader.peaks.agree_with(reader.sessions, peak_bytes, allocated_bytes) { return none }
  Profile { sessions: reader.sessions, allocated_bytes, peaks: reader.peaks, cohorts }
}

fn decode_any_layout(input: [u8]) -> Profile fails DecodeError {
  encoded = bytes.try_decode<EncodedProfile>(input) else fail :not_a_profile
  Profile.from_rows(encoded)
}

spec fn allocated_bytes_in_encoded(rows: [EncodedRow]) -> Int {
  rows.sum(row => row.live_bytes + row.dead_bytes)
}

spec fn peak_bytes_in_encoded(rows: [EncodedRow]) -> Int { rows.sum(row => row.peak_bytes) }

fn Profile.from_rows(encoded: EncodedProfile) -> Profile fails DecodeError {
  spec rows = encoded.rows

  claim succeeds
    == ((encoded.sessions > 0 or rows.is_empty())
      and allocated_bytes_in_encoded(rows) <= Int.max_value()
      and peak_bytes_in_encoded(rows) <= allocated_bytes_in_encoded(rows)
      and encoded.peak_sessions <= encoded.sessions
      and (encoded.peak_sessions > 0 or encoded.peak_size_sum + peak_bytes_in_encoded(rows) == 0)
      and every row in rows {
        row.live_samples <= row.live_bytes
          and row.dead_samples <= row.dead_bytes
          and row.peak_samples <= row.peak_bytes
          and (row.live_samples == 0) == (row.live_bytes == 0)
          and (row.dead_samples == 0) == (row.dead_bytes == 0)
          and (row.peak_samples == 0) == (row.peak_bytes == 0)
          and row.live_samples + row.dead_samples + row.peak_samples > 0
      })

  claim if succeeds {
    result.sessions == encoded.sessions
      and result.allocated_bytes == allocated_bytes_in_encoded(rows)
      and result.peaks.sessions == encoded.peak_sessions
      and result.peaks.size_sum == encoded.peak_size_sum
      and peak_bytes_in_tallies(result.cohorts.values()) == peak_bytes_in_encoded(rows)
  }

  claim if succeeds and rows.all_distinct(row => row.cohort()) { result.has_rows(rows) }

  // A caller that averages over sessions would divide by zero.
  if encoded.sessions == 0 and not encoded.rows.is_empty() { fail :impossible_totals }

  var cohorts = Map<Cohort, Tally>(), allocated_bytes: Count = 0, peak_bytes: Count = 0
  cohorts.reserve(encoded.rows.size)
  for at, row in encoded.rows {
    invariant allocated_bytes == allocated_bytes_in_encoded(rows[..at])
      and allocated_bytes == allocated_bytes_in_tallies(cohorts.values())
    invariant peak_bytes == peak_bytes_in_encoded(rows[..at])
      and peak_bytes == peak_bytes_in_tallies(cohorts.values())
    invariant all_have_samples(cohorts)
    invariant every done in 0..at { rows[done].tally() is not none }
    invariant every cohort, _ in cohorts {
      any done in 0..at { rows[done].cohort() == cohort }
    }

    invariant if rows.all_distinct(each => each.cohort()) {
      every done in 0..at { cohorts.get(rows[done].cohort()) == rows[done].tally() }
    }

    prove allocated_bytes_in_encoded(rows[..at + 1]) <= allocated_bytes_in_encoded(rows)
    prove peak_bytes_in_encoded(rows[..at + 1]) <= peak_bytes_in_encoded(rows)
    tally = row.tally() else fail :impossible_totals
    room = Int.max_value() - allocated_bytes
    if tally.live_bytes > room - tally.dead_bytes { fail :impossible_totals }
    allocated_bytes += tally.live_bytes + tally.dead_bytes
    peak_bytes = peak_bytes.checked_add(tally.peak_bytes) else fail :impossible_totals
    add_tally(edit cohorts, row.cohort(), tally)
  }

  peaks = Peaks { sessions: encoded.peak_sessions, size_sum: encoded.peak_size_sum }
  if not peaks.agree_with(encoded.sessions, peak_bytes, allocated_bytes) { fail :impossible_totals }
  Profile { sessions: encoded.sessions, allocated_bytes, peaks, cohorts }
}

fn EncodedRow.cohort(self) -> Cohort { Cohort { site: @site, age_band: @age_band } }

fn EncodedRow.tally(self) -> Tally? {
  if not could_report(
    @live_bytes, @live_samples, @dead_bytes, @dead_samples, @peak_bytes, @peak_samples,
  ) {
    return none
  }

  Tally {
    live_bytes: @live_bytes,
    live_samples: @live_samples,
    dead_bytes: @dead_bytes,
    dead_samples: @dead_samples,
    peak_bytes: @peak_bytes,
    peak_samples: @peak_samples,
  }
}
