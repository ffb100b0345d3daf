import random

test age_band {
  0               => 0
  1               => 1
  2               => 2
  3               => 2
  4               => 3
  63              => 6
  64              => 7
  Int.max_value() => 7
}

const young = Cohort { site: Site(1), age_band: 0 }
const aged = Cohort { site: Site(1), age_band: 7 }

fn session(entries: [(Cohort, Tally)]) -> Profile {
  proved require every entry in entries { entry.1.rests_on_samples() and entry.1.has_sample() }
  proved require every entry in entries { entry.1.peak_bytes == 0 }

  var profile = Profile.of_sessions(1)
  for (cohort, tally) in entries { profile.add(cohort, tally) }
  profile
}

test "merging adds up the cohorts that profiles share, and keeps the others" {
  var merged = session([(young, Tally { live_bytes: 10, live_samples: 1 })])
  merged.merge(session([
    (young, Tally { live_bytes: 5, live_samples: 2, dead_bytes: 7, dead_samples: 1 }),
    (aged, Tally { live_bytes: 100, live_samples: 4 }),
  ]))

  expect merged.sessions == 2 and merged.allocated_bytes == 122
  expect merged.tally(young)
    == Tally { live_bytes: 15, live_samples: 3, dead_bytes: 7, dead_samples: 1 }
  expect merged.tally(aged) == Tally { live_bytes: 100, live_samples: 4 }
}

test "totals are exact up to the largest Int, and a merge past it changes nothing" {
  var merged = session([(young, Tally { live_bytes: Int.max_value() - 1, live_samples: 1 })])
  one_byte = session([(aged, Tally { dead_bytes: 1, dead_samples: 1 })])
  merged.merge(one_byte)
  expect merged.allocated_bytes == Int.max_value()

  before = merged
  expect merged.merge(one_byte) fails TooLarge {}
  expect merged.merge(Profile.of_sessions(Int.max_value())) fails TooLarge {}
  expect merged == before
}

// A session that has 1,000 dead bytes in `young`, and a peak.
fn peaked_session(size: Count, cohort: Cohort, peak_bytes: Count, peak_samples: Count) -> Profile {
  proved require 1 <= peak_samples <= peak_bytes <= 1000

  var profile = Profile { sessions: 1, peaks: Peaks { sessions: 1, size_sum: size } }
  profile.add(young, Tally { dead_bytes: 1000, dead_samples: 1 })
  profile.add(cohort, Tally { peak_bytes, peak_samples })
  profile
}

test "merging adds up the peaks, whose bytes aren't allocated again" {
  var merged = session([(young, Tally { live_bytes: 10, live_samples: 1 })])
  merged.merge(peaked_session(500, aged, 400, 4))
  merged.merge(peaked_session(70, aged, 90, 1))

  expect merged.sessions == 3 and merged.allocated_bytes == 2010
  expect merged.peaks == Peaks { sessions: 2, size_sum: 570 }
  expect merged.tally(aged) == Tally { peak_bytes: 490, peak_samples: 5 }
}

test "peak sizes are exact up to the largest Int, and a merge past it changes nothing" {
  var merged = peaked_session(1 << 62, aged, 1, 1)
  before = merged
  expect merged.merge(before) fails TooLarge {}
  expect merged == before

  merged.merge(peaked_session((1 << 62) - 1, aged, 1, 1))
  expect merged.peaks == Peaks { sessions: 2, size_sum: Int.max_value() }
}

fn cohort_of(site: u64, age_band: AgeBand) -> Cohort { Cohort { site: Site(site), age_band } }

fn three_sites() -> Profile {
  session([
    (cohort_of(3, 0), Tally { live_bytes: 5, live_samples: 1, dead_bytes: 400, dead_samples: 4 }),
    (cohort_of(3, 2), Tally { dead_bytes: 500, dead_samples: 5 }),
    (cohort_of(1, 0), Tally { live_bytes: 90, live_samples: 9 }),
    (cohort_of(2, 1), Tally { live_bytes: 30, live_samples: 3 }),
    (cohort_of(2, 7), Tally { live_bytes: 40, live_samples: 1, dead_bytes: 600, dead_samples: 1 }),
  ])
}

fn ranked_sites(measure: Measure) -> List<(u64, Int, Int)> {
  three_sites().rank(measure).map(totals => {
    estimate = totals.estimate(measure)
    (u64(totals.site), Int(estimate.bytes), Int(estimate.samples))
  })
}

test ranked_sites {
  :live     => [(1, 90, 9), (2, 70, 4), (3, 5, 1)]
  :survived => [(2, 70, 4), (1, 0, 0), (3, 0, 0)]
  :churn    => [(3, 900, 9), (2, 600, 1), (1, 0, 0)]
  :peak     => [(1, 0, 0), (2, 0, 0), (3, 0, 0)]
}

test "a site that only has samples at the peak is in every ranking" {
  var merged = peaked_session(900, cohort_of(5, 1), 300, 3)
  merged.merge(peaked_session(900, cohort_of(5, 4), 500, 2))
  expect merged.rank(:peak).map(totals => (totals.site, totals.estimate(:peak))) == [
    (Site(5), Estimate { bytes: 800, samples: 5 }),
    (Site(1), Estimate { bytes: 0, samples: 0 }),
  ]
  expect merged.rank(each(:live, :survived, :churn)).map(totals => totals.site)
    == [Site(1), Site(5)]
}

expect Profile.new().rank(:live).is_empty()

// With so few values, profiles often share cohorts and sites often tie.
type Few = Int where 0 <= it <= 3

data Entry { site: Few, age_band: Few, live_bytes: Few, dead_bytes: Few }
  where live_bytes + dead_bytes > 0

fn merged_from(sessions: [List<Entry>]) -> Profile {
  var merged = Profile.new()
  for entries in sessions {
    merged.merge(session(entries.map(entry => {
      tally = Tally {
        live_bytes: entry.live_bytes,
        live_samples: min(entry.live_bytes, 1),
        dead_bytes: entry.dead_bytes,
        dead_samples: min(entry.dead_bytes, 1),
      }

      (cohort_of(u64(entry.site), entry.age_band), tally)
    })))
  }

  merged
}

test "any order and grouping of merges ranks and encodes alike" (
  sessions: List<List<Entry>>,
  seed: u8,
) {
  var rng = random.new(seed), shuffled = copy sessions
  rng.shuffle(edit shuffled)
  cut = rng.below(shuffled.size + 1)
  var regrouped = merged_from(shuffled[..cut])
  regrouped.merge(merged_from(shuffled[cut..]))

  in_order = merged_from(sessions)
  expect regrouped == in_order and regrouped.encode() == in_order.encode()
  expect Measure.all.all(measure => regrouped.rank(measure) == in_order.rank(measure))
}

test "a profile reads back as it was written" (sessions: List<List<Entry>>) {
  profile = merged_from(sessions)
  expect Profile.decode(profile.encode()) == profile
}

test "the largest site and totals can be ranked, and read back" {
  tally = Tally { dead_bytes: Int.max_value(), dead_samples: Int.max_value() }
  profile = session([(cohort_of(u64.max_value(), 7), tally)])
  expect profile.rank(:churn)[0].estimate(:churn).bytes == Int.max_value()
  expect Profile.decode(profile.encode()) == profile
}

test "a profile that's cut short, or has bytes after it, is refused" {
  whole = three_sites().encode()
  expect Profile.decode(whole) == three_sites()
  expect Profile.decode(whole + [0]) fails :not_a_profile
  for size in 0..whole.size { expect Profile.decode(whole[..size]) fails :not_a_profile }
}

test "impossible totals are refused" {
  row = EncodedRow {
    site: Site(1),
    age_band: 0,
    live_bytes: 1,
    live_samples: 1,
    dead_bytes: 1,
    dead_samples: 1,
  }

  half = EncodedRow { ..row, live_bytes: 1 << 62 }
  forged = each(
    EncodedProfile { sessions: 0, rows: [row] },
    EncodedProfile { sessions: 1, rows: [EncodedRow { ..row, live_samples: 2 }] },
    EncodedProfile { sessions: 1, rows: [EncodedRow { ..row, dead_samples: 2 }] },
    EncodedProfile { sessions: 1, rows: [EncodedRow { ..row, live_bytes: Int.max_value() }] },
    EncodedProfile { sessions: 1, rows: [half, EncodedRow { ..half, site: Site(2) }] },
  )

  expect Profile.decode(bytes.encode(forged)) fails :impossible_totals
}

test "an upload that has bytes with no sample behind them is refused" {
  sampled =
    EncodedRow.new(young, Tally { live_bytes: 9, live_samples: 1, dead_bytes: 9, dead_samples: 1 })
  row = each(EncodedRow { ..sampled, live_samples: 0 }, EncodedRow { ..sampled, dead_samples: 0 })
  upload = bytes.encode(EncodedProfile { sessions: 1, rows: [row] })
  expect Profile.decode(upload) fails :impossible_totals
}

test "impossible peaks are refused, and the nearest possible ones aren't" {
  row = EncodedRow.new(young, Tally { dead_bytes: 9, dead_samples: 1 })
  peak = EncodedRow.new(aged, Tally { peak_bytes: 9, peak_samples: 9 })
  honest = EncodedProfile { sessions: 2, peak_sessions: 2, peak_size_sum: 1, rows: [peak, row] }
  expect Profile.decode(bytes.encode(honest)) succeeds

  half = EncodedRow { ..peak, peak_bytes: 1 << 62 }
  forged = each(
    EncodedProfile { ..honest, rows: [EncodedRow { ..row, peak_bytes: 1 }] },
    EncodedProfile { ..honest, rows: [EncodedRow { ..row, peak_samples: 1 }] },
    EncodedProfile { ..honest, rows: [EncodedRow { ..peak, peak_samples: 10 }, row] },
    EncodedProfile { ..honest, rows: [EncodedRow { ..peak, peak_bytes: 10 }, row] },
    EncodedProfile { ..honest, rows: [peak, row, peak] },
    EncodedProfile { ..honest, rows: [half, half, row] },
    EncodedProfile { ..honest, peak_sessions: 3 },
    EncodedProfile { ..honest, peak_sessions: 0, peak_size_sum: 0 },
    EncodedProfile { ..honest, peak_sessions: 0, rows: [row] },
    EncodedProfile { ..honest, peak_sessions: 0, rows: [] },
    EncodedProfile { ..honest, sessions: 0, rows: [] },
  )

  expect Profile.decode(bytes.encode(forged)) fails :impossible_totals
}

// Each number is one at the edge of a length, so that every length is read and written.
fn draw_edge(edit rng: random.Rng, most_bits: Int) -> u64 {
  edge = match rng.below(4) {
    0 => u64(24)
    1 => u64(1) << rng.below(most_bits)
    else => u64(1) << (8 * rng.below(most_bits / 8))
  }

  edge - u64(rng.below(2))
}

// Returns some bytes, and a number of samples that could have made them.
fn draw_counts(edit rng: random.Rng, most_bits: Int) -> (Int, Int) {
  (a, b) = (Int(draw_edge(edit rng, most_bits)), Int(draw_edge(edit rng, most_bits)))
  if max(a, b) == 0 { (0, 0) } else { (max(a, b), max(min(a, b), 1)) }
}

fn draw_rows(edit rng: random.Rng, count: Int, most_bits: Int) -> List<EncodedRow> {
  List.filled_by(count, _ => {
    (live_bytes, live_samples) = draw_counts(edit rng, most_bits)
    drawn = draw_counts(edit rng, most_bits)
    (dead_bytes, dead_samples) = if live_bytes == 0 and drawn.0 == 0 { (1, 1) } else { drawn }
    EncodedRow {
      site: Site(if rng.chance(0.5) { rng.next() } else { draw_edge(edit rng, 64) }),
      age_band: rng.below(8),
      live_bytes,
      live_samples,
      dead_bytes,
      dead_samples,
    }
  })
}

// The format as it was before there were peaks.
data OldProfile is Bytes { sessions: Count, rows: List<OldRow> }

data OldRow {
  site: Site,
  age_band: AgeBand,
  live_bytes: Count,
  live_samples: Count,
  dead_bytes: Count,
  dead_samples: Count,
}

fn encode_as_before(sessions: Count, rows: [EncodedRow]) -> List<u8> {
  old_rows = rows.map(row => OldRow {
    site: row.site,
    age_band: row.age_band,
    live_bytes: row.live_bytes,
    live_samples: row.live_samples,
    dead_bytes: row.dead_bytes,
    dead_samples: row.dead_samples,
  })

  bytes.encode(OldProfile { sessions, rows: old_rows })
}

// Some of the rows' dead bytes were live at a peak, in the same cohort or in a row of their own.
fn encode_with_peaks(edit rng: random.Rng, sessions: Count, rows: [EncodedRow]) -> List<u8> {
  var peaked = List<EncodedRow>()
  for row in rows {
    (peak_bytes, peak_samples) = (row.dead_bytes, row.dead_samples)
    if peak_bytes == 0 or rng.chance(0.25) {
      peaked.push(row)
    } else if rng.chance(0.7) {
      peaked.push(EncodedRow { ..row, peak_bytes, peak_samples })
    } else {
      cohort = cohort_of(rng.next(), row.age_band)
      peaked.extend([EncodedRow.new(cohort, Tally { peak_bytes, peak_samples }), row])
    }
  }

  bytes.encode(EncodedProfile {
    sessions,
    peak_sessions: min(1 + Int(draw_edge(edit rng, 56)), sessions),
    peak_size_sum: Int(draw_edge(edit rng, 56)),
    rows: peaked,
  })
}

// A test that calls this runs for an old upload, and for new ones without and with peaks.
fn encode_each_way(edit rng: random.Rng, sessions: Count, rows: [EncodedRow]) -> List<u8> {
  match each(0, 1, 2) {
    0 => encode_as_before(sessions, rows)
    1 => bytes.encode(EncodedProfile { sessions, rows })
    else => encode_with_peaks(edit rng, sessions, rows)
  }
}

fn expect_decoders_agree(input: [u8]) {
  plain = decode_any_layout(input) catch problem {
    _ = Profile.decode(input) catch same_problem {
      expect same_problem == problem
      return
    }

    panic("only the general decoder refused it")
  }

  quick = Profile.decode(input)
  expect quick == plain and quick.cohorts.keys() == plain.cohorts.keys()
}

test "the quick decoder agrees with the general one" (seed: u64, rows: u8) {
  var rng = random.new(seed)
  sessions = Int(draw_edge(edit rng, 63))
  drawn = draw_rows(edit rng, rows % 40, each(56, 63))
  expect_decoders_agree(encode_each_way(edit rng, sessions, drawn))
}

test "an empty row is refused wherever it is, even if its cohort has another" (
  seed: u64,
  size: u8,
) {
  var rng = random.new(seed), rows = draw_rows(edit rng, size % 40, each(56, 63))
  cohort = if rng.choice(rows) is some(row) and rng.chance(0.5) { row.cohort() } else { young }
  rows.insert(rng.below(rows.size + 1), EncodedRow.new(cohort, Tally {}))
  upload = encode_each_way(edit rng, 1, rows)
  expect Profile.decode(upload) fails :impossible_totals
  expect_decoders_agree(upload)
}

test "the decoders agree on an upload with any one byte damaged" {
  var rng = random.new(each(1, 2))
  rows = draw_rows(edit rng, 5, 56)
  upload = encode_each_way(edit rng, 300, rows)
  expect decode_quickly(upload) is not none
  for at in 0..upload.size {
    for byte in [0, 1, 8, 23, 24, 25, 30, 31, 32, 96, 164, 166, 224, 255] {
      var damaged = copy upload
      damaged[at] = u8(byte)
      expect_decoders_agree(damaged)
    }
  }
}

// The first rows are read from the input itself, and the last ones from a padded copy.
test "the decoders agree on an upload with any one byte changed, added or removed" {
  set_time_limit(120s)
  var rng = random.new(4)
  rows = draw_rows(edit rng, each(1, 5), 56)
  upload = encode_each_way(edit rng, 2, rows)
  expect decode_quickly(upload) is not none
  for at in 0..upload.size {
    expect_decoders_agree(upload[..at] + upload[at + 1..])
    for byte in 0..256 {
      expect_decoders_agree(upload[..at] + [u8(byte)] + upload[at + 1..])
      expect_decoders_agree(upload[..at] + [u8(byte)] + upload[at..])
    }
  }
}

// If the quick decoder gave up on these, they'd still read back, but slowly.
test "the quick decoder itself reads back what's encoded" (seed: u64, rows: u8) {
  var rng = random.new(seed), profile = Profile.of_sessions(1 + Int(draw_edge(edit rng, 56)))
  for row in draw_rows(edit rng, 1 + rows % 100, 56) {
    if not profile.cohorts.has(row.cohort()) {
      profile.add(row.cohort(), row.tally() else panic("it was drawn to be valid"))
    }
  }

  expect decode_quickly(profile.encode()) == profile
}

test "the quick decoder itself reads old uploads, and peaks" (seed: u64, count: u8) {
  var rng = random.new(seed)
  rows = draw_rows(edit rng, 1 + count % 100, 56)
  sessions = 1 + Int(draw_edge(edit rng, 56))
  peakless = decode_any_layout(bytes.encode(EncodedProfile { sessions, rows }))
  expect decode_quickly(encode_as_before(sessions, rows)) == peakless

  peaked = decode_any_layout(encode_with_peaks(edit rng, sessions, rows))
  expect peaked.peaks.sessions > 0 and decode_quickly(peaked.encode()) == peaked
}

test "a cohort that's listed twice gets both tallies" {
  var rng = random.new(3)
  rows = draw_rows(edit rng, 3, 32)
  twice = Profile.decode(bytes.encode(EncodedProfile { sessions: 2, rows: rows + rows }))
  var merged = Profile.decode(bytes.encode(EncodedProfile { sessions: 1, rows }))
  merged.merge(merged)
  expect twice == merged
}

fn Profile.plain_rank(self, measure: Measure) -> List<SiteTotals> {
  var sites = Map<Site, SiteTotals>()
  for cohort, tally in @cohorts {
    blank = SiteTotals { site: cohort.site, by_age: [Tally {}; age_band_count] }
    sites.get_or_insert(cohort.site, blank).by_age[cohort.age_band] = tally
  }

  sites.values().sorted_by(totals => (-totals.estimate(measure).bytes, totals.site))
}

fn Profile.plain_encode(self) -> List<u8> {
  var rows = @cohorts.map((cohort, tally) => EncodedRow.new(cohort, tally))
  rows.sort_by(row => (row.site, row.age_band))
  (peak_sessions, peak_size_sum) = (@peaks.sessions, @peaks.size_sum)
  bytes.encode(EncodedProfile { sessions: @sessions, peak_sessions, peak_size_sum, rows })
}

test "ranking and encoding agree with their plain versions" (seed: u64, rows: u8) {
  var rng = random.new(seed)
  drawn = draw_rows(edit rng, Int(rows) * each(1, 8), 48)
  profile = Profile.decode(encode_with_peaks(edit rng, 1, drawn))
  expect profile.encode() == profile.plain_encode()
  expect Measure.all.all(measure => profile.rank(measure) == profile.plain_rank(measure))
}
