// What a fleet does with the uploads that a player could send.

import bytes { Bytes }
import random { Rng }
import survivors {
  DecodeError, Fleet, Measure, OverLimit, Peaks, Profile, Sampler, Settings, Site, TooLarge,
  UploadLimits,
}
import ./helpers { old_upload }

// The uploads' format, written out again so that these tests can forge anything.
data Upload is Bytes {
  sessions: Int = 1,
  peak_sessions: Int = 0,
  peak_size_sum: Int = 0,
  rows: List<Row>,
}

data Row {
  site: u64,
  age_band: Int = 0,
  live_bytes: Int = 0,
  live_samples: Int = 0,
  dead_bytes: Int = 0,
  dead_samples: Int = 0,
  peak_bytes: Int = 0,
  peak_samples: Int = 0,
}

fn live(site: u64, live_bytes: Int) -> Row { Row { site, live_bytes, live_samples: 1 } }

fn dead(site: u64, dead_bytes: Int) -> Row { Row { site, dead_bytes, dead_samples: 1 } }

fn session(take rows: List<Row>) -> List<u8> { bytes.encode(Upload { rows }) }

const honest_rows: List<Row> = [Row { ..live(7, 100), age_band: 1 }, dead(9, 300)]

fn honest() -> List<u8> { session(honest_rows) }

// It claims 2^63 - 1 sessions, and has no rows.
const most_sessions: List<u8> = [
  0x82, 0xc9, 0x60, 0xaf, 0x99, 0x1f, 0xff, 0xff, 0xff, 0xff, 0xff, 0xff, 0xff, 0x7f, 0x60,
]

fn ranked_sites(fleet: Fleet, measure: Measure = :live) -> List<u64> {
  fleet.rank(measure).map(totals => u64(totals.site))
}

test "one forged upload neither shuts a fleet nor tops its ranking" {
  var fleet = Fleet.new()
  forged = each(most_sessions, session([dead(1, Int.max_value())]), session([live(1, 1 << 50)]))
  fleet.merge_upload(forged) catch _ {}
  for _ in 0..1000 { fleet.merge_upload(honest()) }
  expect fleet.sessions == 1000 and fleet.allocated_bytes == 400_000
  expect ranked_sites(fleet) == [7, 9]
}

test "a fleet refuses the most sessions, and carries on" {
  var fleet = Fleet.new()
  expect fleet.merge_upload(most_sessions) fails :sessions
  for _ in 0..1000 { fleet.merge_upload(honest()) }
  expect fleet.sessions == 1000 and fleet.allocated_bytes == 400_000
}

test "an upload may be exactly at a default limit, whatever came before it" {
  var fleet = Fleet.new()
  fleet.merge_upload(session([live(1, 1 << 34)]))
  fleet.merge_upload(session([live(1, 1 << 34)]))
  expect fleet.merge_upload(session([live(1, (1 << 34) + 1)])) fails :live_bytes
  fleet.merge_upload(session([dead(1, 1 << 44)]))
  expect fleet.merge_upload(session([dead(1, 1 << 44), live(2, 1)])) fails :allocated_bytes
  expect fleet.sessions == 3 and fleet.allocated_bytes == (1 << 35) + (1 << 44)
}

const small_limits = UploadLimits { live_bytes: 1000, allocated_bytes: 5000 }

test "the limits are on the sum of an upload's rows" {
  var fleet = Fleet.new(small_limits)
  fleet.merge_upload(honest())
  expect fleet.merge_upload(session([live(1, 400), live(2, 400), live(3, 201)])) fails :live_bytes
  expect ranked_sites(fleet) == [7, 9]
  expect fleet.merge_upload(session([live(1, 600), live(1, 600)])) fails :live_bytes

  fleet.merge_upload(session([live(1, 400), live(2, 400), live(3, 200)]))
  expect fleet.sessions == 2 and fleet.allocated_bytes == 1400
  expect ranked_sites(fleet) == [1, 2, 3, 7, 9]
}

test "the first limit that's exceeded is named, unless the upload is malformed" {
  var fleet = Fleet.new(small_limits)
  rows: List<Row> = [live(1, 2000), dead(2, 9000)]
  (two, one) = (bytes.encode(Upload { sessions: 2, rows }), session(rows))
  expect fleet.merge_upload(two) fails :sessions
  expect fleet.merge_upload(one) fails :live_bytes
  expect fleet.merge_upload(two[..two.size - 1]) fails :not_a_profile
  expect fleet.merge_upload(one[..one.size - 1]) fails :not_a_profile
  expect fleet.merge_upload(session(rows + [live(3, Int.max_value())])) fails :impossible_totals
}

fn two_honest_sessions() -> List<u8> {
  var merged = Profile.decode(honest())
  merged.merge(merged)
  expect merged.sessions == 2 and merged.allocated_bytes == 800
  merged.encode()
}

test "a studio's own totals have no limits" {
  var fleet = Fleet.new(), roomy = Fleet.new(UploadLimits { sessions: 2 })
  expect fleet.merge_upload(two_honest_sessions()) fails :sessions
  fleet.merge(Profile.decode(two_honest_sessions()))
  roomy.merge_upload(two_honest_sessions())
  expect fleet.sessions == 2 and fleet.allocated_bytes == 800 and roomy.profile() == fleet.profile()
}

test "TooLarge is only for an upload that's within the limits" {
  most = Int.max_value()
  var unlimited =
    Fleet.new(UploadLimits { sessions: most, live_bytes: most, allocated_bytes: most })
  unlimited.merge_upload(most_sessions)
  expect unlimited.merge_upload(honest()) fails TooLarge {}

  var fleet = Fleet.new()
  fleet.merge(Profile.decode(most_sessions))
  expect fleet.merge_upload(honest()) fails TooLarge {}
  expect fleet.merge_upload(two_honest_sessions()) fails :sessions
}

expect "{OverLimit.live_bytes}" == "the upload is over the fleet's `live_bytes` limit"

// It's a row like any other to the format, but no sampler writes one.
const empty_row = Row { site: 5 }

test "an upload with a row that has nothing in it is refused" {
  var fleet = Fleet.new()
  upload = session(each([empty_row] + honest_rows, honest_rows + [empty_row]))
  expect Profile.decode(upload) fails :impossible_totals
  expect fleet.merge_upload(upload) fails :impossible_totals
  expect ranked_sites(fleet).is_empty() and fleet.sessions == 0
}

test "a sampler that has sampled nothing still counts as a session" {
  var fleet = Fleet.new()
  fleet.merge_upload(Sampler.new(1).profile().encode())
  expect fleet.sessions == 1 and fleet.allocated_bytes == 0 and ranked_sites(fleet).is_empty()
}

test "with limits of 0, a fleet accepts just an upload of no sessions" {
  var fleet = Fleet.new(UploadLimits { sessions: 0, live_bytes: 0, allocated_bytes: 0 })
  fleet.merge_upload(Profile.new().encode())
  expect fleet.merge_upload(Sampler.new(1).profile().encode()) fails :sessions
  expect fleet.merge_upload([]) fails :not_a_profile
  expect fleet.sessions == 0 and ranked_sites(fleet).is_empty()
}

expect "{DecodeError.not_a_profile}" == "the bytes aren't a whole profile"

test "an upload from before there were peaks is a session with no peak" {
  upload = old_upload()
  var fleet = Fleet.new()
  expect Fleet.new(UploadLimits { live_bytes: 99 }).merge_upload(upload) fails :live_bytes
  fleet.merge_upload(upload)
  expect fleet.sessions == 1 and fleet.peaks == Peaks {}
  expect fleet.profile() == Profile.decode(honest()) and fleet.profile() == Profile.decode(upload)
}

fn at_peak(site: u64, peak_bytes: Int) -> Row { Row { site, peak_bytes, peak_samples: 1 } }

test "peak bytes that would overflow a fleet's tally are refused, and leave no trace" {
  var fleet = Fleet.new()
  most = Int.max_value() - 400
  own_totals = Upload { peak_sessions: 1, rows: [at_peak(1, most), dead(2, most)] }
  fleet.merge(Profile.decode(bytes.encode(own_totals)))
  before = fleet.profile()

  forged = Upload { peak_sessions: 1, rows: [at_peak(3, 1), at_peak(1, 401), dead(2, 400)] }
  expect fleet.merge_upload(bytes.encode(forged)) fails :impossible_totals
  expect fleet.profile() == before and ranked_sites(fleet, :peak) == [1, 2]
}

test "a forged peak neither shuts a fleet nor tops its ranking" {
  var fleet = Fleet.new()
  forged = each(
    Upload { peak_sessions: 1, peak_size_sum: Int.max_value(), rows: honest_rows },
    Upload { peak_sessions: 1, rows: [at_peak(1, 1 << 44), dead(1, 1 << 44)] },
  )

  expect fleet.merge_upload(bytes.encode(forged)) fails :live_bytes
  fleet.merge_upload(bytes.encode(Upload { peak_sessions: 1, peak_size_sum: 1, rows: honest_rows }))
  expect fleet.peaks == Peaks { sessions: 1, size_sum: 1 } and ranked_sites(fleet, :peak) == [7, 9]
}

test "an impossible peak is refused whatever the limits" {
  rows: List<Row> = [
    Row { ..at_peak(1, 800), age_band: 1 },
    Row { ..live(1, 800), age_band: 2 },
    Row { ..dead(2, 8000), age_band: 1, peak_bytes: 8000, peak_samples: 1 },
    Row { ..live(3, 1600), age_band: 1 },
    dead(4, 80_000),
  ]

  var upload = Upload { peak_sessions: 1, peak_size_sum: 8800, rows }
  expect Fleet.new().merge_upload(bytes.encode(upload)) succeeds
  if each(false, true) {
    upload.peak_sessions = each(2, 0)
  } else {
    upload.rows[2].peak_bytes = 90_000
  }

  limit = each(0, 8800, Int.max_value())
  var fleet = Fleet.new(UploadLimits { sessions: limit, live_bytes: limit, allocated_bytes: limit })
  expect fleet.merge_upload(bytes.encode(upload)) fails :impossible_totals
  expect fleet.profile() == Profile.new()
}

// Small amounts often land just on a limit. Large ones need the general decoder, or don't fit.
fn draw_amount(edit rng: Rng, small_amounts: Int) -> Int {
  large = [(1 << 56) - 1, 1 << 56, 1 << 62, Int.max_value()]
  if rng.chance(0.85) { rng.below(small_amounts) } else { large[rng.below(large.size)] }
}

fn draw_upload(edit rng: Rng) -> Upload {
  has_peak = rng.chance(0.5)
  rows = List.filled_by(rng.below(4), _ => {
    peak_bytes = if rng.chance(if has_peak { 0.7 } else { 0.05 }) {
      draw_amount(edit rng, 5)
    } else {
      0
    }

    (live_bytes, dead_bytes) = (draw_amount(edit rng, 4), draw_amount(edit rng, 4))
    Row {
      site: u64(rng.below(5)),
      age_band: rng.below(2),
      live_bytes,
      live_samples: min(live_bytes, 1),
      dead_bytes,
      dead_samples: min(dead_bytes, 1),
      peak_bytes,
      peak_samples: min(peak_bytes, 1),
    }
  })

  Upload {
    sessions: if rng.chance(0.5) { 1 } else { draw_amount(edit rng, 4) },
    peak_sessions: if rng.chance(0.9) { Int(has_peak) } else { draw_amount(edit rng, 3) },
    peak_size_sum: if has_peak or rng.chance(0.05) { draw_amount(edit rng, 8) } else { 0 },
    rows,
  }
}

type Verdict = accepted | malformed | over(OverLimit) | too_large

fn verdict_of(edit fleet: Fleet, upload: Upload) -> Verdict {
  fleet.merge_upload(bytes.encode(upload)) catch problem {
    return match problem {
      DecodeError(_) => :malformed
      OverLimit(limit) => :over(limit)
      TooLarge(_) => :too_large
    }
  }

  :accepted
}

// The rules, worked out from an upload's rows with none of the package's code.
fn plain_verdict(limits: UploadLimits, earlier: Profile, upload: Upload) -> Verdict {
  var live_bytes: i128 = 0, allocated_bytes: i128 = 0, peak_bytes: i128 = 0
  for row in upload.rows {
    is_empty = row.live_bytes == 0 and row.dead_bytes == 0 and row.peak_bytes == 0
    if upload.sessions == 0 or is_empty { return :malformed }
    peak_bytes += row.peak_bytes
    live_bytes += row.live_bytes
    allocated_bytes += i128(row.live_bytes) + row.dead_bytes
  }

  if allocated_bytes > Int.max_value() { return :malformed }
  if peak_bytes > allocated_bytes or upload.peak_sessions > upload.sessions { return :malformed }
  if upload.peak_sessions == 0 and (peak_bytes > 0 or upload.peak_size_sum > 0) {
    return :malformed
  }

  if upload.sessions > limits.sessions { return :over(:sessions) }
  if live_bytes > limits.live_bytes or peak_bytes > limits.live_bytes { return :over(:live_bytes) }
  if upload.peak_size_sum > limits.live_bytes { return :over(:live_bytes) }
  if allocated_bytes > limits.allocated_bytes { return :over(:allocated_bytes) }
  if upload.sessions > Int.max_value() - earlier.sessions { return :too_large }
  if allocated_bytes > Int.max_value() - earlier.allocated_bytes { return :too_large }
  if upload.peak_size_sum > Int.max_value() - earlier.peaks.size_sum { return :too_large }
  :accepted
}

test "with any limits, a fleet holds just the uploads that the rules accept" (seed: u64) {
  var rng = random.new(seed), accepted = Profile.new()
  limits = UploadLimits {
    sessions: draw_amount(edit rng, 3),
    live_bytes: draw_amount(edit rng, 8),
    allocated_bytes: draw_amount(edit rng, 14),
  }

  var fleet = Fleet.new(limits)
  if each(false, true) {
    // This leaves room for only a few more sessions, bytes and peak sizes.
    most = Int.max_value()
    full = most - rng.below(30)
    own_totals = Upload {
      sessions: most - rng.below(9),
      peak_sessions: 1,
      peak_size_sum: most - rng.below(30),
      rows: [dead(0, full), at_peak(0, full)],
    }

    accepted = Profile.decode(bytes.encode(own_totals))
    fleet.merge(accepted)
  }

  for _ in 0..80 {
    upload = draw_upload(edit rng)
    verdict = plain_verdict(limits, accepted, upload)
    expect verdict_of(edit fleet, upload) == verdict
    if verdict is :accepted { accepted.merge(Profile.decode(bytes.encode(upload))) }
    expect fleet.profile() == accepted
    expect Measure.all.all(measure => fleet.rank(measure) == accepted.rank(measure))
  }
}

const object_size = 1024

// Fills a heap again and again, while half of it stays live, and uploads when it's full.
fn upload_of_full_heap(heap_bytes: Int, settings: Settings, seed: u64) -> List<u8> {
  objects = heap_bytes / object_size
  var sampler = Sampler.new(seed, settings)
  for at in 0..objects { sampler.on_allocation(u64(at), object_size, Site(1)) }

  // This collection frees nothing, so the peak is of a full heap too.
  sampler.on_collection(address => address, heap_bytes)
  for _ in 0..10 {
    sampler.on_collection(address => if address < u64(objects / 2) { address } else { none })
    for at in objects / 2..objects { sampler.on_allocation(u64(at), object_size, Site(2)) }
  }

  sampler.profile().encode()
}

test "the advised live limit accepts honest estimates that the heap's size would refuse" {
  set_time_limit(120s)
  (heap_bytes, settings) = each(
    (64 << 10, Settings {}),
    (1 << 20, Settings {}),
    (1 << 20, Settings { mean_interval: 4096 }),
    (1 << 20, Settings { mean_interval: 1, table_size: 256 }),
    (1 << 20, Settings { mean_interval: 1, table_size: 256 + 512, watched_site: Site(2) }),
    (8 << 20, Settings { mean_interval: 1, watched_site: Site(2) }),
  )

  var advised = Fleet.new(UploadLimits { live_bytes: 2 * heap_bytes + 32 * settings.mean_interval })
  var tight = Fleet.new(UploadLimits { live_bytes: heap_bytes })
  for seed in 0..100 {
    upload = upload_of_full_heap(heap_bytes, settings, u64(seed))
    advised.merge_upload(upload)
    tight.merge_upload(upload) catch :live_bytes {}
  }

  expect advised.sessions == 100 and tight.sessions < 90
}
