// What a fleet does with the uploads that a player could send.

import bytes { Bytes }
import survivors { Fleet, Measure, OverLimit, Profile, Sampler, TooLarge, UploadLimits }

// The uploads' format, written out again so that these tests can forge anything.
data Upload is Bytes { sessions: Int = 1, rows: List<Row> }

data Row {
  site: u64,
  age_band: Int = 0,
  live_bytes: Int = 0,
  live_samples: Int = 0,
  dead_bytes: Int = 0,
  dead_samples: Int = 0,
}

fn live(site: u64, live_bytes: Int) -> Row { Row { site, live_bytes, live_samples: 1 } }

fn dead(site: u64, dead_bytes: Int) -> Row { Row { site, dead_bytes, dead_samples: 1 } }

fn session(take rows: List<Row>) -> List<u8> { bytes.encode(Upload { rows }) }

const honest_rows: List<Row> = [Row { ..live(7, 100), age_band: 1 }, dead(9, 300)]

fn honest() -> List<u8> { session(honest_rows) }

// It claims 2^63 - 1 sessions, and has no rows.
const most_sessions: List<u8> = [
  0x82, 0xc9, 0x60, 0xaf, 0x99, 0x1f, 0xff, 0xff, 0xff, 0xff, 0xff, 0xff, 0xff, 0x7f, 0x60,
]

fn ranked_sites(fleet: Fleet, measure: Measure = :live) -> List<u64> {
  fleet.rank(measure).map(totals => u64(totals.site))
}

test "one forged upload neither shuts a fleet nor tops its ranking" {
  var fleet = Fleet.new()
  forged = each(most_sessions, session([dead(1, Int.max_value())]), session([live(1, 1 << 50)]))
  fleet.merge_upload(forged) catch _ {}
  for _ in 0..1000 { fleet.merge_upload(honest()) }
  expect fleet.sessions == 1000 and fleet.allocated_bytes == 400_000
  expect ranked_sites(fleet) == [7, 9]
}

test "a fleet refuses the most sessions, and carries on" {
  var fleet = Fleet.new()
  expect fleet.merge_upload(most_sessions) fails :sessions
  for _ in 0..1000 { fleet.merge_upload(honest()) }
  expect fleet.sessions == 1000 and fleet.allocated_bytes == 400_000
}

test "an upload may be exactly at a default limit, whatever came before it" {
  var fleet = Fleet.new()
  fleet.merge_upload(session([live(1, 1 << 34)]))
  fleet.merge_upload(session([live(1, 1 << 34)]))
  expect fleet.merge_upload(session([live(1, (1 << 34) + 1)])) fails :live_bytes
  fleet.merge_upload(session([dead(1, 1 << 44)]))
  expect fleet.merge_upload(session([dead(1, 1 << 44), live(2, 1)])) fails :allocated_bytes
  expect fleet.sessions == 3 and fleet.allocated_bytes == (1 << 35) + (1 << 44)
}

const small_limits = UploadLimits { live_bytes: 1000, allocated_bytes: 5000 }

test "the limits are on the sum of an upload's rows" {
  var fleet = Fleet.new(small_limits)
  fleet.merge_upload(honest())
  expect fleet.merge_upload(session([live(1, 400), live(2, 400), live(3, 201)])) fails :live_bytes
  expect ranked_sites(fleet) == [7, 9]
  expect fleet.merge_upload(session([live(1, 600), live(1, 600)])) fails :live_bytes

  fleet.merge_upload(session([live(1, 400), live(2, 400), live(3, 200)]))
  expect fleet.sessions == 2 and fleet.allocated_bytes == 1400
  expect ranked_sites(fleet) == [1, 2, 3, 7, 9]
}

test "the first limit that's exceeded is named, unless the upload is malformed" {
  var fleet = Fleet.new(small_limits)
  rows: List<Row> = [live(1, 2000), dead(2, 9000)]
  (two, one) = (bytes.encode(Upload { sessions: 2, rows }), session(rows))
  expect fleet.merge_upload(two) fails :sessions
  expect fleet.merge_upload(one) fails :live_bytes
  expect fleet.merge_upload(two[..two.size - 1]) fails :not_a_profile
  expect fleet.merge_upload(one[..one.size - 1]) fails :not_a_profile
  expect fleet.merge_upload(session(rows + [live(3, Int.max_value())])) fails :impossible_totals
}

fn two_honest_sessions() -> List<u8> {
  var merged = Profile.decode(honest())
  merged.merge(merged)
  expect merged.sessions == 2 and merged.allocated_bytes == 800
  merged.encode()
}

test "a studio's own totals have no limits" {
  var fleet = Fleet.new(), roomy = Fleet.new(UploadLimits { sessions: 2 })
  expect fleet.merge_upload(two_honest_sessions()) fails :sessions
  fleet.merge(Profile.decode(two_honest_sessions()))
  roomy.merge_upload(two_honest_sessions())
  expect fleet.sessions == 2 and fleet.allocated_bytes == 800 and roomy.profile() == fleet.profile()
}

test "TooLarge is only for an upload that's within the limits" {
  most = Int.max_value()
  var unlimited =
    Fleet.new(UploadLimits { sessions: most, live_bytes: most, allocated_bytes: most })
  unlimited.merge_upload(most_sessions)
  expect unlimited.merge_upload(honest()) fails TooLarge {}

  var fleet = Fleet.new()
  fleet.merge(Profile.decode(most_sessions))
  expect fleet.merge_upload(honest()) fails TooLarge {}
  expect fleet.merge_upload(two_honest_sessions()) fails :sessions
}

expect "{OverLimit.live_bytes}" == "the upload is over the fleet's `live_bytes` limit"

// It's a row like any other to the format, but no sampler writes one.
const empty_row = Row { site: 5 }

test "an upload with a row that has nothing in it is refused" {
  var fleet = Fleet.new()
  upload = session(each([empty_row] + honest_rows, honest_rows + [empty_row]))
  expect Profile.decode(upload) fails :impossible_totals
  expect fleet.merge_upload(upload) fails :impossible_totals
  expect ranked_sites(fleet).is_empty() and fleet.sessions == 0
}

test "a sampler that has sampled nothing still counts as a session" {
  var fleet = Fleet.new()
  fleet.merge_upload(Sampler.new(1).profile().encode())
  expect fleet.sessions == 1 and fleet.allocated_bytes == 0 and ranked_sites(fleet).is_empty()
}
