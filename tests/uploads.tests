// What a fleet does with the uploads that a player could send.

import bytes { Bytes }
import survivors { Fleet, Measure }

// The uploads' format, written out again so that these tests can forge anything.
data Upload is Bytes { sessions: Int = 1, rows: List<Row> }

data Row {
  site: u64,
  age_band: Int = 0,
  live_bytes: Int = 0,
  live_samples: Int = 0,
  dead_bytes: Int = 0,
  dead_samples: Int = 0,
}

fn live(site: u64, live_bytes: Int) -> Row { Row { site, live_bytes, live_samples: 1 } }

fn dead(site: u64, dead_bytes: Int) -> Row { Row { site, dead_bytes, dead_samples: 1 } }

fn session(take rows: List<Row>) -> List<u8> { bytes.encode(Upload { rows }) }

const honest_rows: List<Row> = [Row { ..live(7, 100), age_band: 1 }, dead(9, 300)]

fn honest() -> List<u8> { session(honest_rows) }

// It claims 2^63 - 1 sessions, and has no rows.
const most_sessions: List<u8> = [
  0x82, 0xc9, 0x60, 0xaf, 0x99, 0x1f, 0xff, 0xff, 0xff, 0xff, 0xff, 0xff, 0xff, 0x7f, 0x60,
]

fn ranked_sites(fleet: Fleet, measure: Measure = :live) -> List<u64> {
  fleet.rank(measure).map(totals => u64(totals.site))
}

test "one forged upload neither shuts a fleet nor tops its ranking" {
  var fleet = Fleet.new()
  forged = each(most_sessions, session([dead(1, Int.max_value())]), session([live(1, 1 << 50)]))
  fleet.merge_upload(forged) catch _ {}
  for _ in 0..1000 { fleet.merge_upload(honest()) }
  expect fleet.sessions == 1000 and fleet.allocated_bytes == 400_000
  expect ranked_sites(fleet) == [7, 9]
}
