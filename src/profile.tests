test age_band {
  0               => 0
  1               => 1
  2               => 2
  3               => 2
  4               => 3
  63              => 6
  64              => 7
  Int.max_value() => 7
}

const young = Cohort { site: Site(1), age_band: 0 }
const aged = Cohort { site: Site(1), age_band: 7 }

fn session(entries: [(Cohort, Tally)]) -> Profile {
  var profile = Profile.of_sessions(1)
  for (cohort, tally) in entries { profile.add(cohort, tally) }
  profile
}

test "merging adds up the cohorts that profiles share, and keeps the others" {
  var merged = session([(young, Tally { live_bytes: 10, live_samples: 1 })])
  merged.merge(session([
    (young, Tally { live_bytes: 5, live_samples: 2, dead_bytes: 7, dead_samples: 1 }),
    (aged, Tally { live_bytes: 100, live_samples: 4 }),
  ]))

  expect merged.sessions == 2 and merged.allocated_bytes == 122
  expect merged.tally(young)
    == Tally { live_bytes: 15, live_samples: 3, dead_bytes: 7, dead_samples: 1 }
  expect merged.tally(aged) == Tally { live_bytes: 100, live_samples: 4 }
}

test "totals are exact up to the largest Int, and a merge past it changes nothing" {
  var merged = session([(young, Tally { live_bytes: Int.max_value() - 1 })])
  one_byte = session([(aged, Tally { dead_bytes: 1 })])
  merged.merge(one_byte)
  expect merged.allocated_bytes == Int.max_value()

  before = merged
  expect merged.merge(one_byte) fails TooLarge {}
  expect merged.merge(Profile.of_sessions(Int.max_value())) fails TooLarge {}
  expect merged == before
}
