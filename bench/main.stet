// Times a game's launch: what sampling costs a phone, and what merging costs the studio. Name the
// parts to run, or none for all. The answers go to standard output and the times to standard error,
// so two builds' answers can be compared.

import random
import survivors { Fleet, Measure, Profile, Settings, SiteTotals }
import ./phone { Outcome, Session }
import ./unusual
import ./workload { Workload }

type Part =
  | hooks
  | heap
  | thinned_hooks
  | thinned_heap
  | exact_hooks
  | exact_heap
  | watched_hooks
  | watched_heap
  | studio
  | studio_fleet
  | short_frames
  | long_frames
  | random_deaths
  | long_chains
  | tiny_sessions

const ordinary = Session {}
const thinned = Session { settings: Settings { mean_interval: 4096 } }

const exact = Session {
  allocations: 5_000_000,
  settings: Settings { mean_interval: 1, table_size: 5_000_000 },
}

const different_uploads = 300
const uploads_merged = 100_000
const uploads_per_ranking = 1000

fn run(part: Part, workload: Workload, uploads: [List<u8>]) -> Text {
  match part {
    :hooks => repeat(20, seed => ordinary.run_hooks(workload, seed))
    :heap => repeat(1, seed => ordinary.run_heap(workload, seed))
    :thinned_hooks => repeat(3, seed => thinned.run_hooks(workload, seed))
    :thinned_heap => repeat(1, seed => thinned.run_heap(workload, seed))
    :exact_hooks => repeat(20, seed => exact.run_hooks(workload, seed))
    :exact_heap => repeat(10, seed => exact.run_heap(workload, seed))
    :watched_hooks => repeat(20, seed => watching(workload).run_hooks(workload, seed))
    :watched_heap => repeat(1, seed => watching(workload).run_heap(workload, seed))
    :studio => run_studio(uploads)
    :studio_fleet => run_studio_fleet(uploads)
    :short_frames => repeat(1, seed => with_frames(1).run_heap(workload, seed))
    :long_frames => repeat(1, seed => with_frames(20_000).run_heap(workload, seed))
    :random_deaths => describe(unusual.random_deaths().encode())
    :long_chains => describe(unusual.long_chains().encode())
    :tiny_sessions => describe(unusual.tiny_sessions().encode())
  }
}

fn watching(workload: Workload) -> Session {
  Session { settings: Settings { watched_site: workload.quiet_site } }
}

fn with_frames(frame_size: Size) -> Session { Session { allocations: 50_000_000, frame_size } }

fn repeat<E>(sessions: Int, run_session: fn(u64) -> Outcome fails E) -> Text fails E {
  var collections = 0, thinnings = 0, uploads = List<u8>()
  for seed in 0..sessions {
    outcome = run_session(u64(seed))
    collections += outcome.collections
    thinnings += outcome.thinnings
    uploads.extend(outcome.upload)
  }

  "{sessions} sessions, {collections} collections, {thinnings} thinnings, {describe(uploads)}"
}

fn run_studio(uploads: [List<u8>]) -> Text {
  var merged = Profile.new(), rng = random.new(2), rankings: u64 = 0
  for done in 1..=uploads_merged {
    merged.merge(Profile.decode(uploads[rng.below(uploads.size)]))
    if done % uploads_per_ranking != 0 { continue }
    for measure in Measure.all { rankings = mix_ranking(rankings, merged.rank(measure)) }
  }

  describe_studio(merged, rankings)
}

fn run_studio_fleet(uploads: [List<u8>]) -> Text {
  var fleet = Fleet.new(), rng = random.new(2), rankings: u64 = 0
  for done in 1..=uploads_merged {
    fleet.merge_upload(uploads[rng.below(uploads.size)])
    if done % uploads_per_ranking != 0 { continue }
    for measure in Measure.all { rankings = mix_ranking(rankings, fleet.rank(measure)) }
  }

  describe_studio(fleet.profile(), rankings)
}

fn mix_ranking(checksum: u64, ranking: [SiteTotals]) -> u64 {
  var mixed = checksum
  for totals in ranking { mixed = mix(mixed, u64(totals.site)) }
  mixed
}

fn describe_studio(merged: Profile, rankings: u64) -> Text {
  "{merged.cohorts.size} cohorts, rankings {rankings}, {describe(merged.encode())}"
}

fn describe(encoded: [u8]) -> Text {
  var checksum: u64 = 0
  for byte in encoded { checksum = mix(checksum, byte) }
  "{encoded.size} bytes, checksum {checksum}"
}

fn mix(checksum: u64, next: u64) -> u64 { (checksum ^ next) *% 0x100_0000_01b3 }

fn main() {
  var parts = Env.args().map(name => Part.from_name("{name}") else panic("no such part"))
  if parts.is_empty() { parts.extend(Part.all) }

  workload = Workload.new()
  for part in parts {
    upload_count = if part is :studio | :studio_fleet { different_uploads } else { 0 }
    uploads = List.filled_by(upload_count, seed => ordinary.run_hooks(workload, u64(seed)).upload)
    start = Clock.monotonic()
    answer = run(part, workload, uploads)
    Log.line("{part}: {(Clock.monotonic() - start).ms()} ms")
    Console.print("{part}: {answer}")
  }
}
