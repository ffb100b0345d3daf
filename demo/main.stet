// Plays a game on many phones, merges the profiles that they send, and ranks the call sites. The
// same games are then counted in full, to show how close the estimates came.

import survivors { Heap, Measure, Profile, Sampler, Settings }
import unicode
import ./game { CallSite, play }

const phones = 100
const frames = 2000
const sampled = Settings { mean_interval: 64 * 1024, table_size: 96 }
const exact = Settings { mean_interval: 1, table_size: 100_000 }

// What runs on a phone. It returns the bytes to upload.
fn run_session(seed: u64, settings: Settings) -> List<u8> {
  var heap = Heap.new(8 << 20, Sampler.new(seed, settings))
  play(edit heap, frames, seed)
  sampler = heap.sampler else panic("the heap was given a sampler")
  sampler.profile().encode()
}

// What runs at the studio.
fn merge_sessions(phone_count: Int, settings: Settings) -> Profile {
  var merged = Profile.new()
  for phone in 0..phone_count {
    merged.merge(Profile.decode(run_session(u64(phone), settings)))
  }

  merged
}

fn report(merged: Profile, census: Profile, measure: Measure) -> Text {
  true_bytes = Map.of(census.rank(measure), totals => (totals.site, totals.estimate(measure).bytes))

  // The two played the same games, so they have the same sessions and peaks.
  sessions = if measure is :peak { merged.peaks.sessions } else { merged.sessions }
  var rows: List<List<Text>> = [["KiB {measure.name}, per phone", "estimate", "truth", "samples"]]
  for totals in merged.rank(measure) {
    estimate = totals.estimate(measure)
    rows.push([
      CallSite.all[Int(u64(totals.site))].name,
      (estimate.bytes / sessions / 1024).with_commas(),
      (true_bytes[totals.site] / sessions / 1024).with_commas(),
      estimate.samples.with_commas(),
    ])
  }

  unicode.format_table(rows, [:left, :right, :right, :right])
}

fn main() {
  merged = merge_sessions(phones, sampled)
  census = merge_sessions(phones, exact)
  Console.print("{merged.sessions} phones each followed at most {sampled.table_size} objects.")
  mean_peak = merged.peaks.size_sum / merged.peaks.sessions
  Console.print("Their fullest collections left {(mean_peak / 1024).with_commas()} KiB on average.")
  Console.print("Their merged profile takes {merged.encode().size} bytes.\n")
  for measure in Measure.all { Console.print(report(merged, census, measure)) }
}
