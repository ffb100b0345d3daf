fn top_three(merged: Profile, measure: Measure) -> List<CallSite> {
  merged.rank(measure).first_items(3).map(totals => CallSite.all[Int(u64(totals.site))])
}

test "a few phones are enough to find the leak and the churn" {
  merged = merge_sessions(4, sampled)
  expect top_three(merged, :survived) == [:load_texture, :log_chat, :spawn_enemy]
  expect top_three(merged, :churn) == [:emit_particle, :load_texture, :spawn_enemy]
}

test "the truth beside the peak estimates adds up to the heaps' own sizes" {
  (merged, census) = (merge_sessions(2, sampled), merge_sessions(2, exact))
  expect merged.peaks == census.peaks and census.peaks.sessions == 2
  expect census.rank(:peak).sum(totals => Int(totals.estimate(:peak).bytes))
    == census.peaks.size_sum
  expect top_three(merged, :peak) == top_three(census, :peak)
}
