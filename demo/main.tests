fn top_three(fleet: Profile, measure: Measure) -> List<CallSite> {
  fleet.rank(measure).first_items(3).map(totals => CallSite.all[Int(u64(totals.site))])
}

test "a few phones are enough to find the leak and the churn" {
  fleet = merge_fleet(4, sampled)
  expect top_three(fleet, :survived) == [:load_texture, :log_chat, :spawn_enemy]
  expect top_three(fleet, :churn) == [:emit_particle, :load_texture, :spawn_enemy]
}

test "the truth beside the peak estimates adds up to the heaps' own sizes" {
  (fleet, census) = (merge_fleet(2, sampled), merge_fleet(2, exact))
  expect fleet.peaks == census.peaks and census.peaks.sessions == 2
  expect census.rank(:peak).sum(totals => Int(totals.estimate(:peak).bytes))
    == census.peaks.size_sum
  expect top_three(fleet, :peak) == top_three(census, :peak)
}
