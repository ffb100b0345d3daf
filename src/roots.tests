test "retired slots are used again, and a root that's still held keeps its slot" {
  var roots = Roots.new(), live = LiveMap.of_null()
  live.plan_moves(0)
  kept = roots.add_old(7)
  for _ in 0..3 {
    for slot in List.filled_by(100, _ => roots.add_old(8)) { roots.release_old(slot) }
    roots.promote(live)
    expect roots.active_slots == [kept] and roots.get(kept) == 7
    expect roots.slots.size == 101
  }
}
