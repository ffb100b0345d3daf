fn expect_matches_flags(edit map: LiveMap, ranges: [(u8, u8)]) {
  var flags = [false; 256]
  map.mark_only(0, 0)
  map.cover(256)
  for (a, b) in ranges {
    (first, last) = (Int(min(a, b)), Int(max(a, b)))
    for object in first..=last { map.mark(object) }
    flags[first..last + 1].fill(true)
  }

  map.plan_moves(0)
  for object in 0..256 {
    expect map.has(object) == flags[object]
    expect map.new_position(object) == flags[..object].count(flag => flag)
    expect map.next_dead(object, 256) == object + (flags[object..].find(false) else (256 - object))
  }
}

test "the map agrees with a list of flags, each time that it's used" (
  first: List<(u8, u8)>,
  second: List<(u8, u8)>,
) {
  var map = LiveMap.of_null()
  expect_matches_flags(edit map, first)
  expect_matches_flags(edit map, second)
}

test "a range may start or end at the edge of a block" {
  var map = LiveMap.of_null()
  expect_matches_flags(edit map, [(each(0, 1, 63, 64), each(63, 64, 127, 128, 255))])
}

test "the objects before the first to move stay where they are" (marked: List<u8>, first: u8) {
  var map = LiveMap.of_null()
  map.cover(256)
  for object in marked { map.mark(object) }
  map.plan_moves(first)
  var gaps = 0
  for object in 0..256 {
    expect map.new_position(object) == object - gaps
    gaps += Int(object >= first and not map.has(object))
  }
}
