fn expect_matches_flags(edit map: LiveMap, ranges: [(u8, u8)]) {
  var flags = [false; 256]
  map.clear(256)
  for (a, b) in ranges {
    (first, last) = (Int(min(a, b)), Int(max(a, b)))
    if first == last { map.mark(first) } else { map.mark_range(first, last) }
    flags[first..last + 1].fill(true)
  }

  expect map.finish(256) == flags.count(flag => flag)
  for word in 0..256 {
    expect map.has(word) == flags[word]
    expect map.new_position(word) == flags[..word].count(flag => flag)
    expect map.next_live(word, 256) == flags[word..].find(true).map(offset => word + offset)
  }
}

test "the map agrees with a list of flags, each time that it's used" (
  first: List<(u8, u8)>,
  second: List<(u8, u8)>,
) {
  var map = LiveMap.new(256)
  expect_matches_flags(edit map, first)
  expect_matches_flags(edit map, second)
}

test "a range may start or end at the edge of a block" {
  var map = LiveMap.new(256)
  expect_matches_flags(edit map, [(each(0, 1, 63, 64), each(63, 64, 127, 128, 255))])
}
