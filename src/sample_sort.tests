import random
import ./profile { Site }

// Few values make many ties, and each sample's address shows where it ended up.
test "each sort gives its plain version's order, even among ties" (seed: u64, size: u8) {
  var rng = random.new(seed)
  hashes = List.filled_by(5, _ => rng.next())
  sites = each(hashes, hashes.map(hash => hash % 8), hashes.map(hash => hashes[0] ^ (hash % 8)))
  (age_shift, weight_shift) = each((0, 0), (0, 30), (rng.below(62), rng.below(60)))
  samples = List.filled_by(Int(size) * (1 + 7 * rng.below(2)), at => Sample {
    address: u64(at),
    site: Site(sites[rng.below(5)]),
    weight: (1 + rng.below(9)) << weight_shift,
    age: rng.below(3) << age_shift,
  })

  var fast = copy samples, plain = copy samples, keys = List.filled(samples.size, u64(0))
  sort_heaviest_first(edit fast, edit keys)
  plain_sort_heaviest_first(edit plain)
  expect fast == plain

  sort_for_pairing(edit fast, edit keys)
  plain_sort_for_pairing(edit plain)
  expect fast == plain
}
