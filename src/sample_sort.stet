// The two sorts that thinning needs. Their `keys` are scratch space.
//
// Each packs what it compares into the high bits of a word, with the sample's position in the low
// ones, and sorts the words. Every comparison comes out as it would between the samples, so ties
// end up in the same order too. If the fields don't fit, it sorts the samples themselves.

import sorted
import ./sample_table { Sample }

type Shift = Int where 0 <= it < 64

internal simd fn sort_heaviest_first(edit samples: [Sample], edit keys: [u64]) {
  require keys.size == samples.size
  claim is_permutation(samples, old samples)

  position_bits = u64(samples.size).bit_width()
  var weights: u64 = 0
  for at, sample in samples {
    weights |= u64(sample.weight)
    keys[at] = (~u64(sample.weight) <<% position_bits) | u64(at)
  }

  if weights.bit_width() + position_bits > 64 { return plain_sort_heaviest_first(edit samples) }
  sort_keys(edit keys, position_bits)
  rearrange(edit samples, edit keys, position_bits)
}

fn plain_sort_heaviest_first(edit samples: [Sample]) {
  sorted.sort_unstable(edit samples, (a, b) => a.weight > b.weight)
}

// Sorts by site, then by age, and then by weight.
internal simd fn sort_for_pairing(edit samples: [Sample], edit keys: [u64]) {
  require keys.size == samples.size
  claim is_permutation(samples, old samples)

  var sites: u64 = 0, ages: u64 = 0, weights: u64 = 0
  for sample in samples {
    sites |= u64(sample.site)
    ages |= u64(sample.age)
    weights |= u64(sample.weight)
  }

  position_bits = u64(samples.size).bit_width()
  age_shift = position_bits + weights.bit_width()
  site_shift = age_shift + ages.bit_width()
  if site_shift >= 64 { return plain_sort_for_pairing(edit samples) }

  // A key only has room for a site's highest bits, which are nearly always enough to tell it by.
  dropped_bits = max(sites.bit_width() + site_shift - 64, 0)
  for at, sample in samples {
    keys[at] = ((u64(sample.site) >> dropped_bits) << site_shift)
      | (u64(sample.age) << age_shift)
      | (u64(sample.weight) << position_bits)
      | u64(at)
  }

  sort_keys(edit keys, position_bits)
  var confuses_sites = false
  for at in 1..keys.size {
    (a, b) = (keys[at - 1], keys[at])
    confuses_sites |= (((a ^ b) >> site_shift) == 0)
      & (samples[position_in(a, position_bits)].site != samples[position_in(b, position_bits)].site)
  }

  if confuses_sites { return plain_sort_for_pairing(edit samples) }
  rearrange(edit samples, edit keys, position_bits)
}

fn plain_sort_for_pairing(edit samples: [Sample]) {
  sorted.sort_unstable(
    edit samples,
    (a, b) => (a.site, a.age, a.weight) < (b.site, b.age, b.weight),
  )
}

fn position_mask(position_bits: Shift) -> u64 { (u64(1) << position_bits) - 1 }

fn position_in(key: u64, position_bits: Shift) -> Int { Int(key & position_mask(position_bits)) }

// Sorts by all but the positions.
fn sort_keys(edit keys: [u64], position_bits: Shift) {
  mask = position_mask(position_bits)
  sorted.sort_unstable(edit keys, (a, b) => (a | mask) < b)
}

// Puts the samples in their keys' order, one cycle at a time. It marks each key that it has used,
// by making that name its own position.
fn rearrange(edit samples: [Sample], edit keys: [u64], position_bits: Shift) {
  claim is_permutation(samples, old samples)

  for first in 0..keys.size {
    var to = first
    loop {
      from = position_in(replace(edit keys[to], u64(to)), position_bits)
      if from == first { break }
      samples.swap(to, from)
      to = from
    }
  }
}
