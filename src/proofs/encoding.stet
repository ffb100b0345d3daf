// Why a profile reads back as it was written.

part of profile

spec fn rows_in_bucket(rows: [EncodedRow], shift: Shift, bucket: Int) -> Int {
  rows.count(row => bucket_of(row.site, shift) == bucket)
}

spec fn rows_before_bucket(rows: [EncodedRow], shift: Shift, bucket: Int) -> Int {
  rows.count(row => bucket_of(row.site, shift) < bucket)
}

spec fn place_of(rows: [EncodedRow], shift: Shift, at: Int) -> Int {
  require 0 <= at < rows.size

  bucket = bucket_of(rows[at].site, shift)
  rows_before_bucket(rows, shift, bucket) + rows_in_bucket(rows[..at], shift, bucket)
}

proof fn buckets_are_apart(rows: [EncodedRow], shift: Shift, low: Int, high: Int) {
  claim if low < high {
    rows_before_bucket(rows, shift, low) + rows_in_bucket(rows, shift, low)
      <= rows_before_bucket(rows, shift, high)
  }
}

proof fn places_differ(rows: [EncodedRow], shift: Shift, i: Int, j: Int) {
  require 0 <= i < j < rows.size
  claim place_of(rows, shift, i) != place_of(rows, shift, j)

  (a, b) = (bucket_of(rows[i].site, shift), bucket_of(rows[j].site, shift))
  buckets_are_apart(rows, shift, a, b)
  buckets_are_apart(rows, shift, b, a)
  prove rows_in_bucket(rows[..i], shift, a) < rows_in_bucket(rows[..j], shift, a)
}

proof fn scattering_permutes(rows: [EncodedRow], original: [EncodedRow], places: [Int]) {
  require rows.size == original.size, places.size == rows.size, places.all_distinct(place => place)
  require every at, place in places { 0 <= place < rows.size and rows[place] == original[at] }
  decreases rows.size
  claim is_permutation(rows, original)

  if places.last() is some(last) {
    others = original[..original.size - 1]
    scattering_permutes(
      rows.without(last),
      others,
      places[..others.size].map(place => if place > last { place - 1 } else { place }),
    )
  }
}

// Whether some rows have each of a profile's cohorts once, with its tally, and no others.
spec fn Profile.has_rows(self, rows: [EncodedRow]) -> Bool {
  rows.all_distinct(row => row.cohort())
    and (every row in rows {
      @cohorts.get(row.cohort()) is some(tally) and row.tally() == tally
    })
    and (every cohort, _ in @cohorts {
      any row in rows { row.cohort() == cohort }
    })
    and allocated_bytes_in_encoded(rows) == @allocated_bytes
    and peak_bytes_in_encoded(rows) == peak_bytes_in_tallies(@cohorts.values())
}

proof fn any_order_has_rows(profile: Profile, rows: [EncodedRow]) {
  require is_permutation(rows, rows_of(profile.cohorts))
  claim profile.has_rows(rows)
}
