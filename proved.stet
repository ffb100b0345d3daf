// Laws about several calls. This file is only here for its proofs.
import ./src/census
import ./src/fleet { Fleet, UploadLimits }
import ./src/heap
import ./src/profile { Cohort, Measure, Peaks, Profile, SiteTotals, Tally, TooLarge, is_ranked }

// Merging gives the plain sums, and fails only if those don't fit.
pub fn merge_all(profiles: [Profile]) -> Profile? {
  claim (result is not none)
    == (profiles.sum(each => each.sessions) <= Int.max_value()
      and profiles.sum(each => each.allocated_bytes) <= Int.max_value()
      and profiles.sum(each => each.peaks.size_sum) <= Int.max_value())
  claim if result is some(merged) { has_sums_of(merged, profiles) }

  var merged = Profile.new()
  for at, next in profiles {
    invariant has_sums_of(merged, profiles[..at])

    merged.merge(next) catch _ { return none }
  }

  merged
}

pub spec fn has_sums_of(merged: Profile, profiles: [Profile]) -> Bool {
  merged.sessions == profiles.sum(each => each.sessions)
    and merged.allocated_bytes == profiles.sum(each => each.allocated_bytes)
    and has_peaks_of(merged.peaks, profiles)
    and every cohort: Cohort { is_total_of(merged.tally(cohort), profiles, cohort) }
}

pub spec fn has_peaks_of(total: Peaks, profiles: [Profile]) -> Bool {
  total.sessions == profiles.sum(each => each.peaks.sessions)
    and total.size_sum == profiles.sum(each => each.peaks.size_sum)
}

pub spec fn is_total_of(total: Tally, profiles: [Profile], cohort: Cohort) -> Bool {
  total.live_bytes == profiles.sum(each => each.tally(cohort).live_bytes)
    and total.live_samples == profiles.sum(each => each.tally(cohort).live_samples)
    and total.dead_bytes == profiles.sum(each => each.tally(cohort).dead_bytes)
    and total.dead_samples == profiles.sum(each => each.tally(cohort).dead_samples)
    and total.peak_bytes == profiles.sum(each => each.tally(cohort).peak_bytes)
    and total.peak_samples == profiles.sum(each => each.tally(cohort).peak_samples)
}

pub proof fn merge_order_is_ignored(profiles: [Profile], reordered: [Profile], cohort: Cohort) {
  require is_permutation(profiles, reordered)

  claim (merge_all(profiles) is none) == (merge_all(reordered) is none)
  claim if merge_all(profiles) is some(a) and merge_all(reordered) is some(b) {
    a.sessions == b.sessions
      and a.allocated_bytes == b.allocated_bytes
      and a.peaks == b.peaks
      and a.tally(cohort) == b.tally(cohort)
  }
}

// A fleet gets the plain sums of the uploads that are well formed and within its limits, and gives
// up only if those don't fit.
pub fn merge_uploads(uploads: [List<u8>], limits: UploadLimits) -> Fleet? {
  spec profiles = profiles_in(uploads, limits)

  claim (result is not none)
    == (profiles.sum(each => each.sessions) <= Int.max_value()
      and profiles.sum(each => each.allocated_bytes) <= Int.max_value()
      and profiles.sum(each => each.peaks.size_sum) <= Int.max_value())
  claim if result is some(merged) { fleet_has_sums_of(merged, profiles) }

  var fleet = Fleet.new(limits)
  for at, upload in uploads {
    invariant fleet.limits == limits and fleet_has_sums_of(fleet, profiles[..at])

    // This call shows the proof that decoding returns.
    next = decoded(upload) else Profile.new()
    prove identical(profiles[at], if limits.allow(next) { next } else { Profile.new() })
    prove profiles[..at + 1].sum(each => each.sessions) <= profiles.sum(each => each.sessions)
    prove profiles[..at + 1].sum(each => each.allocated_bytes)
      <= profiles.sum(each => each.allocated_bytes)
    prove profiles[..at + 1].sum(each => each.peaks.size_sum)
      <= profiles.sum(each => each.peaks.size_sum)
    fleet.merge_upload(upload) catch problem {
      if problem is TooLarge(_) { return none }
    }
  }

  fleet
}

pub fn decoded(upload: [u8]) -> Profile? {
  Profile.decode(upload) catch _ { return none }
}

pub spec fn profiles_in(uploads: [List<u8>], limits: UploadLimits) -> [Profile] {
  uploads.map(upload => {
    if decoded(upload) is some(profile) and limits.allow(profile) { profile } else { Profile.new() }
  })
}

pub spec fn fleet_has_sums_of(fleet: Fleet, profiles: [Profile]) -> Bool {
  fleet.sessions == profiles.sum(each => each.sessions)
    and fleet.allocated_bytes == profiles.sum(each => each.allocated_bytes)
    and has_peaks_of(fleet.peaks, profiles)
    and every cohort: Cohort { is_total_of(fleet.tally(cohort), profiles, cohort) }
}

pub proof fn upload_order_is_ignored(
  uploads: [List<u8>],
  reordered: [List<u8>],
  limits: UploadLimits,
  cohort: Cohort,
) {
  require is_permutation(uploads, reordered)

  claim (merge_uploads(uploads, limits) is none) == (merge_uploads(reordered, limits) is none)
  claim if merge_uploads(uploads, limits) is some(a)
      and merge_uploads(reordered, limits) is some(b) {
    a.sessions == b.sessions
      and a.allocated_bytes == b.allocated_bytes
      and a.peaks == b.peaks
      and a.tally(cohort) == b.tally(cohort)
  }
}

pub proof fn fleet_ranks_as_its_profile(fleet: Fleet, measure: Measure) {
  claim fleet.rank(measure) == fleet.profile().rank(measure)

  profile = fleet.profile()
  (a, b) = (fleet.rank(measure), profile.rank(measure))
  one_way_to_rank(profile, a, b, measure)
}

proof fn one_way_to_rank(profile: Profile, a: [SiteTotals], b: [SiteTotals], measure: Measure) {
  require profile.is_listed_by(a), is_ranked(a, measure)
  require profile.is_listed_by(b), is_ranked(b, measure)
  claim a == b

  same_members_sorted(a, b, (x, y) => {
    x.bytes_by(measure) > y.bytes_by(measure)
      or (x.bytes_by(measure) == y.bytes_by(measure) and x.site < y.site)
  })
}
