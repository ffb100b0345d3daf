// Laws about several calls. This file is only here for its proofs.
import ./src/census
import ./src/heap { Heap, Root }
import ./src/objects { Shape }
import ./src/profile { Cohort, Profile, Site }

// Merging gives the plain sums, and fails only if those don't fit.
pub fn merge_all(profiles: [Profile]) -> Profile? {
  claim (result is not none)
    == (profiles.sum(each => each.sessions) <= Int.max_value()
      and profiles.sum(each => each.allocated_bytes) <= Int.max_value())
  claim if result is some(merged) { has_sums_of(merged, profiles) }

  var merged = Profile.new()
  for at, next in profiles {
    invariant has_sums_of(merged, profiles[..at])

    merged.merge(next) catch _ { return none }
  }

  merged
}

pub spec fn has_sums_of(merged: Profile, profiles: [Profile]) -> Bool {
  merged.sessions == profiles.sum(each => each.sessions)
    and merged.allocated_bytes == profiles.sum(each => each.allocated_bytes)
    and every cohort: Cohort {
      merged.tally(cohort).live_bytes == profiles.sum(each => each.tally(cohort).live_bytes)
        and merged.tally(cohort).live_samples
          == profiles.sum(each => each.tally(cohort).live_samples)
        and merged.tally(cohort).dead_bytes == profiles.sum(each => each.tally(cohort).dead_bytes)
        and merged.tally(cohort).dead_samples
          == profiles.sum(each => each.tally(cohort).dead_samples)
    }
}

pub proof fn merge_order_is_ignored(profiles: [Profile], reordered: [Profile], cohort: Cohort) {
  require is_permutation(profiles, reordered)

  claim (merge_all(profiles) is none) == (merge_all(reordered) is none)
  claim if merge_all(profiles) is some(a) and merge_all(reordered) is some(b) {
    a.sessions == b.sessions
      and a.allocated_bytes == b.allocated_bytes
      and a.tally(cohort) == b.tally(cohort)
  }
}

// Only `collect` and `allocate` use a heap's sampler. Each does the same to a heap whatever sampler
// it has, if any.
pub fn collect_both(edit a: Heap, edit b: Heap) {
  proved require a.differs_only_in_sampler(b)
  claim a.differs_only_in_sampler(b)

  a.collect()
  b.collect()
}

// Both heaps refuse the object, or both return the same root.
pub fn allocate_in_both(edit a: Heap, edit b: Heap, shape: Shape, site: Site) -> (Root?, Root?) {
  proved require a.differs_only_in_sampler(b)
  claim a.differs_only_in_sampler(b)
  claim (result.0 is none) == (result.1 is none)
  claim if result is (some(in_a), some(in_b)) { in_a.differs_only_in_heap(in_b) }

  (try_allocate(edit a, shape, site), try_allocate(edit b, shape, site))
}

fn try_allocate(edit heap: Heap, shape: Shape, site: Site) -> Root? {
  heap.allocate(shape, site) catch _ { return none }
}
