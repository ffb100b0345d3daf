// What a whole session's peak holds. This file is only here for its proofs.

part of census

// An event that has no size counts as smaller than any that has.
pub spec fn size_of(event: Event) -> Int {
  if event is :collected(_, some(size)) { size } else { -1 }
}

// Whether an event is the collection with the largest size, and the earliest of any that tie.
pub spec fn is_fullest(events: [Event], fullest: Int) -> Bool {
  0 <= fullest < events.size
    and size_of(events[fullest]) >= 0
    and (every at in 0..fullest { size_of(events[at]) < size_of(events[fullest]) })
    and every at in fullest..events.size { size_of(events[at]) <= size_of(events[fullest]) }
}

// Runs a session with any settings. It returns the sampler as it was just after the fullest
// collection, the profile that it showed then, and the one that it shows at the end.
pub fn profiles_of_peak(
  seed: u64,
  settings: Settings,
  events: [Event],
  fullest: Size,
) -> (Sampler, Profile, Profile) {
  spec size = size_of(events[fullest])

  proved require is_fullest(events, fullest)
  claim result.2.peaks.sessions == 1 and result.2.peaks.size_sum == size
  claim every cohort: Cohort {
    result.2.tally(cohort).peak_bytes == result.1.tally(cohort).live_bytes
      and result.2.tally(cohort).peak_samples == result.1.tally(cohort).live_samples
  }

  // So the peak is exact if nothing had been thinned by then, whatever has been since.
  claim if settings.mean_interval == 1 and result.0.thinnings() == 0 {
    census_of(events[..fullest + 1]).is_reported_by(result.1)
  }

  // The watched site's share is exact if that site hadn't been thinned by then.
  claim if result.0.watched_thinnings() == 0 {
    census_of(events[..fullest + 1]).is_reported_for(settings.watched_site, result.1)
  }

  var sampler = Sampler.new(seed, settings)
  for at, event in events[..fullest + 1] {
    invariant sampler.settings == settings and follows(sampler, events[..at])
    invariant follows_watched(sampler, events[..at])
    invariant if at <= fullest {
      (sampler.peak_size else -1) < size
    } else {
      sampler.peak_size == size and sampler.peak_samples == sampler.table.samples()
    }

    prove events[..at + 1] == events[..at] + [event]
    tell(edit sampler, event, proof_only(events[..at]))
  }

  at_peak = sampler
  for at in fullest + 1..events.size {
    invariant sampler.has_peak_of(at_peak)

    tell(edit sampler, events[at], proof_only(events[..at]))
  }

  (at_peak, report(at_peak, proof_only(census_of(events[..fullest + 1]))), sampler.profile())
}

pub fn profile_without_sizes(seed: u64, settings: Settings, events: [Event]) -> Profile {
  proved require every event in events { size_of(event) < 0 }
  claim result.peaks == Peaks {} and every cohort: Cohort { result.tally(cohort).peak_bytes == 0 }

  var sampler = Sampler.new(seed, settings)
  for at, event in events {
    invariant sampler.peak_size is none

    tell(edit sampler, event, proof_only(events[..at]))
  }

  sampler.profile()
}

// Whether a sampler is exact, if it has sampled every allocation and was never thinned.
spec fn follows(sampler: Sampler, events: [Event]) -> Bool {
  if sampler.settings.mean_interval == 1 and sampler.thinnings() == 0 {
    is_exact(sampler, census_of(events))
  }
}

spec fn follows_watched(sampler: Sampler, events: [Event]) -> Bool {
  if sampler.watched_thinnings() == 0 { is_watch_exact(sampler, census_of(events)) }
}

fn tell(edit sampler: Sampler, event: Event, earlier: ProofOnly<[Event]>) {
  claim sampler.settings == old sampler.settings
  claim sampler.has_judged_peak(
    if size_of(event) >= 0 { size_of(event) } else { none },
    old sampler,
  )
  claim if follows(old sampler, earlier) { follows(sampler, earlier + [event]) }
  claim if follows_watched(old sampler, earlier) { follows_watched(sampler, earlier + [event]) }
  claim if is_watch_exact(old sampler, census_of(earlier))
      and sampler.watched_thinnings() != (old sampler).watched_thinnings() {
    objects_from(census_of(earlier + [event]).live, sampler.settings.watched_site).size
      > sampler.settings.table_size - kept_slots(sampler.settings.table_size)
  }

  spec before = census_of(earlier)
  prove (earlier + [event])[..earlier.size] == earlier
  match event {
    :allocated(address, size, site) => {
      sampler.on_allocation(address, size, site)
      proof allocation_is_exact(sampler, old sampler, before, address, size, site)
    }
    :collected(moves, heap_size) => {
      sampler.on_collection(address => moves.get(address), heap_size)
      proof collection_is_exact(sampler, old sampler, before, address => moves.get(address))
      proof watched_collection_is_exact(sampler, old sampler, before, address => moves.get(address))
    }
  }
}
