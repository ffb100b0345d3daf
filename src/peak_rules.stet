// What a whole session's peak holds. This file is only here for its proofs.

part of census

// Whether an event is the collection with the largest size, and the earliest of any that tie.
pub spec fn is_fullest(events: [Event], fullest: Int) -> Bool {
  0 <= fullest < events.size
    and size_of(events[fullest]) >= 0
    and (every at in 0..fullest { size_of(events[at]) < size_of(events[fullest]) })
    and every at in fullest..events.size { size_of(events[at]) <= size_of(events[fullest]) }
}

// Runs a session with any settings. It returns the sampler as it was just after the fullest
// collection, the profile that it showed then, and the one that it shows at the end.
pub fn profiles_of_peak(
  seed: u64,
  settings: Settings,
  events: [Event],
  fullest: Size,
) -> (Sampler, Profile, Profile) {
  spec size = size_of(events[fullest])

  proved require is_fullest(events, fullest)
  claim result.2.peaks.sessions == 1 and result.2.peaks.size_sum == size
  claim every cohort: Cohort {
    result.2.tally(cohort).peak_bytes == result.1.tally(cohort).live_bytes
      and result.2.tally(cohort).peak_samples == result.1.tally(cohort).live_samples
  }

  // So the peak is exact if nothing had been thinned by then, whatever has been since.
  claim if settings.mean_interval == 1 and result.0.thinnings() == 0 {
    census_of(events[..fullest + 1]).is_reported_by(result.1, :all)
  }

  // The watched site's share is exact if that site hadn't been thinned by then.
  claim if result.0.watched_thinnings() == 0 {
    census_of(events[..fullest + 1]).is_reported_by(result.1, :only(settings.watched_site))
  }

  var sampler = Sampler.new(seed, settings)
  for at, event in events[..fullest + 1] {
    invariant sampler.settings == settings and follows(sampler, census_of(events[..at]))
    invariant if at <= fullest {
      (sampler.peak_size else -1) < size
    } else {
      sampler.peak_size == size and sampler.peak_samples == sampler.table.samples()
    }

    tell(edit sampler, event, proof_only(events[..at]))
  }

  at_peak = sampler
  for at in fullest + 1..events.size {
    invariant sampler.has_peak_of(at_peak)

    tell(edit sampler, events[at], proof_only(events[..at]))
  }

  (at_peak, report(at_peak, proof_only(census_of(events[..fullest + 1]))), sampler.profile())
}

pub fn profile_without_sizes(seed: u64, settings: Settings, events: [Event]) -> Profile {
  proved require every event in events { size_of(event) < 0 }
  claim result.peaks == Peaks {} and every cohort: Cohort { result.tally(cohort).peak_bytes == 0 }

  var sampler = Sampler.new(seed, settings)
  for at, event in events {
    invariant sampler.peak_size is none

    tell(edit sampler, event, proof_only(events[..at]))
  }

  sampler.profile()
}
