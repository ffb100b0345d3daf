// What a whole session reports, and when it's thinned. This file is only here for its proofs.

part of census

// What a collector tells the hooks. A collection lists its survivors' old and new addresses, and
// may give the heap's size. The list can stand for any `forward` that goes by the address alone, so
// the hooks' own claims are proved for all of those too.
pub type Event = allocated(Address, Size, Site) | collected(Map<Address, Address>, Count?)

// An event that has no size counts as smaller than any that has.
pub spec fn size_of(event: Event) -> Int {
  if event is :collected(_, some(size)) { size } else { -1 }
}

pub spec fn census_of(events: [Event]) -> Census {
  last = events.last() else return Census { live: [], dead: [] }
  before = census_of(events[..events.size - 1])
  match last {
    :allocated(_, 0, _) => before
    :allocated(address, bytes, site) => before.with_new(address, bytes, site)
    :collected(moves, _) => before.after_collection(address => moves.get(address))
  }
}

// Whether some sites never have more than this many objects that haven't been found dead.
pub spec fn always_fit(events: [Event], sites: Sites, slots: Int) -> Bool {
  every done in 0..=events.size {
    objects_from(census_of(events[..done]).live, sites).size <= slots
  }
}

// Runs a whole session with any settings, and returns its sampler and its profile.
pub fn run_session(seed: u64, settings: Settings, events: [Event]) -> (Sampler, Profile) {
  spec watched = Sites.only(settings.watched_site)

  // If every allocation is sampled, all the totals are exact until a thinning. A table that has
  // room for all that's ever live at once is never thinned.
  claim if settings.mean_interval == 1 and result.0.thinnings() == 0 {
    census_of(events).is_reported_by(result.1, :all)
  }

  claim if settings.mean_interval == 1 and always_fit(events, :all, settings.table_size) {
    result.0.thinnings() == 0
  }

  // The watched site's totals are exact until it's thinned. It never is if its objects always fit
  // in its share of the table, whatever other sites do.
  claim if result.0.watched_thinnings() == 0 { census_of(events).is_reported_by(result.1, watched) }
  claim if always_fit(events, watched, watched_share(settings.table_size)) {
    result.0.watched_thinnings() == 0
  }

  var sampler = Sampler.new(seed, settings)
  for at, event in events {
    invariant sampler.settings == settings and follows(sampler, census_of(events[..at]))

    // A first thinning would need more objects than fit, by the claims of `tell`.
    invariant if settings.mean_interval == 1 and always_fit(events, :all, settings.table_size) {
      sampler.thinnings() == 0
    }

    invariant if always_fit(events, watched, watched_share(settings.table_size)) {
      sampler.watched_thinnings() == 0
    }

    prove events[..at + 1] == events[..at] + [event]
    tell(edit sampler, event, proof_only(events[..at]))
  }

  profile = report(sampler, proof_only(census_of(events)))
  (sampler, profile)
}

// Gives an event to its hook. Every proof about a session plays its events through this.
fn tell(edit sampler: Sampler, event: Event, earlier: ProofOnly<[Event]>) {
  spec before = census_of(earlier)
  spec after = census_of(earlier + [event])
  spec table_size = (old sampler).settings.table_size
  spec watched = Sites.only((old sampler).settings.watched_site)

  claim sampler.settings == old sampler.settings
  claim sampler.has_judged_peak(
    if size_of(event) >= 0 { size_of(event) } else { none },
    old sampler,
  )
  claim if follows(old sampler, before) { follows(sampler, after) }

  // Sites only stop being exact when their objects outgrow their slots.
  claim if follows(old sampler, before) and should_be_exact(old sampler, :all) {
    sampler.thinnings() == 0 or objects_from(after.live, :all).size > table_size
  }

  claim if follows(old sampler, before) and should_be_exact(old sampler, watched) {
    sampler.watched_thinnings() == 0
      or objects_from(after.live, watched).size > watched_share(table_size)
  }

  prove (earlier + [event])[..earlier.size] == earlier
  match event {
    :allocated(address, size, site) => {
      sampler.on_allocation(address, size, site)
      prove after == if size == 0 { before } else { before.with_new(address, size, site) }
      proof if size > 0 {
        allocation_is_followed(sampler, old sampler, before, address, size, site)
      }

      proof watched_alike((old sampler).table.samples(), sampler.settings.watched_site)
    }
    :collected(moves, heap_size) => {
      sampler.on_collection(address => moves.get(address), heap_size)
      prove after == before.after_collection(address => moves.get(address))
      proof collection_is_followed(sampler, old sampler, before, address => moves.get(address))
    }
  }
}
