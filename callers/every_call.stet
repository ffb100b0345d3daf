// Makes each of the package's calls, for slow/releases.sh to release in a project of its own.

import survivors { Cohort, Fleet, Heap, Profile, Sampler, Settings, Shape, Site }

fn use_heap() {
  shape = Shape { references: 1, data_words: 1 }
  var heap = Heap.new(100 * shape.bytes(), Sampler.new(1))
  object = heap.allocate(shape, Site(1))
  heap.link(object, 0, object)
  heap.data(object)[0] = 42
  heap.release(heap.follow(object, 0) else panic("it was just linked"))
  heap.unlink(object, 0)
  heap.collect()
  Console.print("{heap.owns(object)} {heap.used_bytes()}")
}

// The claims about `on_collection` are proved anew for each `forward`, so it's given several kinds.
fn use_hooks() -> Profile {
  var sampler = Sampler.new(1, Settings { watched_site: Site(7) }), asked = 0
  sampler.on_allocation(1, 100, Site(7))
  moves = Map.of_pairs([(u64(1), u64(2))])
  sampler.on_collection(address => moves.get(address), 100)
  sampler.on_collection(address => {
    asked += 1
    Console.print("asked about {address}")
    if asked > 1 { none } else { address }
  })

  Console.print("{sampler.sample_count()} {sampler.thinnings()} {sampler.watched_thinnings()}")
  sampler.profile()
}

// A caller can rely on the package's claims in its own.
fn accept(edit fleet: Fleet, upload: [u8]) -> Bool {
  claim never panics
  claim fleet.sessions <= old fleet.sessions + fleet.limits.sessions

  fleet.merge_upload(upload) catch _ { return false }
  true
}

fn main() {
  use_heap()
  var profile = Profile.new(), fleet = Fleet.new()
  profile.merge(use_hooks())
  fleet.merge(Profile.decode(profile.encode()))
  Console.print("{accept(edit fleet, profile.encode())} {fleet.profile().sessions}")
  Console.print("{profile.tally(Cohort { site: Site(7), age_band: 2 }).live_bytes}")
  for site_totals in profile.rank(:live) + fleet.rank(:peak) {
    Console.print("{site_totals.estimate(:live).bytes}")
  }
}
