// Times what sampling costs a phone, and what merging costs the studio.

import random
import survivors { Heap, Profile, Sampler, Settings, Shape, Site }

const allocations = 100_000_000
const live_objects = 2_000_000
const call_sites = 300
const uploads = 1_000_000

data Request { shape: Shape, site: Site }

// These are drawn beforehand, so that drawing them isn't timed.
fn make_requests() -> List<Request> {
  var rng = random.new(1)
  List.filled_by(1 << 12, _ => Request {
    shape: Shape { references: u32(rng.below(3)), data_words: u32(rng.below(12)) },
    site: Site(u64(rng.below(call_sites))),
  })
}

// One object in sixteen replaces a long-lived one, and the others die at once.
fn time_heap(title: Str, take sampler: Sampler?) -> Profile? {
  requests = make_requests()
  var heap = Heap.new(512 << 20, sampler)
  world = heap.allocate(Shape { references: live_objects }, Site(0))
  start = Clock.monotonic()
  for at in 0..allocations {
    request = requests[at % (1 << 12)]
    object = heap.allocate(request.shape, request.site)
    if at % 16 == 0 { heap.link(world, at / 16 % live_objects, object) }
    heap.release(object)
  }

  elapsed = Clock.monotonic() - start
  Console.print(
    "{title}: {nanoseconds_each(elapsed, allocations)} ns an allocation, {heap.collections} collections"
  )
  heap.sampler?.profile()
}

// Nothing dies here, so the table is thinned as often as it can be.
fn time_hooks(settings: Settings, count: Int) {
  requests = make_requests()
  var sampler = Sampler.new(1, settings)
  start = Clock.monotonic()
  for at in 0..count {
    request = requests[at % (1 << 12)]
    sampler.on_allocation(u64(at), request.shape.bytes(), request.site)
  }

  allocated = Clock.monotonic()
  for _ in 0..1000 { sampler.on_collection(address => address + 1) }
  collected = Clock.monotonic()

  Console.print("hooks alone, sampling every {settings.mean_interval} bytes:")
  Console.print(
    "  {nanoseconds_each(allocated - start, count)} ns an allocation, {sampler.thinnings()} thinnings"
  )
  Console.print(
    "  {nanoseconds_each(collected - allocated, 1000)} ns a collection, {sampler.sample_count()} samples"
  )
}

fn time_merging(upload: [u8]) {
  var fleet = Profile.new()
  start = Clock.monotonic()
  for _ in 0..uploads { fleet.merge(Profile.decode(upload)) }
  sites = fleet.rank(:live).size
  Console.print(
    "{fleet.sessions} uploads of {upload.size} bytes and {sites} sites: {Clock.monotonic() - start}"
  )
}

fn nanoseconds_each(elapsed: Duration, count: Int) -> Text {
  (elapsed.float_seconds() * 1e9 / F64(count)).to_fixed(1)
}

fn main() {
  _ = time_heap("heap, unsampled", none)
  profile = time_heap("heap, sampled", Sampler.new(1)) else panic("the heap was given a sampler")
  time_hooks(Settings {}, 10 * allocations)
  time_hooks(Settings { mean_interval: 1 }, allocations / 10)
  time_merging(profile.encode())
}
