// A session on a phone, either through the two hooks alone or in the simulated heap.

import random
import survivors { Heap, Root, Sampler, Settings }
import ./workload { Workload, lap_size, longest_life }

const heap_bytes = 256 << 20
const collections_per_upload = 10

// This is about how often the heap collects.
const laps_per_collection = 6

pub data Session {
  allocations: Int = 200_000_000,
  settings: Settings = Settings {},
  // In the heap, a short-lived object is held until the end of a frame of this many allocations.
  frame_size: Size = 100,
}

pub data Outcome { collections: Int, thinnings: Int, upload: List<u8> }

// An address has the collections that its object has left in its low 16 bits, so this collector
// needs no memory of its own. It gives sizes that always grow, since a new peak costs the most.
pub fn Session.run_hooks(self, workload: Workload, seed: u64) -> Outcome {
  var sampler = Sampler.new(seed, @settings), rng = random.new(seed)
  var collections = 0, upload = List<u8>()
  for lap in 1..=@allocations / lap_size {
    report_lap(edit sampler, workload, u32(lap), edit rng)
    if lap % laps_per_collection != 0 { continue }
    sampler.on_collection(
      address => if u16.wrap(address) == 0 { none } else { address - 1 },
      collections,
    )
    collections += 1
    if collections % collections_per_upload == 0 { upload = sampler.profile().encode() }
  }

  if upload.is_empty() { upload = sampler.profile().encode() }
  Outcome { collections, thinnings: sampler.thinnings(), upload }
}

fn report_lap(edit sampler: Sampler, workload: Workload, lap: u32, edit rng: random.Rng) {
  sites = workload.draw_sites(edit rng)
  for at, request in workload.requests[..lap_size] {
    address = (u64(Int(lap) * lap_size + at) <<% 16) | u64(request.lifetime)
    sampler.on_allocation(address, request.shape().bytes(), sites[at])
  }
}

pub fn Session.run_heap(self, workload: Workload, seed: u64) -> Outcome {
  var heap = Heap.new(heap_bytes, Sampler.new(seed, @settings)), rng = random.new(seed)
  var collections = 0, upload = List<u8>(), temporaries = List<Root>()

  // The survivors' roots, by the last collection that they live through.
  var expiring = List.filled_by(longest_life + 1, _ => List<Root>())
  for _ in 0..@allocations / lap_size {
    sites = workload.draw_sites(edit rng)
    for at, request in workload.requests[..lap_size] {
      object = heap.allocate(request.shape(), sites[at])
      heap.data(object)[0] = u64(at)
      if request.lifetime == 0 {
        temporaries.push(object)
      } else {
        // A survivor that has a reference takes over the one before it, so most have no root.
        edit peers = expiring[collections + request.lifetime]
        if request.references > 0 and take peers.pop() is some(peer) {
          heap.link(object, 0, peer)
          heap.release(peer)
        }

        peers.push(object)
      }

      if temporaries.size == @frame_size {
        while take temporaries.pop() is some(root) { heap.release(root) }
      }

      if heap.collections == collections { continue }
      collections += 1
      expiring.push([])
      for root in take expiring[collections].take() { heap.release(root) }
      if collections % collections_per_upload == 0 { upload = sampler_of(heap).profile().encode() }
    }
  }

  if upload.is_empty() { upload = sampler_of(heap).profile().encode() }
  Outcome { collections, thinnings: sampler_of(heap).thinnings(), upload }
}

pub fn sampler_of(heap: Heap) -> read Sampler {
  heap.sampler else panic("the heap was given a sampler")
}
