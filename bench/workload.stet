// The allocations of a pretend game. They're drawn beforehand, so that drawing them isn't timed.

import random { Rng }
import survivors { Shape, Site }

// A session goes round the same requests many times, with different sites in each lap.
pub const lap_size = 100_000
pub const longest_life = 1000

const call_sites = 5000

// `lifetime` is the number of collections that the object survives.
pub data Request { data_words: u32, references: u8, lifetime: u16 }

pub fn Request.shape(self) -> Shape { Shape { references: @references, data_words: @data_words } }

pub type Workload {
  pub readonly requests: List<Request>,
  sites: List<Site>,
  // One to watch, whose objects fit in a table of the default size.
  pub readonly quiet_site: Site,
}

pub fn Workload.new() -> Workload {
  var rng = random.new(1)
  var requests = List.filled_by(lap_size, at => draw_request(at, edit rng))
  rng.shuffle(edit requests)

  // The nth busiest site makes about 1/n as many allocations as the busiest.
  hashes = List.filled_by(call_sites, _ => Site(rng.next()))
  sites = List.filled_by(2 * lap_size, _ => {
    hashes[F64(call_sites + 1).pow(rng.float()).to_int_clamped(1, call_sites) - 1]
  })

  Workload { requests, sites, quiet_site: hashes[999] }
}

// Returns a site for each of a lap's requests.
pub fn Workload.draw_sites(self, edit rng: Rng) -> [Site] {
  @sites[rng.below(lap_size)..][..lap_size]
}

// One request takes 1 MiB, one in a hundred takes 1 to 16 KiB, and the rest 16 to 256 bytes.
fn draw_request(at: Int, edit rng: Rng) -> Request {
  words = if at == 0 {
    1 << 17
  } else if at % 100 == 0 {
    rng.between(128, 2048)
  } else {
    rng.between(2, 32)
  }

  references = rng.below(min(3, words - 1))

  // Of the tenth that survive, half as many reach each doubling of age.
  lifetime = if rng.below(10) == 0 {
    (2.0 / rng.float()).to_int_clamped(2, longest_life)
  } else {
    0
  }

  Request {
    data_words: u32(words - 1 - references),
    references: u8(references),
    lifetime: u16(lifetime),
  }
}
