// Watching a busy site doesn't hide the sites that hold the memory.

import survivors { Fleet, Profile, Sampler, Settings, Site, UploadLimits }

const sessions = 1000
const true_live_bytes = 20_974_080

// Twenty sites hold a mebibyte each, while the watched site and one more make garbage.
fn upload_with_busy_site(seed: u64) -> List<u8> {
  (living, garbage) = (u64(1), u64(0))
  var sampler = Sampler.new(seed, Settings { watched_site: Site(7) })
  for site in 10..30 {
    for _ in 0..1024 { sampler.on_allocation(living, 1024, Site(u64(site))) }
  }

  for _ in 0..40 {
    sampler.on_allocation(living, 64, Site(7))
    for _ in 0..30 {
      for _ in 0..100 { sampler.on_allocation(garbage, 64, Site(7)) }
      for _ in 0..100 { sampler.on_allocation(garbage, 4096, Site(99)) }
    }

    sampler.on_collection(address => if address == living { address } else { none })
  }

  sampler.profile().encode()
}

fn main() -> u8 {
  // This is the limit that's advised for a 64 MiB heap. A refused upload fails the script.
  var fleet = Fleet.new(UploadLimits { live_bytes: 136 << 20 }), sites_seen = 0
  for seed in 0..sessions {
    upload = upload_with_busy_site(u64(seed))
    fleet.merge_upload(upload)
    sites_seen += Profile.decode(upload).rank(:live).count(totals => {
      10 <= u64(totals.site) < 30 and totals.estimate(:live).bytes > 0
    })
  }

  mean = fleet.rank(:live).sum(totals => Int(totals.estimate(:live).bytes)) / sessions
  Console.print("the mean is {mean} live bytes, and {sessions} sessions saw {sites_seen} sites")
  is_close = 50 * (mean - true_live_bytes).abs() <= true_live_bytes
  if is_close and sites_seen >= 19 * sessions { 0 } else { 1 }
}
