# survivors

A Stet package that tells you what fills a garbage-collected heap, for about a nanosecond an
allocation. It samples allocations at random byte intervals, follows the chosen objects through
moves and deaths without keeping them alive, and estimates bytes by call site and age. Profiles from
many devices merge into one, which ranks call sites by live bytes, by churn or by what filled the
heap at its peak.

It comes with a simulated compacting heap, and its two hooks fit other collectors too.

## Getting started
Add the package to your project with `stet add PATH_TO_THIS_FOLDER studio/survivors`. If you use
the simulated heap, put `may use Random` under its entry in package.stet, since each heap draws an
id to know its roots by. The sampler, profiles and `Fleet` need no grant. Your first
`stet release` proves the package's claims about the code that you use, which takes about a minute.

```stet
import studio/survivors { Fleet, Heap, Sampler, Shape, Site }

fn main() {
  // On each phone. Every session needs a seed of its own.
  var heap = Heap.new(64 << 20, Sampler.new(Random.bytes(8).load_le64(0)))
  cache = heap.allocate(Shape { references: 50_000 }, Site(1))
  for slot in 0..50_000 {
    kept = heap.allocate(Shape { data_words: 124 }, Site(2))
    heap.link(cache, slot, kept)
    heap.release(kept)
    heap.release(heap.allocate(Shape { data_words: 499 }, Site(3)))
  }

  heap.collect()
  sampler = heap.sampler else panic("the heap was given a sampler")
  upload = sampler.profile().encode()

  // At the studio, for each upload.
  var fleet = Fleet.new()
  fleet.merge_upload(upload)

  // Site 2 has about 50 MB live, and site 3 about 200 MB of churn.
  for totals in fleet.rank(:live) {
    live = totals.estimate(:live).bytes
    churn = totals.estimate(:churn).bytes
    Console.print("site {totals.site}: {live} bytes live, {churn} churned")
  }

  // Only the sessions that have a peak count toward its means.
  peaks = fleet.peaks
  if peaks.sessions == 0 { return }
  Console.print("the mean peak is {peaks.size_sum / peaks.sessions} bytes")
  for totals in fleet.rank(:peak) {
    Console.print("site {totals.site}: {totals.estimate(:peak).bytes / peaks.sessions} of them")
  }
}
```

The demo finds a leak in a pretend game on 100 phones, and sets its estimates beside the truth:

    stet build demo/main.stet -o tmp/demo && tmp/demo

## The sampler
| Call | What it does |
|-|-|
| `Sampler.new(seed, settings)` | `Settings` has a `mean_interval` between samples (256 KiB by default), a `table_size` (2,048 samples, of 32 bytes each, 8 more for thinning and 32 more for a peak), and an optional `watched_site`. |
| `on_allocation(address, size, site)` | Your collector calls this for each new object. A `Site` is any 64-bit number that means the same on every device. |
| `on_collection(forward, heap_size)` | Your collector calls this once per collection. `forward(address)` returns an object's new address, or none if it died. One that wasn't examined keeps its address, and counts as having survived. `heap_size` is optional, and is the true bytes that the collection leaves. |
| `profile()` | Returns what's live now, what was live at the peak, and all that has died so far. Merge only one from each session, or its bytes are counted twice. |
| `sample_count()`, `thinnings()` | Say how full the table is, and how often it has been thinned. |
| `watched_thinnings()` | Says how many of those thinnings couldn't pass over the watched site. |

Each sample has a whole-number weight, which is the bytes that it stands for. When a sample arrives
at a full table, the lighter half are paired up, and one of each pair is drawn to carry the weight
of both. With `mean_interval: 1` and no thinnings, a profile is exact.

Besides the table, a sampler keeps one tally for each site and band of ages where a sample has died.

### Watching one site
Sampling usually misses a small leak. If you suspect a site, watch it for a session:

```stet
import studio/survivors { Heap, Sampler, Settings, Shape, Site }

fn main() {
  suspect = Site(7)
  sampling = Sampler.new(Random.bytes(8).load_le64(0), Settings { watched_site: suspect })
  var heap = Heap.new(1 << 20, sampling)
  for _ in 0..40 { _ = heap.allocate(Shape { data_words: 7 }, suspect) }
  heap.collect()

  sampler = heap.sampler else panic("the heap was given a sampler")
  if sampler.watched_thinnings() > 0 { Console.print("not exact: use a larger table_size") }

  // This prints "2560 bytes in 40 objects".
  for totals in sampler.profile().rank(:live) {
    if totals.site != suspect { continue }
    live = totals.estimate(:live)
    Console.print("{live.bytes} bytes in {live.samples} objects")
  }
}
```

Each of its allocations of a byte or more is sampled at its true size, and thinning passes over
those samples. So its live, dead and peak totals are its true bytes and numbers of objects, in each
band of age. Other sites are sampled at the mean interval, and are still right on average.

- **An eighth of the table is kept for the other sites,** rounded down but at least one slot. That's
  256 by default. Any sample may take any free slot, and only a full table is thinned. If a sample
  arrives then, and the watched site's samples, counting the new one if it's theirs, are more than
  the slots that aren't kept, its older samples are thinned among themselves.
- **So its objects have to fit in the rest.** Each takes a slot until a collection finds it dead, so
  garbage counts. The site is sure to be exact if it never has more objects than the slots that
  aren't kept, which is 1,792 by default. It's exact whenever `watched_thinnings()` is 0, and
  otherwise only right on average.
- **Make `table_size` at least 8/7 of the most objects that you expect of the site.** The other sites
  share the slots that it leaves, and the fewer those are, the larger their errors. For errors as
  small as with no site watched, also make it at least those objects plus your usual `table_size`.
- **An upload doesn't say which site was watched,** or whether it stayed exact. It merges like any
  other, but then that site's count of samples no longer tells you its error.

## Profiles
| Call | What it does |
|-|-|
| `merge(other)` | Adds another profile, whatever its settings were. It fails with `TooLarge` if the bytes, the sessions or the peaks' sizes would pass 2^63 - 1. |
| `rank(measure)` | Lists the sites, largest first, by `:live`, `:survived`, `:churn` or `:peak`. Each has an `estimate(measure)`, and its tallies `by_age`. |
| `encode()`, `Profile.decode(bytes)` | Write and read a profile, at about 14 bytes for each site and band, or 19 if sites are 64-bit hashes. There's no checksum or signature, so trust the channel that brings it. What was written before there were peaks opens as sessions with no peak. |
| `sessions`, `allocated_bytes`, `cohorts` | Give the raw totals. Divide by `sessions` for the mean on one device. |
| `peaks.sessions`, `peaks.size_sum` | Say how many sessions have a peak, and give the sum of those peaks' sizes. |

`:live` includes garbage that no collection has found yet. `:survived` is the live bytes that have
come through a collection, and `:churn` is the bytes that have died. An age is a number of
collections survived, in eight bands: 0, 1, 2-3, 4-7, 8-15, 16-31, 32-63, and 64 or more.

Each estimate says how many samples it rests on. If all the sessions had the same interval, and
none was thinned or watched that site, then for small objects, 100 samples give an error of roughly
10%, and 10,000 roughly 1%. Otherwise the estimate is still right on average, but its error can be
many times that, since a few heavy samples may hold most of the bytes. A profile doesn't record
which case it is, so keep exact counts out of a sampled fleet, and check `thinnings()` on the phone.

### Peaks
A session's peak is the collection that was given the largest `heap_size`, and the earliest of any
that tie. Estimates have no say in that. A collection with no size is never the peak, so a session
that was given none has no peak.

`:peak` is the estimated live bytes just after that collection, by site and by age at that time,
whatever has died or been thinned since. They aren't added to the live, dead or allocated bytes. For
a mean, divide them or `peaks.size_sum` by `peaks.sessions`, which may be 0, and not by `sessions`.

- **What comes and goes between two collections is in no peak.** Nor is what was allocated after the
  last one, so a heap may have been fuller than its peak says.
- **A merged peak sums different moments,** one from each session. No one heap need ever have held
  that mix of sites.

## Merging a fleet's uploads
A `Fleet` refuses any upload that's over its limits. For the others, it gives the same totals as
decoding each and merging it into a `Profile`. It's two to four times as fast for large uploads that
mostly name the same sites, like the benchmark's, which are 200 KB each from a game of 5,000 sites.
Small uploads that share few sites are slower in a fleet. A million that each name 20 of 100,000
sites take about three times as long.

| Call | What it does |
|-|-|
| `Fleet.new(limits)` | Takes optional `UploadLimits`, as in `Fleet.new(UploadLimits { live_bytes: 1 << 30 })`. |
| `merge_upload(bytes)` | Adds an encoded profile. It fails with a `DecodeError` if that's malformed, or else with `OverLimit` if it's over a limit, or else with `TooLarge` if it doesn't fit. A refusal changes nothing. |
| `merge(profile)`, `rank(measure)`, `sessions`, `allocated_bytes`, `peaks` | Work as a `Profile`'s do. The limits don't apply, so use `Profile.decode` and `merge` for your own totals. |
| `profile()` | Returns the totals, to encode or to merge with another fleet's. |

### Limits on one upload
A player can send anything, so a fleet limits what one upload may claim. Each limit can be any whole
number from 0 to 2^63 - 1.

| Field of `UploadLimits` | Limit on | Default | Case of `OverLimit` |
|-|-|-|-|
| `sessions` | Sessions | 1 | `:sessions` |
| `live_bytes` | Live bytes, peak bytes and the sum of the peaks' sizes, each by itself | 2^34 (16 GiB) | `:live_bytes` |
| `allocated_bytes` | Allocated bytes, live plus dead | 2^44 (16 TiB) | `:allocated_bytes` |

The bytes are summed over all of the upload's rows, and an upload that's exactly at a limit is
within it. If it's over several, the error names the first in this table.

No rule can tell a plausible lie from the truth, so **an upload within the limits is still
believed.** Repeats and damage in transit are for your channel to stop. So is a flood, since 2^19
uploads at the default limit on allocated bytes don't fit in a fleet. Have it cap an upload's size
too. Nothing here limits the rows, and a fleet takes over 400 bytes for each site that they name,
and keeps that memory even if it refuses the upload.

**Set the live limit to twice the largest heap that your game can have, plus 32 times its
`mean_interval`.** For a 256 MiB heap at the default settings, that's 520 MiB. Don't use the heap's
size itself. An honest estimate of a full heap is often over it, and refusing those uploads would
bias your totals. The 32 intervals are for small heaps, where one sample is a large share.
This advice is for a table that's never thinned, or has at least 256 slots for the sites that aren't
watched. A table of 2,048 or more keeps that many however busy a watched site is, and a smaller one
needs them besides those that the site takes. With only a few slots, one sample can come to weigh
many times the heap. If you allow an upload several sessions, multiply both limits on bytes by their
number. Only the live limit bounds the peaks' sizes, so with none, one forged size can leave a fleet
no room for more peaks.

## The simulated heap
`Heap.new(capacity_bytes, sampler)` makes a mark-compact heap, whose sampler is optional. It
collects when an allocation doesn't fit, or on `collect()`, and always gives the sampler its size.
`allocate(shape, site)` returns a `Root`, which keeps the object alive until `release`, or fails
with `HeapFull`. `link`, `unlink` and `follow` work on an object's references, and `data` gives its
other words. A root only works in the heap that `owns` it, and neither can be copied. A root that's
dropped without `release`, as when a `HeapFull` passes through your function, keeps its object alive
for as long as the heap lasts.

`used_bytes`, the collections and the objects' ages are those of a heap that's compacted in full at
every collection. The real memory is managed for speed: young garbage is reused early, and old
objects only slide together once their gaps are worth closing, for the memory or for the time of
later collections. So the capacity isn't a limit on real memory. A heap that's half live takes about
its capacity, but one that's full of tiny objects can take several times that, since a header really
takes 16 bytes, and a root's slot up to 32. Memory is kept until the heap is dropped, and what held
references isn't reused for data, or the reverse. So a heap that's filled with one and then the
other takes twice its capacity.

## Speed
    stet build bench/main.stet -o tmp/bench && tmp/bench

It takes about five minutes, or you can name the parts to run. They play a game with 5,000 call
sites, where nine objects in ten die young. A session has 200 million allocations and about 330
collections, and encodes a profile after every tenth. These times include the game's own work, and
are from one core of a shared x86-64 server. No phone has been timed.

| Job | Through the hooks alone | In a 256 MiB heap |
|-|-|-|
| A session at the default settings (`hooks`, `heap`) | 0.25 s | 13 s |
| A session that samples every 4 KiB (`thinned_hooks`, `thinned_heap`) | 1.8 s | 15 s |
| An exact count of 5 million allocations (`exact_hooks`, `exact_heap`) | 0.15 s | 0.42 s |

Watching a site (`watched_hooks`, `watched_heap`) makes a default session take about half as long
again through the hooks alone, and about as long as before in the heap.

Merging 100,000 of those sessions' 200 KB uploads, and ranking after every thousand, takes 20 s with
a `Fleet` (`studio_fleet`), or 53 s with `Profile.decode` and `merge` (`studio`).

## What's proved
These hold for calls that return, so a panic is only ruled out where that's said. Nothing here
bounds a call's time, and a call that can't panic can still run out of memory, as on a huge upload.

**The heap** (src/heap.stet, in the words of src/heap_rules.stet and src/space_rules.stet)
- A collection keeps every object that a root leads to, with its shape, data and references.
  Afterward `used_bytes` is the size of just those. Reusing young garbage between collections
  changes nothing that a caller or a sampler can see.
- `collect` gives the sampler the `used_bytes` that it leaves, as the heap's size.
- A new object is blank, and shares no memory or root with another. `link`, `unlink`, `follow`,
  `release` and `data` touch only what they're given.
- An allocation only causes a collection if it doesn't fit in the capacity that you gave, and only
  fails if it still doesn't.
- Sampling doesn't change what a heap does. With any sampler or none, it has the same objects, roots
  and collections, and refuses the same allocations (src/two_heaps.stet).

**The sampler**
- The table keeps the size that it was given, and is only thinned when it's full. Each sample weighs
  at least one byte, and the allocation hook never allocates memory.
- A collection moves and ages the samples that `forward` keeps, and records the others as dead. A
  profile puts each sample's bytes, and its count, under its site and band.
- Neither thinning nor a collection changes the total of estimated bytes, live plus dead.
- With an interval of 1 and no thinning, a profile gives the true bytes and number of objects, live
  and dead, for each site and band. Objects of no bytes aren't counted (src/session_rules.stet).
- With any settings, a session's peak has the size of its fullest collection, and the peak bytes and
  samples are just what a profile showed as live after it. They're exact if the interval is 1 and
  nothing had been thinned by then. With no sizes there's no peak (src/peak_rules.stet).
- A peak never holds more samples than the table can.
- Each of the watched site's allocations of a byte or more gets a sample that weighs its size,
  whatever the interval and however full the table. It may still be thinned later.
- While `watched_thinnings()` is 0, a profile gives the watched site's true bytes and number of
  objects in each band: live, dead and at the peak (src/session_rules.stet).
- `watched_thinnings()` stays 0 if the watched site never has more objects than the slots that
  aren't kept. Garbage counts among those objects until a collection finds it.
- While the other sites hold fewer slots than are kept for them, an allocation leaves each of their
  samples in the table, as it was.

Those rules are proved for a sampler's whole session, and are as true as what your collector tells
the hooks. They assume that `forward` changes nothing, and that its answer depends only on the
address.

In the simulated heap, the exact live and dead totals are also proved all the way from what's
allocated and reachable. There, a session's peak and the rule that `watched_thinnings()` stays 0 are
only tested.

**Profiles and fleets** (the laws about order are in proved.stet)
- `merge`, on a `Profile` or a `Fleet`, gives the plain sums in any order, peaks included. It fails
  only if they don't fit, and then changes nothing.
- `Fleet.merge_upload` refuses an upload that's over the limits that you gave, and names the first.
  Otherwise it refuses and adds just what `Profile.decode` and `merge` would, and a malformed upload
  gets `decode`'s error whatever the limits. A refusal leaves its sites and totals as they were, and
  `Fleet.profile` returns those totals.
- Whatever an upload holds, it adds no more than the limits to a fleet's sessions, to its allocated
  bytes, to its peaks' sizes or to any tally's live or peak bytes. The order of uploads doesn't
  change a fleet's totals, provided that those within the limits all fit.
- `Profile.decode`, both `merge` methods, `merge_upload` and `Fleet.profile` can't panic, whatever
  they're given.
- A ranking has the most bytes first, and then the lowest site. It lists each site that has a
  sample once, with its tallies, and no others. A `Fleet` ranks just as the profile that it returns
  does.
- No `Profile` or `Fleet` has bytes that rest on no samples, or more samples than bytes, and no
  `Profile` has an empty cohort. None has more peak bytes than allocated bytes, more sessions with a
  peak than sessions, or peak bytes or sizes where no session has a peak.
- A profile of a session or more reads back as `encode` wrote it. That's proved for the general
  decoder, which is the fallback. Ordinary uploads go through a quick decoder, in both
  `Profile.decode` and `merge_upload`, and that the two decoders agree is only tested.

## What's only tested
- A project of your own can be released, whichever calls it makes. That's tried with a fleet
  (test/fleet_caller.sh), and with every call and the examples above (slow/releases.sh, which you run by
  hand). The exception is a program that says `must not panic`. That line asks for a proof of each
  of the package's guards, and refuses even `merge_upload`. To be sure that such a call can't panic,
  put `claim never panics` on your function that makes it.
- The heap doesn't panic when it's used rightly, and stays within its capacity. It's compared with a
  plain model, at up to 4 MiB, in runs that fill nurseries, overflow the tracer's stack and leave
  gaps.
- Once the dead objects have been collected, wherever they lay among the living, a collection takes
  at most ten times as long as in a heap that never had them (test/collection_time.stet,
  test/after_a_level.stet and test/dead_objects.stet). The one that finds them dead may take longer,
  since it may move all that lies after them.
- Over a whole run of the simulated heap, the peak of an exact sampler or of a watched site is the
  plain model's.
- Sampling and thinning are unbiased, at the peak too, and errors are of the size that's given
  above. These are statistical tests, with fixed seeds. That a thinned table's samples are still of
  real objects is tested against a census.
- Watching a site leaves the others unbiased, and it's unbiased itself if it overflows the table.
  A busy one doesn't hide the sites that hold the memory (test/busy_site.stet). These are
  statistical tests too. Watching a site that allocates nothing leaves an upload as it was.
- Giving sizes changes neither the live bytes nor the deaths that a seed gives.
- The advised live limit accepts honest estimates of a full heap. That's a statistical test too, and
  no limit can promise it for every session.
- The general decoder's live bytes, which the live limit judges, are the sum over an upload's rows.
  A fleet is compared with a plain model of the limits (tests/uploads.tests).
- A `forward` that changes something is asked once about each sample.
- The quick decoder agrees with the general one, and bytes that aren't a whole profile are refused.
  Stet's library doesn't say what its format's bytes are, so there's nothing to prove these from.
- Uploads from before there were peaks still open.
- `encode` writes its rows in order, and thinning's fast sorts agree with their plain versions.

## What's checked at run time
It's a panic to name a field that an object doesn't have, to give a heap a sampler that's already
following objects, or for one session's estimate to pass 2^63 - 1 bytes. It's also one to give a
`Root` to a heap that it didn't come from, unless the two heaps drew the same 63-bit id.

## Working on the package
Run `stet prove --thorough`, and then `stet test --thorough --scripts`. Every change has to pass both.

| Folder | What it holds |
|-|-|
| src/ | The code and its claims. A .tests file there tests the inside of the module beside it. |
| src/proofs/ | Lemmas, which only help the prover. The searches that it saves are in proofs/found/. |
| tests/ | Tests that use the package as a caller would, and the plain model of the heap. |
| test/ | Scripts, which are programs that `--scripts` runs. They check what needs an optimized build or a real clock, and that one caller can be released. |
| slow/ | A script that takes too long to run with those. slow/releases.sh releases a program that makes every call, and the examples on this page. Run it by hand after you change a claim or a proof. |
| callers/ | What those two checks of releasing use: callers/release.sh, which releases a given program in a new project, and the program that makes every call. |
| bench/, demo/ | The benchmark and the demo. |
