# survivors

This Stet package tells a game studio what fills its players' garbage-collected heaps, at a cost of
about a nanosecond for each allocation. Each phone follows a small random sample of its objects,
without keeping them alive, and uploads a summary. The studio merges those uploads, and ranks the
places in its code by the memory that they hold or throw away.

The package comes with a simulated compacting heap, and it fits other collectors too.

## How it works
A **site** is a place in your code that allocates. You name it by any 64-bit number that means the
same on every phone. A **session** is one run of the game.

During a session, a **sampler** picks an object about once in every 256 KiB that's allocated. That
distance is its **mean interval**. Each picked object is a **sample**, and has a **weight**, which
is the bytes that it stands for. The samples are kept in a **table** with a fixed number of slots.
When a sample arrives at a full table, **thinning** makes room: the lighter half are paired up, and
one of each pair is drawn to carry the weight of both.

A **profile** gives the estimated bytes for each site. Its **live** bytes haven't been found dead
yet, and its **churn** is the bytes that have died. It also says what was live at the **peak**,
which is the collection that left the heap fullest. An object's age is the number of collections
that it has survived, and a profile has a **tally** of each site's bytes and samples in eight
**bands** of age: 0, 1, 2-3, 4-7, 8-15, 16-31, 32-63, and 64 or more.

An **upload** is a profile as bytes, and a **fleet** is the studio's running total of uploads.

## From a phone to a ranking
Make a project, and add the package to it. The last line lets a simulated heap draw an id to know
its own objects by. The rest of the package needs no permission.

    stet new studio tool empty
    cd studio
    stet add PATH_TO_THIS_FOLDER studio/survivors
    echo '  may use Random' >> package.stet

Put this in src/main.stet. It plays a game on ten phones, and ranks the game's sites.

```stet
import studio/survivors { Fleet, Heap, Sampler, Shape, Site }

// This runs on a phone. Site 2's objects stay in a cache, and site 3's are thrown away at once.
fn play(seed: u64) -> List<u8> {
  var heap = Heap.new(64 << 20, Sampler.new(seed))
  cache = heap.allocate(Shape { references: 50_000 }, Site(1))
  for slot in 0..50_000 {
    kept = heap.allocate(Shape { data_words: 124 }, Site(2))
    heap.link(cache, slot, kept)
    heap.release(kept)
    heap.release(heap.allocate(Shape { data_words: 499 }, Site(3)))
  }

  heap.collect()
  sampler = heap.sampler else panic("the heap was given a sampler")
  sampler.profile().encode()
}

// This runs at the studio.
fn main() {
  var fleet = Fleet.new()

  // Every session needs its own seed. A real phone can use `Random.bytes(8).load_le64(0)`.
  for phone in 0..10 { fleet.merge_upload(play(u64(phone))) }

  for totals in fleet.rank(:live) {
    live = totals.estimate(:live).bytes / fleet.sessions
    churn = totals.estimate(:churn).bytes / fleet.sessions
    Console.print("site {totals.site}: {live / 1000} KB live and {churn / 1000} KB of churn")
  }
}
```

`stet run src/main.stet` prints these estimates for the mean phone. In truth, site 2 holds 50,000
KB, site 1 holds 400 KB, and site 3 churns 200,000 KB.

```text
site 2: 49353 KB live and 0 KB of churn
site 1: 472 KB live and 0 KB of churn
site 3: 0 KB live and 197977 KB of churn
```

To ship your program, run `stet release`. The first time, it takes about a minute to prove the
package's claims about the code that you use. For a larger example, the demo finds a leak in a
pretend game on 100 phones. Run it from this folder:

    stet build demo/main.stet -o tmp/demo && tmp/demo

## On the phone
`Sampler.new(seed, settings)` takes optional `Settings`, with a `mean_interval`, a `table_size` and
a `watched_site` (see "Watching one site"). The table has 2,048 slots by default. A slot takes 32
bytes, 8 more for thinning and 32 more for a peak. `sample_count()` says how many are in use. The
sampler also keeps a tally of the deaths for each site and band of ages.

The simulated heap calls the sampler for you, and always gives it the heap's size. With your own
collector, call these two hooks:

- Call `on_allocation(address, size, site)` for each new object.
- Call `on_collection(forward, heap_size)` once for each collection. Your function `forward` is
  given an object's address, and returns its new one, or none if it died. An object that wasn't
  examined keeps its address, and counts as having survived. The optional `heap_size` is the true
  bytes that the collection leaves.

`profile()` returns the session so far, and its `encode()` makes the upload. That takes about 14
bytes for each site and band of ages, or 19 if the sites are hashes. Merge only one profile from
each session, since a later one counts the same bytes again.

## At the studio
`Fleet.merge_upload(bytes)` adds an upload. It fails with a `DecodeError` if the upload is
malformed, or else with `OverLimit` if it's over one of the limits below, or else with `TooLarge` if
a total would pass 2^63 - 1. A refusal changes nothing. Uploads may come from any settings, in any
order.

`rank(measure)` lists the sites with the most bytes first, and the lower number first in a tie.

| Measure | The bytes that it counts |
|-|-|
| `:live` | Those that are live now, including garbage that no collection has found yet. |
| `:survived` | The live ones that have come through a collection. |
| `:churn` | Those that have died. |
| `:peak` | Those that were live just after each session's peak, whatever has happened since. |

Each site has an `estimate(measure)`, and a tally for each band of ages in `by_age`.

The totals are sums, so divide by `sessions` for the mean on one phone. For peak bytes, and for the
peaks' sizes in `peaks.size_sum`, divide by `peaks.sessions` instead, which may be 0. A session only
has a peak if a collection was given a `heap_size`, and it's the earliest of those with the largest.
So a peak misses what comes and goes between collections, and a merged peak sums different moments.

`Fleet.profile()` returns the totals as a `Profile`, to encode or to merge elsewhere. To read totals
that you saved, use `Profile.decode` and then `merge`, which apply no limits. A `Profile` can merge
and rank by itself too, and has its raw totals in `allocated_bytes` and `cohorts`.

### How far to trust an estimate
Estimates are right on average, and each says how many samples it rests on. For small objects, 100
samples give an error of roughly 10%, and 10,000 roughly 1%. That holds if all the sessions had the
same interval, and none was thinned or watched that site. Otherwise a few heavy samples may hold
most of the bytes, and the error can be many times that.

With `mean_interval: 1` and no thinning, a profile is exact. A profile doesn't record which case it
is, so check the sampler's `thinnings()` on the phone, and keep exact counts out of a sampled fleet.

### Setting the limits on an upload
A player can send anything, so a fleet limits what one upload may claim, as in
`Fleet.new(UploadLimits { live_bytes: 1 << 30 })`. An upload may be exactly at a limit. If it's over
several, `OverLimit` names the first in this table.

| Limit | What it judges, over the whole upload | Default |
|-|-|-|
| `sessions` | The number of sessions | 1 |
| `live_bytes` | The live bytes, the peak bytes and the sum of the peaks' sizes, each by itself | 2^34 (16 GiB) |
| `allocated_bytes` | The live bytes plus the dead ones | 2^44 (16 TiB) |

**Set the live limit to twice the largest heap that your game can have, plus 32 times its
`mean_interval`.** For a 256 MiB heap at the default settings, that's 520 MiB. Don't use the heap's
size itself, since an honest estimate of a full heap is often over it, and refusing those uploads
would bias your totals. The 32 intervals are for small heaps, where one sample is a large share. If
you allow an upload several sessions, multiply both limits on bytes by their number. Always have a
live limit, or one forged size can leave a fleet no room for more peaks.

That advice is for a table that's never thinned, or has at least 256 slots for the sites that aren't
watched. A table of 2,048 or more always has those, and a smaller one needs them besides the slots
that a watched site takes. With only a few slots, one sample can come to weigh many times the heap.

**An upload within the limits is still believed,** and it has no checksum or signature. So the
channel that brings uploads has to stop repeats and damage. It has to stop a flood too, since 2^19
uploads at the default limit on allocated bytes don't fit in a fleet. Have it cap an upload's size
as well, because a fleet takes over 400 bytes for each site that an upload names, and keeps that
memory even if it refuses the upload.

## Watching one site
Sampling usually misses a small leak. If you suspect a site, **watch** it for a session. Each of its
allocations is then sampled at its true size, and thinning passes over those samples, so its totals
are exact. The other sites are sampled as usual.

```stet
import studio/survivors { Heap, Sampler, Settings, Shape, Site }

fn main() {
  suspect = Site(7)
  sampling = Sampler.new(Random.bytes(8).load_le64(0), Settings { watched_site: suspect })
  var heap = Heap.new(1 << 20, sampling)
  for _ in 0..40 { _ = heap.allocate(Shape { data_words: 7 }, suspect) }
  heap.collect()

  sampler = heap.sampler else panic("the heap was given a sampler")
  if sampler.watched_thinnings() > 0 { Console.print("not exact: use a larger table_size") }
  for totals in sampler.profile().rank(:live) {
    if totals.site != suspect { continue }
    live = totals.estimate(:live)
    Console.print("{live.bytes} bytes in {live.samples} objects")
  }
}
```

It prints this, whatever the seed:

```text
2560 bytes in 40 objects
```

An eighth of the table is kept for the other sites, rounded down but at least one slot. The rest is
the watched site's **share**, which is 1,792 slots by default. Each of its objects takes a slot
until a collection finds it dead. If they outgrow that share and the table fills, they're thinned
too, and are then only right on average. `watched_thinnings()` counts those times. An upload doesn't
say which site was watched or whether it stayed exact, so check that on the phone.

**Make `table_size` at least 8/7 of the most objects that you expect of the site,** counting its
garbage. The fewer slots it leaves to the other sites, the larger their errors. For errors as small
as with no site watched, also make the table at least those objects plus your usual `table_size`.

## The simulated heap
`Heap.new(capacity_bytes, sampler)` makes a mark-compact heap, whose sampler is optional. It
collects when an allocation doesn't fit, or on `collect()`. `allocate(shape, site)` fails with
`HeapFull` or returns a `Root`, which keeps the object alive until you `release` it. `link`,
`unlink` and `follow` work on an object's references, and `data` gives its other words. A root
that's dropped without `release`, as when a `HeapFull` passes through your function, keeps its
object for the heap's life.

The capacity limits `used_bytes()`, and not real memory. A heap that's half live takes about its
capacity, but one that's full of tiny objects can take several times that.

It's a panic to name a field that an object doesn't have, to give a heap a sampler that's already
following objects, or to give a root to a heap other than the one that `owns` it.

## Speed
    stet build bench/main.stet -o tmp/bench && tmp/bench

The benchmark takes about five minutes, or you can name the parts to run. Its game has 5,000 sites,
and a session has 200 million allocations and about 330 collections. These times include the game's
own work, and are from one core of a shared x86-64 server. No phone has been timed.

| Job | Through the hooks alone | In a 256 MiB heap |
|-|-|-|
| A session at the default settings (`hooks`, `heap`) | 0.25 s | 13 s |
| A session that samples every 4 KiB (`thinned_hooks`, `thinned_heap`) | 1.8 s | 15 s |
| An exact count of 5 million allocations (`exact_hooks`, `exact_heap`) | 0.15 s | 0.42 s |

Watching a site makes a default session take about half as long again through the hooks alone, and
makes little difference in the heap.

Merging 100,000 of those sessions' 200 KB uploads takes 20 s with a `Fleet` (`studio_fleet`), or
53 s with `Profile.decode` and `merge` (`studio`). A fleet is only faster for large uploads that
mostly name the same sites. For a million that each name 20 of 100,000 sites, it takes about three
times as long.

## What's proved
These rules hold for calls that return, so a panic is only ruled out where that's said. No proof
bounds a call's time, or stops it from running out of memory.

**The sampler** (src/sampler.stet, src/session_rules.stet and src/peak_rules.stet). These rules are
as true as what your collector tells the hooks. They assume that `forward` changes nothing, and that
its answer depends only on the address. An object of no bytes is never sampled, so these rules leave
it out.
- The table keeps its size, and is only thinned when it's full. A peak holds no more samples than
  the table can. Each sample weighs at least one byte, and the allocation hook never allocates
  memory.
- A collection moves and ages the surviving samples, and records the others as dead. Neither that
  nor thinning changes the total of estimated bytes. A profile counts each sample under its site and
  band.
- With an interval of 1 and no thinning, a profile gives the true bytes and number of objects, live
  and dead, for each site and band.
- A session's peak has the size of its fullest collection, and holds just what a profile showed as
  live after it. So it's exact if that profile was. With no sizes, there's no peak.
- Each of the watched site's objects gets a sample that weighs its size. That site's totals are
  exact while `watched_thinnings()` is 0, and that stays 0 if its objects always fit in its share.
- An allocation takes no sample from the other sites while they hold fewer slots than are kept for
  them.

**Profiles and fleets** (src/profile.stet, src/fleet.stet and proved.stet)
- Merging gives the plain sums in any order, peaks included. It fails only if they don't fit, and
  then changes nothing.
- `merge_upload` refuses an upload that's over your limits, and names the first. Otherwise it
  refuses and adds just what `Profile.decode` and `merge` would, and a refusal leaves the totals as
  they were. No upload adds more than the limits to the sessions, the allocated bytes, the peaks'
  sizes or any one tally. The order of uploads doesn't matter if they all fit.
- `Profile.decode`, both `merge` methods, `merge_upload` and `Fleet.profile` can't panic, whatever
  they're given.
- A ranking is in order, and lists each site that has a sample once, with its tallies, and no
  others. A fleet ranks just as the profile that it returns does.
- No profile or fleet has bytes that rest on no samples, more samples than bytes, more peak bytes
  than allocated bytes, or more peaks than sessions.
- A profile of a session or more reads back as it was encoded, through the general decoder. Most
  uploads go through a quick decoder instead, and that the two agree is only tested.

**The simulated heap** (src/heap.stet, src/heap_rules.stet and src/two_heaps.stet)
- A collection keeps every object that a root leads to, with its contents. Afterward `used_bytes()`
  is the size of just those, and that's the size that the sampler is given.
- A new object is blank, and shares no memory or root with another. `link`, `unlink`, `follow`,
  `release` and `data` touch only what they're given.
- An allocation only causes a collection if it doesn't fit, and only fails if it still doesn't.
- With any sampler or none, a heap has the same objects, roots and collections, and refuses the same
  allocations.
- If a heap was given a new sampler, the exact live and dead totals above are those of the objects
  that were really allocated and reachable.

## What's only tested
- Sampling and thinning are right on average, at the peak too and with a site watched, and the
  errors are of the size that's given above. A busy watched site doesn't hide the others, and the
  advised live limit accepts honest uploads. These are statistical tests with fixed seeds, and no
  limit can promise to accept every honest session.
- A thinned table's samples are still of real objects. Neither giving sizes nor watching a site that
  allocates nothing changes the live and dead bytes that a seed gives. A `forward` that changes
  something is asked once about each sample.
- The two decoders agree, and refuse bytes that aren't a whole profile. The live bytes that a limit
  judges are the sum over the upload. Uploads from before there were peaks open as sessions with no
  peak.
- `encode` writes its rows in order, and thinning's fast sorts agree with their plain versions.
- The heap doesn't panic when it's used rightly, and stays within its capacity. It's compared with a
  plain model at up to 4 MiB. Over a heap's whole run, an exact peak and the watched site's staying
  unthinned are only tested too.
- Once dead objects have been collected, later collections take at most ten times as long as in a
  heap that never had them. The collection that finds them dead may take longer.
- Your program can be released, whichever calls it makes, unless it says `must not panic`. That line
  asks for a proof of each of the package's run-time checks, and refuses even `merge_upload`. To be
  sure that such a call can't panic, put `claim never panics` on your function that makes it.

## Working on the package
Every change has to pass `stet prove --thorough`, and then `stet test --thorough --scripts`.
NOTES.md has the rules that must always hold, and the finer ones that this page leaves out.

| Folder | What it holds |
|-|-|
| src/ | The code and its claims. A .tests file there tests the inside of the module beside it. |
| src/proofs/ | Lemmas, which only help the prover. The searches that it saves are in proofs/found/. |
| tests/ | Tests that use the package as a caller would, and the plain model of the heap. |
| test/ | Scripts, which are programs that `--scripts` runs. They check what needs an optimized build or a real clock, and that one caller can be released. |
| slow/ | A script that takes too long to run with those. slow/releases.sh releases a program that makes every call, and the examples on this page. Run it by hand after you change a claim or a proof. |
| callers/ | What those two checks of releasing use: callers/release.sh, which releases a given program in a new project, and the program that makes every call. |
| bench/, demo/ | The benchmark and the demo. |
