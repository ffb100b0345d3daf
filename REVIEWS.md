# Reviews

## 2027-01-08, at e27a901
One bug, about the simulated heap's speed. No wrong total, lost object or panic was found.

### What was tried
All of it was through a separate program that imports the package.
- README's two examples and the demo, which print what they should.
- 6 million uploads, old and new, most with bytes changed, added or cut. `Profile.decode` and a
  `Fleet` agreed with a plain model on each. Empty, doubled and deeply nested uploads were refused,
  as was one that declared 2^56 - 1 rows.
- Bias in each site and band, live, dead and at the peak, over 60,000 seeds. That was for tables of
  2 to 40 slots and intervals of 1 to 40, with a watched site and with none. None showed.
- Heaps of 16 bytes to 256 MiB, with up to 40 million allocations and many `HeapFull`s. Data stayed
  intact, and the watched site's live and dead bytes were exact.
- Sizes and an interval of 2^56, site and address 2^64 - 1, and a peak size of 2^63 - 1.
- Thinning and merging with 500,000 slots, equal weights, and sites that are equal, in order,
  aligned or hashed. Each took under a second.
- The advised live limit, over 300 collections with 256 or 2,048 slots. No estimate passed 109% of
  the heap.

### Bug 1: collections stay thousands of times slower after objects have died
**Input.** A game builds 800,000 small objects, loads 100 textures of 1 MiB, and lets go of the
small objects. It then collects once a frame, as test/collection_time.stet does.

```stet
var heap = Heap.new(256 << 20, Sampler.new(1))
level = List.filled_by(800_000, _ => heap.allocate(Shape { references: 4 }, Site(1)))
for _ in 0..100 { _ = heap.allocate(Shape { data_words: 131_071 }, Site(2)) }
for root in take level { heap.release(root) }
heap.collect()  // used_bytes() is now 104,857,600, which is just the textures.

for _ in 0..36_000 {
  heap.release(heap.allocate(Shape { data_words: 1 }, Site(3)))
  kept = heap.allocate(Shape { data_words: 1 }, Site(3))
  heap.collect()
  heap.release(kept)
}
```

**Right answer.** The frames take about 27 ms, as they do in a heap that holds the same textures and
never had the small objects. README.md says "A collection's time doesn't depend on how much the heap
once held", and test/collection_time.stet allows a factor of 10.

**What it did.** They took 128 s, or about 4,700 times as long, and the next 1,000 frames were just
as slow (3.6 s). It's the same with no sampler. With one dead object of 4 million references in
place of the small ones, 1,000 frames take 4.1 s, where a new heap takes 0.8 ms. If the small
objects have 4 data words and no references, they take 80 ms. The cost is about 3.5 ms for each
collection, so a caller that only collects when the heap is full would hardly notice.

### Known gaps, for the owner to decide
README.md or NOTES.md names each of these, so they aren't counted as bugs.

1. **Watching a busy site can wipe out the other sites' estimates.** This bears on the open question
   in NOTES.md. The settings are the defaults, site 7 is watched, and 20 other sites hold 1 MiB
   each. In each of 40 rounds, site 7 leaks 64 bytes, it and site 99 take turns to make N pieces of
   garbage each (of 64 and 4,096 bytes), and a collection follows. Each row is of 1,000 sessions,
   sent to a fleet with the live limit that's advised for a 64 MiB heap. About 20 MiB is truly live.

   | N | Of the 20 sites, those seen in a session | Largest live estimate | Uploads refused | The fleet's mean live bytes |
   |-|-|-|-|-|
   | 10,000, not watched | 19.7 | 28 MiB | 0 | 20 MiB |
   | 1,000 | 19.7 | 28 MiB | 0 | 20 MiB |
   | 2,000 | 4.5 | 40 MiB | 0 | 20 MiB |
   | 3,000 | 0.05 | 437 MiB | 49 | 2,571 bytes |
   | 10,000 | 0.02 | 1,581 MiB | 16 | 2,603 bytes |

   In the last two rows, the few uploads that carry the other sites' bytes are just those that the
   limit refuses, so the fleet loses those sites altogether. The leak isn't exact there either: its
   2,560 bytes showed as anything from 0 to 7,552. At 2,000, `watched_thinnings()` is still 0. No
   upload says that any of this happened. Should it, or should the other sites keep some slots?
2. **One upload can take 50 times its size in memory, even if it's refused.** An 11 MB upload that
   names a million sites was refused for its sessions, and the process peaked at 542 MiB. Should
   `UploadLimits` limit rows or size, or is that left to the channel?
3. **A flood still shuts a fleet.** After 2^19 uploads of about 44 bytes, each within the default
   limits, an honest upload is refused. That's 23 MB of traffic.
4. **A heap's capacity doesn't bound its memory.** A 256 MiB heap full of rooted 8-byte objects took
   1,071 MiB.

## 2027-01-08, a second review, at 5b06ec6
One new bug: a program that calls `Fleet.merge_upload` can't be released. No wrong total, lost object
or unexpected panic was found. The code hasn't changed since the review above, so its bug still
stands, and wasn't tried again.

### What was tried
All but the benchmark was through separate projects that added the package as README.md says.
- Releasing those projects, and not just building them, with each part of the package in turn.
- Misuse, in a released program: a missing field, another heap's root in each call, a sampler that's
  in use, and an estimate past 2^63 - 1. Each panicked, as README.md says. The compiler refused to
  copy or reuse a root, to forge a `Profile`, or to edit a heap's sampler or a fleet's limits.
- Other targets. Sixty thinned sessions, half with a watched site, and one with sizes near 2^56 gave
  the same checksums of their uploads in native, `--dev`, JavaScript and Wasm builds. Valgrind found
  nothing in the native one. It builds for 64-bit Arm, which wasn't run.
- Sessions of 5,000 collections with 256 slots, hashed sites, and 1%, 50% or 90% of the heap live.
  The means of 20 seeds were within 1% of the truth, and no estimate seen passed 105% of the heap.
- Collecting chains, trees and shuffled lists of 1 and 8 million objects. The time grew about in
  proportion, and was at most 3 s.
- A half-live heap of 256 MiB, with four shapes of object, which took 257 to 294 MiB.
- 2,000 refused uploads of new sites, and one of a million sites. They left a fleet's sites, and its
  speed, as they were.
- The whole benchmark, which met README's times. But README's "two to four times as fast" doesn't
  hold for small uploads that share few sites. A million uploads, each with 20 of 100,000 sites,
  took a `Fleet` 1.4 s and a `Profile` 0.4 s. That's too little time to count as a bug.

### Bug 1: a program that calls `Fleet.merge_upload` can't be released
**Input.** README's first example, with its grant, or this shorter program, which needs none. Run
`stet new studio tool`, remove the starter's rules and tests, and put this in src/main.stet:

```stet
import studio/survivors { Fleet, Sampler }

fn main() {
  var fleet = Fleet.new()
  fleet.merge_upload(Sampler.new(1).profile().encode())
  Console.print("{fleet.sessions}")
}
```

Then run `stet add PATH_TO_THIS_FOLDER studio/survivors`, and `stet release`.

**Right answer.** It's released, and prints 1. SPEC.md asks for "a package that other programs
import", and this is how README.md tells a studio to merge its uploads. It's also the only call that
applies the limits on an upload.

**What it did.** It exited with 1, and built nothing. The program has no claim of its own.

```
deps/studio.survivors/src/encoding.stet:101: not proved: it depends on `rows_in`, which isn't proved. The search got stuck at quick_reader.stet:166.
  It couldn't prove `input.size <= 1 << 48` for `first_row(input, layout)` (quick_reader.stet:166).
...
release: FAILED: the claim at deps/studio.survivors/src/encoding.stet:101 isn't proved.
```

It says the same of `is_just_rows`, at quick_reader.stet:172. README's example fails in that way
too, but names compaction.stet:59. So do that example's `stet prove`, with or without `--thorough`,
and `stet release --lib c` of a library that makes the call. Copying in proofs/found/ doesn't help.

It's easy to miss. The caller's `stet check`, `stet build` and `stet prove deps` all pass, and so
does `stet release` of the package itself. Programs that use the hooks, the heap, `Profile.decode`
or `Fleet.merge` are released. So README's example can ship if it uses `Profile.decode` and `merge`
in place of a `Fleet`, but it then has no limits on an upload.

### Known gaps, for the owner to decide
README.md names each of these, and the review above didn't try them. The owner has already settled
the second and third as built, so those are just measurements.

1. **Damage in transit is often believed.** A fleet with the default limits accepted 2,027 of the
   4,280 ways to flip one bit of an upload. The worst raised its live bytes from 44 MB to 53 MB.
   Should an upload have a checksum, or is that left to the channel?
2. **A dropped root can fill a heap.** A function holds 320 KB, and then gets `HeapFull` for 800 KB
   more. After five such calls and a collection, 960,024 bytes of a 1 MiB heap are still in use.
3. **An upload grows with the sites that have had a death.** At the default settings, 200 million
   allocations of 200 bytes from a million hashed sites gave an upload of 2.7 MB.
