# Notes

## Rules that must always hold
**The heap**

1. Turning sampling on never changes which of my objects survive, or when collections happen.
2. The heap keeps every object that an unreleased root leads to, with its contents, and nothing
   else.
3. A root only works in the heap that it came from.
4. Collections don't stay slow because of objects that have died.

**The sampler**

5. The sample table never outgrows the size that I gave it, and that size bounds the memory that a
   peak takes too.
6. The estimates favor no call site. On average they're right for every site, at the peak too and
   whether or not a site is watched, and thinning loses no bytes.
7. If every allocation is sampled and the table is never thinned, my totals are exact. My peak bytes
   are exact if that was so until the peak.
8. My peak bytes are exactly what a profile would have shown as live just after my fullest
   collection, whatever has died or been thinned since.
9. Every sample weighs at least one byte, and any bytes in an estimate rest on at least one sample.
10. Every allocation of a byte or more from my watched site is sampled, at its true size.
11. The other sites' samples are never thinned while they hold fewer slots than are kept for them.

**Profiles and fleets**

12. I get the same whole-number totals, peaks included, in whatever order I merge profiles or
    uploads. So whether an upload is over a limit depends on that upload alone.
13. A profile or an upload that's malformed, too large to add or over one of my limits is refused,
    and leaves my totals and peaks as they were.
14. Every site in a ranking has a sample, and a fleet ranks just as the profile that it returns
    does.

**Releasing**

15. My program can be released, whichever of the package's calls it makes, unless it says
    `must not panic`. One that says so can't be released with `merge_upload`, as README.md explains.

## Other rules
- A site that has a sample is in every ranking, even one by which it has no bytes. A sample at the
  peak counts.
- An upload is malformed if a row has more samples than bytes or bytes but no samples, whether live,
  dead or at the peak. So is one with a row that has none of the three, or with rows but no
  sessions.
- It's also malformed if it has more peak bytes than allocated bytes, more sessions with a peak than
  sessions, or peak bytes or a peak size above 0 where no session has a peak.
- A collection's size is believed, so peak bytes may be more or less than their peak's size.
- Peak bytes aren't added to the live, dead or allocated bytes.
- It's a panic for one session's estimate to pass 2^63 - 1 bytes.
- A table has at least two slots, since thinning needs a pair.
- Any sample may take any free slot. When one arrives at a full table, the watched site's older
  samples are thinned among themselves if, with the new one if it's theirs, they're more than its
  share.
- If just one slot is kept, the other sites may have to share a single sample.
- In a table of two slots, a watched thinning may find just one older sample of the watched site's.
  That's then paired with the other site's sample.
- Thinning doesn't change the sampling interval.
- Except at the watched site, a sample's weight is only right on average, so one for a large object
  may be more or less than its size.
- An object in the simulated heap takes 8 bytes for its header and 8 for each field, and all of them
  count toward its site. A heap's capacity is rounded down to a multiple of 8.
- An allocation that fails with `HeapFull` has still caused a collection, which may be the peak.
- `used_bytes`, the collections and the objects' ages are those of a heap that's compacted in full
  at every collection, however the real memory is managed.
- A heap keeps its real memory until it's dropped, and what held references isn't reused for data,
  or the reverse. So one that's filled with each in turn takes twice its capacity.
- Neither a heap nor a root can be copied. A heap knows its roots by a random 63-bit id, so two
  heaps that drew the same id would accept each other's.
