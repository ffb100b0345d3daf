# Notes

## Open questions
- **Should an estimate carry its own error?** Here it only has a count of samples, which overstates
  its precision after thinning, or after merging sessions with different intervals. The alternative
  is to add a sum of squared weights to each tally, which changes the uploads' format and size.
- **Should the compiler refuse a root that's never released?** Here it doesn't, and the object then
  shows as a leak. Declaring `Root` as `must finish` would, but callers would then have to catch
  each failure while they hold a root.
- **Should the tallies of deaths have a fixed size too?** Here only the sample table does. They grow
  with the number of sites, and so does an upload, which matters if a site is a hash of the stack.
  The alternative is to lump the rarest sites together.
- **What is churn?** SPEC.md doesn't say. Here it's the bytes of the objects that have died since
  the sampler began. It isn't a rate, since the package has no clock.
- **Is garbage live until it's collected?** Here it is, since only a collection can tell, and
  sampling mustn't cause one. A separate ranking leaves out what was allocated since the last one.
  If a collector only examines part of its heap, garbage in the rest counts as having survived,
  since `forward` has no way to say that it didn't look.
- **May the simulated heap need a grant?** Here it does, `may use Random`. Two heaps can be alike in
  everything that a caller passes, so only a random id lets each refuse the other's roots. The
  alternative is an id that the caller has to pass and keep unique.

## Rules that must always hold
1. Turning sampling on never changes which of my objects survive, or when collections happen.
2. The heap keeps every object that an unreleased root leads to, with its contents, and nothing
   else.
3. If every allocation is sampled and the table is never thinned, my totals are exact.
4. The sample table never outgrows the size that I gave it.
5. The estimates favor no call site: on average they're right, and thinning loses no bytes.
6. I get the same whole-number totals in whatever order I merge profiles.
7. A malformed or oversized profile is refused, and leaves my totals as they were.
8. Every sample weighs at least one byte.
9. A root only works in the heap that it came from.
10. Any bytes in an estimate rest on at least one sample.
11. An upload over one of my limits is refused, and leaves my fleet as it was.
12. Whether an upload is over a limit depends on that upload alone, so the order of uploads still
    doesn't change my totals.
13. Every site in a ranking has a sample, and a fleet ranks just as the profile that it returns
    does.

## Other rules
- Sites that tie in a ranking are listed by their numbers, lowest first.
- A ranking lists every site that has a sample, even one with no bytes by that measure.
- An upload is malformed if a row has more samples than bytes, bytes but no samples, or nothing in
  it at all, or if it has rows but no sessions.
- A table has at least two slots, since thinning needs a pair.
- An allocation of no bytes is never sampled.
- Thinning doesn't change the sampling interval.
- A sample's weight is right on average, so one for a large object may be more or less than its
  size.
- An object in the simulated heap takes 8 bytes for its header and 8 for each field, and all of them
  count toward its site. A heap's capacity is rounded down to a multiple of 8.
- An allocation that fails with `HeapFull` has still caused a collection.
