# Notes

## Open questions
- **What is churn?** SPEC.md doesn't say. Here it's the bytes of the objects that have died since
  the sampler began. It isn't a rate, since the package has no clock.
- **Is garbage live until it's collected?** Here it is, since only a collection can tell, and
  sampling mustn't cause one. A separate ranking leaves out what no collection has looked at yet.

## Rules that must always hold
1. Turning sampling on never changes which of my objects survive, or when collections happen.
2. The heap keeps every object that I can reach, with its contents, and nothing else.
3. If every allocation is sampled and the table is never thinned, my totals are exact.
4. The sample table never outgrows the size that I gave it.
5. The estimates favor no call site: on average they're right, and thinning loses no bytes.
6. I get the same whole-number totals in whatever order I merge profiles.
7. A malformed or oversized profile is refused, and leaves my totals as they were.
