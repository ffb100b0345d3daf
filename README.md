# survivors

A Stet package that estimates live memory and churn by call site, from a small sample of
allocations. SPEC.md describes it, and NOTES.md lists its rules.
