# trips
Counts and lists a cargo airline's allowable crew trips. SPEC.md describes it.
