# rtqueue

A persistent first-in, first-out queue for Stet. SPEC.md says what it has to do.
