# Square Roots That Repeat

A terminal tutor for the continued fraction of a square root. SPEC.md says what it's to do.
