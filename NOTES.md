# Notes

## Open questions
- **Should `12:30:00` with no other hint count as hours?** Most astronomers mean hours, but every
  such value is also a valid angle in degrees. We hold the list unless a row, its header or the
  committee settles it, so many ordinary lists need one answer from their author.
- **Should plain decimals that never pass 24 be held too?** SPEC.md has decimal degrees and no
  decimal hours, so we read them as degrees, and the report points out that none is past 24.
- **Is one row enough to settle a list?** We say yes. A typo such as `32:10:00` in a list meant as
  hours then makes it degrees, so the report names the line that decided.
- **How near is "nearby"?** We chose 60 arcseconds, which the committee can change.
- **Can a proposal have several lists?** We take each file as one proposal.
- **Are all positions in the same frame?** We assume so (J2000), and convert nothing.

## Rules that must always hold
1. A list that could be in hours or in degrees is held, and never guessed at.
2. A minus sign before zero degrees is never lost.
3. Rounding never prints sixty seconds, sixty minutes or 24 hours.
4. A target is printed where its author put it, to the last digit printed.
5. No target vanishes: it's in the catalog, or its list is reported as held.
6. Nearby targets of different proposals are always in one group, across the zero-hour line and
   the poles too.
7. A target is only in a group if another proposal has one nearby.
