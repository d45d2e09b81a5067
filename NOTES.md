# Notes

## Open questions about the spec
- **Can a trip be both delayed and extended?** The lines under a trip are taken as alternatives, so
  their odds add up. A line can name both changes. Different trips are independent of each other.
- **Does a breach in past travel count?** It does, however old it is, since such a plan doesn't
  comply. To ask only about the future, leave out the travel that has left every window.
- **Where and when is the extra trip?** The adviser gives its country and first day. The tolerance
  applies to the overall risk with that trip added, and not to the risk that the trip adds.

## Rules that must always hold
1. A plan is called certain to comply only when no listed combination breaks any limit.
2. A day covered by two trips is counted once.
3. A future that breaks several limits counts once in the overall risk.
4. Every chance is exact, and a risk is never rounded to 0% or 100%.
5. A breach is dated on the first day that some window holds more days than the limit allows.
6. Merging histories never changes an answer.
7. The extra trip that I'm offered is within my tolerance, and one more day wouldn't be.
