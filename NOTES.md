# Notes

## Open questions about the spec
- **Can a trip be both delayed and extended?** The lines under a trip are taken as alternatives, so
  their odds add up. A line can name both changes. Different trips are independent of each other.
- **Does a breach in past travel count?** It does, however old it is, since such a plan doesn't
  comply. To ask only about the future, leave out the travel that has left every window.
- **Where and when is the extra trip?** The adviser gives its country and first day. The tolerance
  applies to the overall risk with that trip added, and not to the risk that the trip adds.
- **Should a country that no limit covers stop the report?** It doesn't, so a plan with a misspelled
  country can be called certain to comply, with a warning or a "Not counted" line. The alternative is
  to have the adviser declare each country, and refuse any other name.
- **How many planned trips is "a few"?** There's no cap. Two years of monthly trips with four
  outcomes each, under a 365-day window, take many gigabytes, even far below the limit. A cap would
  refuse such a plan at once, and also some that a large machine could finish.

## Rules that must always hold
1. A plan is called certain to comply only when no listed combination breaks any limit.
2. A day covered by two trips is counted once.
3. A future that breaks several limits counts once in the overall risk.
4. Every chance is exact, and a risk is never rounded to 0% or 100%.
5. A breach is dated on the first day that some window holds more days than the limit allows.
6. Merging histories never changes an answer.
7. The extra trip that I'm offered is within my tolerance, as is any shorter one, and one more day
   wouldn't be.
8. A trip's odds add up to exactly 1, and are never rescaled.
9. Commenting out a `trip` line never changes another trip's odds.
10. A limit that's out of reach, as README.md defines it, adds next to nothing to the time and memory,
    and keeps its part of the report.

## Other rules
- A window is a number of days. There are no windows of months, calendar years or weighted days.
- A limit that can't be broken, such as 180 days in any 90, is refused as a likely slip.
- An outcome listed at 0% is refused. If a trip's odds add up to 100%, it never goes as planned.
- Countries are matched by name, ignoring case, spaces, punctuation, symbols and invisible
  characters. Accents count. A name with nothing else in it is refused.
- Travel to a country that no limit covers isn't counted, and a warning under the verdict names it.
- Lines end in LF or CR LF. Any other line break within a line is refused, and so is a colon, a
  percent sign or a fraction in a country's name, since these could hide one line in the line before
  it. A line that has run into a comment is part of the comment.
- A comment ends a trip only if it's a commented-out trip, as README.md defines one. A byte order mark
  before its word `trip` is passed over, since a real `trip` line may begin with one.
- Trips never shorten or move each other. A day with trips to two countries counts in both, but only
  once toward a limit that covers both.
- A risk that equals the tolerance is within it. A plan that's already above it has room for no
  extra trip.
- Today's date plays no part. `past` is a trip with no odds, whatever its dates.
- Dates run to 9999-12-31. An extra trip that could last until then is of "any length".
