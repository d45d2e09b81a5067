# Notes

## Rules that must always hold
1. A plan is called certain to comply only when no listed combination breaks any limit, on any date,
   ignored or not. A plan with `ignore breaches before` is never called so.
2. A day covered by two trips is counted once.
3. A future counts once in a chance, however many limits or years it breaks, in one group or in
   several. In a table of years, it's in the row of each year that it breaks.
4. Every chance is exact, and a risk is never rounded to 0% or 100%.
5. A breach is dated on the first day that the client is in one of the limit's countries and the
   window, or the year so far, holds more days than the limit allows. With `ignore breaches before`,
   it's the first such day on or after that date. That line never takes a day out of any count, and
   leaves the table of years as it is. Moving its date later never raises a risk or shortens an
   extra trip.
6. Merging histories never changes an answer.
7. The extra trip that's offered is within the tolerance, as is any shorter one, and one more day
   wouldn't be.
8. A trip's odds add up to exactly 1, and are never rescaled.
9. Commenting out a `trip` line never changes another trip's odds.
10. A plan costs about the sum of what its groups of limits cost alone, for every kind of limit,
    extra trips included. README.md defines "group" and "out of reach".
    - A limit that's out of reach adds next to nothing to the time and memory, and links no others.
      It keeps its part of the report, table of years included. Only an extra trip to a country that
      it covers can make it costly. Reach goes only by windows that end on or after the date of
      `ignore breaches before`, but an earlier year's row costs what it would without that line.
    - A yearly limit stays quick even within reach: two years of weekly trips with four outcomes
      each, and an extra trip among them, take under five seconds. Long delays, or several yearly
      limits within reach together, may be costly.
11. A day counts toward exactly one year of a yearly limit, and a year's chance depends only on that
    year's days.
12. A warning changes no verdict or exit code.

## Other rules
- A year's start is written as a month's full name and then the day in digits.
- A limit that can't be broken, such as 180 days in any 90, is refused as a likely slip. That goes
  by its longest window, so 365 days in each year is accepted, though only a leap year can break it.
- An outcome listed at 0% is refused.
- Symbols and invisible characters are ignored when countries' names are matched, but accents count.
  A name that has only ignored characters is refused.
- Lines end in LF or CR LF. Any other line break within a line is refused, and so is a colon, a
  percent sign, a fraction or the words "ignore breaches before" in a country's name, since these
  could hide one line in the line before it. A line that has run into a comment is part of the
  comment.
- In a commented-out trip, a byte order mark before the word `trip` is passed over, since a real
  `trip` line may begin with one.
- Trips never shorten or move each other. A day with trips to two countries counts in both, but only
  once toward a limit that covers both.
- Today's date plays no part. `past` is a trip with no odds, whatever its dates.
- Dates run from 0000-01-01 to 9999-12-31. A year or window that would begin earlier begins on the
  first of those days, and so does its row. An extra trip that could last until the last is of "any
  length".
- The date of `ignore breaches before` may be any in the calendar. An extra trip that starts before
  it can run over a limit until then, since those breaches are ignored too.
- Planned travel before that date is warned of even if it's sure to be canceled, or no limit covers
  its country.
- Warnings of one kind go by limit, then by "Not counted" country, then by listed name.
- A risk that equals the tolerance is within it. A plan that's already above it has room for no
  extra trip.
