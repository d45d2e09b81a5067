# Notes

## Rules that must always hold
1. A plan is called certain to comply only when no listed combination breaks any limit, on any date,
   ignored or not. A plan with `ignore breaches before` is never called so.
2. A day covered by two trips is counted once.
3. A future that breaks several limits counts once in the overall risk, in one group or in several.
4. Every chance is exact, and a risk is never rounded to 0% or 100%.
5. A breach is dated on the first day that the client is in one of the limit's countries and the
   window, or the year so far, holds more days than the limit allows. With `ignore breaches before`,
   it's the first such day on or after that date.
6. Merging histories never changes an answer.
7. The extra trip that I'm offered is within my tolerance, as is any shorter one, and one more day
   wouldn't be.
8. A trip's odds add up to exactly 1, and are never rescaled.
9. Commenting out a `trip` line never changes another trip's odds.
10. A limit that's out of reach, as README.md defines it, adds next to nothing to the time and
    memory, and keeps its part of the report, table of years included. Only an extra trip to a
    country that it covers can make it costly. Reach goes only by windows that end on or after the
    date of `ignore breaches before`, but an earlier year's row still costs what it did.
11. A day counts toward exactly one year of a yearly limit, and a year's chance depends only on that
    year's days.
12. A future that breaks two years is in both of their rows, but counts once in the limit's chance.
13. A yearly limit stays quick even within reach: two years of weekly trips with four outcomes each,
    and an extra trip among them, take under five seconds. Long delays, or several yearly limits
    within reach together, may be costly.
14. `ignore breaches before` never takes a day out of any count, and leaves the table of years as
    it is.
15. Moving its date later never raises a risk or shortens an extra trip.
16. A plan without that line gets the chances, dates and trip lengths that it got before there was
    one, as quickly.
17. A plan costs about the sum of what its groups of limits cost alone, for every kind of limit,
    extra trips included. README.md defines a group.
18. A warning changes no verdict or exit code.

## Other rules
- A limit is for any so many days, any 1 to 120 months, or each year. There are no weighted days.
- A year's start is a month's full name and then the day in digits. One that not every year has is
  refused.
- A year or window that would begin before 0000-01-01 begins on that day, and so does its row.
- A limit that can't be broken, such as 180 days in any 90, is refused as a likely slip. That goes
  by its longest window, so 365 days in each year is accepted, though only a leap year can break it.
- An outcome listed at 0% is refused. If a trip's odds add up to 100%, it never goes as planned.
- Countries are matched by name, ignoring case, spaces, punctuation, symbols and invisible
  characters. Accents count. A name with nothing else in it is refused.
- Travel to a country that no limit covers isn't counted, and a warning under the verdict names it.
  It doesn't stop the report, since real travel records are full of such countries.
- Warnings of one kind go by limit, then by "Not counted" country, then by listed name.
- Lines end in LF or CR LF. Any other line break within a line is refused, and so is a colon, a
  percent sign, a fraction or the words "ignore breaches before" in a country's name, since these
  could hide one line in the line before it. A line that has run into a comment is part of the
  comment.
- A comment ends a trip only if it's a commented-out trip, as README.md defines one. A byte order
  mark before its word `trip` is passed over, since a real `trip` line may begin with one.
- The lines under a trip are alternatives, so their odds add up. Different trips are independent.
- There's no cap on the number of trips.
- Trips never shorten or move each other. A day with trips to two countries counts in both, but only
  once toward a limit that covers both.
- The adviser gives an extra trip's country and first day. The tolerance applies to the overall risk
  with that trip, and not to the risk that it adds.
- A risk that equals the tolerance is within it. A plan that's already above it has room for no
  extra trip.
- Today's date plays no part. `past` is a trip with no odds, whatever its dates.
- A breach in past travel counts, however old it is, unless `ignore breaches before` leaves it out.
- That line's date may be any in the calendar. An extra trip that starts before it can run over a
  limit until then, since those breaches are ignored too. Planned travel before the date is warned
  of even if it's sure to be canceled, or no limit covers its country.
- Dates run to 9999-12-31. An extra trip that could last until then is of "any length".
