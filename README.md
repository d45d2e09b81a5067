# Days Abroad at Risk

This command is for advisers whose clients have to keep their days in a country under some limit.
You enter the limits, the client's past travel, and planned trips that may be canceled, delayed or
extended. It finds the exact chance that a limit is broken, when that would first happen, and how
long one more trip can safely be. It knows no law, so it checks only the limits that you enter.

## A first plan

This plan is in [examples/first.plan](examples/first.plan). The client may spend 90 days in any 180
in France and Spain together, and accepts a 10% risk of breaking that limit. She has been to France,
has an uncertain trip to Spain ahead, and asks how long she could stay in France from June 1.

    tolerance 10%
    limit 90 days in any 180: France, Spain
    past 2026-11-02 to 2026-12-11: France
    trip 2027-02-15 to 2027-03-31: Spain
      10% canceled
      5% extended 14 days
    extra from 2027-06-01: France

Build the program, and run it on the plan:

    stet release -o out/days-at-risk
    out/days-at-risk examples/first.plan

It prints this report:

    At risk, but within the tolerance of 10%.
    Overall risk: 5%

    France, Spain: at most 90 days in any 180
      Chance of a breach: 5%
      First breach  Chance  By then
      2027-04-06        5%       5%

    Extra trip to France from 2027-06-01
      Longest within the tolerance: 45 days, through 2027-07-15
      Overall risk with it: 5%
      With one more day: 90%

So the limit is broken only if the trip to Spain is extended, and then on April 6. A stay in France
from June 1 can last 45 days. [examples/client.plan](examples/client.plan) is a larger plan, and
[examples/client.report](examples/client.report) is its report.

The chances, dates and trip lengths are proved right for every plan, once it has been read. Reading
the plan, wording the report and the program's speed are only tested.

The rest of this page is for looking things up, and [NOTES.md](NOTES.md) has the rarer rules.

- [Running it](#running-it)
- [Writing a plan](#writing-a-plan): [limits](#limits), [trips](#trips-and-their-odds),
  [extra trips](#extra-trips-and-the-tolerance), [old breaches](#old-breaches),
  [comments](#comments)
- [Reading the report](#reading-the-report): [warnings](#warnings), [years](#the-table-of-years)
- [Which plans are costly](#which-plans-are-costly)
- [What is proved and what is tested](#what-is-proved-and-what-is-tested)
- [Where things are in the code](#where-things-are-in-the-code)

## Running it

The command reads the plan from the file that you name, or from standard input if you name none.

| Exit code | Meaning |
|-|-|
| 0 | It printed a report, whatever the verdict. |
| 1 | The plan has a mistake, which the message describes. |
| 2 | The command line is wrong, or the file can't be read. |
| 3 | The report couldn't be written. |
| 141 | The report's reader closed the pipe. |

## Writing a plan

A plan needs at least one limit, and can have any number of limits, trips and extra trips.

### Limits

    limit 90 days in any 180: France, Spain
    limit 183 days in any 12 months: Portugal
    limit 182 days in each year: Spain
    limit 182 days in each year from April 6: United Kingdom

- The days in all of a limit's countries count together. A limit of 90 days is broken by the 91st.
  There are no weighted days.
- Countries are matched by name, without regard to case, spaces or punctuation.
- A window can be of 1 to 120 months. It begins the day after the same date that many months
  earlier, or after that month's last day if it has no such date. So one month ending on March 30
  begins on March 1.
- A year starts on January 1, unless you name another date, which can be any but February 29. Its
  count starts afresh then, so a trip across that date is split between two years, and an extra trip
  can outlast the days allowed.

### Trips and their odds

    past 2026-11-02 to 2026-12-11: France
    trip 2027-02-15 to 2027-03-31: Spain
      10% canceled
      15% delayed 21 days
      5% extended 14 days
      1/30 delayed 7 days and extended 7 days

- A trip's first and last days both count.
- A delay moves the whole trip, and an extension moves only its end.
- The lines under a trip are alternatives. With whatever chance is left, it goes as planned.
  Different trips are taken to be independent.
- A trip that's entered twice is two trips, each with its own odds, and there's no warning. Its days
  count once, but if each copy is `50% canceled`, the client travels with a chance of 75%.

### Extra trips and the tolerance

    tolerance 10%
    extra from 2027-06-01: France

- The tolerance is the overall risk that the client accepts. It's 0% if you leave it out.
- An `extra` line asks how long a trip from that day could be. The tolerance applies to the overall
  risk with that trip, and not to the risk that it adds.
- Each extra trip is answered by itself, as a sure trip on top of the `past` and `trip` lines. If
  there are several, the report says under each that it assumes that no other is taken.

### Old breaches

A breach in past travel counts, however old it is. This line leaves out old overstays that have been
dealt with:

    ignore breaches before 2026-01-01

- A breach then comes on the first day, on or after that date, when the client is in one of the
  limit's countries and the window, or the year so far, holds too many days.
- Days before the date still count. So a stay that's over the limit and runs across the date is a
  breach on the date itself, and a client who has left by then is in breach only if she's back while
  the count is too high.
- The report gives the date under the overall risk, and goes by the breaches that are left. Such a
  plan is never called certain to comply. At best, no listed combination breaks a limit "on or
  after" the date.
- Give the line once at most, anywhere in the plan. It ends the trip above it.

### Comments

A comment runs from `#` to the end of its line, and changes nothing unless it's a commented-out
trip. That's a line with only a comment on it, where after any `#` signs and spaces come the word
`trip`, in any case, then spaces, and then a digit. It ends the trip above, and an outcome after it,
before the next real `trip` line, is a mistake.

So comment out a trip's outcomes with it, and keep old dates at the end of a line or as
`# was trip 2027-02-20`. A comment like that one doesn't end a trip, so any outcomes under it belong
to the trip above.

## Reading the report

The report gives the verdict, then each limit's chance of a breach with the dates on which it could
first come, then the same for all the limits together, and then the extra trips. A percentage that
was rounded says so, and a total also has its exact fraction.

Under each limit, "Not counted" names the countries in your trips that it doesn't cover. Read that
line, since it's where a misspelling shows.

### Warnings

Warnings come under the overall risk, in this order. Identical ones are printed once, and none
changes the verdict or the exit code.

1. No limit covers a country that you travel to, so days there aren't counted.
2. Under a yearly limit, the year that holds the `ignore` date already has too many days as entered
   before that date.
3. A `trip` or `extra` line starts before the `ignore` date, as entered. `past` lines don't count.
4. A limit leaves out a country that you travel to, of four or more characters, and lists a name
   that's one slip from it: a character added, dropped or changed, or two neighbors swapped. Names
   are compared and measured as they're matched, without case, spaces or punctuation. This is a
   guess. It misses worse slips, and it also warns of Iceland and Ireland.

### The table of years

A yearly limit's part ends with a row for each year that has a counted day, as entered or in any
outcome. Extra trips play no part in it, and nor does `ignore breaches before`.

    Year from   Days as entered        Chance
    2026-04-06               46           35%
    2027-04-06               41  about 43.33%

"Days as entered" has every `past` and `trip` line on its own dates, whatever its odds. "Chance" is
the chance that this year's count passes the limit, whether or not an earlier year's did. So the
rows can add up to more than the limit's chance, where a future counts once.

## Which plans are costly

Most of the cost comes from uncertain trips that share a rolling window, under a limit that they
could break. About a dozen of those can use up the memory, and the program gives no warning first.

### Limits that are out of reach

A limit is *out of reach* if it would hold even with the client there on every day that any outcome
covers. Such a limit adds next to nothing to the time and memory, however many trips it covers: a
plan of 100,000 trips under three of them takes about half a second and 90 MB, or under a second
if they go by years or months.

With `ignore breaches before`, reach goes only by windows that end on or after the date, and days
too early for any of those windows are forgotten. But an old year's row in a table costs what it
would without the line.

### Groups of limits

Limits form a *group* when they share a country, directly or through other limits. A limit that's
out of reach links no others, unless an extra trip goes to a country that it covers.

A plan costs about the sum of what its groups cost alone, extra trips included, so the sections
below are about one group. Sixty countries, each with a limit within reach and twelve uncertain
trips, take about a second.

Once one limit is sure to be broken, the overall risk isn't followed past that day. But a breach
that's sure only through several limits together may cost the sum of the groups.

### Yearly limits

A yearly limit is quick even within reach, since only the number of a year's days so far matters.
Two years of weekly trips with four outcomes each, and an extra trip among them, take a quarter of a
second. Two things slow that down. A delay that jumps over other trips can double the time for each:
with delays of 30 days, that plan takes 2 seconds. And a group's limits that are within reach
multiply their counts: with years from both January 1 and April 6, it takes 6 seconds.

### Rolling limits

A rolling limit within reach can be costly, even if it turns out that no combination breaks it. Time
then depends on how many uncertain trips share a window as it rolls past them. With four outcomes
each, six such trips take well under a second, nine take seconds, and twelve take over a minute and
8 GB. One long delay or extension can bring a limit within reach.

### Extra trips

Each extra trip repeats its group's work for up to about twenty lengths, or forty if it can last for
centuries, none more than twice the answer. It rolls the window further, so a long answer can cost
far more than the plan alone. It also brings the limits that cover its country within reach as it
grows. So two years of uncertain monthly trips to Spain, far below 183 days in any 365, are answered
at once, but an extra trip to Spain in the midst of them can run out of memory.

## What is proved and what is tested

### Proved

The proofs compare the program with [src/futures.stet](src/futures.stet), which says what a plan
means by going through each combination and each window. There a day counts once however many trips
cover it, and a future counts once however many limits or years it breaks. Where each window begins
is said by `Window.start` in [src/windows.stet](src/windows.stet), from the lengths of the months.

The following is proved for every plan once it has been read, with any mix of the three kinds of
limit. Breaches that the plan ignores are left out, except from certainty and the table of years.

- The report begins "Certain to comply" exactly when the plan has no `ignore` line, and no listed
  combination has too many days in any window, on any date. With that line, it begins "No listed
  combination breaks any limit on or after" exactly when that's so. Otherwise it begins by saying,
  rightly, whether the overall risk is within the tolerance.
- The chance of a breach is exact, for each limit and for all together. So are the dates on which a
  first breach could come, and the chance of each. No shortcut that's taken for speed changes them.
- Each outcome of a trip keeps the chance that it was given.
- An extra trip is within the tolerance at the length that's found and at every shorter one, and at
  no longer one. "None" and "any length" are right too, and the risks found for the trip are exact.
- Each day is in exactly one year of a yearly limit. Its table has just the years with a counted
  day, in date order. Each has the right days as entered and its exact chance, which depends only
  on that year's days.
- Every limit has the plan's date for old breaches, and ignoring them takes no day out of a count.
  If none is ignored, a limit is broken as soon as any window has too many days.
- Moving the date for old breaches later never raises a risk or shortens an extra trip. It lowers a
  risk by no more than the chance of a breach before the new date.
- A year is found to be already over exactly when it has too many days as entered before the date.
- The countries that are found for the first warning and for "Not counted" include that of every
  trip that's left out, and none that's counted.
- Arithmetic on chances is exact. A chance is rounded to the nearest 0.01%, but never to 0% or 100%.
- The program doesn't go through the combinations for a limit that's out of reach, except for an old
  year's row in its table. An extra trip's days count toward reach, at each length that's tried.
  After one day, no length is tried that's more than twice the answer.
- It never goes through the combinations for limits of different groups together.

The proofs are about runs that finish. They don't show that there's enough time or memory, or that
no check below stops the program. They rely on the claims of Stet's library for big integers.

### Only tested

- Reading a plan is only tested. That covers its dates, odds and comments, what a delay or an
  extension does, the chance that's left for going as planned, which spellings name the same
  country, and which limits are refused as unbreakable.
- So is the report after its first words. That covers putting each answer in its place, the "By
  then" column, the warnings, which names are one slip apart, when planned travel starts, the lines
  that name uncounted countries and the date for old breaches, and writing out dates, lengths and
  chances, with fractions in their lowest terms.
- So is the speed of large plans. It comes from following combinations as one when no later window
  can tell them apart, from taking little time to find which limits are out of reach, and from
  following a group just once unless an extra trip can change it.

The first two are tested by examples, and by drawing plans as text and comparing the whole report
with that of a slow model, which shares no code with the program. Those plans have up to five trips,
windows of up to 269 days or nine months, years that start among the trips, and delays that carry a
trip out of its window. Some ignore the breaches before a date among the trips, and some have
several groups or extra trips. Spellings, slips in names, commented-out trips and lines that have
run together are drawn too. Other mistakes in a plan are tested by examples and by damaging a
sample. Speed is tested on seventeen large plans.

### Checked on every run

The program checks that each trip's odds add up to exactly 1, that a chance is never above 100%, and
that reducing a fraction leaves nothing over. It stops if one of those checks fails.

## Where things are in the code

To check a change, run `stet prove --thorough` and then `stet test --thorough --scripts`.

| Job | Where |
|-|-|
| Reading a plan | `plan_file` and `joined_lines` |
| What a plan holds | `plan`, `limits`, `trips` and `countries` |
| Days, windows and chances | `days`, `windows` and `chance` |
| Following one group of limits | `sweep`, with `route` and `history`, which makes a `forecast` |
| Following all the limits | `groups`, and `outlook` for a whole plan |
| The report | `report`, with `years`, `extra_trip` and `slips` |
| What the claims compare with | `futures` and `calendar`, with the lemmas in src/proofs |
| The tests' plans and slow models | src/testing |
| Large plans for the built program | test/ |

The names are modules in src/. The spec functions and the two slow models look like copies of the
code on purpose. Don't merge them with it or with each other, since one slip would then change both.
