# Days Abroad at Risk

Finds the exact chance that uncertain trips break a day-count limit in any rolling window, when that
would first happen, and how long a new trip can safely be. It knows no law: you enter the limits.

    stet release -o out/days-at-risk
    out/days-at-risk examples/client.plan

That prints [examples/client.report](examples/client.report). With no file, it reads standard input.
It exits with 0 after any report, 1 for a mistake in the plan, 2 for a wrong command line or a file
that it can't read, and 3 if the report couldn't be written.

## Writing a plan

    tolerance 10%                              # the overall risk that the client accepts
    limit 90 days in any 180: France, Spain    # days in these countries count together
    past 2026-11-02 to 2026-12-11: France
    trip 2027-02-15 to 2027-03-31: Spain
      10% canceled
      15% delayed 21 days                      # moves the whole trip
      5% extended 14 days                      # moves only its end
      1/30 delayed 7 days and extended 7 days
    extra from 2027-06-01: France              # asks how long this trip could be

- Give any number of limits, trips and extra trips. The tolerance is 0% if you leave it out.
- A trip's first and last days both count. A limit of 90 days is broken by the 91st.
- The lines under a trip are alternatives. With whatever chance is left, it goes as planned.
  Different trips are taken to be independent.
- Each extra trip is answered by itself, as a sure trip on top of all the others.

The report gives the verdict, then each limit's chance of a breach with the dates on which it could
first come, and the same for all the limits together. A percentage that was rounded says so, and a
total also has its exact fraction.

Time depends on how many uncertain trips share a window as it rolls past them. With four outcomes
each, six such trips take well under a second, nine take seconds, and twelve take over a minute and
8 GB. Each extra trip repeats that work up to about ten times.

## How sure it is

Proved, for every input:
- Adding a trip to a set of days adds just its days, and a day that's covered twice counts once.
- In the stretch of days that's searched, the breach that's found is the first day whose window is
  over the limit. If none is found, there's none in that stretch.
- Shortening a history, so that it can merge with others, changes the count of no window that it's
  asked to keep.
- A chance is compared with the tolerance exactly, and is never rounded to 0% or 100%.
- When the extra trip has a longest length, its computed risk is within the tolerance, and that of
  one more day isn't.

Only tested, against a model that tries every combination, window and length on small plans:
- The chances and dates themselves, including which days are searched and which windows are kept.
- That a future which breaks several limits counts once, and that a plan is called certain to comply
  only when no listed combination breaks a limit.
- That no longer extra trip would do, and the answer "any length".

Reading a plan and wording the report are tested by examples. That a chance is never above 100% is
checked at run time.
