# Reviews

## 2027-01-09, at c18407f

No bug found.

### What was tried
- 6,000 random plans against a new brute-force model, comparing the whole report. They mixed the
  three kinds of limit, overlaps, long delays, leap days and extra trips, with the lines in any
  order. Most ignored old breaches, often from a trip's first or last day. All agreed.
- The `ignore` line misworded, at both ends of the calendar, and between a trip and its outcome.
- Odd chances and spellings, the longest window of each of 1 to 120 months, and commenting out
  `trip` lines that have odd spaces or invisible characters.
- A plan given twice, cut short at every byte and read through a link, a report piped back in, and
  a full disk.
- Speed. Two years of weekly trips under a yearly limit, with an extra trip, took at most 1 s with
  or without `ignore`, and 2.7 s with delays of 30 days. 100,000 trips out of reach took 0.4 s.

### For the owner to decide
README.md or NOTES.md allows each of these, but each could hurt a user. The worst is first.

1. **A misspelling can give "Certain to comply" with no warning under the verdict,** if another
   limit spells the country rightly. This stay of 121 days breaks the first limit as it was meant.
   The only sign is "Not counted: Spain", a line that's normal in a plan with several limits.

       limit 90 days in any 180: France, Spian
       limit 182 days in each year: Spain
       trip 2027-02-01 to 2027-06-01: Spain

2. **`ignore breaches before` also hides breaches that are still to come.** This plan offers 334
   days in France at a risk of 0%. Likewise, with 2062 typed for 2026, a planned `trip` of 182 days
   is "Certain to comply". The report gives the date, as the ticket asks. Should it warn when a
   `trip` or `extra` starts before it?

       limit 90 days in any 180: France
       ignore breaches before 2028-01-01
       extra from 2027-02-01: France

3. **Ordinary plans under a rolling limit can take gigabytes, with no answer or warning.** Each trip
   here is to Spain, with `10% canceled`, `10% delayed 7 days` and `10% extended 3 days`.
   - Under 183 days in any 365, 24 trips of four days, one every 30 days from 2027-01-04, are
     answered at once. Add `trip 2020-01-01 to 2020-06-01: Spain` with `10% extended 40 days`, and
     the run was stopped after 45 s and 8 GB. That trip shares no window with the others, which
     can't break the limit, so the risk is just its own 10%.
   - The same 24 trips with `extra from 2028-01-01: Spain` instead were stopped at 20 s and 6 GB.
   - Under 90 days in any 180, a year of five days in every fortnight was stopped at 20 s and 8 GB.

4. **A trip that's commented out with a word before it gives its outcomes to the trip above.** This
   is "Certain to comply", though the first trip has 95 days. `# trip 2027-…` would be refused.

       limit 90 days in any 180: France
       trip 2027-01-01 to 2027-04-05: France
       # dropped: trip 2027-09-01 to 2027-09-05: France
         100% canceled

5. **A line that has run into a comment is lost without a word,** as in
   `# notepast 2026-01-01 to 2026-05-01: France`, whose 121 days aren't counted.

## 2027-01-09, at c7468b6

No bug found. This review looked where the one above didn't.

### What was tried
- Large numbers, since the library's `gcd` isn't proved. 5,000 plans had odds and tolerances of up
  to thousands of digits, many beside powers of two. Each whole report agreed with Python's
  fractions.
- 200 plans too large for brute force, against a new day-by-day model. Each had 50 to 104 uncertain
  trips under a yearly limit and an extra trip, and about half had `ignore`. Each whole report
  agreed.
- 460 plans without `ignore`, through the program as it was before that ticket (534587c). The
  reports were the same, and the total time was within 5%.
- The five seconds of rule 13, on 240 plans whose trips each had their own odds, delays of up to 14
  days and extensions of up to 60. The slowest took 1.5 s. Forty years of weekly trips took 3.3 s.
  400 limits, a record of 10,000 stays and stays that run to the year 9999 each took under 1 s.
- Dates, odds and counts in other notations, and names with decomposed accents, other scripts or
  terminal escapes. Each was read rightly, refused or warned of.
- The command line: odd file names, a folder, a terminal, slow and non-blocking pipes, closed
  streams, UTF-16, and a report appended to its own plan.

### For the owner to decide
README.md or NOTES.md allows each of these too. They're numbered on from the five above, which still
stand, and the worst is first.

6. **The report doesn't say that extra trips are alternatives.** This is "Certain to comply", and
   offers 90 days for each with "Overall risk with it: 0%". A client who takes both is sure to be in
   breach on 2027-05-10. Only README.md says that each is answered by itself. Should the report?

       limit 90 days in any 180: France
       extra from 2027-02-01: France
       extra from 2027-05-10: France

7. **`ignore` can clear a tax year that's still running.** With today's date in that line, this is
   "Certain to comply" and "No listed combination breaks it". Only the row under those words shows
   that the present year has 259 days, with a chance of 100%. That's as the ticket asks. Should the
   verdict warn when the year that holds the date is already over its limit?

       limit 182 days in each year from April 6: Spain
       ignore breaches before 2027-01-09
       past 2026-04-06 to 2026-12-20: Spain

8. **Two limits that share no country can take gigabytes together, though each is instant.** Give
   France and the UK a limit each of 90 days in any 180. Each has 12 trips of 12 days, one every 30
   days, from 2027-01-04 for France and 2027-01-18 for the UK, with the three outcomes of gap 3.
   Either country alone takes 0.01 s, and has a risk p of 603203/3125000000. Together they were
   stopped after 14 s and 6 GB, though they're independent, so the risk is just 1 - (1 - p)². With
   the UK instead under 182 days in each year, and 52 weekly trips of three days, it takes 6 s.

9. **A trip that's pasted twice is taken for two, with no warning.** Its days count once, but its
   odds are drawn twice, so this has a risk of 75% where one copy has 50%.

       limit 90 days in any 180: France
       trip 2027-01-01 to 2027-04-05: France
         50% canceled
       trip 2027-01-01 to 2027-04-05: France
         50% canceled
