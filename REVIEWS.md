# Reviews

## 2027-01-09, at c18407f

No bug found.

### What was tried
- 6,000 random plans against a new brute-force model, comparing the whole report. They mixed the
  three kinds of limit, overlaps, long delays, leap days and extra trips, with the lines in any
  order. Most ignored old breaches, often from a trip's first or last day. All agreed.
- The `ignore` line misworded, at both ends of the calendar, and between a trip and its outcome.
- Odd chances and spellings, the longest window of each of 1 to 120 months, and commenting out
  `trip` lines that have odd spaces or invisible characters.
- A plan given twice, cut short at every byte and read through a link, a report piped back in, and
  a full disk.
- Speed. Two years of weekly trips under a yearly limit, with an extra trip, took at most 1 s with
  or without `ignore`, and 2.7 s with delays of 30 days. 100,000 trips out of reach took 0.4 s.

### For the owner to decide
README.md or NOTES.md allows each of these, but each could hurt a user. The worst is first.

1. **A misspelling can give "Certain to comply" with no warning under the verdict,** if another
   limit spells the country rightly. This stay of 121 days breaks the first limit as it was meant.
   The only sign is "Not counted: Spain", a line that's normal in a plan with several limits.

       limit 90 days in any 180: France, Spian
       limit 182 days in each year: Spain
       trip 2027-02-01 to 2027-06-01: Spain

2. **`ignore breaches before` also hides breaches that are still to come.** This plan offers 334
   days in France at a risk of 0%. Likewise, with 2062 typed for 2026, a planned `trip` of 182 days
   is "Certain to comply". The report gives the date, as the ticket asks. Should it warn when a
   `trip` or `extra` starts before it?

       limit 90 days in any 180: France
       ignore breaches before 2028-01-01
       extra from 2027-02-01: France

3. **Ordinary plans under a rolling limit can take gigabytes, with no answer or warning.** Each trip
   here is to Spain, with `10% canceled`, `10% delayed 7 days` and `10% extended 3 days`.
   - Under 183 days in any 365, 24 trips of four days, one every 30 days from 2027-01-04, are
     answered at once. Add `trip 2020-01-01 to 2020-06-01: Spain` with `10% extended 40 days`, and
     the run was stopped after 45 s and 8 GB. That trip shares no window with the others, which
     can't break the limit, so the risk is just its own 10%.
   - The same 24 trips with `extra from 2028-01-01: Spain` instead were stopped at 20 s and 6 GB.
   - Under 90 days in any 180, a year of five days in every fortnight was stopped at 20 s and 8 GB.

4. **A trip that's commented out with a word before it gives its outcomes to the trip above.** This
   is "Certain to comply", though the first trip has 95 days. `# trip 2027-…` would be refused.

       limit 90 days in any 180: France
       trip 2027-01-01 to 2027-04-05: France
       # dropped: trip 2027-09-01 to 2027-09-05: France
         100% canceled

5. **A line that has run into a comment is lost without a word,** as in
   `# notepast 2026-01-01 to 2026-05-01: France`, whose 121 days aren't counted.
