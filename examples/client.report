At risk, but within the tolerance of 10%.
Overall risk: about 6.96% (exactly 167/2400)

France, Italy, Spain: at most 90 days in any 180
  Not counted: United States
  Chance of a breach: 3.75%
  First breach  Chance  By then
  2027-04-06      0.5%     0.5%
  2027-04-08     3.25%    3.75%

United States: at most 35 days in any 365
  Not counted: France, Spain, Italy
  Chance of a breach: about 3.33% (exactly 1/30)
  First breach       Chance      By then
  2027-07-19    about 3.33%  about 3.33%

Any limit, counting each future once
  Chance of a breach: about 6.96% (exactly 167/2400)
  First breach       Chance      By then
  2027-04-06           0.5%         0.5%
  2027-04-08          3.25%        3.75%
  2027-07-19    about 3.21%  about 6.96%

Extra trip to France from 2027-06-01
  Assumes that no other extra trip is taken.
  Longest within the tolerance: 46 days, through 2027-07-16
  Overall risk with it: about 6.96% (exactly 167/2400)
  With one more day: about 61.33% (exactly 46/75)

Extra trip to United States from 2027-10-01
  Assumes that no other extra trip is taken.
  Longest within the tolerance: 4 days, through 2027-10-04
  Overall risk with it: about 6.96% (exactly 167/2400)
  With one more day: 100%
