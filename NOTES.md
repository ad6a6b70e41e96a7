# Notes

## Open questions about the spec
- **What is a likely error?** We take the whole gap between the reported and the expected value, with no model of how often a gap turns out to be real change. That errs toward more reviews.
- **What about a blank?** It counts as 0. So all of a new business's reported value is in doubt, and so is all that was expected of a question left unanswered.
- **A tolerance in percent is a percent of what?** Of the total of the expected values, with a reviewed record's checked value in place of its expected one. If it were of the reported total, one huge error would widen the tolerance that is meant to catch the others.
- **Do records that break a hard rule count against the budget?** Yes, since a person has to inspect them too. If there are more of them than the budget allows, the result names those left over.
- **May a reviewer pass a record that breaks a hard rule?** No. The review is refused, and the record keeps its place.

## Rules that must always hold
1. A record that breaks a hard rule comes before every record that doesn't, and is never dropped in silence.
2. Opposite deviations never cancel to hide each other, and rounding never hides one either.
3. If the budget runs out, I'm told every total that is still outside its tolerance. If I'm told of none, they all fit.
4. I'm never asked for more reviews than the budget has left, nor to check a record twice.
5. The list stops when the totals fit: a record that breaks no rule is listed only for a total that is still outside its tolerance.
6. The list always reflects the latest corrections, and a refused one changes nothing.

## Other rules that a user would notice
- Every reviewed record uses one review of the budget, whether or not it was listed, and however often it's corrected.
- A correction is still taken once the budget is spent. A shortfall's `more_reviews` then includes the reviews that went over.
- A review vouches for the whole record, and not only for the values that it changed.
- A weight may be 0 or negative, as calibrated weights can be. It has six decimal places.
- A total that covers no record fits. A variable or a group that the survey doesn't declare is refused, and names are compared exactly.
- A tolerance in percent is taken of the exact expected total without its sign, and is then rounded down. Near 0, as for a net profit, it allows almost nothing, so an absolute one suits better.
- For ranking, a tolerance of 0 is taken as 0.0001.
- An estimate is added up exactly, and then rounded to four places, with ties going to the even digit.
