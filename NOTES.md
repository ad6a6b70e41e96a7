# Notes

## Open questions about the spec
- **What is a likely error?** We take the whole gap between the reported and the expected value, with no model of how often a gap turns out to be real change. That errs toward more reviews.
- **What about a blank?** It counts as 0. So all of a new business's reported value is in doubt, and so is all that was expected of a question left unanswered.
- **A tolerance in percent is a percent of what?** Of the total of the expected values, with a reviewed record's checked value in place of its expected one. If it were of the reported total, one huge error would widen the tolerance that is meant to catch the others.
- **Do records that break a hard rule count against the budget?** Yes, since a person has to inspect them too. If there are more of them than the budget allows, the result names those left over.
- **May a reviewer pass a record that breaks a hard rule?** No. The review is refused, and the record keeps its place.
- **Should `:enough` allow for what the picks may do to a tolerance in percent?** Today it doesn't. One shop reports 0 for an expected 1,000,000, and another 10,000 for an expected 1,000. At 2%, only the first is listed, and the outcome is `:enough`. Confirm that it closed, and the total has 9,000 in doubt against a tolerance of 20. Taking the smallest tolerance that the picks could leave would warn of that at once, but would make some lists longer.
- **Should a weight be doubted?** Today it isn't. A weight of 1,000 typed for 1 has no effect if the record reports what was expected. It also widens a tolerance in percent, and so can hide other records' errors. Only a custom rule catches it. The alternative is to ask for an expected weight.
- **What about a record that's too large to add up?** `add` refuses it, so it's never listed, even if it breaks a hard rule. One that only just fits can get the next, ordinary record refused. A 15-digit reference number typed as sales, with a weight of 10, is enough. To list such records, a plan would need wider numbers than an Amount.
- **Should every total count the same when the budget is short?** Today it does. A subgroup with nothing expected has a tolerance in percent of 0, so a new stall there with sales of 6 outranks an error of 999,000 in an overall total whose tolerance is 20. The alternatives are a priority for each total, or a floor under a tolerance in percent.
- **Is a greedy list good enough?** It can run out of budget when another list would fit. With two totals that each allow 6, and records with effects of (6, 6), (10, 0) and (0, 10), it needs three reviews, though the last two records would do. Dropping the picks that later ones make needless would help, but a larger budget would then no longer only add to the list.
- **Does correcting one value vouch for the rest of the record?** Yes. A second error in that record stays in its total, and is no longer counted as in doubt. The alternative is to review each variable separately.

## Rules that must always hold
1. A record that breaks a hard rule comes before every record that doesn't, and is never dropped in silence.
2. Opposite deviations never cancel to hide each other, and rounding never hides one either.
3. If the budget runs out, I'm told every total that is still outside its tolerance. If I'm told of none, they all fit the tolerances as they stand now.
4. I'm never asked for more reviews than the budget has left, nor to check a record twice.
5. The list stops when the totals fit: a record that breaks no rule is listed only for a total that is still outside its tolerance.
6. The list always reflects the latest corrections, and a refused one changes nothing.

## Other rules that a user would notice
- Every reviewed record uses one review of the budget, whether or not it was listed, and however often it's corrected.
- A correction is still taken once the budget is spent. A shortfall's `more_reviews` then includes the reviews that went over.
- A weight may be 0 or negative, as calibrated weights can be. It has six decimal places.
- A total that covers no record fits. A variable or a group that the survey doesn't declare is refused, and names are compared exactly.
- A tolerance in percent is taken of the exact expected total without its sign, and is then rounded down. Near 0, as for a net profit, it allows almost nothing, so an absolute one suits better.
- For ranking, a tolerance of 0 is taken as 0.0001.
- An estimate is added up exactly, and then rounded to four places, with ties going to the even digit.
