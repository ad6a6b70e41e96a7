# Notes

## Open questions about the spec
- **Does "builds as it is" cover a program that takes a tolerance apart?** We took the floor's ticket to mean one that declares tolerances. A percent with a floor is a third case of `Tolerance`, so a caller's own `match` on one needs an arm for it, unless it has an `else`. The alternative is a `floor` field on `Total`. That would break a pattern that names all of a Total's fields instead, and would allow a floor under an absolute tolerance.

## Rules that must always hold
1. A record that breaks a hard rule comes before every record that doesn't, and is never dropped in silence. No floor excuses it.
2. Opposite deviations never cancel to hide each other, and rounding never hides one either.
3. If the budget runs out, I'm told every total that is still outside its tolerance. If I'm told of none, they all fit the tolerances as they stand now, with or without floors.
4. I'm never asked for more reviews than the budget has left, nor to check a record twice.
5. The list stops when the totals fit: a record that breaks no rule is listed only for a total that is still outside its tolerance.
6. The list always reflects the latest corrections, and a refused one changes nothing.
7. A tolerance with a floor is never below its floor or its percent, and is always one of the two.

## Other rules that a user would notice
- A likely error is the whole gap between the reported and the expected value, with no model of how often a gap turns out to be real change.
- A blank counts as 0. So all of a new business's reported value is in doubt, and so is all that was expected of a question left unanswered.
- A weight isn't doubted. It comes from the sample design, and a custom rule can check it.
- A record that's too large to add up is refused, and isn't listed, even if it breaks a hard rule. A floor changes nothing about what's too large.
- The list is greedy, and can run out of budget when another list would fit. It matters more that a larger budget only adds to its end.
- `:enough` is judged by the tolerances as they stand, and not by what the picks may do to them. The user plans again before publishing.
- Records that break a hard rule count against the budget. If there are more of them than it allows, the result names those left over.
- A reviewer can't pass a record that breaks a hard rule. The review is refused, and the record keeps its place.
- A review vouches for the whole record, even if it corrects only one value.
- Every reviewed record uses one review of the budget, whether or not it was listed, and however often it's corrected.
- A correction is still taken once the budget is spent. A shortfall's `more_reviews` then includes the reviews that went over.
- A weight may be 0 or negative, as calibrated weights can be. It has six decimal places.
- A total that covers no record fits. A variable or a group that the survey doesn't declare is refused, and names are compared exactly.
- A tolerance in percent is of the total of the expected values, with a reviewed record's checked value in place of its expected one. It's taken of that exact total without its sign, and is then rounded down.
- A total may have its own floor under a tolerance in percent. The floor is an amount in the total's unit, can't be negative, and is for the sum of the total's effects, not for each record.
- The larger of the floor and the percent is the total's tolerance in whether it fits, in the ranking, in its standing and in a shortfall. It follows every added record and every review, so it can rise above the floor and fall back to it.
- A floor of 0 gives the same answers as the plain percent. For ranking, a tolerance of 0 is taken as 0.0001.
- An estimate is added up exactly, and then rounded to four places, with ties going to the even digit.
