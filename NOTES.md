# Notes

## Open questions about the spec
None.

## Rules that must always hold
Whether a total fits goes by its effects, which are the gaps that it doesn't trust.

1. A record that breaks a hard rule comes before every record that doesn't, and is never dropped in silence. No floor or range excuses it, and nor does putting it off.
2. Opposite deviations never cancel to hide each other, and rounding never hides one either.
3. If the budget runs out, I'm told every total that is still outside its tolerance. If I'm told of none, they all fit the tolerances as they stand now, with or without floors and ranges.
4. I'm never asked for more reviews than the budget has left, nor to check a record twice.
5. The list stops when the totals fit: a record that breaks no rule is listed only for a total that is still outside its tolerance.
6. The list always reflects the latest corrections and ranges, and a refused correction or list of ranges changes nothing.
7. A tolerance with a floor is never below its floor or its percent, and is always one of the two.
8. No gap goes missing or cancels another: a total's effect now, plus what it trusts, is exactly its effect without ranges.
9. No range hides a gap larger than its total's tolerance.
10. Whichever unlisted, unreviewed records should have had their expected values, an unnamed total is off by no more than its tolerance plus what it trusts.
11. Putting off a record or bringing it back uses no review. It changes no estimate, tolerance, effect now, trusted sum or suggested range, nor any record's effects.
12. Once I've brought every record back, the plan is what it would be if I'd never put one off.
13. Every put-off record with an effect on a named total is listed or named, exactly once.
14. A round that's resumed as README.md says has the same plan and reviews left.

## Other rules that a user would notice
- A gap is the weighted distance between the reported and the expected value. On each total it's either trusted or an effect, whole.
- A blank counts as 0. So all of a new business's reported value is a gap, and so is all that was expected of a question left unanswered.
- A weight isn't doubted. It comes from the sample design, and a custom rule can check it.
- A record that's too large to add up is refused, and isn't listed, even if it breaks a hard rule. No floor or range changes what's too large.
- If several totals would be too large, a correction's refusal names the first that the record was already in, blank or not, or else the first.
- 10,000 records that each have 5 of 2,000 products load and plan within 2 s and 300 MB, with or without ranges. 10,000 returns of 1,000 questions, each with one total, rerank within 3 s when 3,000 are blank.
- The list is greedy, and can run out of budget when another list would fit. It matters more that a larger budget only adds to its end.
- `:enough` is judged by the tolerances as they stand, and not by what the picks may do to them. The user plans again before publishing.
- Records that break a hard rule count against the budget. If there are more of them than it allows, the result names those left over.
- A reviewer can't pass a record that breaks a hard rule. The review is refused, and the record keeps its place.
- A review vouches for the whole record, even if it corrects only one value.
- Every reviewed record uses one review of the budget, whether or not it was listed, and however often it's corrected.
- A correction is still taken once the budget is spent. A shortfall's `more_reviews` then includes the reviews that went over.
- A weight may be 0 or negative, as calibrated weights can be. It has six decimal places.
- A total that covers no record fits. A variable or a group that the survey doesn't declare is refused, and names are compared exactly.
- A tolerance in percent is of the total of the expected values, with a reviewed record's checked value in place of its expected one. It's taken of that exact total without its sign, and is then rounded down.
- A total may have its own floor under a tolerance in percent. The floor is an amount in the total's unit, can't be negative, and is for the sum of the total's effects, not for each record.
- The larger of the floor and the percent is the total's tolerance in whether it fits, in the ranking, in its standing and in a shortfall. It follows every added record and every review, so it can rise above the floor and fall back to it.
- A floor of 0 gives the same answers as the plain percent. For ranking, on the list or among a shortfall's put-off records, a tolerance of 0 is taken as 0.0001.
- An estimate is added up exactly, and then rounded to four places, with ties going to the even digit.
- A round starts with no ranges. A new list replaces the old one, and keeps the records, the reviews and the budget. A list with an unknown name, or a lowest above its highest, is refused whole.
- A value is judged only by the first range for its variable whose groups its record is all in. It's ordinary if 100 × (reported − expected) ÷ |expected| is in that range, ends included, compared exactly.
- Where the expected value is blank or 0, a value is ordinary if it's from 0 to the range's limit. That's the value as reported, before its weight.
- A value with no range is never ordinary. Nor is a reported blank, or any value of a record that breaks a hard rule.
- Each total trusts an ordinary value's gap, unless that gap alone is larger than its present tolerance. The gap is rounded up and the tolerance down, as a plan shows them, so a tolerance of 0 trusts nothing.
- A standing shows the sum of its trusted gaps, listed records' included. Ranges change no estimate or tolerance.
- A suggestion is made from the changes of the records in all its groups that have a reported value and a nonzero expected one, and break no hard rule. A reviewed record counts, with its checked value against its expected one. Weights don't matter.
- Of n changes, n × trim ÷ 100, rounded down, are dropped from each end. The range runs from the lowest left, rounded down to four places, to the highest, rounded up, and its limit is 0. With no changes, there's no suggestion.
- A suggestion is refused for an unknown name, or a trim that's negative or 50 or more, even if there are no changes. It's also refused if an end is too large for an amount, but not for a change that was dropped.
- A put-off record that breaks no rule is a last resort. The other records are chosen first, with the last resorts' effects still counted, so that others take their place.
- Where the last resorts' effects on a total add up to more than its tolerance, they're all left out of that total while the others are chosen. A trusted gap isn't in that sum.
- Last resorts come last, and only while a total is still outside with every effect counted. They're ranked by their effects on those totals, and the list is then cut to the budget. Standings and shortfalls always count every effect.
- Put-off records that break a hard rule go behind the other rule breakers, are ranked among themselves as those are, and take places in the budget. They're chosen ahead of any record that breaks no rule, so their effects aren't in the last resorts' sum.
- Each pick says whether it's put off. A record stays put off until it's brought back, or a review of it is accepted.
- Putting off or bringing back an unknown id is refused. Putting off a record that's reviewed or already put off changes nothing, and nor does bringing back one that isn't put off.
- A change to the package may add a case or a field to its types, so a caller that takes them apart may need a new arm or field.
