# Notes

## Open questions about the spec
None.

## Rules that must always hold
README.md defines a gap, an effect and what it means to fit.

1. A record that breaks a hard rule comes before every record that doesn't, and is never dropped in silence. No floor or range excuses it, and nor does putting it off.
2. No gap goes missing, cancels another or is hidden by rounding. A total's effect now, plus what it trusts, is exactly its effect without ranges, and no range hides a gap larger than its total's tolerance.
3. If the budget runs out, I'm told every total that is still outside its tolerance as it stands now. Any other total fits: whichever unlisted, unreviewed records should have had their expected values, it's off by no more than its tolerance plus what it trusts.
4. I'm never asked for more reviews than the budget has left, nor to check a record twice.
5. The list stops when the totals fit: a record that breaks no rule is listed only for a total that is still outside its tolerance.
6. The list always reflects the latest corrections and ranges, and a refused correction or list of ranges changes nothing.
7. A tolerance with a floor is never below its floor or its percent, and is always one of the two.
8. Putting off a record or bringing it back uses no review. It changes no estimate, tolerance, effect now, trusted sum or suggested range, nor any record's effects. Once every record is back, the plan is what it would be if I'd never put one off.
9. Every put-off record with an effect on a named total is listed or named, exactly once.
10. A round that's resumed as README.md says has the same plan and reviews left.

## Other rules that a user would notice
Neither SPEC.md nor README.md gives these.

- Names are compared exactly.
- A weight has six decimal places. It may be 0 or negative, as calibrated weights can be.
- An estimate is added up exactly before it's rounded, and a tie goes to the even digit.
- A tolerance in percent is taken of the exact total without its sign, and is only then rounded.
- A total judges whether to trust a gap by the rounded figures that a plan shows, so a tolerance of 0 trusts nothing. In a score, a tolerance of 0 is taken as 0.0001.
- A range's limit is for the value as it's reported, before its weight.
- A review is taken, and counted, even if its record wasn't listed or the budget is spent. A shortfall's `more_reviews` includes the reviews that went over.
- If several totals would be too large, a correction's refusal names the first that the record was already in, blank or not, or else the first.
- A suggestion with an unknown name or a bad trim is refused even if there are no changes. It isn't refused for a change that's too large but is dropped.
- 10,000 records that each have 5 of 2,000 products load and plan within 2 s and 300 MB, with or without ranges. 10,000 returns of 1,000 questions, each with one total, rerank within 3 s when 3,000 are blank.
- A change to the package may add a case or a field to its types, so a caller that takes them apart may need a new arm or field.
