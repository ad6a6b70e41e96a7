# Reviews

## 2027-01-08, at 28b3cb1
**No bug was found.**

### What was tried
- A caller was compared with a new model in exact fractions, over 2,000 random rounds. All 120,000 calls agreed, and so did the plan after each. They had every kind of rule and tolerance, ranges, suggestions, put-off records, refusals and overspent budgets, with many ties, blanks, repeated groups, zero and negative weights, and amounts at both limits.
- Reranks were timed with and without ties, with up to all of the records put off, and with all breaking a rule. The slowest took 2.9 s for 10,000 records of 300 questions, and 1.9 s for 500,000 records of 5.
- slow/importer.sh passes, so README.md's examples print what they say.
- The gaps that README.md, NOTES.md and the claims name were tried, with the results below.

### For the owner to decide
Each of these follows the written rules, but could hurt a user. Every record has a weight of 1 and expects 100, and the budget is 50.

1. **Should there be a limit on how many records replace a put-off one?** A total allows 20,000. One record reports 19,100, and 9,999 report 101. The list is that one record. Put it off, and 8,999 reviews are needed: the plan lists 50 records with an effect of 1 each, names the total, and mentions the put-off record nowhere. Had it reported 20,101, the list would still be that one record. The ticket's step 2 guards against a long list only when the put-off effects are over the tolerance, and not when they're just under it.
2. **Should others replace a put-off record that has to be listed anyway?** Take the same round, with that record alone in a subgroup whose total allows 100. Once it's put off, the full list has 9,000 records and ends with it, though it alone would make both totals fit. This is the ticket's case 5 at full size.
3. **Should put-off records that break a rule still use the budget?** This is the open question in NOTES.md. With a `:required` rule, every blank return breaks it, and those may well be the respondents who can't be reached. Fifty blank returns, all put off, took all 50 places, and a record that reported 100,000 went unlisted. Its total was named.
4. **Should a plan warn when a total trusts much more than its tolerance?** With a range of 0% to 10% and a tolerance of 1%, 10,000 records that each report 110 give `:enough` and no picks. The total trusts 100,000, which is ten times its tolerance, and only `trusted` shows it. README.md warns of this.
5. **Should a suggestion resist wild values beyond its trim?** Of 19 records, 17 report 104 and two report 100,000. A trim of 5 drops none, and suggests 4% to 99,900%. With that set, a total that allows 100,000 trusts both errors, and its list goes from one record to none. README.md warns of this too.
6. **Should correcting one value vouch for the rest?** A record reports 100,000 for two variables. Correct one, and the plan is `:enough` with no picks, while the other total is still 99,900 off and allows 1. README.md and NOTES.md both say so.

The limits that the owner has already settled behave as README.md says: a wrong weight can widen a tolerance and hide another record's error, a review can shrink a tolerance after `:enough`, a record that's too large is refused, and the greedy list can run out of budget when another would fit.
