# Reviews

## 2027-01-08, at 28b3cb1
**No bug was found.**

### What was tried
- A caller was compared with a new model in exact fractions, over 2,000 random rounds. All 120,000 calls agreed, and so did the plan after each. They had every kind of rule and tolerance, ranges, suggestions, put-off records, refusals and overspent budgets, with many ties, blanks, repeated groups, zero and negative weights, and amounts at both limits.
- Reranks were timed with and without ties, with up to all of the records put off, and with all breaking a rule. The slowest took 2.9 s for 10,000 records of 300 questions, and 1.9 s for 500,000 records of 5.
- slow/importer.sh passes, so README.md's examples print what they say.
- The gaps that README.md, NOTES.md and the claims name were tried, with the results below.

### For the owner to decide
Each of these follows the written rules, but could hurt a user. Every record has a weight of 1 and expects 100, and the budget is 50.

1. **Should there be a limit on how many records replace a put-off one?** A total allows 20,000. One record reports 19,100, and 9,999 report 101. The list is that one record. Put it off, and 8,999 reviews are needed: the plan lists 50 records with an effect of 1 each, names the total, and mentions the put-off record nowhere. Had it reported 20,101, the list would still be that one record. The ticket's step 2 guards against a long list only when the put-off effects are over the tolerance, and not when they're just under it.
2. **Should others replace a put-off record that has to be listed anyway?** Take the same round, with that record alone in a subgroup whose total allows 100. Once it's put off, the full list has 9,000 records and ends with it, though it alone would make both totals fit. This is the ticket's case 5 at full size.
3. **Should put-off records that break a rule still use the budget?** This is the open question in NOTES.md. With a `:required` rule, every blank return breaks it, and those may well be the respondents who can't be reached. Fifty blank returns, all put off, took all 50 places, and a record that reported 100,000 went unlisted. Its total was named.
4. **Should a plan warn when a total trusts much more than its tolerance?** With a range of 0% to 10% and a tolerance of 1%, 10,000 records that each report 110 give `:enough` and no picks. The total trusts 100,000, which is ten times its tolerance, and only `trusted` shows it. README.md warns of this.
5. **Should a suggestion resist wild values beyond its trim?** Of 19 records, 17 report 104 and two report 100,000. A trim of 5 drops none, and suggests 4% to 99,900%. With that set, a total that allows 100,000 trusts both errors, and its list goes from one record to none. README.md warns of this too.
6. **Should correcting one value vouch for the rest?** A record reports 100,000 for two variables. Correct one, and the plan is `:enough` with no picks, while the other total is still 99,900 off and allows 1. README.md and NOTES.md both say so.

The limits that the owner has already settled behave as README.md says: a wrong weight can widen a tolerance and hide another record's error, a review can shrink a tolerance after `:enough`, a record that's too large is refused, and the greedy list can run out of budget when another would fit.

## 2027-01-08, at c9b3103
**No bug was found.** This review looked where the one above didn't.

### What was tried
- An importing program ran 500 whole rounds to their end, with 19,560 reviews, and with ranges and put-off records. Each true value was the reported or the expected one. Every final estimate was within its tolerance, plus what it trusted, of the true total.
- Each round was run again in eight ways, and always reviewed the same records in the same order:
  - with odd ids and names: empty, 2,000 characters long, holding a NUL or a line break, or differing only in case, spaces or how an accent is written
  - with the totals in reverse order, with the values negated, with the weights negated, and with every amount times 1,000
  - with records of weight 0 mixed in
  - resumed from nothing before each step, and with a copy of the review edited at each step
- A custom rule that carries its own data, an empty survey, the largest budget, one variable changed three times in a correction, and `Amount.read` and `Amount.from_float` at their edges all behaved as documented.
- Loading, reranking, correcting and peak memory were measured for sparse surveys of up to 4,000 variables, and full ones of up to 1,000. Fifty corrections never took more than 0.3 s. Cases 7 and 8 have the worst of the rest.

### For the owner to decide
These go on from the six above. Every record has a weight of 1, and the budget is 50.

7. **Should a question that's blank in both periods cost memory?** Each of 10,000 businesses reports and expects just 5 products out of 2,000. Each product has an overall total, 10 by region and 10 by industry. Those 50,000 answers took 7.6 GB, and 19 s to load. With 4,000 products and only overall totals, they took 4 GB. A laptop could run out of memory at the spec's own number of records. README.md says that time grows with the totals that a record is in, but says nothing of memory.
8. **Is 11 s too long for a rerank of a very wide survey?** Of 10,000 returns with 1,000 questions, 30% are blank and share the same expected values, as if a mean were imputed. Each question has one total. If all allow 10%, a rerank takes 0.8 s. If they allow from 5% to 25%, it takes 11 s, so fifty reranks would take about nine minutes. It grows with the square of the questions: 1.2 s for 300, and 4.6 s for 600.
9. **Should a wild correction be questioned?** A total allows 2%, and 102 records expect 100. One reports 5,000, one 1,900 and the rest 100, so those two are listed. Correct the first to 100,000, by a slip for 100. The tolerance goes from 204 to 2,202, the second record drops off the list, and the plan is `:enough` with no picks and an estimate of 111,900. README.md says that a wrong weight, group or expected value can widen a tolerance, but doesn't name a wrong correction. An error that's repeated from the earlier period, as 100,000 both reported and expected, does the same.
10. **Should README.md say to resume by repeating every call in order?** Its steps say to "repeat the corrections", and don't name confirmations. Without them, a confirmed record was listed again, and 50 reviews were left in place of 49. The order can matter too. A record that reports 6 × 10¹⁴ is corrected to 6 × 10¹¹, and one that reports 4 × 10¹⁴ is then accepted. Adding both records first, as the steps say, refuses the second as `:too_large`.
11. **Should a plan show a total that covers no record, or a record that's in no total?** With totals only for north and south, a record with no region that reports 100,000 and expects 100 gives `:enough` and no picks. So does such a record in north, if the one total has `groups: ["north", "south"]` and was meant to cover both. Both follow README.md and NOTES.md, and the only sign is an estimate of 0.
12. **Should a custom rule's names be checked?** A rule that `record.reported_value("Sales") >= 0`, where the variable is "sales", passed a record that reported -4. The plan was `:enough` with no picks. README.md warns of this.
