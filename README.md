# triage
This Stet package says which of a survey's records deserve a review, when there's only time to check a few. Statisticians call this selective editing.

You give it each record's reported values, expected values and weight, and the totals that you publish. Each total has a **tolerance**, which is how much unchecked error it may carry. The package works out each record's **effect** on each total, which is how far its likely error could move that total. It lists the records that break a hard rule, and then as many others as it takes for the remaining effects to fit. If your budget of reviews runs out, it names every total that's still outside its tolerance.

## Running a round
Add the package to your project with `stet add PATH/TO/THIS/FOLDER stats/triage`.

Add the records, set a range of ordinary change, and ask for a plan. Review its picks, and plan again. **The round is done when a plan is `:enough` and has no picks.**

```stet
import stats/triage { Amount, Record, Review, Rule, Survey, Total }

fn shop(id: Str, region: Str, sales: Amount, last_year: Amount) -> Record {
  Record {
    id,
    weight: 10,
    groups: [region],
    reported: Map.of_pairs([("sales", sales)]),
    expected: Map.of_pairs([("sales", last_year)]),
  }
}

// This stands in for the person who phones each shop.
fn inspect(edit review: Review, id: Str) {
  match id {
    "kiosk" => review.correct(id, [("sales", 42)])
    "bakery" => review.correct(id, [("sales", 2050)])
    "florist" => review.correct(id, [("sales", 1030)])
    else => review.confirm(id)
  }
}

fn main() {
  survey = Survey {
    variables: ["sales"],
    groups: ["north", "south"],
    totals: [
      Total { name: "all sales", variable: "sales", tolerance: :percent(2) },
      Total { name: "south sales", variable: "sales", groups: ["south"], tolerance: :percent(10) },
    ],
    rules: [Rule { name: "sales can't be negative", condition: :at_least("sales", 0) }],
  }

  var review = Review(survey, budget: 5)
  review.add(shop("superstore", "north", sales: 0, last_year: 20_000))
  review.add(shop("bakery", "north", sales: 2_050_000, last_year: 2000))
  review.add(shop("kiosk", "north", sales: -42, last_year: 40))
  review.add(shop("grocer", "north", sales: 2550, last_year: 2500))
  review.add(shop("florist", "south", sales: 1300, last_year: 1000))
  review.add(shop("cafe", "south", sales: 820, last_year: 800))
  review.add(shop("garage", "south", sales: 3090, last_year: 3000))
  review.add(shop("pharmacy", "south", sales: 1560, last_year: 1500))

  // This drops the two lowest and the two highest changes. A real survey would trim far less.
  if review.suggest_range("sales", trim: 30) is some(usual) {
    Console.print("Growth of {usual.lowest}% to {usual.highest}% is ordinary.")
    review.set_ranges([usual])
  }

  var plan = review.plan()
  while not plan.picks.is_empty() {
    Console.print("Check {plan.picks.map(pick => pick.id).join(", ")}.")
    for pick in plan.picks { inspect(edit review, pick.id) }
    plan = review.plan()
  }

  match plan.outcome {
    :enough => Console.print("The round is done.")
    :out_of_budget(shortfall) =>
      Console.print("Still in doubt: {(shortfall.totals + shortfall.rule_breakers).join(", ")}.")
  }

  for standing in plan.standings {
    Console.print("{standing.total}: {standing.estimate}, with {standing.trusted} trusted")
  }
}
```

It prints:

```text
Growth of 2.5000% to 4.0000% is ordinary.
Check kiosk, bakery, superstore.
Check florist.
The round is done.
all sales: 111420.0000, with 1700.0000 trusted
south sales: 65000.0000, with 1700.0000 trusted
```

The kiosk comes first because it breaks a hard rule. The superstore really has closed, so confirming it shrinks the 2% tolerance, and the florist then needs a review too. demo/main.stet also prints why each record was picked, and shows a budget running out.

## Before you publish
1. **Plan again after the last review.** `:enough` is judged by today's tolerances. A review can shrink one that's in percent, so that a trusted gap becomes an effect, or more records need a look.
2. **Read any shortfall.** The totals and rule breakers that it names are still in doubt. Look at its `put_off` too. If a put-off record's effect is just within a tolerance, it can take thousands of small records to make up for it, so bringing it back may shorten the list.
3. **Look at what each total has `trusted`.** Errors within a range go unlisted, even if many records share them. A total that fits can be off by its tolerance plus what it trusts, which can be many times the tolerance.
4. **Read each suggested range,** above all for a small group. Wild values widen it if there are more of them at one end than the trim drops.
5. **Look at the estimates, because a checked value is always believed.** If you type 100,000 for 100, a tolerance in percent widens with it, other errors can drop off the list, and the round can look done. Correcting the record again mends that, and uses no further review. A wrong weight, group or expected value can widen a tolerance too, but an unreviewed reported value can't.
6. **Make sure that each review covered the whole record.** Correcting one value vouches for the rest, so a second error stays in its totals and is no longer in doubt.
7. **Have a person look at any `:too_large` refusal.** A record that `add` refuses is never listed, even if it breaks a hard rule. It may also be an ordinary record, and the cause a huge one that was added earlier and only just fit.
8. **Check that your totals cover your records.** A total with `groups: ["north", "south"]` covers those in both, and not those in either. A record that's in no total is listed only if it breaks a hard rule, however wrong it looks.
9. **Check that your hard rules catch what the ranking can't.** Only a rule can catch an error that leaves a value close to the expected one. A weight comes from the sample design and is never doubted, unless a `:custom` rule checks it. The names that such a rule reads aren't checked, so a misspelled one reads as a blank.

## Describing a survey
A total is the weighted sum of one variable over the records that are in all of its groups, so one with no groups covers every record. Groups of every kind go in one list, and only rules may share a name. If a region and an industry have the same code, call them "region 11" and "industry 11".

| Tolerance | What it allows |
|-|-|
| `:absolute(50)` | 50, in the total's own unit. |
| `:percent(2)` | 2% of the total of the expected values, with checked values in their place as they come in. |
| `:percent_with_floor(10, floor: 1000)` | 10% or 1,000, whichever is larger at the time. |

Use a floor for detailed tables, and for totals near 0 such as a net profit. A plain percent allows nothing where nothing is expected, so any new business there can outrank the worst errors in the survey. The floor is in the total's own unit, and is for the sum of its effects, not for each record. If your own code has a `match` on a `Tolerance`, it has to cover all three kinds.

A hard rule's condition is `:required(variable)`, `:at_least(variable, amount)`, `:at_most(variable, amount)`, `:no_more_than(part, whole)`, `:add_up_to(parts, whole)` or `:custom(holds)`, where `holds` is your own `fn(Record) -> Bool`.

An `Amount` is an exact decimal with four places, up to about 9 × 10¹⁴. Weighted totals and gaps have to fit too, trusted or not, so choose a unit that leaves room for wild errors. Make one with `Amount.read(text)` or `Amount.from_float(x, :half_even)`. A tolerance, a floor or a range's limit can't be negative, so pass an amount that you've read through `Magnitude.of`.

## Ranges of ordinary change
A round starts with no ranges, so every gap from an expected value counts as a likely error. You can have a range suggested, or write one, as in `Range { variable: "sales", groups: ["farms"], lowest: -50, highest: 50, limit: 20 }`.

A value is judged only by the first range for its variable whose groups its record is all in, so put subgroups first. It's **ordinary** if its change, 100 × (reported − expected) ÷ |expected|, is from `lowest` to `highest`, compared exactly. Where the expected value is blank or 0, it's ordinary if it's from 0 to the `limit`, which is 0 unless you give one. A value with no range is never ordinary. Nor is a reported blank, or any value of a record that breaks a hard rule.

A suggestion takes the changes of the records in all its groups that have a reported value and a nonzero expected one, and break no hard rule. Reviewed records count, with their checked values, and weights don't matter. Of n changes, it drops n × trim ÷ 100 from each end, rounded down. Its ends are rounded outward to four places, and its limit is 0.

## The calls
| Call | What it does |
|-|-|
| `Review(survey, budget)` | Starts a round. The budget is how many records can be inspected in all, and `review.budget` can be changed later. |
| `add(record)` | Takes in a record, before or after reviews have begun. |
| `suggest_range(variable, groups, trim)` | Returns a range, or none if there are no changes to go by. It doesn't set the range, and the groups can be left out. |
| `set_ranges(ranges)` | Replaces the ranges, at any time. |
| `plan()` | Ranks the records as they stand now. |
| `confirm(id)` | Notes that a record was checked, and is right. |
| `correct(id, changes)` | Notes that it was checked, and gives each variable the last reported value that you pass for it. |
| `correct_record(record)` | Notes that it was checked, and replaces it whole, with its weight and groups. |
| `put_off(id)` | Makes a record a last resort, as when you can't reach its respondent. That uses no review, and lasts until it's brought back or reviewed. A record that's reviewed or already put off is left as it is. |
| `bring_back(id)` | Undoes `put_off`. A record that isn't put off is left as it is. |
| `record(id)`, `effects(id)` | Return any record as it stands, and its effect on each total that it could move. |
| `reviews_left()` | Returns the budget less the records reviewed, and never less than 0. |

A plan has three parts:
- Its `picks` are the records to check, most urgent first, each with its broken rules, its effects and whether it `is_put_off`.
- Its `standings` give each total's estimate and tolerance, the effect on it now and after the picks, and the sum of the gaps that it trusts, the picks' included.
- Its `outcome` is `:enough` or `:out_of_budget(shortfall)`. A shortfall has the `totals` that are still outside their tolerances, the `rule_breakers` that didn't fit on the list, the other unlisted records that are `put_off` and have an effect on those totals, and how many `more_reviews` the budget would need.

A call fails with a `Problem`, and changes nothing, in just these cases:
- It uses an unknown name or id, or adds a record whose id is taken.
- Two of the survey's variables, two of its groups or two of its totals share a name.
- A reviewed record would break a hard rule.
- A range's lowest is above its highest, or a trim is negative or 50 or more.
- A total's figure or a suggestion's end wouldn't fit in an Amount. Floors and ranges make no difference to that.

## Resuming a round
The package saves nothing, so keep a log of your calls. To resume, make a `Review` with the same survey and starting budget, and repeat every accepted call that changes the round, in the original order and with the same arguments. Those are `add`, `confirm`, `correct`, `correct_record`, `set_ranges`, `put_off`, `bring_back`, and each change to `review.budget`.

Log each record as it first came in, and a suggested range as you set it. The order matters, since a correction can make room for a later record that would otherwise be too large.

## How records are chosen
A record's **gap** on a total that covers it is |weight × (reported − expected)|. A blank counts as 0, and a reviewed record has no gap. A total **trusts** an ordinary value's gap, unless that gap alone is larger than its present tolerance, so a dominant business is still checked. Any other gap is an effect, whole. A total **fits** when its effects add up to no more than its tolerance.

A record's **score** on some totals is its sum of effect ÷ tolerance over them. Scores are compared exactly, and a tie goes to the record that was added first.

1. Records that break a hard rule come first, ranked by their scores on all totals. Those that are put off go behind the rest of them, and no floor or range excuses one.
2. Then comes the record with the highest score on the totals that don't fit yet, and so on until they all do. A **last resort**, which is a put-off record that breaks no rule, is passed over. Its effects still count, so others take its place. But where the last resorts' effects add up to more than a total's tolerance, they're waived for that total in this step, since no other records could make it fit.
3. Last resorts are then chosen in the same way, while any total doesn't fit with every effect counted.
4. The list is cut to what's left of the budget. A shortfall's `put_off` are ranked by their scores on the totals that it names.

With one total and nothing put off, no shorter list would do. With several that overlap, one sometimes would, since the choice is greedy. So the budget can run out when another list would fit.

## Time and memory
| Survey | Loading | A rerank | Memory |
|-|-|-|-|
| 10,000 records, with 5 questions and 1,365 totals | 0.04 s | 0.01 s | 40 MB |
| 500,000 of those records | 1.4 s | 1.1 s | 1.9 GB |
| 10,000 records, each with 5 of 2,000 products, and 42,000 totals | 0.1 s | 0.01 s | 55 MB |
| 10,000 records of 1,000 questions, with 3,000 that report nothing, and varied tolerances | 2 s | 0.4 to 1.5 s | 2.2 GB |

A record's cost follows the questions for which it has a reported or an expected value, and how many of their totals it's in. Other questions cost it next to nothing, unless a rule has to read them. A `:custom` rule, or one that a blank would break, is tried on every record.

With a range for each of the 1,365 totals, loading took about twice as long, and a rerank a little longer. Setting the ranges or suggesting one goes through every record, and took as long as a rerank or two. Putting off a record or bringing it back is one lookup, but with every record put off, a rerank took up to three times as long.

A wide survey reranks slowly if thousands of records tie exactly, each through a total of its own. With a subgroup for each of those 3,000 blank returns, it took 8 s.

## What's proved
These hold for every input and after any series of calls, as long as the call returns. They go by the records, ranges and tolerances as they stand at that call. A record that breaks a hard rule here means one that was found to.

**The totals**
- A plan names every total that its picks leave outside its tolerance, and no other.
- Opposite deviations and rounding hide nothing. Suppose that any of the unlisted, unreviewed records are wrong, and their expected values are the true ones. Together, they put a total that isn't named off by no more than its tolerance plus what it trusts. That doesn't cover errors in the picks, in reviewed records, or in weights and groups.
- A total's effect now, plus what it trusts, is exactly its effect without ranges. Ranges change no estimate or tolerance.
- If a gap is larger than its total's tolerance, its record is listed or that total is named.
- Every estimate, tolerance, effect and trusted sum is as defined above, and so is which values are ordinary. An estimate is rounded to the nearest Amount, a tolerance down and each gap up.

**The list**
- Rule breakers come first, and last resorts last. A shortfall's `rule_breakers` and `put_off` have exactly the records described above, once each. So no rule breaker is forgotten, and nor is a put-off record with an effect on a named total.
- A pick that breaks no rule has an effect on a total that the picks before it leave outside. A last resort is picked only for a total where effects are waived, and other records are picked for such a total only while it's outside without those effects. That doesn't prove that the list is short.
- The list never asks for more reviews than are left, never has a record twice, and never has a reviewed one. The budget is only said to have run out when the list uses all that's left, and there's a total or a record to name.
- Raising the budget by `more_reviews` makes the outcome `:enough`, and raising it by less doesn't. A larger budget only adds to the end of the list.

**The calls**
- Each call that changes a round does what the table says, and changes no other record or setting. `record`, `effects` and `reviews_left` answer as it says.
- A call is refused in just the cases listed above, and then changes nothing.
- What's put off makes no difference to the reviews used, to any estimate, tolerance, effect now, trusted sum or suggested range, or to any record's effects. Once every record is back, the plan is what it would be if none had been put off.
- A suggestion is the narrowest range that leaves out no more changes at either end than the trim drops. It's none just when there are no changes.
- No sum overflows, no index is out of range, and making a plan never runs forever. A record is stored with no figures for a question that's blank in both periods.

The claims are in triage.stet and proved.stet. Their terms are defined in src/figures.stet, src/promises.stet and src/suggestions.stet.

## What's only tested
Examples, and random rounds that are compared with a slow model, are all that check these:
- The highest score is taken, a tie goes to the earliest record, and put-off rule breakers go behind the other rule breakers. Only the exact comparison of two scores is proved.
- A shortfall's names and a pick's effects are in the right order.
- Each kind of rule accepts the right records and names the right variables, and the right rules are named as broken.
- A refusal gives the right `Problem`.

Resuming a round, and that the list is the shortest for one total, are tested on small random surveys. Time, memory, and how well floors, ranges and putting off work on 10,000 records are tested by the scripts in test/. slow/importer.sh, which is run by hand, checks that a program which imports the package can be released, and that the example above prints what it says.

One check is left for run time: that a score is made up only of the survey's totals. Nothing is proved about your own `:custom` rule. If it panics or never returns, so does the call that adds or reviews the record.
