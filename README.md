# triage
A Stet package that says which records deserve review. You give it each record's reported values, expected values and weight, and the totals that you publish. It ranks the records by how far their likely errors could move those totals, lists as many as it takes for the rest to fit your tolerances, and reranks as corrections come in. Statisticians call this selective editing.

## Getting started
Add it to your project with `stet add PATH/TO/THIS/FOLDER stats/triage`.

```stet
import stats/triage { Amount, Record, Review, Rule, Survey, Total }

fn shop(id: Str, region: Str, sales: Amount, last_year: Amount) -> Record {
  Record {
    id,
    weight: 10,
    groups: [region],
    reported: Map.of_pairs([("sales", sales)]),
    expected: Map.of_pairs([("sales", last_year)]),
  }
}

fn show(review: Review) {
  plan = review.plan()
  ids = plan.picks.map(pick => pick.id).join(", ")
  match plan.outcome {
    :enough => Console.print("Check {ids}.")
    :out_of_budget(shortfall) => {
      open = shortfall.totals + shortfall.rule_breakers
      Console.print("Check {ids}. Still in doubt: {open.join(", ")}.")
    }
  }
}

fn main() {
  survey = Survey {
    variables: ["sales"],
    groups: ["north", "south"],
    totals: [
      Total { name: "all sales", variable: "sales", tolerance: :percent(2) },
      Total {
        name: "north sales",
        variable: "sales",
        groups: ["north"],
        tolerance: :percent_with_floor(10, floor: 1000),
      },
      Total { name: "south sales", variable: "sales", groups: ["south"], tolerance: :absolute(50) },
    ],
    rules: [Rule { name: "sales can't be negative", condition: :at_least("sales", 0) }],
  }

  var review = Review(survey, budget: 2)
  review.add(shop("bakery", "north", sales: 2_050_000, last_year: 2000))
  review.add(shop("kiosk", "north", sales: -4, last_year: 4))
  review.add(shop("florist", "south", sales: 130, last_year: 100))
  review.add(shop("cafe", "south", sales: 82, last_year: 80))
  show(review)  // Check kiosk, bakery. Still in doubt: south sales.

  review.correct("kiosk", [("sales", 4)])
  review.budget = 5
  show(review)  // Check bakery, florist.
}
```

**A total covers only the records that are in all of its groups.** So `groups: ["north", "south"]` means those in both, and not those in either. A record that's in no total is listed only if it breaks a hard rule, however wrong it looks. A total with no groups covers every record.

demo/main.stet is a longer example, which also prints why each record was picked.

## Choosing a tolerance
| Tolerance | What it allows |
|-|-|
| `:absolute(50)` | 50, in the total's own unit. |
| `:percent(2)` | 2% of the expected total, as returns arrive and are corrected. |
| `:percent_with_floor(10, floor: 1000)` | 10% or 1,000, whichever is larger at the time. |

**Use a floor for detailed tables, and for totals near 0,** such as a net profit. A plain percent allows nothing in a subgroup with nothing expected, so any new business there can outrank the worst errors in the survey. The floor is in the total's own unit, and is for the sum of its effects, not for each record. It never excuses a record that breaks a hard rule.

If your own code has a `match` on a `Tolerance`, it has to cover all three kinds.

## Telling ordinary change from error
Businesses change, and at first every gap from an expected value counts as a likely error. Set ranges of ordinary change, and the gaps within them are trusted. Write a range yourself, or have one suggested from the records.

```stet
import stats/triage { Amount, Range, Record, Review, Survey, Total }

fn show(review: Review) {
  plan = review.plan()
  ids = plan.picks.map(pick => pick.id).join(", ")
  Console.print("Check {ids}, and trust {plan.standings[0].trusted}.")
}

fn main() {
  total = Total { name: "all sales", variable: "sales", tolerance: :absolute(10) }
  survey = Survey { variables: ["sales"], groups: ["farms"], totals: [total] }
  var review = Review(survey, budget: 5)
  for (id, sales) in [("a", 104), ("b", 108), ("c", 105_000), ("d", 109), ("e", 106)] {
    reported = Map<Text, Amount>.of_pairs([("sales", Amount(sales))])
    review.add(Record { id, reported, expected: Map.of_pairs([("sales", 100)]) })
  }

  show(review)  // Check c, d, b, and trust 0.0000.

  // The first range that's for a record is the one that counts, so subgroups go first.
  var ranges: List<Range> = [
    Range { variable: "sales", groups: ["farms"], lowest: -50, highest: 50, limit: 20 },
  ]

  // This drops a fifth of the changes at each end, which leaves 6% to 9%.
  if review.suggest_range("sales", trim: 20) is some(usual) { ranges.push(usual) }
  review.set_ranges(ranges)
  show(review)  // Check c, and trust 23.0000.
}
```

A value is judged only by the first range for its variable whose groups its record is all in. It's **ordinary** if its change, 100 × (reported − expected) ÷ |expected|, is from `lowest` to `highest`, compared exactly. Where the expected value is blank or 0, it's ordinary if it's from 0 to the `limit`, which is 0 unless you give one. A value with no range is never ordinary. Nor is a reported blank, or any value of a record that breaks a hard rule.

A suggestion takes the changes of the records in all its groups that have a reported value and a nonzero expected one, and break no hard rule. Reviewed records count, with their checked values, and weights don't matter. Of n changes, it drops n × trim ÷ 100 from each end, rounded down, and its ends are rounded outward to four places. Its limit is 0.

**Errors within a range go unlisted, even if many records share them.** A total that fits can be off by its tolerance plus what it trusts, and that can be many times the tolerance. So look at each standing's `trusted` before you publish.

**Wild values can widen a suggestion,** if there are more of them at one end than the trim drops. Read a suggestion before you set it, above all for a small group.

## Putting off a record
If you can't reach a respondent, put off their record. It stays unreviewed, uses no review, and becomes a last resort. Its effects still count, so other records take its place if they can.

```stet
import stats/triage { Amount, Record, Review, Survey, Total }

fn show(review: Review) {
  plan = review.plan()
  ids = plan.picks.map(pick => pick.id + if pick.is_put_off { " (put off)" } else { "" }).join(", ")
  match plan.outcome {
    :enough => Console.print("Check {ids}.")
    :out_of_budget(shortfall) =>
      Console.print("Check {ids}. That's not enough. Put off: {shortfall.put_off.join(", ")}.")
  }
}

fn main() {
  total = Total { name: "all sales", variable: "sales", tolerance: :absolute(25) }
  var review = Review(Survey { variables: ["sales"], totals: [total] }, budget: 5)
  for (id, sales) in [("a", 120), ("b", 112), ("c", 109), ("d", 104)] {
    reported = Map<Text, Amount>.of_pairs([("sales", Amount(sales))])
    review.add(Record { id, reported, expected: Map.of_pairs([("sales", 100)]) })
  }

  show(review)  // Check a.

  review.put_off("a")
  show(review)  // Check b, c.

  // With only one review, the shortfall points to a.
  review.budget = 1
  show(review)  // Check b. That's not enough. Put off: a.

  // Together, a and b are more than the total allows, so no others can take their place.
  review.put_off("b")
  show(review)  // Check a (put off).

  review.bring_back("a")
  show(review)  // Check a.
}
```

A record stays put off until you bring it back, or confirm or correct it. Putting off a record that's reviewed or already put off changes nothing, and nor does bringing back one that isn't put off.

**If the budget runs out, look at the shortfall's `put_off`.** It can take thousands of small records to make up for one that's put off, so bringing one back may shorten the list. `put_off` has the id of each put-off record that breaks no hard rule, isn't on the list, and has an effect on a total that the shortfall names. A trusted gap isn't an effect. The largest sum of effect ÷ tolerance over the named totals comes first, and a tie goes to the record that was added first.

**Putting off doesn't excuse a hard rule.** A record that breaks one goes behind the others that do, but is still ahead of every record that doesn't, and is always listed or named.

## The calls
| Call | What it does |
|-|-|
| `Review(survey, budget)` | Starts a round. The budget is how many records can be inspected in all, and `review.budget` can be changed later. |
| `add(record)` | Takes in a record, before or after reviews have begun. |
| `set_ranges(ranges)` | Replaces the ranges of ordinary change, at any time, and keeps the records, reviews and budget. A round starts with none. |
| `suggest_range(variable, groups, trim)` | Returns a range, or none if there are no changes to go by, and changes nothing. The groups can be left out. |
| `plan()` | Returns the current list. |
| `confirm(id)` | Notes that a record was checked, and is right. |
| `correct(id, changes)` | Notes that it was checked, and changes some reported values. |
| `correct_record(record)` | The same, for a whole record, with its weight and groups. |
| `put_off(id)`, `bring_back(id)` | Make a record a last resort, and undo that, at any time. |
| `record(id)`, `effects(id)` | Return any record as it stands, and its effect on each total that it could move. |
| `reviews_left()` | Returns what's left of the budget. |

A plan has three parts:
- `picks` are the records to check, most urgent first, each with its broken rules, its effects and whether it `is_put_off`.
- `standings` give each total's estimate and tolerance, the effect that's left on it now and after the picks, and the sum of the gaps that it trusts, the picks' included.
- `outcome` is `:enough` or `:out_of_budget(shortfall)`. A shortfall has the `totals` that are still outside their tolerances, the `rule_breakers` that didn't fit on the list, the other unlisted records that are `put_off` and have an effect on those totals, and how many `more_reviews` the budget would need.

A rule's condition is one of `:required(variable)`, `:at_least(variable, amount)`, `:at_most(variable, amount)`, `:no_more_than(part, whole)`, `:add_up_to(parts, whole)` and `:custom(holds)`, where `holds` is your own `fn(Record) -> Bool`. The names that it reads aren't checked, so a misspelled one reads as a blank.

A call fails with a `Problem`, and changes nothing, if a name is unknown or used twice, a reviewed record still breaks a rule, a range's lowest is above its highest, a trim is negative or 50 or more, or a total or a suggested end is too large. Only rules may share a name. Groups of every kind go in one list, so if a region and an industry have the same code, call them "region 11" and "industry 11".

An `Amount` is an exact decimal with four places, up to about 9 × 10¹⁴. Weighted totals and gaps have to fit too, trusted or not, so choose a unit that leaves room for wild errors. Make one from your data with `Amount.read(text)` or `Amount.from_float(x, :half_even)`. A tolerance, a floor or a range's limit can't be negative, so pass an amount that you've read through `Magnitude.of`.

**Have a person look at any `:too_large` refusal.** A record that `add` refuses is never listed, even if it breaks a hard rule. It may also be an ordinary one, and the cause a huge record that was added earlier and only just fit.

## Resuming a round
The package saves nothing, so keep a log of your calls. To resume, make a `Review` with the same survey and starting budget, and **repeat every accepted call that changes the round, in the original order,** with the same arguments. Those are `add`, `confirm`, `correct`, `correct_record`, `set_ranges`, `put_off`, `bring_back`, and each change to `review.budget`.

Log each record as it first came in, and a suggested range as you set it. The order matters, since a correction can make room for a later record that would otherwise be too large.

## How records are chosen
1. A record's **gap** on a total is |weight × (reported − expected)| if it's in all of that total's groups. A blank counts as 0, and a reviewed record has no gap left. A total **trusts** an ordinary value's gap, unless that gap alone is larger than its present tolerance, so a dominant business is still checked. Any other gap is an **effect**, whole.
2. A total **fits** when the sum of those effects is no more than its tolerance. A tolerance in percent is of the total of the expected values, with checked values in their place as they come in. So a wrong reported value can't widen it until it's reviewed, though a wrong weight, group, expected value or correction can. With a floor, the larger of the two is the tolerance, here and in the steps below.
3. Records that break a hard rule come first, ranked by the sum of effect ÷ tolerance over all totals, with those that are put off behind the rest of them. Any other put-off record is a **last resort**.
4. Then comes the record with the largest such sum over the totals that don't fit yet, and so on until they all do. Last resorts are passed over, but their effects still count. Where those add up to more than a total's tolerance, they're left out of that total for this step, since no other records could make it fit.
5. Last resorts are then chosen in the same way, while any total doesn't fit with every effect counted.
6. The list is cut to what's left of the budget.

The sums are compared exactly, and in each step a tie goes to the record that was added first.

**Ask for a new plan after the last review, before you publish.** `:enough` is judged by today's tolerances, and a review can change one that's in percent. If a large business turns out to have closed, the tolerance shrinks, a gap that was trusted may become an effect, and more records may need a look. A round is done when a plan is `:enough` and has no picks.

**Look at the estimates before you publish, because a checked value is always believed.** The package can't tell a slip from a true value. If you type 100,000 for 100, a tolerance in percent widens with it, other errors can drop off the list, and the round can look done. Correcting the record again mends that, and uses no further review.

With one total and nothing put off, no shorter list would do. With several that overlap, one sometimes would, since the choice is greedy. So the budget can run out when another list would fit. In return, a larger budget only adds to the end of the list.

An error that leaves a value close to the expected one can only be caught by a hard rule. A weight is never doubted, since it comes from the sample design, but a `:custom` rule can check it.

A review vouches for the whole record, even if it corrects only one value. A second error in that record stays in its totals, and is no longer counted as in doubt.

## Time and memory
| Survey | Loading | A rerank | Memory |
|-|-|-|-|
| 10,000 records, with 5 questions and 1,365 totals | 0.04 s | 0.01 s | 40 MB |
| 500,000 of those records | 1.4 s | 1.1 s | 1.9 GB |
| 10,000 records, each with 5 of 2,000 products, and 42,000 totals | 0.1 s | 0.01 s | 55 MB |
| 10,000 records of 1,000 questions, with 3,000 that report nothing, and varied tolerances | 2 s | 0.4 to 1.5 s | 2.2 GB |

A record's memory and time follow the questions for which it has a reported or an expected value, and how many of their totals it's in. A question that's blank in both periods costs it next to nothing, unless a rule has to read it. A `:custom` rule, or one that a blank would break, is tried on every record.

With a range for each of the 1,365 totals, loading took about twice as long, and a rerank a little longer. Setting the ranges or suggesting one goes through every record, which took about as long as a rerank or two. Putting off a record or bringing it back is one lookup. A shortfall has to rank the put-off records that it names, which made a rerank up to three times as long with every record put off.

A wide survey still reranks slowly if thousands of records tie exactly, each through a total of its own. With a subgroup for each of those 3,000 blank returns, it took 8 s.

## What's proved
These hold for every input and after any series of calls, as long as the call returns. They go by the records, ranges and tolerances as they stand at that call. Where they speak of a record that breaks a hard rule, they mean one that was found to. What each kind of rule accepts is only tested.

**The totals**
- A plan names every total that its picks leave outside its tolerance, and no other. So if it names none, they all fit once the picks' effects are gone.
- Opposite deviations and rounding hide nothing. Suppose that any of the unlisted, unreviewed records are wrong, and their expected values are the true ones. Together, they put a total that isn't named off by no more than its tolerance plus what it trusts. That doesn't cover errors in the picks, in reviewed records, or in weights and groups.
- No gap goes missing or cancels another. A total's effect now, plus what it trusts, is exactly its effect without ranges. Ranges change no estimate or tolerance, and without them nothing is trusted.
- No range hides a gap that's larger than its total's tolerance: its record is listed, or that total is named. Nor is a gap trusted if its record breaks a hard rule.
- Every estimate, tolerance, effect and trusted sum in a plan is as defined above, and so is which values are ordinary. An estimate is rounded to the nearest Amount, a tolerance down and each gap up.
- A tolerance with a floor is the larger of its floor and what the plain percent would allow.

**The list**
- A record that breaks a hard rule is ahead of every pick that doesn't. A shortfall's `rule_breakers` are exactly the rule breakers that aren't listed, once each.
- A shortfall's `put_off` are exactly the put-off records that break no hard rule, aren't listed, and have an effect on a named total. So every put-off record with an effect on a named total is listed or named, exactly once.
- The list stops when the totals fit. A pick that breaks no rule has an effect on a total that the picks before it leave outside.
- Each pick says whether it's put off, and last resorts come last. One is listed only for a total that no other records could make fit, because the last resorts' effects alone are over its tolerance.
- Other records are picked for such a total only while it's outside without the last resorts' effects. That doesn't keep the list short: if those effects are just within a tolerance, thousands of small records may be needed in their place.
- The list never asks for more reviews than the budget has left, never has a record twice, and never has a reviewed one. The budget is only said to have run out when the list uses all that's left, and there's a total or a record to name.
- Raising the budget by `more_reviews` makes the outcome `:enough`, and raising it by less doesn't. A larger budget only adds to the end of the list.
- Making a plan never runs forever.

**The other calls**
- `add` adds its record as unreviewed, and not put off. `confirm` marks a record as reviewed, and no longer put off. `correct` does that too, and gives each variable the last value that you pass for it, while `correct_record` replaces the whole record. None changes another record, the survey, the ranges or the budget.
- `set_ranges` replaces the ranges, and changes no record, review or budget, nor what's put off.
- `put_off` and `bring_back` change only whether that record is put off, and not even that if it's reviewed.
- What's put off makes no difference to the reviews used, to any estimate, tolerance, effect now, trusted sum or suggested range, or to any record's effects. Once every record is back, the plan is what it would be if none had been put off, whatever records, reviews and ranges came in between.
- A suggestion is the narrowest range that leaves out no more changes at either end than the trim drops. It has the variable and the groups that you asked for, and a limit of 0. There's no suggestion if and only if there are no changes.
- A record is stored with no figures for the totals of a question that's blank in both periods. Time and memory are otherwise only tested.
- `record` and `effects` answer for every record that was added, as it stands. `reviews_left` is the budget less the records reviewed, and never below 0.

**Refusals**

A refused call changes nothing. A call is refused if and only if:
- It uses an unknown name or id, or adds a record whose id is taken.
- Two of the survey's variables, two of its groups or two of its totals share a name.
- A reviewed record would break a hard rule.
- A range's lowest is above its highest, or a trim is negative or 50 or more.
- A total's figure or a suggestion's end wouldn't fit in an Amount. Floors and ranges make no difference to that.

No sum overflows, and no index is out of range.

The claims are on the public calls in triage.stet, and in proved.stet. src/figures.stet and src/promises.stet define the terms for a plan, and src/suggestions.stet those for a suggestion.

## What's only tested
tests/model.tests compares the package with a slow model after each of a random series of calls. It draws every call and kind of rule, changes of budget and of ranges, refusals, and weights and values that need rounding. That model and the examples are all that check:
- The ranking, apart from rule breakers coming first and last resorts last. It's proved that two records' sums of effect ÷ tolerance are compared exactly. It's only tested that the highest is taken, that a tie goes to the earliest, and that put-off rule breakers go behind the other rule breakers.
- The order of the names in a shortfall, and of a pick's effects.
- What each kind of rule accepts, which variables it names, and which rules are named as broken.
- Which `Problem` a refusal gives.

Resuming is checked by repeating a random round's accepted calls, after each of them. That the list is the shortest for one total, with nothing put off, is checked by trying every other list on small surveys. test/full_size.stet runs a whole round on 10,000 returns, and test/new_businesses.stet checks that a floor keeps the worst errors on the list for a detailed table. test/growth.stet checks that with a suggested range, a short list leaves the totals of a growing survey truly within their tolerances. test/unreachable.stet checks that putting off an error that's over the tolerance of each of its totals doesn't lengthen the list. The other scripts in test/ check that ties, detailed tables, blank questions and varied tolerances don't slow the calls down much, and that blanks don't fill the memory. slow/importer.sh, which is run by hand, checks that a program which imports the package, such as the examples above, can be released.

One check is left for run time: that a score is made up only of the survey's totals. Nothing is proved about your own `:custom` rule. If it panics or never returns, so does the call that adds or reviews the record.
