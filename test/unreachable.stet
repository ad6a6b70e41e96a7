// Ten thousand returns, of which the one with a huge error can't be reached. Putting it off mustn't
// make the list any longer, and putting off every record mustn't change it.

import random
import triage { Amount, Plan, Record, Review, Survey }
import ./support/tables { by_group, overall, totals_of }

const return_count = 10_000
const regions: List<Text> = List.filled_by(12, number => "region {number}")

fn regional_survey() -> Survey {
  totals = totals_of(["sales"], overall + by_group(regions), :percent(3))
  Survey { variables: ["sales"], groups: regions, totals }
}

// The first return is a thousand times too large, and one in a hundred is three times too large.
fn returns() -> List<Record> {
  var rng = random.new(1)
  List.filled_by(return_count, number => {
    usual = Amount(500 + rng.below(1000))
    factor = if number == 0 { 1000 } else if number % 100 == 0 { 3 } else { 1 }
    Record {
      id: "{number}",
      groups: [regions[rng.below(regions.size)]],
      reported: Map.of_pairs([("sales", usual * factor + Amount(rng.below(101) - 50))]),
      expected: Map.of_pairs([("sales", usual)]),
    }
  })
}

fn ids(plan: Plan) -> List<Text> { plan.picks.map(pick => pick.id) }

fn main() {
  var review = Review(regional_survey(), budget: return_count)
  for record in returns() { review.add(record) }
  first = review.plan()
  if ids(first).first() != "0" { panic("the huge error wasn't first") }

  review.put_off("0")
  second = review.plan()
  Console.print("{first.picks.size} picks at first, and {second.picks.size} with one put off")
  if ids(second) != ids(first)[1..] + ["0"] { panic("it didn't just move to the end") }
  if second.outcome != :enough { panic("the list wasn't enough") }

  for number in 0..return_count { review.put_off("{number}") }
  if ids(review.plan()) != ids(first) { panic("putting off every record changed the list") }

  for number in 0..return_count { review.bring_back("{number}") }
  if review.plan() != first { panic("bringing them back didn't restore the plan") }
}
