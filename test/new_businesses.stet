// A detailed table in which one return in twenty is a new business, often alone in its cell. With a
// floor under each tolerance, those mustn't crowd the worst errors off the list.

import random
import triage { Amount, Plan, Record, Review, Survey, Tolerance }
import ./support/tables { by_pair, overall, totals_of }

const return_count = 10_000
const counties: List<Text> = List.filled_by(300, number => "county {number}")
const industries: List<Text> = List.filled_by(12, number => "industry {number}")

// These returns are a thousand times too large.
const unit_errors: List<Text> = List.filled_by(12, number => "{number * 800 + 1}")

fn detailed_survey(tolerance: Tolerance) -> Survey {
  totals = totals_of(["sales"], overall + by_pair(counties, industries), tolerance)
  Survey { variables: ["sales"], groups: counties + industries, totals }
}

fn plan_with(tolerance: Tolerance) -> Plan {
  var rng = random.new(1)
  var review = Review(detailed_survey(tolerance), budget: 50)
  for number in 0..return_count {
    // The last few counties have only new businesses, so there are more empty cells than reviews.
    is_new = number % 20 == 0
    county = counties[rng.below(if is_new { counties.size } else { counties.size - 20 })]
    usual = Amount(500 + rng.below(1000))
    var record = Record {
      id: "{number}",
      groups: [county, industries[rng.below(industries.size)]],
      reported: Map.of_pairs([("sales", usual + Amount(rng.below(101) - 50))]),
      expected: Map(),
    }

    if not is_new { record.expected["sales"] = usual }
    if unit_errors.has(record.id) { record.reported["sales"] = usual * 1000 }
    review.add(record)
  }

  review.plan()
}

fn errors_listed(plan: Plan) -> Size { plan.picks.count(pick => unit_errors.has(pick.id)) }

fn main() {
  plain = plan_with(:percent(10))
  floored = plan_with(:percent_with_floor(10, floor: 1000))
  Console.print(
    "Errors listed: {errors_listed(floored)} with a floor, {errors_listed(plain)} without"
  )

  if errors_listed(plain) == unit_errors.size { panic("the new businesses crowded nothing out") }
  if errors_listed(floored) != unit_errors.size { panic("a thousandfold error went unlisted") }
  if plan_with(:percent_with_floor(10, floor: 0)) != plain {
    panic("a floor of 0 changed the plan")
  }
}
