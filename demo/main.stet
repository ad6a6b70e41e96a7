// Six shops have sent in their sales, and there's time to check three of them.

import triage { Amount, Plan, Record, Review, Rule, Survey, Total, Weight }

fn shop_survey() -> Survey {
  Survey {
    variables: ["sales"],
    groups: ["north", "south"],
    totals: [
      Total { name: "all", variable: "sales", tolerance: :percent(2) },
      Total { name: "north", variable: "sales", groups: ["north"], tolerance: :percent(5) },
      Total { name: "south", variable: "sales", groups: ["south"], tolerance: :percent(5) },
    ],
    rules: [Rule { name: "sales can't be negative", condition: :at_least("sales", 0) }],
  }
}

fn shop(id: Str, region: Str, weight: Weight, sales: Amount, last_year: Amount) -> Record {
  Record {
    id,
    weight,
    groups: [region],
    reported: Map.of_pairs([("sales", sales)]),
    expected: Map.of_pairs([("sales", last_year)]),
  }
}

fn figure(amount: Amount) -> Text { amount.text().without_trailing_zeros().with_commas() }

fn print_plan(title: Str, plan: Plan) {
  Console.print(title)
  for pick in plan.picks {
    broken = pick.broken_rules.map(rule => "breaks \"{rule}\"")
    effects = pick.effects.map(effect => "{effect.total} ±{figure(effect.size)}")
    Console.print("  Check {pick.id}: {(broken + effects).join(", ")}")
  }

  match plan.outcome {
    :enough => Console.print("  Then every total fits.")
    :out_of_budget(shortfall) => {
      Console.print("  The budget is short by {shortfall.more_reviews}.")
      for name in shortfall.totals { Console.print("  Still outside its tolerance: {name}") }
      for id in shortfall.rule_breakers { Console.print("  Still breaks a rule: {id}") }
    }
  }
}

fn main() {
  var review = Review(shop_survey(), budget: 3)
  review.add(shop("bakery", "north", weight: 10, sales: 205_000, last_year: 200))
  review.add(shop("kiosk", "north", weight: 20, sales: -4, last_year: 4))
  review.add(shop("superstore", "north", weight: 1, sales: 20_400, last_year: 20_000))

  // The first two of these would cancel in the south's total.
  review.add(shop("florist", "south", weight: 5, sales: 130, last_year: 100))
  review.add(shop("garage", "south", weight: 5, sales: 170, last_year: 200))
  review.add(shop("cafe", "south", weight: 5, sales: 82, last_year: 80))
  print_plan("As the returns came in", review.plan())

  review.correct("kiosk", [("sales", 4)])
  review.correct("bakery", [("sales", 205)])
  print_plan("After two corrections", review.plan())

  review.confirm("florist")
  review.budget += 1
  print_plan("After a confirmation, and with time for one more", review.plan())
}
