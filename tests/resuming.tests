// Resuming a round by the steps that README.md gives.

import triage { Amount, Record, Review, Survey, Total }
import ./calls { Call, make_call, resumed }

fn business(id: Str, sales: Amount) -> Record {
  Record {
    id,
    reported: Map.of_pairs([("sales", sales)]),
    expected: Map.of_pairs([("sales", 100)]),
  }
}

test "a resumed round keeps a confirmation, and a record that a correction made room for" {
  total = Total { name: "all", variable: "sales", tolerance: :absolute(10) }
  survey = Survey { variables: ["sales"], totals: [total] }
  calls: List<Call> = [
    :add(business("c", 500)),
    :confirm("c"),
    :add(business("a", 600_000_000_000_000)),
    :correct("a", [("sales", 600_000_000_000)]),
    :add(business("b", 400_000_000_000_000)),
  ]

  var review = Review(survey, budget: 50)
  for call in calls { make_call(edit review, call) }
  expect review.plan().picks.map(pick => pick.id) == ["b"] and review.reviews_left() == 48

  again = resumed(survey, budget: 50, accepted: calls)
  expect again.plan() == review.plan() and again.reviews_left() == 48
}
