// What counts toward a total, and how its figures are rounded.

import triage { Amount, Magnitude, Record, Review }
import ./helpers { business, listed, needs_just, not_negative, one_total }

fn Review.estimate_and_effect(self) -> (Amount, Magnitude) {
  standing = @plan().standings[0]
  (standing.estimate, standing.effect_now)
}

test "a total counts a record once if it's in all of its groups, and otherwise not at all" {
  var survey = one_total(:absolute(10), [not_negative("sales")])
  survey.totals[0].groups = ["north", "south"]
  var review = Review(survey, budget: 50)
  review.add(business("a", 100_000, groups: ["north"]))
  review.add(business("b", 130, groups: ["north", "south", "north"]))
  review.add(business("c", -1))
  expect needs_just(review, "c b") and review.estimate_and_effect() == (130, 30)
  expect review.effects("a") == [] and review.effects("c") == []
}

test "an estimate is rounded once, to the even digit, but each gap is rounded up" {
  var review = Review(one_total(:absolute(0)), budget: 50)
  review.add(Record { ..business("a", 0.0001, expected: none), weight: 0.5 })
  expect review.estimate_and_effect() == (0, 0.0001)

  review.add(Record { ..business("b", 0.0002, expected: none), weight: 0.5 })
  expect review.estimate_and_effect() == (0.0002, 0.0002)

  review.add(Record { ..review.record("b"), id: "c" })
  review.add(Record { ..business("d", 100_000, expected: none), weight: 0 })
  expect review.estimate_and_effect() == (0.0002, 0.0003) and listed(review) == "a b c"
}
