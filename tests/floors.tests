// A tolerance in percent with a floor, as a caller sees it.

import triage { Amount, Magnitude, Record, Review, Shortfall, Survey, Tolerance, Total }
import ./helpers { business, listed, needs_just, not_negative, one_total }

// The mill's sales are a thousand times too large, and the stall is the isle's first business.
fn mill_and_stall(isle: Tolerance) -> Review {
  survey = Survey {
    variables: ["sales"],
    groups: ["isle"],
    totals: [
      Total { name: "all", variable: "sales", tolerance: :percent(2) },
      Total { name: "isle", variable: "sales", groups: ["isle"], tolerance: isle },
    ],
  }

  var review = Review(survey, budget: 1)
  review.add(business("mill", 1_000_000, expected: 1000))
  review.add(Record { ..business("stall", 6, expected: none), groups: ["isle"] })
  review
}

fn Review.tolerances(self) -> List<Magnitude> {
  @plan().standings.map(standing => standing.tolerance)
}

test "with a floor, a new business in an empty subgroup doesn't outrank a huge error" {
  floor: Magnitude = each(5, 5.9999)
  review = mill_and_stall(:percent_with_floor(2, floor))
  expect review.tolerances() == [20, floor] and listed(review) == "mill"
  expect review.plan().outcome
    == :out_of_budget(Shortfall { totals: ["isle"], rule_breakers: [], more_reviews: 1 })
}

test "an effect that just reaches the floor fits" {
  review = mill_and_stall(:percent_with_floor(2, floor: 6))
  expect needs_just(review, "mill")
}

test "a floor of 0 gives the same plan as the plain percent" {
  review = mill_and_stall(:percent_with_floor(2, floor: 0))
  expect review.plan() == mill_and_stall(:percent(2)).plan()
  expect listed(review) == "stall"
  expect review.plan().outcome
    == :out_of_budget(Shortfall { totals: ["all"], rule_breakers: [], more_reviews: 1 })
}

test "the floor is for the sum of the effects, and not for each record" {
  var review = Review(one_total(:percent_with_floor(2, floor: 5)), budget: 5)
  review.add(business("a", 4, expected: none))
  review.add(business("b", 0, expected: 4))
  standing = review.plan().standings[0]
  expect standing.tolerance == 5 and standing.effect_now == 8 and standing.effect_after == 4
  expect needs_just(review, "a")
}

test "a tolerance falls to its floor after a review, and rises again with a new record" {
  var review = Review(one_total(:percent_with_floor(2, floor: 100)), budget: 5)
  review.add(business("works", 0, expected: 1_000_000))
  review.add(business("shop", 1090, expected: 1000))
  expect review.tolerances() == [20_020] and listed(review) == "works"

  review.confirm("works")
  expect review.tolerances() == [100] and review.plan().standings[0].effect_now == 90
  expect needs_just(review, "")

  review.add(business("depot", 9000, expected: 9000))
  expect review.tolerances() == [200]
}

test "a loss has the percent of its size, and the floor once a profit cancels it" {
  var review = Review(one_total(:percent_with_floor(10, floor: 50)), budget: 5)
  review.add(business("a", -1850, expected: -2000))
  expect review.tolerances() == [200] and listed(review) == ""

  review.add(business("b", 2000, expected: 2000))
  expect review.tolerances() == [50] and listed(review) == "a"
}

test "no floor excuses a record that breaks a hard rule" {
  survey = one_total(:percent_with_floor(2, floor: 1000), [not_negative("sales")])
  var review = Review(survey, budget: 1)
  review.add(business("kiosk", -1, expected: 1))
  expect needs_just(review, "kiosk")

  review.budget = 0
  expect review.plan().outcome
    == :out_of_budget(Shortfall { totals: [], rule_breakers: ["kiosk"], more_reviews: 1 })
}

test "a total with no records has its floor as its tolerance" {
  floor: Magnitude = each(0, 5, Amount.units(Int.max_value()))
  expect Review(one_total(:percent_with_floor(2, floor)), budget: 0).tolerances() == [floor]
}
