// Reviewing records that have more than one value.

import triage { Review, Shortfall }
import ./helpers { listed, needs_just, reporting, shortfall_of, totals_of_x_and_y }

test "the greedy list can run out of budget where other reviews are enough" {
  var review = Review(totals_of_x_and_y(x: :absolute(10), y: :absolute(10)), budget: 2)
  review.add(reporting("a", x: 107, y: 107))
  review.add(reporting("b", x: 112, y: 100))
  review.add(reporting("c", x: 100, y: 112))
  expect listed(review) == "a b"
  expect shortfall_of(review) == Shortfall { totals: ["y"], rule_breakers: [], more_reviews: 1 }

  review.confirm("b")
  review.confirm("c")
  expect needs_just(review, "")
  expect review.plan().standings.map(standing => standing.effect_now) == [7, 7]
}

test "correcting one value vouches for the whole record" {
  var review = Review(totals_of_x_and_y(x: :absolute(1), y: :absolute(1)), budget: 50)
  review.add(reporting("a", x: 100_000, y: 100_000))
  review.correct("a", [("x", 100)])
  expect needs_just(review, "") and review.effects("a") == []
  expect review.plan().standings[1].estimate == 100_000 and review.reviews_left() == 49
}
