// Resuming a round by the steps that README.md gives.

import random
import triage { Review }
import ./calls { Call, make_call, refusal_of, resumed }
import ./generators { Grain, random_call, random_survey }
import ./helpers { business, listed, one_total }

test "a resumed round keeps a confirmation, and a record that a correction made room for" {
  survey = one_total(:absolute(10))
  calls: List<Call> = [
    :add(business("c", 500)),
    :confirm("c"),
    :add(business("a", 600_000_000_000_000)),
    :correct("a", [("sales", 600_000_000_000)]),
    :add(business("b", 400_000_000_000_000)),
  ]

  var review = Review(survey, budget: 50)
  for call in calls { make_call(edit review, call) }
  expect listed(review) == "b" and review.reviews_left() == 48

  again = resumed(survey, budget: 50, accepted: calls)
  expect again.plan() == review.plan() and again.reviews_left() == 48
}

test "a round can be resumed after any call" (seed: u32, grain: Grain) {
  var rng = random.new(seed)
  survey = random_survey(edit rng, grain, rng.below(7))
  budget = rng.below(24)
  var review = Review(survey, budget), accepted = List<Call>()
  for _ in 0..60 {
    call = random_call(edit rng, grain, accepted.count(earlier => earlier is :add(_)))
    if refusal_of(edit review, call) is none { accepted.push(call) }
    again = resumed(survey, budget, accepted)
    expect again.plan() == review.plan() and again.reviews_left() == review.reviews_left()
  }
}
