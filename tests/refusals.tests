// What a refused call tells its caller.

import triage { Amount, Review }
import ./calls { Call, refusal_of }
import ./helpers { business, listed, not_negative, one_total, reporting, totals_of_x_and_y }

fn message_for(edit review: Review, call: Call) -> Text? {
  refusal_of(edit review, call).map(problem => "{problem}")
}

test "a problem prints as a sentence that names its cause" {
  huge: Amount = 600_000_000_000_000
  var review = Review(one_total(:absolute(10)), budget: 50)
  review.add(business("a", huge))
  expect message_for(edit review, :add(business("a", huge)))
    == `there's already a record with the id "a"`
  expect message_for(edit review, :add(business("b", huge)))
    == `the total "all" is too large for an Amount, so use a larger unit`
  expect message_for(edit review, :confirm("b")) == `no record has the id "b"`
  expect message_for(edit review, :correct("a", [("slaes", 100)]))
    == `the survey has no variable named "slaes"`
  expect listed(review) == "a" and review.reviews_left() == 50
}

test "a name that two rules share is given once for each that's broken" {
  var survey = totals_of_x_and_y(x: :absolute(1000), y: :absolute(1000))
  survey.totals.truncate(1)
  survey.rules = [not_negative("x"), not_negative("y")]
  var review = Review(survey, budget: 50)
  review.add(reporting("a", x: -1, y: -1))
  before = review.plan()
  expect before.picks[0].broken_rules == ["not negative", "not negative"]

  expect review.correct("a", [("x", 100)]) fails :breaks_rules(["not negative"])
  expect review.plan() == before

  review.correct("a", [("x", 100), ("y", 100)])
  expect listed(review) == "" and review.reviews_left() == 49
}
