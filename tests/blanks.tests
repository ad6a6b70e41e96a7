// Questions that are blank in both periods, as a caller sees them.

import triage { Amount, Effect, Magnitude, Record, Review, Rule, Survey }
import ./helpers { listed, totals_of_x_and_y }

fn two_questions() -> Survey { totals_of_x_and_y(x: :absolute(10), y: :percent(10)) }

fn with_only(variable: Text, id: Str, reported: Amount) -> Record {
  Record {
    id,
    reported: Map.of_pairs([(variable, reported)]),
    expected: Map.of_pairs([(variable, 100)]),
  }
}

fn Review.estimates_and_tolerances(self) -> List<(Amount, Magnitude)> {
  @plan().standings.map(standing => (standing.estimate, standing.tolerance))
}

test "a correction can fill in a blank, and make one" {
  var review = Review(two_questions(), budget: 50)
  review.add(with_only("x", "a", 150))
  review.add(with_only("y", "b", 120))
  expect listed(review) == "a b"

  review.correct("a", [("x", none), ("y", 150)])
  expect listed(review) == "" and review.estimates_and_tolerances() == [(0, 10), (270, 25)]

  review.correct("a", [("y", none)])
  expect listed(review) == "b" and review.estimates_and_tolerances() == [(0, 10), (120, 10)]
  expect review.reviews_left() == 49
}

test "a value in either period counts, and effects stay in the survey's order" {
  var review = Review(two_questions(), budget: 50)
  review.add(Record { ..with_only("y", "a", 7), expected: Map.of_pairs([("x", 30)]) })
  expect review.effects("a") == [Effect { total: "x", size: 30 }, Effect { total: "y", size: 7 }]
}

test "a blank breaks a rule that requires it, and counts as 0 in the others" {
  rules: List<Rule> = [
    Rule { name: "has y", condition: :required("y") },
    Rule { name: "x is small", condition: :at_most("x", 50) },
    Rule { name: "y isn't negative", condition: :at_least("y", 0) },
    Rule { name: "y is positive", condition: :at_least("y", 1) },
    Rule { name: "x is part of y", condition: :no_more_than("x", "y") },
  ]
  var review = Review(Survey { ..two_questions(), rules }, budget: 50)
  review.add(with_only("x", "a", 100))
  expect review.plan().picks[0].broken_rules
    == ["has y", "x is small", "y is positive", "x is part of y"]
}

test "a refusal names the first total that's too large, starting with those that the record was in" {
  var survey = two_questions()
  joins_x = each(false, true)
  if joins_x { survey.totals[0].groups = ["north"] }

  huge: Amount = 600_000_000_000_000
  reported = Map<Text, Amount>.of_pairs([("y", huge), ("x", huge)])
  var review = Review(survey, budget: 50)
  review.add(Record { id: "a", groups: ["north"], reported, expected: Map() })
  review.add(with_only("y", "b", 100))
  corrected = Record { ..review.record("a"), id: "b" }
  if joins_x {
    expect review.correct_record(corrected) fails :too_large("y")
  } else {
    expect review.correct_record(corrected) fails :too_large("x")
  }
}

test "a total that's too large because of a new blank is named in its turn" {
  huge: Amount = 600_000_000_000_000
  var review = Review(two_questions(), budget: 50)
  for (id, x, y) in [("a", huge, huge), ("b", -huge, Amount(0)), ("c", huge, Amount(0))] {
    values = Map<Text, Amount>.of_pairs([("x", x), ("y", y)])
    review.add(Record { id, reported: values, expected: values })
  }

  expect review.correct("b", [("y", huge)]) fails :too_large("y")
  expect review.correct("b", [("y", huge), ("x", none)]) fails :too_large("x")
}
