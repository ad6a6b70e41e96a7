// Putting off a record, as a caller sees it.

import triage { Amount, Magnitude, Range, Record, Review, Rule, Survey, Total }

fn business(id: Str, sales: Amount, take groups: List<Text> = []) -> Record {
  reported = Map<Text, Amount>.of_pairs([("sales", sales)])
  Record { id, groups, reported, expected: Map.of_pairs([("sales", 100)]) }
}

fn one_total(allowed: Magnitude) -> Survey {
  Survey {
    variables: ["sales"],
    groups: ["north"],
    totals: [Total { name: "all", variable: "sales", tolerance: :absolute(allowed) }],
    rules: [Rule { name: "not negative", condition: :at_least("sales", 0) }],
  }
}

fn four_businesses(survey: Survey, sales_of_a: Amount = 120) -> Review {
  var review = Review(survey, budget: 5)
  review.add(business("a", sales_of_a, groups: ["north"]))
  review.add(business("b", 112))
  review.add(business("c", 109))
  review.add(business("d", 104))
  review
}

fn sales_up_to(highest: Amount) -> Range { Range { variable: "sales", lowest: 0, highest } }

// The picks' ids, with those that are put off in parentheses.
fn Review.listed(self) -> Text {
  @plan().picks.map(pick => if pick.is_put_off { "({pick.id})" } else { pick.id }).join(" ")
}

test "a pick says that it's put off, until it's brought back" {
  var review = four_businesses(one_total(0))
  review.put_off("d")
  expect review.listed() == "a b c (d)" and review.reviews_left() == 5
  review.bring_back("d")
  expect review == four_businesses(one_total(0))
}

test "a record stays put off through a refused review, a new record, a budget and ranges" {
  var review = four_businesses(one_total(0))
  review.put_off("d")
  expect review.correct("d", [("sales", -1)]) fails :breaks_rules(["not negative"])
  review.add(business("e", 150))
  review.budget = 9
  review.set_ranges([sales_up_to(1)])
  expect review.listed() == "e a b c (d)"
}

test "a review ends the putting off, and a reviewed record can't be put off" {
  var review = four_businesses(one_total(0)), never_put_off = four_businesses(one_total(0))
  for id in ["a", "b", "c"] { review.put_off(id) }
  review_three(edit review)
  review_three(edit never_put_off)
  expect review == never_put_off
  review.put_off("a")
  expect review == never_put_off
}

fn review_three(edit review: Review) {
  review.confirm("a")
  review.correct("b", [("sales", 101)])
  review.correct_record(business("c", 102))
}

test "an unknown id is refused, and changes nothing" {
  var review = four_businesses(one_total(25))
  expect review.put_off("z") fails :unknown_record("z")
  expect review.bring_back("z") fails :unknown_record("z")
  expect review == four_businesses(one_total(25))
}
