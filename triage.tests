import ./src/shops { shop, shop_survey }
import ./tests/helpers { listed }

fn three_shops(budget: Size, tolerance: Tolerance = :absolute(5)) -> Review {
  var survey = shop_survey(0)
  survey.totals[0].tolerance = tolerance
  var review = Review(survey, budget)
  review.add(shop("a", "north", 100, expected: 900))
  review.add(shop("b", "north", 140))
  review.add(shop("c", "south", 90))
  review
}

test "a correction takes its record off the list, moves the estimate and uses up one review" {
  var review = three_shops(budget: 2)
  expect listed(review) == "a b"
  review.correct("a", [("sales", 1000)])
  expect listed(review) == "b" and review.reviews_left() == 1
  expect review.record("a").reported_value("sales") == 1000
  expect review.plan().standings[0].estimate == 1230
}

test "a confirmed fall tightens a tolerance in percent, and brings another record onto the list" {
  var review = three_shops(budget: 3, tolerance: :percent(10))
  expect listed(review) == "a"
  review.confirm("a")
  expect listed(review) == "b"
}

test "a record that's corrected twice is counted once" {
  var review = three_shops(budget: 2)
  review.correct("a", [("sales", 1000)])
  review.correct("a", [("sales", none)])
  expect review.reviews_left() == 1 and review.record("a").reported.is_empty()
}

test "a mistyped correction is believed, and correcting it again uses no further review" {
  total = Total { name: "all", variable: "sales", tolerance: :percent(2) }
  var review = Review(Survey { ..shop_survey(0), totals: [total] }, budget: 50)
  review.add(shop("a", "north", 5000))
  review.add(shop("b", "north", 1900))
  for number in 0..100 { review.add(shop("{number}", "north", 100)) }
  expect listed(review) == "a b"

  review.correct("a", [("sales", 100_000)])
  expect review.plan().standings[0].tolerance == 2202
  expect listed(review) == "" and review.plan().outcome == :enough

  review.correct("a", [("sales", 100)])
  expect review.plan().standings[0].tolerance == 204
  expect listed(review) == "b" and review.reviews_left() == 49
}

test "of two changes to one variable, the later one counts" {
  var review = three_shops(budget: 2)
  review.correct("a", [("sales", none), ("sales", 7)])
  expect review.record("a") == shop("a", "north", 7, expected: 900)
}

test "a correction is taken even if it wasn't asked for and the budget is spent" {
  var review = three_shops(budget: 0)
  review.correct("c", [("sales", 99)])
  expect review.reviews_left() == 0 and review.plan().standings[2].estimate == 99
  review.budget = 2
  expect listed(review) == "a"
}

test "a late record that breaks a rule goes first, and stays there until it's mended" {
  var review = three_shops(budget: 3)
  review.confirm("c")
  review.add(shop("d", "south", -1, expected: 0))
  expect review.confirm("d") fails :breaks_rules(["not negative"])
  expect listed(review) == "d a"
  review.correct("d", [("sales", 1)])
  expect listed(review) == "a"
}

test "a correction with a slip in it changes nothing" {
  var review = three_shops(budget: 3)
  expect review.correct("a", [("sales", 1), ("slaes", 1)]) fails :unknown_variable("slaes")
  expect review.correct("a", [("slaes", none)]) fails :unknown_variable("slaes")
  expect review.confirm("z") fails :unknown_record("z")
  expect review == three_shops(budget: 3)
}

test "a record's effects can be read whether or not it's listed" {
  var review = three_shops(budget: 0)
  expect review.effects("c")
    == [Effect { total: "all", size: 10 }, Effect { total: "south", size: 10 }]
  review.confirm("c")
  expect review.effects("c") == []
}

fn read_percent(text: Str) -> Tolerance? { :percent(try Magnitude.of(try Amount.read(text))) }

test "a caller can read a tolerance from its settings" {
  expect read_percent("0.5") == :percent(0.5)
  expect read_percent("-0.5") is none
}

test "raising the budget by a shortfall's more_reviews is enough, even after it was overspent" {
  var review = three_shops(budget: 0)
  review.confirm("c")
  :out_of_budget(shortfall) = review.plan().outcome else panic("there's no budget")
  review.budget += shortfall.more_reviews - 1
  expect review.plan().outcome is :out_of_budget(_)
  review.budget += 1
  expect review.plan().outcome == :enough
}
