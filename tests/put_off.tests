// Putting off a record, as a caller sees it.

import random
import triage { Amount, Magnitude, Outcome, Review, Shortfall, Standing, Survey, Total }
import ./calls { refusal_of }
import ./generators { Grain, random_call, random_survey, random_variable }
import ./helpers {
  business, listed, needs_just, not_negative, one_total, reporting, sales_range, shortfall_of,
  totals_of_x_and_y,
}

fn allowing(amount: Magnitude) -> Survey { one_total(:absolute(amount), [not_negative("sales")]) }

fn four_businesses(survey: Survey, sales_of_a: Amount = 120) -> Review {
  var review = Review(survey, budget: 5)
  review.add(business("a", sales_of_a, groups: ["north"]))
  review.add(business("b", 112))
  review.add(business("c", 109))
  review.add(business("d", 104))
  review
}

// Each total's effect now, and after the picks.
fn Review.now_and_after(self) -> List<(Magnitude, Magnitude)> {
  @plan().standings.map(standing => (standing.effect_now, standing.effect_after))
}

fn one_review_short(total: Text, put_off: Text) -> Outcome {
  :out_of_budget(Shortfall {
    totals: [total],
    rule_breakers: [],
    put_off: [put_off],
    more_reviews: 1,
  })
}

test "others take a put-off record's place, until it's brought back" {
  var review = four_businesses(allowing(25))
  first = review.plan()
  expect needs_just(review, "a") and review.now_and_after() == [(45, 25)]

  review.put_off("a")
  second = review.plan()
  expect needs_just(review, "b c") and review.now_and_after() == [(45, 24)]
  expect review.reviews_left() == 5

  review.put_off("a")
  review.bring_back("b")
  expect review.plan() == second

  review.bring_back("a")
  expect review.plan() == first
}

test "a huge error that's put off comes last, and doesn't bring the others onto the list" {
  var review = four_businesses(allowing(15), sales_of_a: 200)
  expect needs_just(review, "a b")

  review.put_off("a")
  expect needs_just(review, "b (a)") and review.now_and_after() == [(125, 13)]

  review.budget = 1
  expect listed(review) == "b" and review.now_and_after() == [(125, 113)]
  expect review.plan().outcome == one_review_short("all", put_off: "a")
}

test "a put-off effect is only left out if it's more than the tolerance" {
  var just_fits = four_businesses(allowing(20))
  just_fits.put_off("a")
  expect needs_just(just_fits, "b c d") and just_fits.now_and_after() == [(45, 20)]

  var just_over = four_businesses(allowing(19.9999))
  just_over.put_off("a")
  expect needs_just(just_over, "b (a)") and just_over.now_and_after() == [(45, 13)]
}

test "put-off effects are added up, and a review takes one out of the sum" {
  var review = four_businesses(allowing(25))
  review.put_off("b")
  review.put_off("a")
  expect needs_just(review, "(a)") and review.now_and_after() == [(45, 25)]

  review.confirm("b")
  confirmed = review.plan()
  expect needs_just(review, "c") and review.now_and_after() == [(33, 24)]
  expect review.reviews_left() == 4

  review.put_off("b")
  expect review.plan() == confirmed
}

test "a put-off effect can count in one total, and be left out of another" {
  var survey = allowing(25)
  north = Total { name: "north", variable: "sales", groups: ["north"], tolerance: :absolute(10) }
  survey.totals.push(north)
  var review = four_businesses(survey)
  expect needs_just(review, "a")

  review.put_off("a")
  expect needs_just(review, "b c (a)") and review.now_and_after() == [(45, 4), (20, 0)]

  review.budget = 1
  expect listed(review) == "b"
  expect shortfall_of(review).totals == ["all", "north"] and shortfall_of(review).put_off == ["a"]

  review.budget = 2
  expect listed(review) == "b c"
  expect review.plan().outcome == one_review_short("north", put_off: "a")

  review.budget = 3
  expect needs_just(review, "b c (a)")
}

test "ranges judge a put-off record as they do any other" {
  var review = four_businesses(allowing(25))
  review.put_off("a")
  review.set_ranges([sales_range(0, 10)])
  expect needs_just(review, "b") and review.now_and_after() == [(32, 20)]
  expect review.plan().standings[0].trusted == 13

  review.set_ranges([sales_range(0, 20)])
  expect needs_just(review, "") and review.plan().standings[0].trusted == 45

  review.set_ranges([])
  expect needs_just(review, "b c")
}

test "of two put-off records that tie, the one that was added first is taken" {
  var review = four_businesses(allowing(20), sales_of_a: 88)
  for id in ["d", "c", "b", "a"] { review.put_off(id) }
  expect needs_just(review, "(a) (b)")
}

test "a put-off record that breaks a rule goes behind only the others that do" {
  var review = four_businesses(allowing(25))
  review.add(business("x", -50))
  review.add(business("y", -1))
  expect needs_just(review, "x y a")

  review.put_off("x")
  expect needs_just(review, "y (x) a")

  // x will be reviewed anyway, so its effect doesn't stop others from taking a's place.
  review.put_off("a")
  expect needs_just(review, "y (x) b c")
}

test "a put-off record that breaks a rule is listed or named, even if every total fits" {
  var review = four_businesses(allowing(1000), sales_of_a: -1)
  review.put_off("a")
  expect needs_just(review, "(a)")

  review.budget = 0
  expect review.plan().outcome
    == :out_of_budget(Shortfall { totals: [], rule_breakers: ["a"], more_reviews: 1 })
}

test "a pick says that it's put off, until it's brought back" {
  var review = four_businesses(allowing(0))
  review.put_off("d")
  expect listed(review) == "a b c (d)" and review.reviews_left() == 5
  review.bring_back("d")
  expect review == four_businesses(allowing(0))
}

test "a record stays put off through a refused review, a new record, a budget and ranges" {
  var review = four_businesses(allowing(0))
  review.put_off("d")
  expect review.correct("d", [("sales", -1)]) fails :breaks_rules(["not negative"])
  review.add(business("e", 150))
  review.budget = 9
  review.set_ranges([sales_range(0, 1)])
  expect listed(review) == "e a b c (d)"
}

test "a review ends the putting off, and a reviewed record can't be put off" {
  var review = four_businesses(allowing(0)), never_put_off = four_businesses(allowing(0))
  for id in ["a", "b", "c"] { review.put_off(id) }
  review_three(edit review)
  review_three(edit never_put_off)
  expect review == never_put_off
  review.put_off("a")
  expect review == never_put_off
}

fn review_three(edit review: Review) {
  review.confirm("a")
  review.correct("b", [("sales", 101)])
  review.correct_record(business("c", 102))
}

test "an unknown id is refused, and changes nothing" {
  var review = four_businesses(allowing(25))
  expect review.put_off("z") fails :unknown_record("z")
  expect review.bring_back("z") fails :unknown_record("z")
  expect review == four_businesses(allowing(25))
}

test "a shortfall names the put-off record that would save the round" {
  var review = Review(allowing(20_000), budget: 50)
  review.add(business("big", 19_100))
  others = List.filled_by(9999, number => "{number}")
  for id in others { review.add(business(id, 101)) }
  expect needs_just(review, "big")

  review.put_off("big")
  expect listed(review) == others[..50].join(" ")
  expect shortfall_of(review)
    == Shortfall { totals: ["all"], rule_breakers: [], put_off: ["big"], more_reviews: 8949 }

  review.bring_back("big")
  expect needs_just(review, "big")
}

test "put-off records are named by their effects on the named totals, apart from rule breakers" {
  totals: List<Total> = [
    Total { name: "north", variable: "sales", groups: ["north"], tolerance: :absolute(10) },
    Total { name: "south", variable: "sales", groups: ["south"], tolerance: :absolute(100) },
  ]
  var review = Review(Survey { ..allowing(0), totals }, budget: 0)
  for (id, sales) in [("p", 115), ("q", 130), ("r", 85), ("s", 150), ("t", 104), ("u", -1)] {
    review.add(business(id, Amount(sales), groups: [if id == "s" { "south" } else { "north" }]))
  }

  for id in ["u", "t", "s", "r", "q", "p"] { review.put_off(id) }
  expect shortfall_of(review) == Shortfall {
    totals: ["north"],
    rule_breakers: ["u"],
    put_off: ["q", "p", "r", "t"],
    more_reviews: 4,
  }

  review.set_ranges([sales_range(0, 5)])
  expect shortfall_of(review).put_off == ["q", "p", "r"]

  review.budget = 2
  expect listed(review) == "(u) (q)" and shortfall_of(review).put_off == ["p", "r"]
}

test "put-off records are named by effect ÷ tolerance, even where a tolerance is 0" {
  is_strict = each(false, true)
  survey = totals_of_x_and_y(x: :absolute(10), y: :absolute(if is_strict { 0 } else { 100 }))
  var review = Review(survey, budget: 0)
  review.add(reporting("p", x: 100, y: 430))
  review.add(reporting("q", x: 133, y: 100))
  review.add(reporting("r", x: 111, y: 320))
  review.add(reporting("s", x: 140, y: 100))
  for id in ["s", "r", "q", "p"] { review.put_off(id) }
  expect shortfall_of(review) == Shortfall {
    totals: ["x", "y"],
    rule_breakers: [],
    put_off: if is_strict { ["p", "r", "s", "q"] } else { ["s", "p", "q", "r"] },
    more_reviews: 4,
  }
}

// Each total's figures, apart from the one that depends on the list.
fn figures_now(review: Review) -> List<Standing> {
  review.plan().standings.map(standing => Standing { ..standing, effect_after: 0 })
}

test "putting off changes only the list, and bringing back undoes it" (seed: u32, grain: Grain) {
  var rng = random.new(seed)
  survey = random_survey(edit rng, grain, rng.below(7))
  budget = rng.below(24)
  var review = Review(survey, budget), never_put_off = Review(survey, budget), ids = List<Text>()
  for _ in 0..60 {
    call = random_call(edit rng, grain, ids.size)
    refusal = refusal_of(edit review, call)
    if call is not (:put_off(_) | :bring_back(_)) {
      expect refusal_of(edit never_put_off, call) == refusal
    }

    if call is :add(record) and refusal is none { ids.push(record.id) }
    expect review.reviews_left() == never_put_off.reviews_left()
    expect figures_now(review) == figures_now(never_put_off)
    for id in ids { expect review.effects(id) == never_put_off.effects(id) }
    variable = random_variable(edit rng)
    expect review.suggest_range(variable, trim: 10)
      == never_put_off.suggest_range(variable, trim: 10)

    var all_back = copy review
    for id in ids { all_back.bring_back(id) }
    expect all_back.plan() == never_put_off.plan()
  }
}
