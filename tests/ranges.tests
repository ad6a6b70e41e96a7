// Ranges of ordinary change, as a caller sees them.

import triage { Amount, Effect, Magnitude, Range, Record, Review, Survey, Total }
import ./helpers { business, needs_just, not_negative, one_total, sales_range }

// Each total's effect now, and what it trusts.
fn Review.split(self) -> List<(Magnitude, Magnitude)> {
  @plan().standings.map(standing => (standing.effect_now, standing.trusted))
}

test "a gap within a range is trusted, until the range is taken away" {
  var review = Review(one_total(:absolute(25)), budget: 5)
  review.add(business("a", 120, expected: 100))
  review.add(business("b", 90, expected: 100))
  review.add(business("c", 120.0001, expected: 100))
  review.add(business("d", 70, expected: 100))
  first = review.plan()
  expect review.split() == [(80.0001, 0)] and needs_just(review, "d c a")

  review.set_ranges([sales_range(-10, 20)])
  expect review.split() == [(50.0001, 30)] and needs_just(review, "d")
  expect review.plan().standings[0].effect_after == 20.0001

  review.set_ranges([])
  expect review.plan() == first
}

test "a dominant business is checked, until its total has grown enough to trust it" {
  totals: List<Total> = [
    Total { name: "all", variable: "sales", tolerance: :percent(2) },
    Total { name: "steel", variable: "sales", groups: ["steel"], tolerance: :percent(2) },
  ]
  var review = Review(Survey { variables: ["sales"], groups: ["steel"], totals }, budget: 5)
  review.set_ranges([sales_range(-25, 25)])
  review.add(business("works", 1200, expected: 1000, groups: ["steel"]))
  review.add(business("bank", 99_000, expected: 99_000))
  expect review.split() == [(0, 200), (200, 0)] and needs_just(review, "works")
  expect review.plan().picks[0].effects == [Effect { total: "steel", size: 200 }]

  review.add(business("foundry", 9000, expected: 9000, groups: ["steel"]))
  expect review.plan().standings[1].tolerance == 200
  expect review.split() == [(0, 200), (0, 200)] and needs_just(review, "")
  expect review.effects("works") == []
}

test "a review that shrinks a tolerance turns a trusted gap back into an effect" {
  var review = Review(one_total(:percent(2)), budget: 5)
  review.set_ranges([sales_range(-25, 25)])
  review.add(business("works", 1200, expected: 1000))
  review.add(business("bank", 0, expected: 99_000))
  expect review.split() == [(99_000, 200)] and needs_just(review, "bank")

  review.confirm("bank")
  expect review.split() == [(200, 0)] and needs_just(review, "works")
}

test "newcomers go by the limit, losses by their size, and a blank is never ordinary" {
  var review = Review(one_total(:absolute(50)), budget: 5)
  review.set_ranges([Range { ..sales_range(-100, 50), limit: 40 }])
  review.add(business("a", 40, expected: none))
  review.add(business("b", 41, expected: 0))
  review.add(business("c", -1, expected: none))
  review.add(business("d", none, expected: 30))
  review.add(business("e", 0, expected: 30))
  review.add(business("f", -36, expected: -20))
  expect review.split() == [(72, 86)] and needs_just(review, "b")
  expect ["a", "b", "c", "d", "e", "f"].filter(id => review.effects(id) != []) == ["b", "c", "d"]
}

test "only the first range for a value counts, and a list with a slip in it changes nothing" {
  var review = Review(one_total(:absolute(35)), budget: 5)
  review.add(business("farm", 130, expected: 100, groups: ["farms"]))
  review.add(business("shop", 130, expected: 100))
  farms = Range { ..sales_range(-50, 50), groups: ["farms"] }
  review.set_ranges([farms, sales_range(-5, 5)])
  expect review.split() == [(30, 30)] and needs_just(review, "")

  review.set_ranges([sales_range(-5, 5), farms])
  expect review.split() == [(60, 0)] and needs_just(review, "farm")

  before = review.plan()
  expect review.set_ranges([farms, sales_range(6, 5)]) fails :reversed_range(1)
  expect review.set_ranges([Range { ..farms, groups: ["mines"] }]) fails :unknown_group("mines")
  expect review.set_ranges([Range { ..farms, variable: "slaes" }]) fails :unknown_variable("slaes")
  expect review.plan() == before
}

test "no range excuses a record that breaks a hard rule, and new ranges keep its review" {
  var review = Review(one_total(:absolute(100), [not_negative("staff")]), budget: 5)
  review.set_ranges([sales_range(-10, 10)])
  var kiosk = business("kiosk", 105, expected: 100)
  kiosk.reported["staff"] = -1
  review.add(kiosk)
  expect review.split() == [(5, 0)] and needs_just(review, "kiosk")

  review.correct("kiosk", [("staff", 1)])
  review.set_ranges([sales_range(-1, 1)])
  expect review.split() == [(0, 0)] and needs_just(review, "") and review.reviews_left() == 4
}

test "a change is compared exactly, and what's trusted is weighted" {
  var review = Review(one_total(:absolute(10)), budget: 5)
  review.add(Record { ..business("a", 4, expected: 3), weight: 2.5 })
  review.set_ranges([sales_range(0, 33.3333)])
  expect review.split() == [(2.5, 0)] and needs_just(review, "")

  review.set_ranges([sales_range(0, 33.3334)])
  expect review.split() == [(0, 2.5)] and needs_just(review, "")
}

test "a tolerance of 0 trusts nothing, however small the gap" {
  var review = Review(one_total(:absolute(0)), budget: 5)
  review.set_ranges([sales_range(-10, 10)])
  review.add(Record { ..business("a", 100.0001, expected: 100), weight: 0.000001 })
  expect review.split() == [(0.0001, 0)] and needs_just(review, "a")
}

test "gaps that are too large to add up are refused, even if they'd all be trusted" {
  large: Amount = 500_000_000_000_000
  var review = Review(one_total(:absolute(large)), budget: 5)
  review.set_ranges([sales_range(-100, 100)])
  review.add(business("a", 0, expected: large))
  expect review.add(business("b", 0, expected: -large)) fails :too_large("all")
  expect review.split() == [(0, large)]
}

// Each record expects 300.
fn with_sales(reported: [Amount]) -> Review {
  var review = Review(one_total(:absolute(25), [not_negative("staff")]), budget: 5)
  for at, value in reported { review.add(business("{at + 1}", value, expected: 300)) }
  review
}

test "a suggestion drops the changes at each end, and rounds outward" {
  var review = with_sales([150, 290, 301, 310, 300_000])
  review.add(business("6", 7, expected: none))
  expect review.suggest_range("sales", trim: 20) == sales_range(-3.3334, 3.3334)
  expect review.suggest_range("sales", trim: 19.9999) == sales_range(-50, 99_900)

  review.correct("5", [("sales", 300)])
  expect review.suggest_range("sales", trim: 20) == sales_range(-3.3334, 0.3334)
  expect review.suggest_range("sales", trim: 50) fails :invalid_trim(50)
  expect review.suggest_range("sales", ["farms"], trim: 20) is none
}

test "the largest trim leaves the middle one or two changes" {
  expect with_sales([330, 270, 303]).suggest_range("sales", trim: 49.9999) == sales_range(1, 1)
  expect with_sales([330, 306, 270, 303]).suggest_range("sales", trim: 49.9999) == sales_range(1, 2)
}

test "a suggestion leaves out other groups, blanks and rule breakers, and ignores weights" {
  var review = with_sales([3000])
  review.add(Record { ..business("a", 90, expected: 100, groups: ["farms"]), weight: 0 })
  review.add(Record { ..business("b", -80, expected: -100, groups: ["farms"]), weight: -7 })
  review.add(business("c", none, expected: 100, groups: ["farms"]))
  review.add(business("d", 100, expected: 0, groups: ["farms"]))
  var breaker = business("e", 500, expected: 100, groups: ["farms"])
  breaker.reported["staff"] = -1
  review.add(breaker)
  expect review.suggest_range("sales", ["farms"], trim: 0)
    == Range { ..sales_range(-10, 20), groups: ["farms"] }
}

test "a slip in asking for a suggestion is refused, even with no records" {
  review = with_sales([])
  expect review.suggest_range("slaes", trim: 5) fails :unknown_variable("slaes")
  expect review.suggest_range("sales", ["farms", "mines"], trim: 5) fails :unknown_group("mines")
  expect review.suggest_range("sales", trim: -0.0001) fails :invalid_trim(-0.0001)
}

test "a change that's too large for an Amount is only refused if it's an end" {
  var review = with_sales([270, 330])
  review.add(business("wild", each(1_000_000_000, -1_000_000_000), expected: 0.0001))
  expect review.suggest_range("sales", trim: 0) fails :change_too_large("sales")
  expect review.suggest_range("sales", trim: 34) is some(range) and range.lowest.abs() == 10
}
