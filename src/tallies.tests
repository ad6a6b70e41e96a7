fn shop(reported: Amount, expected: Amount, is_reviewed: Bool = false) -> Contribution {
  total = Total { name: "sales", variable: "sales", tolerance: :absolute(0) }
  record = Record {
    id: "shop",
    weight: 2,
    reported: Map.of_pairs([("sales", reported)]),
    expected: Map.of_pairs([("sales", expected)]),
  }

  contribution(total, record, is_reviewed) else panic("the gap fits")
}

fn tally_of(shops: [Contribution], tolerance: Tolerance = :percent(10)) -> Tally? {
  var tally = Tally.empty(tolerance)
  for added in shops {
    tally = try tally.exchange(Contribution {}, added, tolerance)
  }

  tally
}

test "opposite deviations cancel in the estimate, and add up in the gap" {
  tally = tally_of([shop(150, 100), shop(50, 100)])
  expect tally?.estimate == 400 and tally?.sum.gap == 200
}

test "a huge error doesn't widen a tolerance in percent" {
  expect tally_of([shop(each(100, 100_000), 100)])?.tolerance == 20
}

test "a tolerance in percent of a loss is positive" {
  expect tally_of([shop(0, -100)])?.tolerance == 20
}

test "an absolute tolerance stays as it was given" {
  expect tally_of([], :absolute(7))?.tolerance == 7
  expect tally_of([shop(1, 100)], :absolute(7))?.tolerance == 7
}

test "a reviewed value replaces the expected one, and has no gap left" {
  before = tally_of([shop(100, 9000)]) else panic("it fits")
  after = before.exchange(shop(100, 9000), shop(110, 9000, is_reviewed: true), :percent(10))
  expect after?.estimate == 220 and after?.tolerance == 22 and after?.sum.gap == 0
}

test "each figure that's too large for an Amount is noticed" {
  large: Amount = 200_000_000_000_000
  expect tally_of([shop(large, large); 2]) is not none
  expect tally_of([shop(large * 2, large); 2]) is none
  expect tally_of([shop(large, large * 2); 2]) is none
  expect tally_of([shop(large, -large), shop(-large, large)]) is none
  expect tally_of([shop(large, large)], :percent(300)) is none
}

test "rounding never widens a tolerance" {
  // This is six tenths of the smallest Amount.
  tally = tally_of([Contribution { reported: 600_000, expected: 600_000 }], :percent(100))
  expect tally?.estimate == 0.0001 and tally?.tolerance == 0
}

test "a tolerance in percent is only rounded once" {
  // 60% of 0.00019 is 0.000114.
  expect tally_of([Contribution { expected: 1_900_000 }], :percent(60))?.tolerance == 0.0001
}

test "a percent with a floor is rounded as a plain one is" {
  tolerance = Tolerance.percent_with_floor(60, floor: each(0, 0.0001))

  // 60% of 0.00049 is 0.000294.
  expect tally_of([Contribution { expected: 4_900_000 }], tolerance)?.tolerance == 0.0002
}

test "a floor changes nothing about what's too large" {
  large: Amount = 200_000_000_000_000
  floor: Magnitude = each(0, Amount.units(Int.max_value()))
  expect tally_of([shop(large, large); 2], :percent_with_floor(10, floor)) is not none
  expect tally_of([shop(large, large * 2); 2], :percent_with_floor(0, floor)) is none
  expect tally_of([shop(large, large)], :percent_with_floor(300, floor)) is none
}

test "the largest percent of the largest total is too large, and doesn't overflow" {
  huge = Amount.units(Int.max_value())
  half = huge.div(2, :down)
  expect tally_of([shop(half, half)], :percent(100))?.tolerance == half * 2
  expect tally_of([shop(half, half)], :percent(huge)) is none
}
