import ./shops { grocer, shop_survey }
import ./surveys { check_survey }

fn sales(lowest: Amount, highest: Amount, limit: Magnitude = 0) -> Range {
  Range { variable: "sales", lowest, highest, limit }
}

test "a range includes its ends, and nothing beyond them" {
  expect sales(-10, 20).admits(grocer(each(90, 100, 120), 100))
  expect not sales(-10, 20).admits(grocer(each(89.9999, 120.0001), 100))
}

test "a loss that deepens is a fall" {
  expect sales(-80, -80).admits(grocer(-36, -20))
  expect not sales(0, 100).admits(grocer(-36, -20))
}

test "a change isn't rounded before it's compared" {
  expect not sales(0, 33.3333).admits(grocer(4, 3)) and sales(0, 33.3334).admits(grocer(4, 3))
  expect not sales(-33.3333, 0).admits(grocer(2, 3)) and sales(-33.3334, 0).admits(grocer(2, 3))
}

test "with nothing expected, only the limit counts" {
  expected: Amount? = each(none, 0)
  expect sales(5, 10, limit: 40).admits(grocer(each(0, 40), expected))
  expect not sales(-1000, 1000, limit: 40).admits(grocer(each(-0.0001, 40.0001), expected))
}

test "a reported blank is never ordinary, though a reported 0 can be" {
  expect not sales(-100, 0, limit: 40).admits(grocer(none, each(30, 0, none)))
  expect sales(-100, 0).admits(grocer(0, 30))
}

test "the most extreme values and ends don't overflow" {
  least = Amount.units(Int.min_value())
  most = Amount.units(Int.max_value())
  expect sales(least, most).admits(grocer(each(least, most), each(least, most)))
  expect not sales(least, most).admits(grocer(each(least, most), 0.0001))
}

test "a value is judged only by the first range for its variable and its record's groups" {
  others: List<Range> = [
    Range { ..sales(-50, 50), variable: "wages" },
    Range { ..sales(-50, 50), groups: ["north", "fuel"] },
  ]
  wide = Range { ..sales(-50, 50), groups: ["food", "north"] }
  expect Ranges(others).verdicts(grocer(130, 100)).get("sales") is none
  expect Ranges(others + [wide, sales(-5, 5)]).verdicts(grocer(130, 100)).get("sales") == true
  expect Ranges(others + [sales(-5, 5), wide]).verdicts(grocer(130, 100)).get("sales") == false
}

test "a range has to use the survey's names, and can't run backward" {
  names = check_survey(shop_survey(0))
  check_ranges([sales(-5, -5), Range { ..sales(0, 5), groups: ["north"] }], names)
  expect check_ranges([sales(0, 5), sales(5.0001, 5)], names) fails :reversed_range(1)
  expect check_ranges([Range { ..sales(0, 5), variable: "slaes" }], names) fails :unknown_variable(
    "slaes"
  )
  expect check_ranges(
    [Range { ..sales(0, 5), groups: ["north", "east"] }],
    names,
  ) fails :unknown_group("east")
}
