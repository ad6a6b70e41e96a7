import ./records { Weight }

fn sales(take groups: List<Text> = []) -> Total {
  Total { name: "sales", variable: "sales", groups, tolerance: :absolute(0) }
}

fn shop(reported: Amount?, expected: Amount?, weight: Weight = 1) -> Record {
  var record = Record {
    id: "shop",
    weight,
    groups: ["north", "food"],
    reported: Map(),
    expected: Map(),
  }

  if reported is some(value) { record.reported["sales"] = value }
  if expected is some(value) { record.expected["sales"] = value }
  record
}

test "an effect is the weighted gap, whichever way it points" {
  expect sales().effect_of(shop(each(130, 70), 100, each(2.5, -2.5))) == 75
}

test "a subgroup's total covers only the records that are in all of its groups" {
  expect sales(["food", "north"]).effect_of(shop(130, 100)) == 30
  expect sales(["north", "fuel"]).effect_of(shop(130, 100)) == 0
}

test "a blank on one side puts the whole of the other in doubt" {
  expect sales().effect_of(shop(none, 100)) == 100
  expect sales().effect_of(shop(130, none)) == 130
  expect sales().effect_of(shop(none, none)) == 0
}

test "a tiny effect isn't rounded away" {
  expect sales().effect_of(shop(0.0001, 0, 0.000001)) == 0.0001
}

test "an effect that's too large for an Amount is none" {
  highest = Amount.units(Int.max_value())
  lowest = Amount.units(Int.min_value())
  expect sales().effect_of(shop(highest, 0)) == highest
  expect sales().effect_of(shop(highest, -0.0001)) is none
  expect sales().effect_of(shop(lowest, highest, Weight.units(Int.min_value()))) is none
}
