import ./records { Weight }
import ./shops { grocer }

fn sales(take groups: List<Text> = []) -> Total {
  Total { name: "sales", variable: "sales", groups, tolerance: :absolute(0) }
}

test "a gap is the weighted deviation, whichever way it points" {
  expect sales().gap_of(grocer(each(130, 70), 100, each(2.5, -2.5))) == 75
}

test "a subgroup's total covers only the records that are in all of its groups" {
  expect sales(["food", "north"]).gap_of(grocer(130, 100)) == 30
  expect sales(["north", "fuel"]).gap_of(grocer(130, 100)) == 0
}

test "a blank on one side puts the whole of the other in doubt" {
  expect sales().gap_of(grocer(none, 100)) == 100
  expect sales().gap_of(grocer(130, none)) == 130
  expect sales().gap_of(grocer(none, none)) == 0
}

test "a tiny gap isn't rounded away" {
  expect sales().gap_of(grocer(0.0001, 0, 0.000001)) == 0.0001
}

test "a gap that's too large for an Amount is none" {
  highest = Amount.units(Int.max_value())
  lowest = Amount.units(Int.min_value())
  expect sales().gap_of(grocer(highest, 0)) == highest
  expect sales().gap_of(grocer(highest, -0.0001)) is none
  expect sales().gap_of(grocer(lowest, highest, Weight.units(Int.min_value()))) is none
}
