import ./records { Amount, Weight }
import ./shops { shop, shop_survey }

fn two_shops() -> Ledger {
  var ledger = Ledger(shop_survey(10))
  ledger.add(shop("a", "north", 130))
  ledger.add(shop("b", "south", 80))
  ledger
}

fn Ledger.estimates_and_gaps(self) -> List<(Amount, Amount)> {
  @tallies.map(tally => (tally.estimate, tally.sum.gap))
}

test "a record counts toward the overall total and its own subgroup's" {
  expect two_shops().estimates_and_gaps() == [(210, 50), (130, 30), (80, 20)]
}

test "a settled record can change its value, its weight and its group" {
  var ledger = two_shops()
  ledger.settle(Record { ..shop("a", "south", 103), weight: 2 })
  expect ledger.estimates_and_gaps() == [(286, 20), (0, 0), (286, 20)]
}

test "whatever is refused changes nothing" {
  var ledger = two_shops()
  huge = Amount.units(Int.max_value())
  expect ledger.add(shop("a", "south", 1)) fails :duplicate_record("a")
  expect ledger.add(shop("c", "east", 1)) fails :unknown_group("east")
  expect ledger.add(shop("c", "south", huge)) fails :too_large("all")
  expect ledger.add(shop("c", "south", huge, -huge)) fails :too_large("all")
  expect ledger.settle(shop("c", "south", 1)) fails :unknown_record("c")
  expect ledger.settle(shop("a", "north", -1)) fails :breaks_rules(["not negative"])
  expect ledger.settle(shop("a", "north", huge)) fails :too_large("all")
  expect ledger == two_shops()
}

test "the most extreme weights and values are refused, and don't overflow" {
  var ledger = two_shops()
  ends = [Int.min_value(), Int.max_value()]
  var record = shop("a", "north", Amount.units(Int.max_value()), Amount.units(each(ends)))
  record.weight = Weight.units(each(ends))
  expect ledger.settle(record) fails :too_large("all")
  expect ledger.add(Record { ..record, id: "c" }) fails :too_large("all")
}

fn up_to(highest: Amount) -> Range { Range { variable: "sales", lowest: 0, highest } }

fn Ledger.ordinary_gaps(self) -> List<List<Size>> { @entries.map(entry => entry.ordinary.keys()) }

test "new ranges judge the records that are there, and those that come later" {
  var ledger = two_shops()
  ledger.set_ranges([up_to(30)])
  ledger.add(shop("c", "south", 110))
  expect ledger.ordinary_gaps() == [[0, 1], [], [0, 2]]
  ledger.set_ranges([up_to(10)])
  expect ledger.ordinary_gaps() == [[], [], [0, 2]]
}

test "neither a reviewed record nor one that breaks a rule has an ordinary gap" {
  var ledger = two_shops()
  ledger.set_ranges([up_to(100)])
  ledger.settle(shop("a", "north", 130))
  ledger.add(shop("c", "south", -1, expected: -2))
  expect ledger.ordinary_gaps() == [[], [], []]
}

test "ranges that are refused, or taken away again, leave no trace" {
  var ledger = two_shops()
  expect ledger.set_ranges([up_to(30), up_to(-1)]) fails :reversed_range(1)
  expect ledger == two_shops()
  ledger.set_ranges([up_to(30)])
  ledger.set_ranges([])
  expect ledger == two_shops()
}
