import ./records { Amount, Weight }
import ./shops { shop, shop_survey }

fn two_shops() -> Ledger {
  var ledger = Ledger(shop_survey(10))
  ledger.add(shop("a", "north", 130))
  ledger.add(shop("b", "south", 80))
  ledger
}

fn Ledger.estimates_and_effects(self) -> List<(Amount, Amount)> {
  @tallies.map(tally => (tally.estimate, tally.sum.gap))
}

test "a record counts toward the overall total and its own subgroup's" {
  expect two_shops().estimates_and_effects() == [(210, 50), (130, 30), (80, 20)]
}

test "a settled record can change its value, its weight and its group" {
  var ledger = two_shops()
  ledger.settle(Record { ..shop("a", "south", 103), weight: 2 })
  expect ledger.estimates_and_effects() == [(286, 20), (0, 0), (286, 20)]
}

test "whatever is refused changes nothing" {
  var ledger = two_shops()
  huge = Amount.units(Int.max_value())
  expect ledger.add(shop("a", "south", 1)) fails :duplicate_record("a")
  expect ledger.add(shop("c", "east", 1)) fails :unknown_group("east")
  expect ledger.add(shop("c", "south", huge)) fails :too_large("all")
  expect ledger.add(shop("c", "south", huge, -huge)) fails :too_large("all")
  expect ledger.settle(shop("c", "south", 1)) fails :unknown_record("c")
  expect ledger.settle(shop("a", "north", -1)) fails :breaks_rules(["not negative"])
  expect ledger.settle(shop("a", "north", huge)) fails :too_large("all")
  expect ledger == two_shops()
}

test "the most extreme weights and values are refused, and don't overflow" {
  var ledger = two_shops()
  ends = [Int.min_value(), Int.max_value()]
  var record = shop("a", "north", Amount.units(Int.max_value()), Amount.units(each(ends)))
  record.weight = Weight.units(each(ends))
  expect ledger.settle(record) fails :too_large("all")
  expect ledger.add(Record { ..record, id: "c" }) fails :too_large("all")
}
