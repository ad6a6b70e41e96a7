fn reporting(take values: List<(Text, Amount)>) -> Record {
  Record { id: "shop", reported: Map.of_pairs(values), expected: Map.of_pairs([("sales", 7)]) }
}

test "a required value may be 0, but not blank" {
  expect Condition.required("sales").holds_for(reporting([("sales", 0)]))
  expect not Condition.required("sales").holds_for(reporting([]))
}

test "a bound allows the value that's on it" {
  record = reporting([("sales", 5), ("food", 5), ("fuel", 5.0001)])
  expect Condition.at_least("sales", 5).holds_for(record)
  expect not Condition.at_least("sales", 5.0001).holds_for(record)
  expect Condition.at_most("sales", 5).holds_for(record)
  expect not Condition.at_most("sales", 4.9999).holds_for(record)
  expect Condition.no_more_than("food", "sales").holds_for(record)
  expect not Condition.no_more_than("fuel", "sales").holds_for(record)
}

test "parts add up exactly, and a blank one counts as 0" {
  balance = Condition.add_up_to(["food", "fuel"], "sales")
  expect balance.holds_for(reporting([("food", 0.1), ("fuel", 0.2), ("sales", 0.3)]))
  expect balance.holds_for(reporting([("food", 3), ("sales", 3)]))
  expect not balance.holds_for(reporting([("food", 3), ("sales", each(2.9999, 3.0001))]))
}

test "parts whose sum is too large for an Amount break the rule" {
  huge = Amount.units(Int.max_value())
  record = reporting([("food", huge), ("fuel", huge), ("sales", -0.0002)])
  expect not Condition.add_up_to(["food", "fuel"], "sales").holds_for(record)
}

fn has_staff_for_wages(record: Record) -> Bool {
  record.reported_value("wages") == 0 or record.reported_value("staff") > 0
}

test "every broken rule is named, including the user's own" {
  rules = [
    Rule { name: "has sales", condition: :required("sales") },
    Rule { name: "has wages", condition: :required("wages") },
    Rule { name: "wages need staff", condition: :custom(has_staff_for_wages) },
  ]

  expect broken_rules(rules, reporting([("wages", 9)])) == ["has sales", "wages need staff"]
  expect broken_rules(rules, reporting([("wages", 9), ("staff", 1), ("sales", 20)])) == []
}
