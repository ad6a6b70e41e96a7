fn has_no_b(record: Record) -> Bool { not record.reported.has("b") }

test "the index finds the same broken rules in the same order, whatever is blank" {
  conditions: List<Condition> = [
    :add_up_to(["a", "b", "a"], "c"),
    :at_most("c", -1),
    :at_most("c", 0),
    :required("a"),
    :no_more_than("d", "b"),
    :custom(has_no_b),
    :at_least("a", 0),
    :at_least("d", 1),
  ]
  rules = List.filled_by(conditions.size, at => Rule { name: "{at}", condition: conditions[at] })
  var record = Record { id: "shop", reported: Map(), expected: Map() }
  for _ in 0..each(0..3) { record.reported[each("a", "b", "c", "d")] = each(-1, 1) }
  if each(false, true) { record.expected["a"] = 1 }
  expect RuleIndex(rules).broken_by(rules, record) == broken_rules(rules, record)
}
