import ./totals { Total }

fn in_groups(take groups: List<Text>) -> Total {
  Total { name: "{groups}", variable: "sales", groups, tolerance: :absolute(0) }
}

test "a record's totals are found in the survey's order, whatever the order of its groups" {
  totals = [
    in_groups(["north", "food"]),
    in_groups(["food"]),
    in_groups([]),
    in_groups(["north", "fuel"]),
    in_groups(["north"]),
    in_groups(["south", "food"]),
  ]

  var record = Record { id: "a", groups: ["north", "food"], reported: Map(), expected: Map() }
  if each(false, true) { record.groups.reverse() }
  expect Index(totals).covering(totals, record) == [0, 1, 2, 4]
}
