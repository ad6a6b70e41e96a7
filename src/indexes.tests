import ./totals { Total }

fn in_groups(take groups: List<Text>) -> Total {
  Total { name: "{groups}", variable: "sales", groups, tolerance: :absolute(0) }
}

test "a record's totals are found in the survey's order, whatever the order of its groups" {
  totals = [
    in_groups(["north", "food"]),
    in_groups(["food"]),
    in_groups([]),
    in_groups(["north", "fuel"]),
    in_groups(["north"]),
    in_groups(["south", "food"]),
  ]

  var record = Record { id: "a", groups: ["north", "food"], reported: Map(), expected: Map() }
  record.reported["sales"] = 1
  if each(false, true) { record.groups.reverse() }
  expect Index(totals).applying_to(totals, record) == [0, 1, 2, 4]
}

test "only a variable that's blank in both periods is passed over, however many there are" {
  groups: List<Text> = if each(false, true) { ["north"] } else { [] }
  totals = List.filled_by(each(4, 40), at => Total { ..in_groups(groups), variable: "{at}" })
  record = Record {
    id: "a",
    groups,
    reported: Map.of_pairs([("3", 0), ("2", 5)]),
    expected: Map.of_pairs([("2", 5), ("0", 5)]),
  }

  expect Index(totals).applying_to(totals, record) == [0, 2, 3]
}
