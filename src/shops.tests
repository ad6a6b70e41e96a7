// A small survey and its records, which the modules' own tests share.

import ./records { Amount, Magnitude, Record, Weight }
import ./rules { Rule }
import ./surveys { Survey }
import ./totals { Total }

// Its totals are all sales, those in the north and those in the south, with these tolerances.
pub fn shop_survey(all: Magnitude, north: Magnitude = 1000, south: Magnitude = 1000) -> Survey {
  Survey {
    variables: ["sales"],
    groups: ["north", "south"],
    totals: [
      Total { name: "all", variable: "sales", tolerance: :absolute(all) },
      Total { name: "north", variable: "sales", groups: ["north"], tolerance: :absolute(north) },
      Total { name: "south", variable: "sales", groups: ["south"], tolerance: :absolute(south) },
    ],
    rules: [Rule { name: "not negative", condition: :at_least("sales", 0) }],
  }
}

pub fn shop(id: Str, region: Str, reported: Amount, expected: Amount = 100) -> Record {
  Record {
    id,
    groups: [region],
    reported: Map.of_pairs([("sales", reported)]),
    expected: Map.of_pairs([("sales", expected)]),
  }
}

// A shop in two groups, "north" and "food", whose sales may be blank in either period.
pub fn grocer(reported: Amount?, expected: Amount?, weight: Weight = 1) -> Record {
  groups: List<Text> = ["north", "food"]
  var record = Record { id: "grocer", weight, groups, reported: Map(), expected: Map() }
  if reported is some(value) { record.reported["sales"] = value }
  if expected is some(value) { record.expected["sales"] = value }
  record
}
