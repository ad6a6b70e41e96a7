// The surveys, records and views of a plan that the tests of the public calls share.

import triage { Amount, Range, Record, Review, Rule, Shortfall, Survey, Tolerance, Total }

// Its one total is named "all", and is of sales.
pub fn one_total(tolerance: Tolerance, take rules: List<Rule> = []) -> Survey {
  Survey {
    variables: ["sales", "staff"],
    groups: ["north", "south", "farms"],
    totals: [Total { name: "all", variable: "sales", tolerance }],
    rules,
  }
}

pub fn business(
  id: Str,
  sales: Amount?,
  expected: Amount? = 100,
  take groups: List<Text> = [],
) -> Record {
  var record = Record { id, groups, reported: Map(), expected: Map() }
  if sales is some(value) { record.reported["sales"] = value }
  if expected is some(value) { record.expected["sales"] = value }
  record
}

// Each total is named after its variable.
pub fn totals_of_x_and_y(x: Tolerance, y: Tolerance) -> Survey {
  Survey {
    variables: ["x", "y"],
    groups: ["north"],
    totals: [
      Total { name: "x", variable: "x", tolerance: x },
      Total { name: "y", variable: "y", tolerance: y },
    ],
  }
}

// It expects 100 for both.
pub fn reporting(id: Str, x: Amount, y: Amount) -> Record {
  Record {
    id,
    reported: Map.of_pairs([("x", x), ("y", y)]),
    expected: Map.of_pairs([("x", 100), ("y", 100)]),
  }
}

pub fn not_negative(variable: Str) -> Rule {
  Rule { name: "not negative", condition: :at_least(variable, 0) }
}

pub fn sales_range(lowest: Amount, highest: Amount) -> Range {
  Range { variable: "sales", lowest, highest }
}

// The picks' ids, with those that are put off in parentheses, as in "b c (a)".
pub fn listed(review: Review) -> Text {
  review.plan().picks.map(pick => if pick.is_put_off { "({pick.id})" } else { pick.id }).join(" ")
}

// Just these are listed, and they're enough.
pub fn needs_just(review: Review, ids: Str) -> Bool {
  listed(review) == ids and review.plan().outcome == :enough
}

pub fn shortfall_of(review: Review) -> Shortfall {
  :out_of_budget(shortfall) = review.plan().outcome else panic("the budget should have run out")
  shortfall
}
