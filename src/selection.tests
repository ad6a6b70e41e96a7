import ./balances { balances_of }
import ./ledgers { Ledger }
import ./records { Magnitude, Record }
import ./rules { Rule }
import ./shops { shop, shop_survey }
import ./surveys { Survey }
import ./totals { Total }

// Returns the ids of the records that are selected, run together.
fn selected(survey: Survey, records: [Record]) -> Text {
  var ledger = Ledger(survey)
  for record in records { ledger.add(record) }
  balances = balances_of(ledger.entries, ledger.tallies)
  select(ledger.entries, balances).map(position => records[position].id).join("")
}

test "the largest effects are taken until the rest fit, and no further" {
  records = [shop("a", "north", 110), shop("b", "north", 50), shop("c", "south", 120)]
  expect selected(shop_survey(80), records) == ""
  expect selected(shop_survey(30), records) == "b"
  expect selected(shop_survey(29.9999), records) == "bc"
}

test "a tolerance of 0 takes every deviation, largest first, and nothing else" {
  records = [shop("a", "north", 101), shop("b", "north", 100), shop("c", "north", 102)]
  expect selected(shop_survey(0), records) == "ca"
}

test "opposite deviations don't hide each other, and a tie goes to the earlier record" {
  expect selected(shop_survey(10), [shop("z", "north", 150), shop("a", "north", 50)]) == "za"
}

test "a small error in a tight subgroup is taken, and a large one that fits is not" {
  records = [shop("a", "north", 600), shop("b", "south", 106)]
  expect selected(shop_survey(1000, south: 5), records) == "b"
}

test "a total stops counting toward a rank once it fits" {
  records = [shop("a", "south", 120), shop("b", "south", 110), shop("c", "north", 200)]
  expect selected(shop_survey(105, south: 10), records) == "ac"
}

test "records that break a rule come first, even with no effect at all" {
  records = [shop("a", "north", 900), shop("b", "north", -1, -1), shop("c", "north", -1, 5)]
  expect selected(shop_survey(10), records) == "cba"
  expect selected(shop_survey(1000), records) == "cb"
}

test "reviewing a record that breaks a rule counts toward the tolerances" {
  expect selected(shop_survey(50), [shop("a", "north", 150), shop("b", "north", -1)]) == "b"
}

fn survey_of_x_and_y(tolerance: Magnitude) -> Survey {
  variables: List<Text> = ["x", "y"]
  totals = variables.map(name => Total { name, variable: name, tolerance: :absolute(tolerance) })
  Survey { variables, totals }
}

fn newcomer(id: Str, x: Amount, y: Amount = 0) -> Record {
  Record { id, reported: Map.of_pairs([("x", x), ("y", y)]), expected: Map() }
}

test "a tie goes to the earlier record, however its score is made up" {
  var survey = survey_of_x_and_y(10)
  if each(false, true) {
    survey.rules.push(Rule { name: "both break it", condition: :at_most("x", 0) })
  }

  whole = newcomer("a", x: 33)
  split = newcomer("b", x: 11, y: 22)
  expect selected(survey, [whole, split]) == "ab"
  expect selected(survey, [split, whole]) == "ba"
}

test "the larger of two huge effects is taken, even if they differ only in the last place" {
  huge: Amount = 100_000_000_000_000
  records = [newcomer("a", x: huge), newcomer("b", x: huge + 0.0001)]
  expect selected(survey_of_x_and_y(huge), records) == "b"
}
