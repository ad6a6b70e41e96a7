import ./rules { Condition }

fn shops() -> Survey {
  Survey {
    variables: ["sales"],
    groups: ["north"],
    totals: [Total { name: "north", variable: "sales", groups: ["north"], tolerance: :percent(1) }],
  }
}

test "a total with a misspelled name is refused" {
  var survey = shops()
  _ = check_survey(survey)
  survey.totals[0].groups.push("nroth")
  expect check_survey(survey) fails :unknown_group("nroth")
  survey.totals[0].variable = "slaes"
  expect check_survey(survey) fails :unknown_variable("slaes")
}

test "two totals can't share a name" {
  var survey = shops()
  survey.totals.push(survey.totals[0])
  expect check_survey(survey) fails :duplicate_total("north")
}

test "a region and an industry can't share a name, since they'd become one group" {
  regions: List<Text> = ["north", "other"]
  industries: List<Text> = ["food", "other"]
  survey = Survey { ..shops(), groups: regions + industries }
  expect check_survey(survey) fails :duplicate_group("other")
}

test "two variables can't share a name" {
  survey = Survey { ..shops(), variables: ["sales", "wages", "sales"] }
  expect check_survey(survey) fails :duplicate_variable("sales")
}

test "a rule with a misspelled variable is refused" {
  conditions: List<Condition> = [
    :required("slaes"),
    :at_least("slaes", 0),
    :at_most("slaes", 0),
    :no_more_than("slaes", "sales"),
    :no_more_than("sales", "slaes"),
    :add_up_to(["sales", "slaes"], "sales"),
    :add_up_to(["sales"], "slaes"),
  ]

  survey = Survey { ..shops(), rules: [Rule { name: "rule", condition: each(conditions) }] }
  expect check_survey(survey) fails :unknown_variable("slaes")
}

test "a record with a misspelled name is refused" {
  var record = Record { id: "a", groups: ["north"], reported: Map(), expected: Map() }
  names = check_survey(shops())
  names.check_record(record)
  record.groups.push("North")
  expect names.check_record(record) fails :unknown_group("North")
  record.expected["Sales"] = 1
  expect names.check_record(record) fails :unknown_variable("Sales")
  record.reported["slaes"] = 1
  expect names.check_record(record) fails :unknown_variable("slaes")
}
