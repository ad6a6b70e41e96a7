// What a survey asks, what it publishes and what it won't accept.

import ./problems { Problem }
import ./records { Record }
import ./rules { Rule }
import ./totals { Total }

// Variables and groups are declared so that a misspelled one is refused. Otherwise it would read as
// a blank or an empty group, and its total would seem to be free of errors.
pub data Survey {
  variables: List<Text>,
  groups: List<Text> = [],
  totals: List<Total>,
  rules: List<Rule> = [],
}

// Fails if a total or a rule uses a name that isn't declared, or if two variables, two groups or
// two totals share a name. A region and an industry that were both called "other" would be one
// group.
pub fn check_survey(survey: Survey) {
  claim succeeds == survey.is_valid()

  var variables = Set<Text>(), groups = Set<Text>(), names = Set<Text>()
  for name in survey.variables {
    if not variables.add(name) { fail Problem.duplicate_variable(name) }
  }

  for name in survey.groups {
    if not groups.add(name) { fail Problem.duplicate_group(name) }
  }

  for total in survey.totals {
    if not names.add(total.name) { fail Problem.duplicate_total(total.name) }
    check_variable(survey, total.variable)
    for group in total.groups { check_group(survey, group) }
  }

  for rule in survey.rules {
    for variable in rule.condition.variables() { check_variable(survey, variable) }
  }
}

// Fails if the record uses a name that isn't declared.
pub fn check_record(survey: Survey, record: Record) {
  claim succeeds == survey.has_names_in(record)

  for variable, _ in record.reported { check_variable(survey, variable) }
  for variable, _ in record.expected { check_variable(survey, variable) }
  for group in record.groups { check_group(survey, group) }
}

pub fn check_variable(survey: Survey, name: Text) {
  if not survey.variables.has(name) { fail Problem.unknown_variable(name) }
}

fn check_group(survey: Survey, name: Text) {
  if not survey.groups.has(name) { fail Problem.unknown_group(name) }
}

// The claims above are written in these terms.

pub spec fn Survey.is_valid(self) -> Bool {
  @variables.all_distinct(name => name)
    and @groups.all_distinct(name => name)
    and @totals.all_distinct(total => total.name)
    and (every total in @totals {
      @variables.has(total.variable) and every group in total.groups { @groups.has(group) }
    })
    and every rule in @rules {
      every variable in rule.condition.variables() { @variables.has(variable) }
    }
}

pub spec fn Survey.has_names_in(self, record: Record) -> Bool {
  (every variable, _ in record.reported { @variables.has(variable) })
    and (every variable, _ in record.expected { @variables.has(variable) })
    and every group in record.groups { @groups.has(group) }
}
