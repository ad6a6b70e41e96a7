// What a survey asks, what it publishes and what it won't accept.

import ./problems { Problem }
import ./records { Record }
import ./rules { Rule }
import ./totals { Total }

// Variables and groups are declared so that a misspelled one is refused. Otherwise it would read as
// a blank or an empty group, and its total would seem to be free of errors.
pub data Survey {
  variables: List<Text>,
  groups: List<Text> = [],
  totals: List<Total>,
  rules: List<Rule> = [],
}

// A survey's variables and groups, as sets, since there may be thousands of each.
pub type Names { variables: Set<Text>, groups: Set<Text> }

// Fails if a total or a rule uses a name that isn't declared, or if two variables, two groups or
// two totals share a name. A region and an industry that were both called "other" would be one
// group.
pub fn check_survey(survey: Survey) -> Names {
  claim succeeds == survey.is_valid()
  claim if succeeds { result.are_of(survey) }

  if first_repeat(survey.variables) is some(name) { fail Problem.duplicate_variable(name) }
  if first_repeat(survey.groups) is some(name) { fail Problem.duplicate_group(name) }

  names = Names { variables: Set.of(survey.variables), groups: Set.of(survey.groups) }
  var totals = Set<Text>()
  for total in survey.totals {
    if not totals.add(total.name) { fail Problem.duplicate_total(total.name) }
    names.check_scope(total.variable, total.groups)
  }

  for rule in survey.rules {
    for variable in rule.condition.variables() { names.check_variable(variable) }
  }

  names
}

fn first_repeat(names: [Text]) -> Text? {
  claim (result is none) == names.all_distinct(name => name)

  var seen = Set<Text>()
  for name in names {
    if not seen.add(name) { return name }
  }

  none
}

// Fails if the record uses a name that isn't declared.
pub fn Names.check_record(self, record: Record) {
  claim every survey: Survey {
    if @are_of(survey) { succeeds == survey.has_names_in(record) }
  }

  for variable, _ in record.reported { @check_variable(variable) }
  for variable, _ in record.expected { @check_variable(variable) }
  for group in record.groups { @check_group(group) }
}

// Fails if a total, a range or a request for a range uses a name that isn't declared.
pub fn Names.check_scope(self, variable: Text, groups: [Text]) {
  claim every survey: Survey {
    if @are_of(survey) { succeeds == survey.declares(variable, groups) }
  }

  @check_variable(variable)
  for group in groups { @check_group(group) }
}

pub fn Names.check_variable(self, name: Text) {
  if not @variables.has(name) { fail Problem.unknown_variable(name) }
}

fn Names.check_group(self, name: Text) {
  if not @groups.has(name) { fail Problem.unknown_group(name) }
}

// The claims above are written in these terms.

pub spec fn Survey.is_valid(self) -> Bool {
  @variables.all_distinct(name => name)
    and @groups.all_distinct(name => name)
    and @totals.all_distinct(total => total.name)
    and (every total in @totals {
      @variables.has(total.variable) and every group in total.groups { @groups.has(group) }
    })
    and every rule in @rules {
      every variable in rule.condition.variables() { @variables.has(variable) }
    }
}

pub spec fn Survey.declares(self, variable: Text, groups: [Text]) -> Bool {
  @variables.has(variable) and every group in groups { @groups.has(group) }
}

pub spec fn Survey.has_names_in(self, record: Record) -> Bool {
  (every variable, _ in record.reported { @variables.has(variable) })
    and (every variable, _ in record.expected { @variables.has(variable) })
    and every group in record.groups { @groups.has(group) }
}

pub spec fn Names.are_of(self, survey: Survey) -> Bool {
  every name: Text {
    @variables.has(name) == survey.variables.has(name)
      and @groups.has(name) == survey.groups.has(name)
  }
}
