// Hard rules: what must be true of a record's reported values before it can be published.

import ./records { Amount, Record }

// Each Text names a variable. A blank counts as 0, except to `required`.
pub type Condition =
  | required(Text)
  | at_least(Text, Amount)
  | at_most(Text, Amount)
  // The first variable is no greater than the second.
  | no_more_than(Text, Text)
  // The variables in the list add up to exactly the other one.
  | add_up_to(List<Text>, Text)
  // The function returns true for a record that keeps the rule.
  | custom(fn(Record) -> Bool)

pub data Rule { name: Text, condition: Condition }

pub fn Condition.holds_for(self, record: Record) -> Bool {
  match self {
    :required(variable) => record.reported.has(variable)
    :at_least(variable, minimum) => record.reported_value(variable) >= minimum
    :at_most(variable, maximum) => record.reported_value(variable) <= maximum
    :no_more_than(part, whole) => record.reported_value(part) <= record.reported_value(whole)
    :add_up_to(parts, whole) => parts.sum(part => i128(record.reported_value(part).units))
      == record.reported_value(whole).units
    :custom(holds) => holds(record)
  }
}

// The variables that a condition names. Those that a custom one reads can't be known.
pub fn Condition.variables(self) -> List<Text> {
  claim every variable: Text { result.has(variable) == @names(variable) }

  match self {
    :required(variable) | :at_least(variable, _) | :at_most(variable, _) => [variable]
    :no_more_than(part, whole) => [part, whole]
    :add_up_to(parts, whole) => parts + [whole]
    :custom(_) => []
  }
}

// Returns the names of the rules that the record breaks.
pub fn broken_rules(rules: [Rule], record: Record) -> List<Text> {
  claim result == names_broken(rules, record)

  rules.filter(rule => not rule.condition.holds_for(record)).map(rule => rule.name)
}

// The claims above are written in these terms.

pub spec fn Condition.names(self, name: Text) -> Bool {
  match self {
    :required(variable) | :at_least(variable, _) | :at_most(variable, _) => name == variable
    :no_more_than(part, whole) => name == part or name == whole
    :add_up_to(parts, whole) => parts.has(name) or name == whole
    :custom(_) => false
  }
}

pub spec fn names_broken(rules: [Rule], record: Record) -> [Text] {
  rules.filter(rule => not rule.condition.holds_for(record)).map(rule => rule.name)
}
