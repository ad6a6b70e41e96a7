// Finds the rules that a record breaks, without trying all those about the questions that it leaves
// blank.

import ./records { Record }
import ./rules { Condition, Rule, broken_rules, names_broken }
import ./shelves { Shelf }

// Holds positions in a list of rules.
pub type RuleIndex {
  // Those that a record could break with no values at all.
  always_tried: List<Size>,
  // Each of the others, under every variable that it names.
  others: Shelf,
}

pub fn RuleIndex.new(rules: [Rule]) -> RuleIndex {
  claim result.is_of(rules)

  var index = RuleIndex { always_tried: [], others: Shelf() }
  for at, rule in rules {
    invariant index.is_of(rules[..at])

    if accepts_blanks(rule.condition) {
      variables = rule.condition.variables()
      spec before = index.others
      for done, variable in variables {
        invariant index.others.is_below(at + 1) and index.others.includes(before)
        invariant every earlier in variables[..done] { index.others.has_under(earlier, at) }

        index.others.add(at, variable)
      }
    } else {
      index.always_tried.push(at)
    }
  }

  index
}

// It's sure to hold if all the variables that it names are blank.
fn accepts_blanks(condition: Condition) -> Bool {
  match condition {
    :required(_) | :custom(_) => false
    :at_least(_, minimum) => minimum <= 0
    :at_most(_, maximum) => maximum >= 0
    :no_more_than(_, _) | :add_up_to(_, _) => true
  }
}

pub fn RuleIndex.broken_by(self, rules: [Rule], record: Record) -> List<Text> {
  proved require @is_of(rules)
  claim result == names_broken(rules, record)

  // Every rule on a small shelf would be tried anyway, so this saves gathering and sorting them.
  if @others.is_small_for(record) { return broken_rules(rules, record) }

  var tried = @always_tried
  @others.gather(record, edit tried)
  tried.sort()
  tried.dedup()
  prove every at, rule in rules { tried.has(at) or rule.condition.holds_for(record) } by {
    blanks_are_accepted(rule.condition, record)
  }

  broken_among(rules, tried, record)
}

fn broken_among(rules: [Rule], tried: [Size], record: Record) -> List<Text> {
  proved require are_enough_to_try(tried, rules, record)
  claim result == names_broken(rules, record)

  var broken = List<Text>()
  spec var passed = 0
  for done, at in tried {
    invariant passed == if done == 0 { 0 } else { tried[done - 1] + 1 }
    invariant broken == names_broken(rules[..passed], record)

    proof kept_rules_add_nothing(rules, passed, at, record)
    if not rules[at].condition.holds_for(record) { broken.push(rules[at].name) }
    spec passed = at + 1
  }

  broken
}

// The claims above are written in these terms.

pub spec fn RuleIndex.is_of(self, rules: [Rule]) -> Bool {
  (every at in @always_tried { at < rules.size })
    and @others.is_below(rules.size)
    and every at, rule in rules {
      if accepts_blanks(rule.condition) {
        every variable: Text {
          if rule.condition.names(variable) { @others.has_under(variable, at) }
        }
      } else {
        any other in @always_tried { other == at }
      }
    }
}

// They're positions of rules, in order, and the record keeps all the other rules.
spec fn are_enough_to_try(tried: [Size], rules: [Rule], record: Record) -> Bool {
  (every rank, at in tried {
    at < rules.size and every earlier in 0..rank { tried[earlier] < at }
  })
    and every at, rule in rules {
      rule.condition.holds_for(record) or any other in tried { other == at }
    }
}

proof fn kept_rules_add_nothing(rules: [Rule], from: Int, to: Int, record: Record) {
  require 0 <= from <= to <= rules.size
  require every at in from..to { rules[at].condition.holds_for(record) }
  claim names_broken(rules[..to], record) == names_broken(rules[..from], record)

  if from < to { kept_rules_add_nothing(rules, from, to - 1, record) }
}

proof fn blanks_are_accepted(condition: Condition, record: Record) {
  claim if accepts_blanks(condition)
      and (every variable, _ in record.reported { not condition.names(variable) }) {
    condition.holds_for(record)
  }
}
