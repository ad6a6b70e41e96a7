// Ranges of ordinary change, and which of a record's values are within them.

import ./changes { Change }
import ./figures
import ./indexes { Index, Scoped }
import ./problems { Problem }
import ./records { Amount, Magnitude, Record }
import ./surveys { Names, Survey }

// How far one variable ordinarily moves from its expected value.
pub data Range {
  variable: Text,
  // It's for the records that are in all of these groups.
  groups: List<Text> = [],
  // Both are in percent of the expected value without its sign, and are part of the range.
  lowest: Amount,
  highest: Amount,
  // Where the expected value is blank or 0, a value from 0 to this amount is ordinary.
  limit: Magnitude = 0,
}

pub Range is Scoped {
  fn variable(self) -> Str { @variable }
  fn groups(self) -> [Text] { @groups }
}

fn Range.admits(self, record: Record) -> Bool {
  claim result == figures.is_within(self, record)

  reported = record.reported.get(@variable) else return false
  expected = record.expected_value(@variable)
  change = Change.of(reported, expected) else return 0 <= reported <= @limit
  change.is_within(@lowest, @highest)
}

// Fails if a range uses a name that isn't declared, or has its lowest above its highest.
pub fn check_ranges(ranges: [Range], names: Names) {
  claim every survey: Survey {
    if names.are_of(survey) { succeeds == are_valid(ranges, survey) }
  }

  for at, range in ranges {
    names.check_scope(range.variable, range.groups)
    if range.lowest > range.highest { fail Problem.reversed_range(at) }
  }
}

// A round's ranges, in order. There may be one for each cell of a detailed table.
pub type Ranges { pub readonly list: List<Range>, index: Index }
  claim @index.is_of(@list)

pub fn Ranges.new(take list: List<Range>) -> Ranges { Ranges { index: Index(list), list } }

// For each of the record's variables that has a range, says whether its value is in the first one.
pub fn Ranges.verdicts(self, record: Record) -> Map<Text, Bool> {
  claim every variable: Text {
    (result.get(variable) else false) == figures.is_in_first_range(@list, variable, record)
  }

  var found = Map<Text, Bool>()
  applying = @index.applying_to(@list, record)
  for done, at in applying {
    invariant every earlier in applying[..done] { found.has(@list[earlier].variable) }
    invariant every variable, verdict in found {
      figures.first_range(@list, variable, record) is some(first)
        and verdict == figures.is_within(@list[first], record)
    }

    range = @list[at]
    prove every earlier in 0..at {
      if @list[earlier].variable == range.variable and record.is_in(@list[earlier].groups) {
        applying[..done].has(earlier)
      }
    }

    prove found.has(range.variable) or figures.first_range(@list, range.variable, record) == at
    if not found.has(range.variable) { found[range.variable] = range.admits(record) }
  }

  found
}

// The claims above are written in these terms.

pub spec fn are_valid(ranges: [Range], survey: Survey) -> Bool {
  every range in ranges {
    survey.declares(range.variable, range.groups) and range.lowest <= range.highest
  }
}
