// A return as it came in, and the numbers that it's made of.

// Amounts are exact, so whether a total fits never depends on the order in which it was added up.
pub type Amount = Decimal(4)

// A percent is an Amount too.
pub const hundred_percent = Amount(100).units

// The size of a difference, without its direction.
pub type Magnitude = Amount where it >= 0

// How many members of the population a record stands for. Calibration can make one negative.
pub type Weight = Decimal(6)

pub data Record {
  id: Text,
  weight: Weight = 1,
  // The subgroups that the record belongs to, such as its region and its industry.
  groups: List<Text> = [],
  // Both are keyed by the name of a variable. One that's left out is blank, and counts as 0.
  reported: Map<Text, Amount>,
  expected: Map<Text, Amount>,
}

pub fn Record.reported_value(self, variable: Str) -> Amount { @reported.get(variable) else 0 }

pub fn Record.expected_value(self, variable: Str) -> Amount { @expected.get(variable) else 0 }

// The variable isn't blank in both periods.
pub fn Record.has_value_for(self, variable: Str) -> Bool {
  // The claims call this too, so they couldn't catch a slip in it.
  claim result != (@reported.get(variable) is none and @expected.get(variable) is none)

  @reported.has(variable) or @expected.has(variable)
}

pub fn Record.is_in(self, groups: [Text]) -> Bool {
  claim result == every group in groups { @groups.has(group) }

  groups.all(group => @groups.has(group))
}

// A value of none makes its variable blank.
pub fn Record.with_changes(self, changes: [(Str, Amount?)]) -> Record {
  claim result.is_correction_of(self, changes)

  var reported = @reported
  for (variable, change) in changes {
    match change {
      some(value) => reported[variable] = value
      none => _ = reported.swap_remove(variable)
    }
  }

  Record { ..self, reported }
}

// Each variable has the last value that the changes give it, and nothing else differs.
pub spec fn Record.is_correction_of(self, before: Record, changes: [(Str, Amount?)]) -> Bool {
  identical(self, Record { ..before, reported: @reported }) and every variable: Text {
    @reported.get(variable) == before.value_after(changes, variable)
  }
}

spec fn Record.value_after(self, changes: [(Str, Amount?)], variable: Text) -> Amount? {
  (changed, value) = changes.last() else return @reported.get(variable)
  if changed == variable { value } else { @value_after(changes[..changes.size - 1], variable) }
}
