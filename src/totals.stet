// A published total, and how far one record's likely error could move it.

import ./indexes { Scoped }
import ./records { Amount, Magnitude, Record }

// The units in a Weight of 1.
pub const weight_scale = 1_000_000

// How much unreviewed error a total may carry, in its own unit or as a percent of its expected
// size.
pub type Tolerance =
  | absolute(Magnitude)
  | percent(Magnitude)
  // Whichever is larger. The floor is in the total's own unit.
  | percent_with_floor(percent: Magnitude, floor: Magnitude)

// The weighted sum of one variable.
pub data Total {
  name: Text,
  variable: Text,
  // A record counts if it's in all of these groups, so an overall total has none.
  groups: List<Text> = [],
  tolerance: Tolerance,
}

pub Total is Scoped {
  fn variable(self) -> Str { @variable }
  fn groups(self) -> [Text] { @groups }
}

pub fn Total.covers(self, record: Record) -> Bool {
  claim result == every group in @groups { record.groups.has(group) }

  record.is_in(@groups)
}

// How far the total would move if the record's expected value turned out to be the true one.
// Returns none if that's too large for an Amount.
pub fn Total.gap_of(self, record: Record) -> Magnitude? {
  spec change = record.reported_value(@variable).units - record.expected_value(@variable).units
  spec shift = if @covers(record) { record.weight.units * change } else { 0 }
  spec distance = max(shift, -shift)

  claim never panics

  // It's rounded up, so that many tiny gaps can't vanish.
  claim if result is some(gap) {
    distance <= gap.units * weight_scale < distance + weight_scale
  } else {
    distance > Int.max_value() * weight_scale
  }

  if not @covers(record) { return 0 }
  deviation = i128(record.reported_value(@variable).units) - record.expected_value(@variable).units
  weighted = (deviation * record.weight.units).abs()
  Amount.units(try Int.of((weighted + weight_scale - 1) / weight_scale))
}
