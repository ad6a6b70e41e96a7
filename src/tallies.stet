// The running figures of one total, which follow each record that's added or corrected.

import ./records { Amount, Magnitude, Record }
import ./totals { Tolerance, Total, weight_scale }

const hundred_percent = Amount(100).units

// What one record adds to one total. The two i128s are exact products of the units of a Weight and
// an Amount, so taking a contribution out again leaves no trace of it.
pub data Contribution { reported: i128 = 0, expected: i128 = 0, effect: Magnitude = 0 }

// Returns none if the record's effect is too large for an Amount.
pub fn contribution(total: Total, record: Record, is_reviewed: Bool) -> Contribution? {
  require total.covers(record)

  reported = i128(record.weight.units) * record.reported_value(total.variable).units

  // Once a person has checked a value, it's a better guide than any earlier period.
  if is_reviewed { return Contribution { reported, expected: reported } }
  expected = i128(record.weight.units) * record.expected_value(total.variable).units
  Contribution { reported, expected, effect: try total.effect_of(record) }
}

pub data Tally { sum: Contribution, estimate: Amount, tolerance: Magnitude }

pub fn Tally.empty(tolerance: Tolerance) -> Tally {
  Tally.of_sum(Contribution {}, tolerance) else panic("a sum of nothing fits in an Amount")
}

// Returns the tally with one contribution in place of another, or none if any of its figures would
// be too large for an Amount.
pub fn Tally.exchange(
  self,
  removed: Contribution,
  added: Contribution,
  tolerance: Tolerance,
) -> Tally? {
  require removed.effect <= @sum.effect
  claim if result is some(tally) {
    tally.sum.effect == @sum.effect - removed.effect + added.effect
  }

  sum = Contribution {
    reported: @sum.reported - removed.reported + added.reported,
    expected: @sum.expected - removed.expected + added.expected,
    effect: try (@sum.effect - removed.effect).checked_add(added.effect),
  }

  Tally.of_sum(sum, tolerance)
}

fn Tally.of_sum(sum: Contribution, tolerance: Tolerance) -> Tally? {
  if to_amount(sum.expected.abs(), :down) is none { return none }
  allowed = match tolerance {
    :absolute(amount) => amount
    // This is of the expected total, since a huge error would inflate the reported one.
    :percent(percent) => try percent_of(sum.expected.abs(), percent)
  }

  Tally { sum, estimate: try to_amount(sum.reported, :half_even), tolerance: allowed }
}

// The sum isn't rounded first, since that could make a total that fits seem not to.
fn percent_of(weighted: i128, percent: Magnitude) -> Amount? {
  product = try weighted.checked_mul(percent.units)
  to_amount(product / hundred_percent, :down)
}

fn to_amount(weighted: i128, rounding: Round) -> Amount? {
  Amount.units(try Int.of(weighted.div_round(weight_scale, rounding) else never))
}
