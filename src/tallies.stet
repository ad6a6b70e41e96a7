// The running figures of one total, which follow each record that's added or corrected.

import ./figures
import ./records { Amount, Magnitude, Record, hundred_percent }
import ./totals { Tolerance, Total, weight_scale }

// The smallest weighted sum that's too large for an Amount, even when it's rounded down.
const weighted_limit = (i128(Int.max_value()) + 1) * weight_scale

// What one record adds to one total. The two i128s are exact products of the units of a Weight and
// an Amount, so taking a contribution out again leaves no trace of it.
pub data Contribution { reported: i128 = 0, expected: i128 = 0, gap: Magnitude = 0 }

pub spec fn Contribution.is_of(self, total: Total, record: Record, is_reviewed: Bool) -> Bool {
  @reported == figures.exact_reported(total, record)
    and @expected == figures.exact_expected(total, record, is_reviewed)
    and @gap.units == figures.gap(total, record, is_reviewed)
}

pub spec fn Contribution.is_exchange(
  self,
  before: Contribution,
  removed: Contribution,
  added: Contribution,
) -> Bool {
  @reported == before.reported - removed.reported + added.reported
    and @expected == before.expected - removed.expected + added.expected
    and @gap == before.gap - removed.gap + added.gap
}

// Returns none if the record's gap is too large for an Amount.
pub fn contribution(total: Total, record: Record, is_reviewed: Bool) -> Contribution? {
  proved require total.covers(record)
  claim if result is some(made) { made.is_of(total, record, is_reviewed) }
  claim (result is none) == (figures.gap(total, record, is_reviewed) > Int.max_value())

  reported = i128(record.weight.units) * record.reported_value(total.variable).units

  // Once a person has checked a value, it's a better guide than any earlier period.
  if is_reviewed { return Contribution { reported, expected: reported } }
  expected = i128(record.weight.units) * record.expected_value(total.variable).units
  Contribution { reported, expected, gap: try total.gap_of(record) }
}

pub data Tally { sum: Contribution, estimate: Amount, tolerance: Magnitude }

// The estimate and the tolerance are those of the sum as it stands now.
pub spec fn Tally.is_current(self, tolerance: Tolerance) -> Bool {
  figures.is_estimate_of(@estimate, @sum.reported)
    and @tolerance.units == figures.allowance(tolerance, @sum.expected)
    and figures.can_be_shown(tolerance, @sum.reported, @sum.expected, @sum.gap.units)
}

pub spec fn Tally.can_exchange(
  self,
  removed: Contribution,
  added: Contribution,
  tolerance: Tolerance,
) -> Bool {
  figures.can_be_shown(
    tolerance,
    @sum.reported - removed.reported + added.reported,
    @sum.expected - removed.expected + added.expected,
    @sum.gap.units - removed.gap.units + added.gap.units,
  )
}

pub fn Tally.empty(tolerance: Tolerance) -> Tally {
  claim result.sum == Contribution {} and result.is_current(tolerance)

  Tally.of_sum(Contribution {}, tolerance) else panic("a sum of nothing fits in an Amount")
}

// Returns the tally with one contribution in place of another, or none if any of its figures would
// be too large for an Amount.
pub fn Tally.exchange(
  self,
  removed: Contribution,
  added: Contribution,
  tolerance: Tolerance,
) -> Tally? {
  require removed.gap <= @sum.gap
  proved require @is_current(tolerance)
  claim (result is not none) == @can_exchange(removed, added, tolerance)
  claim if result is some(tally) {
    tally.sum.is_exchange(@sum, removed, added) and tally.is_current(tolerance)
  }

  sum = Contribution {
    reported: try @sum.reported.checked_add(try added.reported.checked_sub(removed.reported)),
    expected: try @sum.expected.checked_add(try added.expected.checked_sub(removed.expected)),
    gap: try (@sum.gap - removed.gap).checked_add(added.gap),
  }

  Tally.of_sum(sum, tolerance)
}

fn Tally.of_sum(sum: Contribution, tolerance: Tolerance) -> Tally? {
  claim if result is some(tally) { tally.sum == sum and tally.is_current(tolerance) }
  claim (result is not none)
    == figures.can_be_shown(tolerance, sum.reported, sum.expected, sum.gap.units)

  if not (-weighted_limit < sum.expected < weighted_limit) { return none }
  allowed = match tolerance {
    :absolute(amount) => amount
    // This is of the expected total, since a huge error would inflate the reported one.
    :percent(percent) => try percent_of(sum.expected.abs(), percent)
    :percent_with_floor(percent, floor) => max(try percent_of(sum.expected.abs(), percent), floor)
  }

  Tally { sum, estimate: try to_amount(sum.reported, :half_even), tolerance: allowed }
}

// The sum isn't rounded first, since that could make a total that fits seem not to.
fn percent_of(weighted: i128, percent: Magnitude) -> Amount? {
  product = try weighted.checked_mul(percent.units)
  to_amount(product / hundred_percent, :down)
}

fn to_amount(weighted: i128, rounding: Round) -> Amount? {
  Amount.units(try Int.of(weighted.div_round(weight_scale, rounding) else never))
}
