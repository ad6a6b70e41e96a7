// What each figure of a plan means, for the claims to use. All are in the units of an Amount,
// unless they're called exact.
//
// These read only the survey, the ranges, the records, and which of them were reviewed, are put off
// or break a rule. They mustn't use the figures that an entry or a tally has stored, or the code's
// own arithmetic, since one slip would then change both.

import ./entries { Entry }
import ./ranges { Range }
import ./records { Amount, Magnitude, Record }
import ./totals { Tolerance, Total }

// A weight times an amount has ten places, which is six more than an Amount.
pub const exact_per_unit = 1_000_000
pub const units_in_100 = 1_000_000

spec fn distance(n: Int) -> Int { max(n, -n) }

pub spec fn is_in_all(record: Record, groups: [Text]) -> Bool {
  every group in groups { record.groups.has(group) }
}

spec fn weighted(total: Total, record: Record, values: Map<Text, Amount>) -> Int {
  if is_in_all(record, total.groups) {
    record.weight.units * (values.get(total.variable) else 0).units
  } else {
    0
  }
}

pub spec fn exact_reported(total: Total, record: Record) -> Int {
  weighted(total, record, record.reported)
}

pub spec fn exact_expected(total: Total, record: Record, is_reviewed: Bool) -> Int {
  if is_reviewed { exact_reported(total, record) } else { weighted(total, record, record.expected) }
}

pub spec fn gap(total: Total, record: Record, is_reviewed: Bool) -> Int {
  shift = exact_reported(total, record) - exact_expected(total, record, is_reviewed)
  distance(shift).ceil_div(exact_per_unit)
}

pub spec fn exact_reported_sum(total: Total, entries: [Entry]) -> Int {
  entries.sum(entry => exact_reported(total, entry.record))
}

pub spec fn exact_expected_sum(total: Total, entries: [Entry]) -> Int {
  entries.sum(entry => exact_expected(total, entry.record, entry.is_reviewed))
}

pub spec fn summed_gaps(total: Total, entries: [Entry]) -> Int {
  entries.sum(entry => gap(total, entry.record, entry.is_reviewed))
}

// It's the nearest Amount to the sum, or the even one if two are as near.
pub spec fn is_estimate_of(estimate: Amount, exact_sum: Int) -> Bool {
  twice_off = 2 * distance(estimate.units * exact_per_unit - exact_sum)
  twice_off < exact_per_unit or (twice_off == exact_per_unit and estimate.units % 2 == 0)
}

pub spec fn percent_allowance(percent: Magnitude, exact_sum: Int) -> Int {
  distance(exact_sum) * percent.units / (units_in_100 * exact_per_unit)
}

pub spec fn allowance(tolerance: Tolerance, exact_sum: Int) -> Int {
  match tolerance {
    :absolute(amount) => amount.units
    :percent(percent) => percent_allowance(percent, exact_sum)
    :percent_with_floor(percent, floor) => max(percent_allowance(percent, exact_sum), floor.units)
  }
}

pub spec fn tolerance_of(total: Total, entries: [Entry]) -> Int {
  allowance(total.tolerance, exact_expected_sum(total, entries))
}

// Each figure of a total with these sums fits in an Amount, once it's rounded.
pub spec fn can_be_shown(tolerance: Tolerance, reported: Int, expected: Int, gaps: Int) -> Bool {
  half = exact_per_unit / 2
  Int.min_value() * exact_per_unit - half <= reported < Int.max_value() * exact_per_unit + half
    and distance(expected) / exact_per_unit <= Int.max_value()
    and allowance(tolerance, expected) <= Int.max_value()
    and gaps <= Int.max_value()
}

// The total could still be shown, if it had this record as well as the others.
pub spec fn has_room(total: Total, record: Record, is_reviewed: Bool, others: [Entry]) -> Bool {
  can_be_shown(
    total.tolerance,
    exact_reported_sum(total, others) + exact_reported(total, record),
    exact_expected_sum(total, others) + exact_expected(total, record, is_reviewed),
    summed_gaps(total, others) + gap(total, record, is_reviewed),
  )
}

// A value's change, in the units of a percent, is this divided by `change_divisor`.
pub spec fn scaled_change(variable: Text, record: Record) -> Int {
  reported = record.reported.get(variable) else 0
  expected = record.expected.get(variable) else 0
  units_in_100 * (reported.units - expected.units)
}

pub spec fn change_divisor(variable: Text, record: Record) -> Int {
  distance((record.expected.get(variable) else 0).units)
}

pub spec fn is_within(range: Range, record: Record) -> Bool {
  reported = record.reported.get(range.variable) else return false
  divisor = change_divisor(range.variable, record)
  if divisor == 0 { return 0 <= reported.units <= range.limit.units }
  divisor * range.lowest.units
    <= scaled_change(range.variable, record)
    <= divisor * range.highest.units
}

// The position of the only range that judges this value.
pub spec fn first_range(ranges: [Range], variable: Text, record: Record) -> Int? {
  ranges.find_where(range => range.variable == variable and is_in_all(record, range.groups))
}

pub spec fn is_in_first_range(ranges: [Range], variable: Text, record: Record) -> Bool {
  first_range(ranges, variable, record) is some(first) and is_within(ranges[first], record)
}

pub spec fn is_ordinary(total: Total, entry: Entry, ranges: [Range]) -> Bool {
  entry.broken_rules.size == 0 and is_in_first_range(ranges, total.variable, entry.record)
}

// How much of the entry's gap the total trusts, given all the entries: all of it, or none.
pub spec fn trusted(total: Total, entry: Entry, ranges: [Range], entries: [Entry]) -> Int {
  size = gap(total, entry.record, entry.is_reviewed)
  if is_ordinary(total, entry, ranges) and size <= tolerance_of(total, entries) { size } else { 0 }
}

pub spec fn effect(total: Total, entry: Entry, ranges: [Range], entries: [Entry]) -> Int {
  gap(total, entry.record, entry.is_reviewed) - trusted(total, entry, ranges, entries)
}

pub spec fn summed_trusted(total: Total, ranges: [Range], entries: [Entry]) -> Int {
  entries.sum(entry => trusted(total, entry, ranges, entries))
}

pub spec fn summed_effects(total: Total, ranges: [Range], entries: [Entry]) -> Int {
  entries.sum(entry => effect(total, entry, ranges, entries))
}

// The summed effects of the records that are put off and break no rule.
pub spec fn last_resorts_effect(total: Total, ranges: [Range], entries: [Entry]) -> Int {
  entries.sum(entry => if entry.is_put_off and entry.broken_rules.size == 0 {
    effect(total, entry, ranges, entries)
  } else {
    0
  })
}
