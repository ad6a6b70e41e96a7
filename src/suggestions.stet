// Suggests a range of ordinary change from the records themselves.

import ./entries { Entry }
import ./ledgers { Ledger }
import ./problems { Problem }
import ./ranges { Range }
import ./records { Amount, hundred_percent }

// Returns the narrowest range that has every change but the `trim` percent at each end, or none if
// there are no changes.
pub fn suggest(ledger: Ledger, variable: Text, groups: [Text], trim: Amount) -> Range? {
  ledger.names.check_variable(variable)
  for group in groups { ledger.names.check_group(group) }
  if trim < 0 or trim >= 50 { fail Problem.invalid_trim(trim) }

  // Rounding keeps the changes in order, so it can come before the sort.
  var rounded_down = List<i128>(), rounded_up = List<i128>()
  for entry in ledger.entries {
    (down, up) = rounded_change(entry, variable, groups) else continue
    rounded_down.push(down)
    rounded_up.push(up)
  }

  count = rounded_down.size
  if count == 0 { return none }
  dropped = Size(i128(count) * trim.units / hundred_percent)
  lowest = Int.of(at_rank(rounded_down, dropped)) else fail Problem.change_too_large(variable)
  highest =
    Int.of(at_rank(rounded_up, count - 1 - dropped)) else fail Problem.change_too_large(variable)
  Range { variable, groups, lowest: Amount.units(lowest), highest: Amount.units(highest) }
}

// Returns the entry's change in the units of a percent, rounded down and up, if it has one that
// counts. It may be too large for an Amount, which doesn't matter if it's dropped.
fn rounded_change(entry: Entry, variable: Text, groups: [Text]) -> (i128, i128)? {
  if entry.breaks_a_rule() or not entry.record.is_in(groups) { return none }
  reported = try entry.record.reported.get(variable)
  expected = entry.record.expected_value(variable)
  if expected == 0 { return none }
  size = i128(expected.units).abs()
  change = (i128(reported.units) - expected.units) * hundred_percent
  (change.div_round(size, :floor) else never, change.div_round(size, :ceiling) else never)
}

// The smallest value has a rank of 0.
fn at_rank(take values: List<i128>, rank: Size) -> i128 {
  require rank < values.size

  values.sort()
  values[rank]
}
