// Suggests a range of ordinary change from the records themselves.

import ./changes { Change }
import ./entries { Entry }
import ./figures { change_divisor, scaled_change }
import ./ledgers { Ledger, are_same_but_for_put_off }
import ./problems { Problem }
import ./ranges { Range }
import ./records { Amount, hundred_percent }

// Returns the narrowest range that has every change but the `trim` percent at each end, or none if
// there are no changes.
pub fn suggest(ledger: Ledger, variable: Text, groups: [Text], trim: Amount) -> Range? {
  spec entries = ledger.entries

  claim succeeds == can_suggest(ledger, variable, groups, trim)
  claim if succeeds { is_suggestion(result, variable, groups, trim, entries) }

  ledger.catalog.names.check_scope(variable, groups)
  if trim < 0 or trim >= 50 { fail Problem.invalid_trim(trim) }

  // Rounding keeps the changes in order, so it can come before the sort.
  var rounded_down = List<i128>(), rounded_up = List<i128>()
  for done, entry in ledger.entries {
    invariant rounded_down.size == change_count(variable, groups, entries[..done])
    invariant rounded_up.size == rounded_down.size
    invariant every end: i128 {
      rounded_down.count(value => value < end)
        == count_below(end, variable, groups, entries[..done])
    }

    invariant every end: i128 {
      rounded_up.count(value => value > end) == count_above(end, variable, groups, entries[..done])
    }

    (down, up) = rounded_change(entry, variable, groups) else continue
    rounded_down.push(down)
    rounded_up.push(up)
  }

  count = rounded_down.size
  if count == 0 { return none }
  dropped = Size(i128(count) * trim.units / hundred_percent)
  low = at_rank(rounded_down, dropped)
  high = at_rank(rounded_up, count - 1 - dropped)

  // Fewer than half are dropped from each end, so the ends can't cross.
  prove 2 * dropped < count
  proof crossed_ends_drop_all(low, high, variable, groups, entries)
  prove low <= high

  lowest = Int.of(low) else fail Problem.change_too_large(variable)
  highest = Int.of(high) else fail Problem.change_too_large(variable)
  Range { variable, groups, lowest: Amount.units(lowest), highest: Amount.units(highest) }
}

// Returns the entry's change in the units of a percent, rounded down and up, if it has one that
// counts. It may be too large for an Amount, which doesn't matter if it's dropped.
fn rounded_change(entry: Entry, variable: Text, groups: [Text]) -> (i128, i128)? {
  claim (result is not none) == has_change(entry, variable, groups)
  claim if result is some((down, up)) {
    every end: i128 {
      (down < end) == is_below(end, variable, entry)
        and (up > end) == is_above(end, variable, entry)
    }
  }

  if entry.breaks_a_rule() or not entry.record.is_in(groups) { return none }
  reported = try entry.record.reported.get(variable)
  change = try Change.of(reported, entry.record.expected_value(variable))
  (change.rounded(:floor), change.rounded(:ceiling))
}

// The smallest value has a rank of 0.
fn at_rank(take values: List<i128>, rank: Size) -> i128 {
  require rank < values.size
  claim every end: i128 {
    (end <= result) == ((old values).count(value => value < end) <= rank)
  }

  claim every end: i128 {
    (end >= result) == ((old values).count(value => value > end) < (old values).size - rank)
  }

  values.sort()
  prove every end: i128 {
    (end <= values[rank]) == (values.count(value => value < end) <= rank)
      and (end >= values[rank]) == (values.count(value => value > end) < values.size - rank)
  } by {
    rank_splits_counts(values, rank, end)
  }

  values[rank]
}

// The claims above, and those of a Review, are written in these terms. An end is in the units of a
// percent.

pub spec fn can_suggest(ledger: Ledger, variable: Text, groups: [Text], trim: Amount) -> Bool {
  entries = ledger.entries
  dropped = drop_count(variable, groups, trim, entries)
  ledger.survey().declares(variable, groups)
    and 0 <= trim < 50
    and count_below(Int.min_value(), variable, groups, entries) <= dropped
    and count_above(Int.max_value(), variable, groups, entries) <= dropped
}

// Each end leaves out no more changes than are to be dropped, and would if it were any tighter.
pub spec fn is_suggestion(
  suggested: Range?,
  variable: Text,
  groups: [Text],
  trim: Amount,
  entries: [Entry],
) -> Bool {
  dropped = drop_count(variable, groups, trim, entries)
  range = suggested else return change_count(variable, groups, entries) == 0
  range.variable == variable
    and range.groups == groups
    and range.limit == 0
    and range.lowest <= range.highest
    and count_below(range.lowest.units, variable, groups, entries) <= dropped
    and count_below(range.lowest.units + 1, variable, groups, entries) > dropped
    and count_above(range.highest.units, variable, groups, entries) <= dropped
    and count_above(range.highest.units - 1, variable, groups, entries) > dropped
}

spec fn has_change(entry: Entry, variable: Text, groups: [Text]) -> Bool {
  figures.is_in_all(entry.record, groups)
    and entry.record.reported.has(variable)
    and change_divisor(variable, entry.record) != 0
    and entry.broken_rules.size == 0
}

spec fn change_count(variable: Text, groups: [Text], entries: [Entry]) -> Int {
  entries.count(entry => has_change(entry, variable, groups))
}

spec fn drop_count(variable: Text, groups: [Text], trim: Amount, entries: [Entry]) -> Int {
  change_count(variable, groups, entries) * trim.units / figures.units_in_100
}

spec fn is_below(end: Int, variable: Text, entry: Entry) -> Bool {
  scaled_change(variable, entry.record) < end * change_divisor(variable, entry.record)
}

spec fn is_above(end: Int, variable: Text, entry: Entry) -> Bool {
  scaled_change(variable, entry.record) > end * change_divisor(variable, entry.record)
}

spec fn count_below(end: Int, variable: Text, groups: [Text], entries: [Entry]) -> Int {
  entries.count(entry => has_change(entry, variable, groups) and is_below(end, variable, entry))
}

spec fn count_above(end: Int, variable: Text, groups: [Text], entries: [Entry]) -> Int {
  entries.count(entry => has_change(entry, variable, groups) and is_above(end, variable, entry))
}

pub proof fn counts_ignore_put_off(
  variable: Text,
  groups: [Text],
  entries: [Entry],
  others: [Entry],
) {
  require are_same_but_for_put_off(entries, others)
  claim change_count(variable, groups, entries) == change_count(variable, groups, others)
  claim every end: Int {
    count_below(end, variable, groups, entries) == count_below(end, variable, groups, others)
      and count_above(end, variable, groups, entries) == count_above(end, variable, groups, others)
  }

  if entries.size > 0 {
    counts_ignore_put_off(variable, groups, entries[..entries.size - 1], others[..others.size - 1])
  }
}

pub proof fn suggestions_agree(
  ours: Range?,
  theirs: Range?,
  variable: Text,
  groups: [Text],
  trim: Amount,
  entries: [Entry],
  others: [Entry],
) {
  require are_same_but_for_put_off(entries, others)
  require is_suggestion(ours, variable, groups, trim, entries)
  require is_suggestion(theirs, variable, groups, trim, others)
  claim ours == theirs

  counts_ignore_put_off(variable, groups, entries, others)
  counts_follow_the_end(variable, groups, entries)
  counts_follow_the_end(variable, groups, others)
  prove drop_count(variable, groups, trim, entries) == drop_count(variable, groups, trim, others)
}

proof fn counts_follow_the_end(variable: Text, groups: [Text], entries: [Entry]) {
  claim every end: Int {
    count_below(end, variable, groups, entries) <= change_count(variable, groups, entries)
  }

  claim every low: Int {
    every high: Int {
      if low <= high {
        count_below(low, variable, groups, entries) <= count_below(high, variable, groups, entries)
          and count_above(low, variable, groups, entries)
            >= count_above(high, variable, groups, entries)
      }
    }
  }

  if entries.size > 0 {
    counts_follow_the_end(variable, groups, entries[..entries.size - 1])
  }
}

proof fn crossed_ends_drop_all(
  low: Int,
  high: Int,
  variable: Text,
  groups: [Text],
  entries: [Entry],
) {
  claim if low > high {
    count_below(low, variable, groups, entries) + count_above(high, variable, groups, entries)
      >= change_count(variable, groups, entries)
  }
}

proof fn rank_splits_counts(values: [i128], rank: Int, end: i128) {
  require 0 <= rank < values.size
  require every value in values[..rank + 1] { value <= values[rank] }
  require every value in values[rank..] { value >= values[rank] }

  claim (end <= values[rank]) == (values.count(value => value < end) <= rank)
  claim (end >= values[rank]) == (values.count(value => value > end) < values.size - rank)

  // Split there, the values under the end are either all of the first part or none of the second.
  under = if end <= values[rank] { rank } else { rank + 1 }
  count_join(values[..under], values[under..], value => value < end)
  count_range(values[..under], value => value < end)

  // The same goes for those over it, the other way round.
  over = if end >= values[rank] { rank + 1 } else { rank }
  count_range(values[..over], value => value > end)
}
