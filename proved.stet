// What a user can conclude from a plan, and how two plans compare.

import ./src/entries { Entry }
import ./src/figures { exact_expected, exact_reported, has_room }
import ./src/ledgers { Ledger }
import ./src/plans { Pick, Standing, effects, plan }
import ./src/promises { is_listed, unlisted_effect }
import ./src/ranges { Range }
import ./src/records { Amount, Magnitude, Record }
import ./src/suggestions { can_suggest, counts_ignore_put_off, suggest, suggestions_agree }
import ./src/totals { Total }

// Suppose that some records which nobody checks are wrong, and their expected values are the true
// ones. Whichever they are, a total that the plan didn't name is off by no more than its tolerance
// plus what it trusts.
pub proof fn no_error_hides(ledger: Ledger, budget: Size, at: Size, wrong_ids: [Text]) {
  require at < ledger.survey().totals.size

  spec total = ledger.survey().totals[at]
  spec tolerance = figures.tolerance_of(total, ledger.entries)

  claim if plan(ledger, budget) returns made {
    limit = (tolerance + made.standings[at].trusted.units) * figures.exact_per_unit
    (made.outcome is :out_of_budget(shortfall) and shortfall.totals.has(total.name))
      or -limit <= exact_error(total, made.picks, ledger.entries, wrong_ids) <= limit
  }

  if plan(ledger, budget) returns made {
    gaps_are_effects_or_trusted(total, made.picks, ledger.ranges.list, ledger.entries)
  }
}

// No gap goes missing or cancels another. Of two rounds that differ only in their ranges, one of
// which has none, each total's effect now plus what it trusts is its effect in that one. Its
// estimate and its tolerance are the same in both.
pub proof fn ranges_only_split_the_effect(plain: Ledger, ranged: Ledger, budget: Size, at: Size) {
  require plain.ranges.list.is_empty(), ranged.has_set_ranges(ranged.ranges.list, plain)
  require at < plain.survey().totals.size

  claim if plan(plain, budget) returns without and plan(ranged, budget) returns made {
    before = without.standings[at]
    after = made.standings[at]
    after.effect_now + after.trusted == before.effect_now
      and before.trusted == 0
      and after.estimate == before.estimate
      and after.tolerance == before.tolerance
  }

  total = plain.survey().totals[at]
  gaps_are_effects_or_trusted(total, [], plain.ranges.list, plain.entries)
  gaps_are_effects_or_trusted(total, [], ranged.ranges.list, ranged.entries)
  prove figures.summed_gaps(total, plain.entries) == plain.tallies[at].sum.gap.units
  prove figures.summed_gaps(total, ranged.entries) == ranged.tallies[at].sum.gap.units
  prove figures.summed_trusted(total, plain.ranges.list, plain.entries) == 0
}

// Whatever the ranges say, a gap is shown whole among its record's effects if it's larger than its
// total's tolerance, or if the record breaks a hard rule.
pub proof fn no_range_hides_a_grave_gap(ledger: Ledger, position: Size, at: Size) {
  require position < ledger.entries.size, at < ledger.survey().totals.size

  spec entry = ledger.entries[position]
  spec total = ledger.survey().totals[at]
  spec gap = figures.gap(total, entry.record, entry.is_reviewed)

  claim if effects(position, ledger) returns shown
      and (gap > figures.tolerance_of(total, ledger.entries)
        or (gap > 0 and entry.breaks_a_rule())) {
    any effect in shown { effect.total == total.name and effect.size.units == gap }
  }
}

// So a record with a gap that's larger than its total's tolerance is listed, or that total is
// named.
pub proof fn large_gap_is_listed_or_named(ledger: Ledger, budget: Size, position: Size, at: Size) {
  require position < ledger.entries.size, at < ledger.survey().totals.size

  spec entry = ledger.entries[position]
  spec total = ledger.survey().totals[at]

  claim if plan(ledger, budget) returns made
      and figures.gap(total, entry.record, entry.is_reviewed)
        > figures.tolerance_of(total, ledger.entries) {
    is_listed(entry, made.picks)
      or (made.outcome is :out_of_budget(shortfall) and shortfall.totals.has(total.name))
  }

  prove figures.effect(total, entry, ledger.ranges.list, ledger.entries)
    == entry.effect_on(at, ledger.tallies[at].tolerance).units
}

// No record is forgotten because it was put off. If it has an effect on a total that's named, it
// comes up exactly once, on the list or in the shortfall.
pub proof fn put_off_record_is_listed_or_named(
  ledger: Ledger,
  budget: Size,
  position: Size,
  at: Size,
) {
  require position < ledger.entries.size, at < ledger.survey().totals.size

  spec entry = ledger.entries[position]
  spec total = ledger.survey().totals[at]

  claim if plan(ledger, budget) returns made
      and made.outcome is :out_of_budget(shortfall)
      and shortfall.totals.has(total.name)
      and entry.is_put_off
      and figures.effect(total, entry, ledger.ranges.list, ledger.entries) > 0 {
    made.picks.count(pick => pick.id == entry.record.id)
        + shortfall.rule_breakers.count(id => id == entry.record.id)
        + shortfall.put_off.count(id => id == entry.record.id)
      == 1
  }

  if plan(ledger, budget) returns made and made.outcome is :out_of_budget(shortfall) {
    comes_up_once_at_most(made.picks, pick => pick.id, entry.record.id)
    comes_up_once_at_most(shortfall.rule_breakers, id => id, entry.record.id)
    comes_up_once_at_most(shortfall.put_off, id => id, entry.record.id)
  }
}

// A total with a floor is never held to less than that floor, or than the plain percent would allow
// it, and is always held to one of the two.
pub proof fn tolerance_is_floor_or_percent(ledger: Ledger, budget: Size, at: Size) {
  require at < ledger.survey().totals.size

  spec total = ledger.survey().totals[at]
  spec expected = figures.exact_expected_sum(total, ledger.entries)

  claim if plan(ledger, budget) returns made
      and total.tolerance is :percent_with_floor(percent, floor) {
    shown = made.standings[at].tolerance.units
    plain = figures.allowance(:percent(percent), expected)
    shown >= floor.units and shown >= plain and (shown == floor.units or shown == plain)
  }
}

// A total has room for the same records with a floor as without, so no floor changes what's refused
// as too large.
pub proof fn floor_leaves_the_same_room(
  total: Total,
  percent: Magnitude,
  floor: Magnitude,
  record: Record,
  is_reviewed: Bool,
  others: [Entry],
) {
  spec plain = Total { ..total, tolerance: :percent(percent) }
  spec floored = Total { ..total, tolerance: :percent_with_floor(percent, floor) }

  claim has_room(floored, record, is_reviewed, others)
    == has_room(plain, record, is_reviewed, others)
}

// Of two rounds that differ only in what's put off, each has used as many reviews, and shows the
// same figures for every total, apart from the effect that its list would leave.
pub proof fn putting_off_changes_no_figure(one: Ledger, other: Ledger, budget: Size, at: Size) {
  require one.differs_only_in_put_off(other), at < one.survey().totals.size

  claim one.reviews_done() == other.reviews_done()
  claim if plan(one, budget) returns ours and plan(other, budget) returns theirs {
    ours.standings[at]
      == Standing { ..theirs.standings[at], effect_after: ours.standings[at].effect_after }
  }

  total = one.survey().totals[at]
  ranges = one.ranges.list
  prove figures.tolerance_of(total, one.entries) == figures.tolerance_of(total, other.entries)
  sums_match(
    one.entries,
    other.entries,
    entry => figures.effect(total, entry, ranges, one.entries),
    entry => figures.effect(total, entry, ranges, other.entries),
  )
  sums_match(
    one.entries,
    other.entries,
    entry => figures.trusted(total, entry, ranges, one.entries),
    entry => figures.trusted(total, entry, ranges, other.entries),
  )
}

pub proof fn putting_off_changes_no_effect(one: Ledger, other: Ledger, position: Size) {
  require one.differs_only_in_put_off(other), position < one.entries.size
  claim effects(position, one) == effects(position, other)
}

pub proof fn putting_off_changes_no_suggestion(
  one: Ledger,
  other: Ledger,
  variable: Str,
  groups: [Text],
  trim: Amount,
) {
  require one.differs_only_in_put_off(other)
  claim can_suggest(one, variable, groups, trim) == can_suggest(other, variable, groups, trim)
  claim if suggest(one, variable, groups, trim) returns ours
      and suggest(other, variable, groups, trim) returns theirs {
    ours == theirs
  }

  counts_ignore_put_off(variable, groups, one.entries, other.entries)
  if suggest(one, variable, groups, trim) returns ours
      and suggest(other, variable, groups, trim) returns theirs {
    suggestions_agree(ours, theirs, variable, groups, trim, one.entries, other.entries)
  }
}

// The next three show that the two rounds go on differing only in that, when the same call is made
// on both.
pub fn adding_ignores_put_off(edit one: Ledger, edit other: Ledger, record: Record) {
  proved require one.differs_only_in_put_off(other)
  claim one.differs_only_in_put_off(other)

  one.add(record) catch _ {}
  other.add(record) catch _ {}
}

pub fn reviewing_ignores_put_off(edit one: Ledger, edit other: Ledger, record: Record) {
  proved require one.differs_only_in_put_off(other)
  claim one.differs_only_in_put_off(other)

  one.settle(record) catch _ {}
  other.settle(record) catch _ {}
}

pub fn setting_ranges_ignores_put_off(edit one: Ledger, edit other: Ledger, ranges: List<Range>) {
  proved require one.differs_only_in_put_off(other)
  claim one.differs_only_in_put_off(other)

  one.set_ranges(ranges) catch _ {}
  other.set_ranges(ranges) catch _ {}
}

// Once neither has anything put off, they have the same plan.
pub proof fn bringing_back_restores_the_plan(one: Ledger, other: Ledger, budget: Size) {
  require one.differs_only_in_put_off(other)
  require every entry in one.entries { not entry.is_put_off }
  require every entry in other.entries { not entry.is_put_off }
  claim if plan(one, budget) returns ours and plan(other, budget) returns theirs { ours == theirs }

  // Putting off leaves no other trace.
  prove identical(one, other)
}

// Raising the budget by a shortfall's `more_reviews` is enough, and raising it by less isn't.
pub proof fn more_reviews_is_exact(ledger: Ledger, smaller: Size, larger: Size) {
  claim if plan(ledger, smaller) returns short and plan(ledger, larger) returns long {
    if short.outcome is :out_of_budget(shortfall) {
      (long.outcome is :enough) == (larger >= smaller + shortfall.more_reviews)
    }
  }
}

// Raising the budget only adds to the end of the list.
pub proof fn larger_budget_keeps_the_list(ledger: Ledger, smaller: Size, larger: Size) {
  require smaller <= larger
  claim if plan(ledger, smaller) returns short and plan(ledger, larger) returns long {
    short.picks.size <= long.picks.size
      and every rank, pick in short.picks { long.picks[rank].id == pick.id }
  }
}

spec fn exact_error(total: Total, picks: [Pick], entries: [Entry], wrong_ids: [Text]) -> Int {
  spec limit = unlisted_gaps(total, picks, entries) * figures.exact_per_unit
  claim -limit <= result <= limit

  entries.sum(entry => {
    if entry.is_reviewed or is_listed(entry, picks) or not wrong_ids.has(entry.record.id) {
      0
    } else {
      exact_reported(total, entry.record) - exact_expected(total, entry.record, is_reviewed: false)
    }
  })
}

spec fn unlisted_gaps(total: Total, picks: [Pick], entries: [Entry]) -> Int {
  entries.sum(entry => {
    if is_listed(entry, picks) { 0 } else { figures.gap(total, entry.record, entry.is_reviewed) }
  })
}

proof fn gaps_are_effects_or_trusted(
  total: Total,
  picks: [Pick],
  ranges: [Range],
  entries: [Entry],
) {
  spec trusted = figures.summed_trusted(total, ranges, entries)

  claim figures.summed_gaps(total, entries)
    == figures.summed_effects(total, ranges, entries) + trusted
  claim unlisted_gaps(total, picks, entries)
    <= unlisted_effect(total, picks, ranges, entries) + trusted
}

proof fn sums_match(entries: [Entry], others: [Entry], f: fn(Entry) -> Int, g: fn(Entry) -> Int) {
  require entries.size == others.size, every at, entry in entries { f(entry) == g(others[at]) }
  claim entries.sum(f) == others.sum(g)

  if entries.size > 0 {
    sums_match(entries[..entries.size - 1], others[..others.size - 1], f, g)
  }
}

proof fn comes_up_once_at_most<T: Exact>(items: [T], id_of: fn(T) -> Text, id: Text) {
  require items.all_distinct(id_of)
  claim items.count(item => id_of(item) == id)
    == if any item in items { id_of(item) == id } { 1 } else { 0 }

  if items.size > 0 { comes_up_once_at_most(items[..items.size - 1], id_of, id) }
}
