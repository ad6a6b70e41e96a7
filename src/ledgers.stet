// The records of one survey, and the tallies that are kept in step with them.

import ./catalogs { Catalog }
import ./entries { Contributions, Entry, assess, contribution_to }
import ./figures
import ./problems { Problem }
import ./ranges { Range, Ranges, are_valid, check_ranges }
import ./records { Record }
import ./rules { names_broken }
import ./surveys { Survey }
import ./tallies { Tally }

pub type Ledger {
  pub readonly catalog: Catalog,
  pub readonly ranges: Ranges,
  // In the order that they were added.
  pub readonly entries: List<Entry> = [],
  // One for each of the survey's totals.
  pub readonly tallies: List<Tally>,
  // Where each record's id is in the entries.
  positions: Map<Text, Size> = Map(),
}
  claim @tallies.size == @survey().totals.size
  claim every at, entry in @entries { @positions.get(entry.record.id) == at }
  claim every id, at in @positions { at < @entries.size and @entries[at].record.id == id }
  claim every entry in @entries { entry.is_assessed_for(@survey()) }
  claim every entry in @entries { entry.keeps_no_blank(@survey().totals) }
  claim every entry in @entries { entry.is_judged_by(@ranges.list, @survey().totals) }
  claim every entry in @entries { not (entry.is_reviewed and entry.breaks_a_rule()) }
  claim every entry in @entries { not (entry.is_reviewed and entry.is_put_off) }
  claim every total, tally in @tallies {
    tally.sum.gap.units == @entries.sum(entry => entry.gap_on(total).units)
  }
  claim every at, total in @survey().totals {
    @tallies[at].sum.reported == figures.exact_reported_sum(total, @entries)
  }
  claim every at, total in @survey().totals {
    @tallies[at].sum.expected == figures.exact_expected_sum(total, @entries)
  }
  claim every at, total in @survey().totals {
    @tallies[at].sum.gap.units == figures.summed_gaps(total, @entries)
  }
  claim every at, total in @survey().totals { @tallies[at].is_current(total.tolerance) }

pub fn Ledger.new(take survey: Survey) -> Ledger {
  catalog = Catalog(survey)
  tallies = catalog.survey.totals.map(total => Tally.empty(total.tolerance))
  Ledger { catalog, ranges: Ranges([]), tallies }
}

pub fn Ledger.survey(self) -> read Survey { @catalog.survey }

pub fn Ledger.position_of(self, id: Str) -> Size {
  @positions.get(id) else fail Problem.unknown_record(id)
}

pub fn Ledger.reviews_done(self) -> Size { @entries.count(entry => entry.is_reviewed) }

pub fn Ledger.add(edit self, take record: Record) {
  claim if fails { identical(self, old self) }
  claim succeeds == (old self).can_add(old record)
  claim if succeeds { @has_added(old record, old self) }

  if @positions.has(record.id) { fail Problem.duplicate_record(record.id) }
  entry = assess(@catalog, @ranges, record, is_reviewed: false)
  exchange = @try_exchange(Contributions(), entry.contributions)
  if exchange.too_large.first() is some(first) {
    fail Problem.too_large(@survey().totals[first].name)
  }

  store(edit @tallies, exchange.changed)
  @positions[entry.record.id] = @entries.size
  @entries.push(entry)
}

// Puts a record that a person has checked in place of the one with its id.
pub fn Ledger.settle(edit self, take record: Record) {
  claim if fails { identical(self, old self) }
  claim succeeds == (old self).can_settle(old record)
  claim if succeeds { @has_settled(old record, old self) }

  at = @position_of(record.id)
  entry = assess(@catalog, @ranges, record, is_reviewed: true)
  if entry.breaks_a_rule() { fail Problem.breaks_rules(entry.broken_rules) }
  exchange = @try_exchange(@entries[at].contributions, entry.contributions)
  if exchange.too_large.first() is some(first) {
    // A total that the record was already in is named ahead of one that it would join.
    totals = @survey().totals
    was_in = exchange.too_large.first_where(total => totals[total].covers(@entries[at].record))
    fail Problem.too_large(totals[was_in else first].name)
  }

  store(edit @tallies, exchange.changed)
  @entries[at] = entry
}

// Judges every record again. The tallies are of the gaps, so they stay as they are.
pub fn Ledger.set_ranges(edit self, take ranges: List<Range>) {
  claim if fails { identical(self, old self) }
  claim succeeds == are_valid(old ranges, @survey())
  claim if succeeds { @has_set_ranges(old ranges, old self) }
  claim if succeeds { identical(@ranges, Ranges(old ranges)) }
  claim if succeeds {
    every at, before in old @entries {
      identical(@entries[at].ordinary, before.ordinary_under(@ranges, @survey().totals))
    }
  }

  check_ranges(ranges, @catalog.names)
  @ranges = Ranges(ranges)
  for edit entry in @entries {
    entry.ordinary = entry.ordinary_under(@ranges, @catalog.survey.totals)
  }
}

// A reviewed record has nothing left to put off.
pub fn Ledger.set_put_off(edit self, id: Str, is_put_off: Bool) {
  claim if fails { identical(self, old self) }
  claim succeeds == ((old self).find(id) is not none)
  claim if succeeds { @has_set_put_off(id, is_put_off, old self) }

  edit entry = @entries[@position_of(id)]
  entry.is_put_off = is_put_off and not entry.is_reviewed
}

// What would come of putting one record's contributions in place of another's.
type Exchange {
  // The tallies that would change, by position.
  changed: Map<Size, Tally>,
  // The positions of the totals that would be too large, in order.
  too_large: List<Size>,
}

// The caller stores the tallies, so that the ledger is unchanged if any total is too large.
fn Ledger.try_exchange(self, removed: Contributions, added: Contributions) -> Exchange {
  proved require every at, _ in added { at < @tallies.size }
  proved require every at, contribution in removed {
    at < @tallies.size and contribution.gap <= @tallies[at].sum.gap
  }

  claim result.too_large.is_empty()
    == every at in 0..@tallies.size { @can_exchange(at, removed, added) }
  claim every at in result.too_large { at < @tallies.size }

  claim if result.too_large.is_empty() {
    every at: Size { result.changed.has(at) == (removed.has(at) or added.has(at)) }
  }

  claim every at, tally in result.changed { @is_tally_after(at, tally, removed, added) }

  touched = added.keys() + removed.keys().filter(at => not added.has(at))
  var changed = Map<Size, Tally>(), too_large = List<Size>()
  changed.reserve(touched.size)
  for done, at in touched {
    invariant every other: Size {
      if too_large.is_empty() { changed.has(other) == touched[..done].has(other) }
    }

    // So a record is only refused for a total that really has no room.
    invariant every other in too_large {
      other < @tallies.size and not @can_exchange(other, removed, added)
    }

    invariant every other, tally in changed { @is_tally_after(other, tally, removed, added) }

    before = contribution_to(removed, at)
    after = contribution_to(added, at)
    match @tallies[at].exchange(before, after, @survey().totals[at].tolerance) {
      some(tally) => changed[at] = tally
      none => too_large.push(at)
    }
  }

  too_large.sort()
  Exchange { changed, too_large }
}

fn store(edit tallies: List<Tally>, changed: Map<Size, Tally>) {
  proved require every at, _ in changed { at < tallies.size }
  claim tallies.size == old tallies.size
  claim every at, before in old tallies { tallies[at] == (changed.get(at) else before) }

  for at, tally in changed {
    invariant every other, before in old tallies {
      tallies[other] == if _rest.has(other) { before } else { changed.get(other) else before }
    }

    tallies[at] = tally
  }
}

// The claims above, and those of a Review, are written in these terms.

spec fn Ledger.can_exchange(self, at: Size, removed: Contributions, added: Contributions) -> Bool {
  require at < @tallies.size

  @tallies[at].can_exchange(
    contribution_to(removed, at),
    contribution_to(added, at),
    @survey().totals[at].tolerance,
  )
}

spec fn Ledger.is_tally_after(
  self,
  at: Size,
  tally: Tally,
  removed: Contributions,
  added: Contributions,
) -> Bool {
  at < @tallies.size
    and tally.sum.is_exchange(
      @tallies[at].sum,
      contribution_to(removed, at),
      contribution_to(added, at),
    )
    and tally.is_current(@survey().totals[at].tolerance)
}

pub spec fn Ledger.find(self, id: Str) -> Entry? {
  claim if result is some(found) { found.record.id == id }
  claim every entry in @entries {
    if entry.record.id == id { identical(result, some(entry)) }
  }

  @entries.get(try @positions.get(id))
}

// The record is now the last one, and waits for a review. Nothing else has changed.
pub spec fn Ledger.has_added(self, record: Record, before: Ledger) -> Bool {
  identical(@survey(), before.survey())
    and @ranges.list == before.ranges.list
    and @entries.last() is some(added)
    and identical(@entries, before.entries + [added])
    and identical(added.record, record)
    and not added.is_reviewed
    and not added.is_put_off
}

// The record has replaced the one with its id, and counts as reviewed. Nothing else has changed.
pub spec fn Ledger.has_settled(self, record: Record, before: Ledger) -> Bool {
  identical(@survey(), before.survey())
    and @ranges.list == before.ranges.list
    and (any entry in before.entries { entry.record.id == record.id })
    and @entries.size == before.entries.size
    and every at, entry in before.entries {
      if entry.record.id == record.id {
        identical(@entries[at].record, record) and @entries[at].is_reviewed
      } else {
        identical(@entries[at], entry)
      }
    }
}

// These are now the ranges. No record, review or tally has changed.
pub spec fn Ledger.has_set_ranges(self, ranges: [Range], before: Ledger) -> Bool {
  identical(@survey(), before.survey())
    and @ranges.list == ranges
    and @tallies == before.tallies
    and are_same_but_for_ranges(@entries, before.entries)
}

spec fn are_same_but_for_ranges(entries: [Entry], others: [Entry]) -> Bool {
  entries.size == others.size and every at, other in others {
    identical(entries[at], Entry { ..other, ordinary: entries[at].ordinary })
  }
}

// The record with this id is put off or not, as was asked, unless it's reviewed. Nothing else has
// changed.
pub spec fn Ledger.has_set_put_off(self, id: Str, is_put_off: Bool, before: Ledger) -> Bool {
  @differs_only_in_put_off(before) and every at, entry in before.entries {
    @entries[at].is_put_off
      == if entry.record.id == id and not entry.is_reviewed { is_put_off } else { entry.is_put_off }
  }
}

pub spec fn Ledger.differs_only_in_put_off(self, other: Ledger) -> Bool {
  identical(@catalog, other.catalog)
    and identical(@ranges, other.ranges)
    and identical(@positions, other.positions)
    and @tallies == other.tallies
    and are_same_but_for_put_off(@entries, other.entries)
}

pub spec fn are_same_but_for_put_off(entries: [Entry], others: [Entry]) -> Bool {
  entries.size == others.size and every at, other in others {
    identical(entries[at], Entry { ..other, is_put_off: entries[at].is_put_off })
  }
}

pub spec fn Ledger.can_add(self, record: Record) -> Bool {
  @find(record.id) is none
    and @survey().has_names_in(record)
    and every total in @survey().totals { figures.has_room(total, record, false, @entries) }
}

pub spec fn Ledger.can_settle(self, record: Record) -> Bool {
  at = @positions.get(record.id) else return false
  @survey().has_names_in(record)
    and names_broken(@survey().rules, record).is_empty()
    and every total in @survey().totals {
      figures.has_room(total, record, true, @entries.without(at))
    }
}
