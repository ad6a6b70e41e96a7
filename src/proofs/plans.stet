// Why a plan keeps its promises. The selection speaks of positions and stored figures, and these
// lemmas carry its claims over to ids and records.

part of plans

// The picks are of the entries at these positions.
spec fn are_picks_at(picks: [Pick], listed: [Size], ledger: Ledger) -> Bool {
  is_choice(listed, ledger.entries)
    and picks.size == listed.size
    and every rank, position in listed {
      picks[rank].id == ledger.entries[position].record.id
        and picks[rank].broken_rules == ledger.entries[position].broken_rules
        and picks[rank].is_put_off == ledger.entries[position].is_put_off
    }
}

proof fn ids_stand_for_positions(picks: [Pick], listed: [Size], ledger: Ledger) {
  require are_picks_at(picks, listed, ledger)
  claim every at, entry in ledger.entries { is_listed(entry, picks) == listed.has(at) }
}

proof fn balances_are_true(ledger: Ledger, balances: [Balance]) {
  spec entries = ledger.entries
  spec ranges = ledger.ranges.list

  require are_balances_of(balances, entries, ledger.tallies)

  claim every at, total in ledger.survey().totals {
    balances[at].effect.units == figures.summed_effects(total, ranges, entries)
      and balances[at].trusted.units == figures.summed_trusted(total, ranges, entries)
  } by {
    sum_same(
      entries,
      entry => entry.effect_on(at, balances[at].tolerance).units,
      entry => effect(total, entry, ranges, entries),
    )
    sum_same(
      entries,
      entry => entry.trusted_on(at, balances[at].tolerance).units,
      entry => figures.trusted(total, entry, ranges, entries),
    )
  }
}

proof fn effects_after_agree(picks: [Pick], listed: [Size], ledger: Ledger) {
  require are_picks_at(picks, listed, ledger)
  claim every at, total in ledger.survey().totals {
    unlisted_effect(total, picks, ledger.ranges.list, ledger.entries)
      == effect_after(listed, ledger.entries, at, ledger.tallies[at].tolerance)
  } by {
    sums_agree(
      picks,
      listed,
      ledger.entries,
      entry => effect(total, entry, ledger.ranges.list, ledger.entries),
      at,
      ledger.tallies[at].tolerance,
    )
  }
}

proof fn sums_agree(
  picks: [Pick],
  listed: [Size],
  entries: [Entry],
  effect_of: fn(Entry) -> Int,
  at: Size,
  tolerance: Magnitude,
) {
  require every position, entry in entries {
    is_listed(entry, picks) == any other in listed { other == position }
  }

  require every entry in entries { effect_of(entry) == entry.effect_on(at, tolerance).units }
  claim entries.sum(entry => if is_listed(entry, picks) { 0 } else { effect_of(entry) })
    == effect_after(listed, entries, at, tolerance)

  if entries.size > 0 {
    sums_agree(picks, listed, entries[..entries.size - 1], effect_of, at, tolerance)
  }
}

proof fn last_resorts_effects_agree(ledger: Ledger) {
  spec entries = ledger.entries
  spec ranges = ledger.ranges.list

  claim every at, total in ledger.survey().totals {
    figures.last_resorts_effect(total, ranges, entries)
      == last_resorts_effect(entries, at, ledger.tallies[at].tolerance)
  } by {
    sum_same(
      entries,
      entry => if entry.is_put_off and entry.broken_rules.size == 0 {
        effect(total, entry, ranges, entries)
      } else {
        0
      },
      entry => if entry.is_last_resort() {
        entry.effect_on(at, ledger.tallies[at].tolerance).units
      } else {
        0
      },
    )
  }
}

proof fn pick_is_worth_a_review(
  picks: [Pick],
  listed: [Size],
  ledger: Ledger,
  balances: [Balance],
  rank: Int,
) {
  spec entries = ledger.entries

  require are_picks_at(picks, listed, ledger), 0 <= rank < listed.size
  require are_balances_of(balances, entries, ledger.tallies)
  require is_called_for(entries[listed[rank]], listed[..rank], entries, balances)

  claim is_worth_a_review(
    entries[listed[rank]],
    picks[..rank],
    ledger.survey(),
    ledger.ranges.list,
    entries,
  )
  claim not entries[listed[rank]].is_reviewed

  effects_after_agree(picks[..rank], listed[..rank], ledger)
  last_resorts_effects_agree(ledger)
}

proof fn picks_are_needed(picks: [Pick], listed: [Size], ledger: Ledger, balances: [Balance]) {
  spec entries = ledger.entries

  require are_picks_at(picks, listed, ledger), are_balances_of(balances, entries, ledger.tallies)
  require every rank, position in listed {
    is_called_for(entries[position], listed[..rank], entries, balances)
  }

  claim promises.stops_when_totals_fit(picks, ledger.survey(), ledger.ranges.list, entries)
  claim promises.asks_for_nothing_twice(picks, entries)

  prove every rank, position in listed {
    is_worth_a_review(
      entries[position],
      picks[..rank],
      ledger.survey(),
      ledger.ranges.list,
      entries,
    ) and not entries[position].is_reviewed
  } by {
    pick_is_worth_a_review(picks, listed, ledger, balances, rank)
  }
}

// What `select` claims of its result.
spec fn is_selection(needed: [Size], ledger: Ledger, balances: [Balance]) -> Bool {
  entries = ledger.entries
  are_balances_of(balances, entries, ledger.tallies)
    and is_choice(needed, entries)
    and has_breakers_first(needed, entries)
    and (every position, entry in entries {
      if entry.breaks_a_rule() { needed.has(position) }
    })
    and (every at, balance in balances {
      effect_after(needed, entries, at, balance.tolerance) <= balance.tolerance.units
    })
    and every rank in 0..needed.size {
      is_called_for(entries[needed[rank]], needed[..rank], entries, balances)
    }
}

spec fn is_start_of(picks: [Pick], needed: [Size], ledger: Ledger) -> Bool {
  picks.size <= needed.size and are_picks_at(picks, needed[..picks.size], ledger)
}

proof fn breakers_stay_first(picks: [Pick], needed: [Size], ledger: Ledger, balances: [Balance]) {
  require is_selection(needed, ledger, balances), is_start_of(picks, needed, ledger)
  claim promises.puts_breakers_first(picks, ledger.entries)
}

proof fn last_resorts_stay_last(picks: [Pick], needed: [Size], ledger: Ledger) {
  require is_choice(needed, ledger.entries), has_last_resorts_last(needed, ledger.entries)
  require is_start_of(picks, needed, ledger)
  claim promises.puts_last_resorts_last(picks)
}

spec fn are_names_outside(names: [Text], standings: [Standing]) -> Bool {
  (every standing in standings {
    standing.effect_after <= standing.tolerance or names.has(standing.total)
  })
    and every name in names {
      any standing in standings {
        standing.total == name and standing.effect_after > standing.tolerance
      }
    }
}

proof fn totals_are_named(plan: Plan, needed: [Size], ledger: Ledger, balances: [Balance]) {
  require is_selection(needed, ledger, balances), is_start_of(plan.picks, needed, ledger)
  require promises.shows_current_figures(
    plan,
    ledger.survey().totals,
    ledger.ranges.list,
    ledger.entries,
  )
  require match plan.outcome {
    :enough => plan.picks.size == needed.size
    :out_of_budget(shortfall) => are_names_outside(shortfall.totals, plan.standings)
  }

  claim promises.names_totals_outside(
    plan,
    ledger.survey().totals,
    ledger.ranges.list,
    ledger.entries,
  )

  if plan.outcome is :enough { effects_after_agree(plan.picks, needed, ledger) }
}

spec fn are_breakers_among(ids: [Text], left_over: [Size], entries: [Entry]) -> Bool {
  ids.all_distinct(id => id)
    and (every id in ids {
      any entry in entries { entry.record.id == id }
    })
    and every position, entry in entries {
      ids.has(entry.record.id) == (entry.breaks_a_rule() and left_over.has(position))
    }
}

proof fn breakers_are_named(plan: Plan, needed: [Size], ledger: Ledger, balances: [Balance]) {
  spec cut = plan.picks.size

  require is_selection(needed, ledger, balances), is_start_of(plan.picks, needed, ledger)
  require match plan.outcome {
    :enough => cut == needed.size
    :out_of_budget(shortfall) =>
      are_breakers_among(shortfall.rule_breakers, needed[cut..], ledger.entries)
  }

  claim promises.names_breakers_left(plan, ledger.entries)
}

// The first record that didn't fit was selected for a reason, and the shortfall names that reason.
proof fn shortfall_names_something(
  plan: Plan,
  needed: [Size],
  ledger: Ledger,
  balances: [Balance],
) {
  spec cut = plan.picks.size

  require is_selection(needed, ledger, balances), is_start_of(plan.picks, needed, ledger)
  require promises.names_totals_outside(
    plan,
    ledger.survey().totals,
    ledger.ranges.list,
    ledger.entries,
  )
  require promises.names_breakers_left(plan, ledger.entries)

  claim if cut < needed.size and plan.outcome is :out_of_budget(shortfall) {
    shortfall.totals.size + shortfall.rule_breakers.size > 0
  }

  if cut < needed.size {
    next = ledger.entries[needed[cut]]
    effects_after_agree(plan.picks, needed[..cut], ledger)
    prove not is_listed(next, plan.picks)
  }
}

spec fn are_ids_at(ids: [Text], positions: [Size], entries: [Entry]) -> Bool {
  is_choice(positions, entries)
    and ids.size == positions.size
    and every rank, position in positions { ids[rank] == entries[position].record.id }
}

proof fn put_off_are_named(
  plan: Plan,
  listed: [Size],
  put_off: [Size],
  ledger: Ledger,
  balances: [Balance],
  excesses: Excesses,
) {
  spec entries = ledger.entries
  spec totals = ledger.survey().totals
  spec ranges = ledger.ranges.list

  require are_picks_at(plan.picks, listed, ledger),
    are_balances_of(balances, entries, ledger.tallies)
  require excesses.amounts.size == balances.size
  require every at, balance in balances {
    excesses.amounts[at].units
      == max(effect_after(listed, entries, at, balance.tolerance) - balance.tolerance.units, 0)
  }

  require are_last_resorts_to_name(put_off, listed, entries, balances, excesses)
  require promises.names_totals_outside(plan, totals, ranges, entries)
  require if plan.outcome is :out_of_budget(shortfall) {
    are_ids_at(shortfall.put_off, put_off, entries)
  }

  claim promises.names_put_off_left(plan, totals, ranges, entries)

  ids_stand_for_positions(plan.picks, listed, ledger)
  effects_after_agree(plan.picks, listed, ledger)
  prove every at, total in totals {
    promises.is_outside(total, plan.picks, ranges, entries) == (excesses.amounts[at] > 0)
  }

  prove every entry in entries {
    every at, total in totals {
      effect(total, entry, ranges, entries) == entry.effect_on(at, balances[at].tolerance).units
    }
  }
}
