// Why choosing the other entries, and then the last resorts, makes every total fit.

part of selection

proof fn last_resorts_split_the_effect(
  last_resorts: [Size],
  entries: [Entry],
  total: Size,
  tolerance: Magnitude,
) {
  require every position, entry in entries {
    is_chosen(position, last_resorts) == entry.is_last_resort()
  }

  claim effect_after(last_resorts, entries, total, tolerance)
      + last_resorts_effect(entries, total, tolerance)
    == entries.sum(entry => entry.effect_on(total, tolerance).units)

  if entries.size > 0 {
    last_resorts_split_the_effect(last_resorts, entries[..entries.size - 1], total, tolerance)
  }
}

// Once no other entry has an effect on a total, no more is left on it than the last resorts have.
proof fn only_last_resorts_are_left(
  chosen: [Size],
  entries: [Entry],
  total: Size,
  tolerance: Magnitude,
) {
  claim effect_after(chosen, entries, total, tolerance)
      <= last_resorts_effect(entries, total, tolerance)
    or any position, entry in entries {
      not is_chosen(position, chosen)
        and not entry.is_last_resort()
        and entry.effect_on(total, tolerance) > 0
    }

  if entries.size > 0 {
    only_last_resorts_are_left(chosen, entries[..entries.size - 1], total, tolerance)
  }
}

// Choosing more never adds to what's left, and choosing all the last resorts that have an effect
// takes the whole of theirs away.
proof fn choosing_last_resorts_deducts(
  others: [Size],
  chosen: [Size],
  entries: [Entry],
  total: Size,
  tolerance: Magnitude,
) {
  spec deducted = effect_after(others, entries, total, tolerance)
    - effect_after(chosen, entries, total, tolerance)

  require every position, entry in entries {
    if is_chosen(position, others) { is_chosen(position, chosen) and not entry.is_last_resort() }
  }

  claim deducted >= 0
  claim deducted >= last_resorts_effect(entries, total, tolerance)
    or any position, entry in entries {
      not is_chosen(position, chosen)
        and entry.is_last_resort()
        and entry.effect_on(total, tolerance) > 0
    }

  if entries.size > 0 {
    choosing_last_resorts_deducts(others, chosen, entries[..entries.size - 1], total, tolerance)
  }
}

spec fn all_fit_without(
  waivers: [Magnitude],
  chosen: [Size],
  entries: [Entry],
  balances: [Balance],
) -> Bool {
  waivers.size == balances.size and every total, balance in balances {
    effect_after(chosen, entries, total, balance.tolerance) - waivers[total].units
      <= balance.tolerance.units
  }
}

proof fn others_do_all_they_can(
  others: [Size],
  entries: [Entry],
  balances: [Balance],
  waivers: [Magnitude],
) {
  require are_waivers(waivers, entries, balances)
  require every position, entry in entries {
    if entry.breaks_a_rule() { is_chosen(position, others) }
  }

  require has_no_helper_left(others, entries, balances, waivers, :others)
  claim all_fit_without(waivers, others, entries, balances)

  // A total that was still outside would have only the last resorts' effects left. But those either
  // fit its tolerance, or are waived.
  prove every total, balance in balances {
    effect_after(others, entries, total, balance.tolerance) - waivers[total].units
      <= balance.tolerance.units
  } by {
    // Any other entry with an effect on it would have been chosen.
    only_last_resorts_are_left(others, entries, total, balance.tolerance)
  }
}

proof fn last_resorts_do_the_rest(
  others: [Size],
  chosen: [Size],
  entries: [Entry],
  balances: [Balance],
  waivers: [Magnitude],
  no_waivers: [Magnitude],
) {
  require are_waivers(waivers, entries, balances), is_choice(others, entries)
  require every position in others { not entries[position].is_last_resort() }
  require all_fit_without(waivers, others, entries, balances)
  require no_waivers.size == balances.size, every effect in no_waivers { effect == 0 }
  require has_added_helpers(chosen, others, entries, balances, no_waivers, :last_resorts)
  require has_no_helper_left(chosen, entries, balances, no_waivers, :last_resorts)

  claim every total, balance in balances {
    effect_after(chosen, entries, total, balance.tolerance) <= balance.tolerance.units
  } by {
    choosing_last_resorts_deducts(others, chosen, entries, total, balance.tolerance)
  }

  claim every rank in others.size..chosen.size {
    is_called_for(entries[chosen[rank]], chosen[..rank], entries, balances)
  } by {
    prove every total, balance in balances {
      effect_after(chosen[..rank], entries, total, balance.tolerance)
        <= effect_after(others, entries, total, balance.tolerance)
    } by {
      choosing_last_resorts_deducts(others, chosen[..rank], entries, total, balance.tolerance)
    }
  }
}
