// Chooses the records to review, and their order: the rule breakers, then the others that are
// needed, and then any last resorts that still are.

part proofs/selection

import ./balances { Balance }
import ./choices { are_in_step, effect_after, effects_after, is_choice, is_chosen }
import ./entries { Entry }
import ./passes { has_added_helpers, has_no_helper_left, run_pass }
import ./rankings { candidates_among, ranked }
import ./records { Amount, Magnitude }

// Returns the positions of all the entries that need a review, most urgent first. A budget only
// cuts this list short, so a larger one never drops a record that a smaller one had.
pub fn select(entries: [Entry], balances: [Balance]) -> List<Size> {
  proved require are_in_step(entries, balances)
  claim is_choice(result, entries)
  claim every position, entry in entries {
    if entry.breaks_a_rule() { result.has(position) }
  }

  claim has_breakers_first(result, entries) and has_last_resorts_last(result, entries)
  claim every total, balance in balances {
    effect_after(result, entries, total, balance.tolerance) <= balance.tolerance.units
  }

  claim every rank in 0..result.size {
    is_called_for(entries[result[rank]], result[..rank], entries, balances)
  }

  var chosen = rule_breakers(entries, balances)
  waivers = waivers_for(entries, balances)
  run_pass(edit chosen, entries, balances, waivers, :others)
  spec others = chosen
  proof others_do_all_they_can(others, entries, balances, waivers)

  // If nothing was waived, every total already fits.
  if waivers.any(waiver => waiver > 0) {
    no_waivers = List.filled(balances.size, Magnitude(0))
    run_pass(edit chosen, entries, balances, no_waivers, :last_resorts)
    proof last_resorts_do_the_rest(others, chosen, entries, balances, waivers, no_waivers)
  }

  chosen
}

// These need a review even if every total fits, so they're ranked by their effects on all totals.
// Those that are put off then go to the back.
fn rule_breakers(entries: [Entry], balances: [Balance]) -> List<Size> {
  proved require are_in_step(entries, balances)
  claim is_choice(result, entries)
  claim every position, entry in entries { result.has(position) == entry.breaks_a_rule() }

  candidates = candidates_among(
    entries,
    balances,
    is_eligible: (_, entry) => entry.breaks_a_rule(),
    counts: _ => true,
  )

  var breakers = ranked(candidates).map(position => (entries[position].is_put_off, position))
  breakers.sort_by(((is_put_off, _)) => is_put_off)
  breakers.map(((_, position)) => position)
}

// Returns how much of each total's effect isn't counted while the other entries are chosen. That's
// the last resorts' effect if it's more than the tolerance, and otherwise 0. No other entries could
// make such a total fit, and counting it would list them all.
fn waivers_for(entries: [Entry], balances: [Balance]) -> List<Magnitude> {
  proved require are_in_step(entries, balances)
  claim are_waivers(result, entries, balances)

  var last_resorts = List<Size>()
  for position, entry in entries {
    invariant every found in last_resorts { found < position }

    if entry.is_last_resort() { last_resorts.push(position) }
  }

  others = effects_after(last_resorts, entries, balances)
  prove every total, balance in balances {
    balance.effect.units - others[total].units
      == last_resorts_effect(entries, total, balance.tolerance)
  } by {
    last_resorts_split_the_effect(last_resorts, entries, total, balance.tolerance)
  }

  List.filled_by(balances.size, total => {
    effect = balances[total].effect - others[total]
    if effect > balances[total].tolerance { effect } else { 0 }
  })
}

// The claims above are written in these terms.

pub spec fn has_breakers_first(chosen: [Size], entries: [Entry]) -> Bool {
  require is_choice(chosen, entries)

  every later in 0..chosen.size {
    every earlier in 0..later {
      if entries[chosen[later]].breaks_a_rule() { entries[chosen[earlier]].breaks_a_rule() }
    }
  }
}

pub spec fn has_last_resorts_last(chosen: [Size], entries: [Entry]) -> Bool {
  require is_choice(chosen, entries)

  every later in 0..chosen.size {
    every earlier in 0..later {
      if entries[chosen[earlier]].is_last_resort() { entries[chosen[later]].is_last_resort() }
    }
  }
}

pub spec fn last_resorts_effect(entries: [Entry], total: Size, tolerance: Magnitude) -> Int {
  claim result >= 0

  entries.sum(entry => if entry.is_last_resort() {
    entry.effect_on(total, tolerance).units
  } else {
    0
  })
}

spec fn waiver_on(entries: [Entry], total: Size, tolerance: Magnitude) -> Int {
  effect = last_resorts_effect(entries, total, tolerance)
  if effect > tolerance.units { effect } else { 0 }
}

spec fn are_waivers(waivers: [Magnitude], entries: [Entry], balances: [Balance]) -> Bool {
  waivers.size == balances.size and every total, balance in balances {
    waivers[total].units == waiver_on(entries, total, balance.tolerance)
  }
}

// The entry breaks a rule, or has an effect on a total that the earlier choices leave outside. For
// a last resort, that total has a waiver. For any other entry, it's outside even so.
pub spec fn is_called_for(
  entry: Entry,
  earlier: [Size],
  entries: [Entry],
  balances: [Balance],
) -> Bool {
  entry.breaks_a_rule() or any total, balance in balances {
    excess = effect_after(earlier, entries, total, balance.tolerance) - balance.tolerance.units
    waiver = waiver_on(entries, total, balance.tolerance)
    entry.effect_on(total, balance.tolerance) > 0
      and if entry.is_last_resort() { excess > 0 and waiver > 0 } else { excess > waiver }
  }
}
