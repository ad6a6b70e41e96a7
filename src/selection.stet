// Chooses the records to review, and their order.
//
// Finding the very fewest records that bring overlapping totals within tolerance is NP-hard, so
// this is greedy: it takes the record that matters most to the totals that are still outside.

part proofs/selection

import ./balances { Balance }
import ./candidates { Candidate }
import ./choices {
  are_in_step, choosing_deducts, effect_after, effects_after, is_choice, is_chosen,
}
import ./entries { Entry }
import ./excesses { Excesses, could_help }
import ./queues { Queue, is_score_of, is_sound }
import ./rankings { candidates_among, ranked }
import ./records { Amount, Magnitude }

// Returns the positions of all the entries that need a review, most urgent first. A budget only
// cuts this list short, so a larger one never drops a record that a smaller one had.
pub fn select(entries: [Entry], balances: [Balance]) -> List<Size> {
  proved require are_in_step(entries, balances)
  claim is_choice(result, entries)
  claim every position, entry in entries {
    if entry.breaks_a_rule() { result.has(position) }
  }

  claim has_breakers_first(result, entries) and has_last_resorts_last(result, entries)
  claim every total, balance in balances {
    effect_after(result, entries, total, balance.tolerance) <= balance.tolerance.units
  }

  claim every rank in 0..result.size {
    is_called_for(entries[result[rank]], result[..rank], entries, balances)
  }

  var chosen = rule_breakers(entries, balances)
  left_out = effects_left_out(entries, balances)
  choose(edit chosen, entries, balances, left_out, from_last_resorts: false)
  spec others = chosen
  proof others_do_all_they_can(others, entries, balances, left_out)

  // If nothing was left out, every total already fits.
  if left_out.any(effect => effect > 0) {
    nothing = List.filled(balances.size, Magnitude(0))
    choose(edit chosen, entries, balances, left_out: nothing, from_last_resorts: true)
    proof last_resorts_do_the_rest(others, chosen, entries, balances, left_out, nothing)
  }

  chosen
}

// Returns the last resorts' effect on each total where it's more than the tolerance, and 0 for the
// rest. No other records could make such a total fit, and counting it would list them all.
fn effects_left_out(entries: [Entry], balances: [Balance]) -> List<Magnitude> {
  proved require are_in_step(entries, balances)
  claim are_left_out(result, entries, balances)

  var last_resorts = List<Size>()
  for position, entry in entries {
    invariant every found in last_resorts { found < position }

    if entry.is_last_resort() { last_resorts.push(position) }
  }

  others = effects_after(last_resorts, entries, balances)
  prove every total, balance in balances {
    balance.effect.units - others[total].units
      == last_resorts_effect(entries, total, balance.tolerance)
  } by {
    last_resorts_split_the_effect(last_resorts, entries, total, balance.tolerance)
  }

  List.filled_by(balances.size, total => {
    effect = balances[total].effect - others[total]
    if effect > balances[total].tolerance { effect } else { 0 }
  })
}

// Adds the last resorts, or else the other entries, for as long as one would help a total that's
// outside. Each total is judged without the effect that's left out of it.
fn choose(
  edit chosen: List<Size>,
  entries: [Entry],
  balances: [Balance],
  left_out: [Magnitude],
  from_last_resorts: Bool,
) {
  proved require are_in_step(entries, balances), is_choice(chosen, entries)
  proved require left_out.size == balances.size
  proved require every position in chosen { not is_candidate(entries[position], from_last_resorts) }
  claim has_added_helpers(chosen, old chosen, entries, balances, left_out, from_last_resorts)
  claim has_no_helper_left(chosen, entries, balances, left_out, from_last_resorts)

  var effects = effects_after(chosen, entries, balances)
  for total, effect in left_out { effects[total] -= effect }

  var excesses = Excesses(effects, balances)
  var queue = queue_for(entries, balances, excesses, from_last_resorts)
  while queue.pop_best(entries, balances, excesses) is some(first) {
    decreases queue.most_pops()

    // Deducting the chosen entries gives the same as adding up all the others.
    invariant are_excesses_after(excesses, chosen, entries, balances, left_out)
    invariant has_added_helpers(chosen, old chosen, entries, balances, left_out, from_last_resorts)
    invariant queue.is_sound(entries, balances, excesses)

    // Each candidate that could still help is queued just once. So when the queue is empty, none of
    // them has an effect left on a total that's outside its tolerance.
    invariant every position, entry in entries {
      queue.times(position)
        <= if chosen.has(position) or not is_candidate(entry, from_last_resorts) { 0 } else { 1 }
    }

    invariant every position, entry in entries {
      chosen.has(position)
        or not is_candidate(entry, from_last_resorts)
        or queue.times(position) > 0
        or not could_help(entry, balances, excesses)
    }

    var best = take first
    spec before = excesses
    prove best.times(best.position) > 0
    prove helps(entries[best.position], chosen, entries, balances, left_out)
    excesses.deduct(best.score)
    proof deducting_keeps_count(excesses, before, best, chosen, entries, balances, left_out)
    proof deducting_keeps_scores(queue, best, entries, balances, excesses, before)
    chosen.push(best.position)
    if excesses.all_fit() { break }
    if best.pass_to_twin() { queue.push(best) }
  }

  proof none_is_left_to_help(excesses, chosen, entries, balances, left_out, from_last_resorts)
}

// Queues the last resorts, or else the other entries, that would help a total that's outside.
fn queue_for(
  entries: [Entry],
  balances: [Balance],
  excesses: Excesses,
  from_last_resorts: Bool,
) -> Queue {
  proved require are_in_step(entries, balances), excesses.amounts.size == balances.size
  claim result.is_sound(entries, balances, excesses)
  claim every position, entry in entries {
    result.times(position)
      == Int(is_candidate(entry, from_last_resorts) and could_help(entry, balances, excesses))
  }

  candidates = candidates_among(
    entries,
    balances,
    is_eligible: (_, entry) => not entry.breaks_a_rule()
      and entry.is_last_resort() == from_last_resorts,
    counts: total => excesses.is_outside(total),
  )

  Queue(candidates)
}

// These need a review even if every total fits, so they're ranked by their effects on all totals.
// Those that are put off then go to the back.
fn rule_breakers(entries: [Entry], balances: [Balance]) -> List<Size> {
  proved require are_in_step(entries, balances)
  claim is_choice(result, entries)
  claim every position, entry in entries { result.has(position) == entry.breaks_a_rule() }

  candidates = candidates_among(
    entries,
    balances,
    is_eligible: (_, entry) => entry.breaks_a_rule(),
    counts: _ => true,
  )

  var breakers = ranked(candidates).map(position => (entries[position].is_put_off, position))
  breakers.sort_by(((is_put_off, _)) => is_put_off)
  breakers.map(((_, position)) => position)
}

// The claims above are written in these terms.

pub spec fn has_breakers_first(chosen: [Size], entries: [Entry]) -> Bool {
  require is_choice(chosen, entries)

  every later in 0..chosen.size {
    every earlier in 0..later {
      if entries[chosen[later]].breaks_a_rule() { entries[chosen[earlier]].breaks_a_rule() }
    }
  }
}

pub spec fn has_last_resorts_last(chosen: [Size], entries: [Entry]) -> Bool {
  require is_choice(chosen, entries)

  every later in 0..chosen.size {
    every earlier in 0..later {
      if entries[chosen[earlier]].is_last_resort() { entries[chosen[later]].is_last_resort() }
    }
  }
}

pub spec fn last_resorts_effect(entries: [Entry], total: Size, tolerance: Magnitude) -> Int {
  claim result >= 0

  entries.sum(entry => if entry.is_last_resort() {
    entry.effect_on(total, tolerance).units
  } else {
    0
  })
}

spec fn effect_left_out(entries: [Entry], total: Size, tolerance: Magnitude) -> Int {
  effect = last_resorts_effect(entries, total, tolerance)
  if effect > tolerance.units { effect } else { 0 }
}

spec fn are_left_out(left_out: [Magnitude], entries: [Entry], balances: [Balance]) -> Bool {
  left_out.size == balances.size and every total, balance in balances {
    left_out[total].units == effect_left_out(entries, total, balance.tolerance)
  }
}

// The entry breaks a rule, or has an effect on a total that the earlier choices leave outside. For
// a last resort, something was left out of that total. For any other entry, it's outside even so.
pub spec fn is_called_for(
  entry: Entry,
  earlier: [Size],
  entries: [Entry],
  balances: [Balance],
) -> Bool {
  entry.breaks_a_rule() or any total, balance in balances {
    excess = effect_after(earlier, entries, total, balance.tolerance) - balance.tolerance.units
    left_out = effect_left_out(entries, total, balance.tolerance)
    entry.effect_on(total, balance.tolerance) > 0
      and if entry.is_last_resort() { excess > 0 and left_out > 0 } else { excess > left_out }
  }
}

spec fn is_candidate(entry: Entry, from_last_resorts: Bool) -> Bool {
  not entry.breaks_a_rule() and entry.is_last_resort() == from_last_resorts
}

// The entry has an effect on a total that's outside, even without what's left out of it.
spec fn helps(
  entry: Entry,
  earlier: [Size],
  entries: [Entry],
  balances: [Balance],
  left_out: [Magnitude],
) -> Bool {
  left_out.size == balances.size and any total, balance in balances {
    entry.effect_on(total, balance.tolerance) > 0
      and effect_after(earlier, entries, total, balance.tolerance) - left_out[total].units
        > balance.tolerance.units
  }
}

spec fn has_added_helpers(
  chosen: [Size],
  before: [Size],
  entries: [Entry],
  balances: [Balance],
  left_out: [Magnitude],
  from_last_resorts: Bool,
) -> Bool {
  is_choice(chosen, entries)
    and before.size <= chosen.size
    and chosen[..before.size] == before
    and every rank in before.size..chosen.size {
      is_candidate(entries[chosen[rank]], from_last_resorts)
        and helps(entries[chosen[rank]], chosen[..rank], entries, balances, left_out)
    }
}

spec fn has_no_helper_left(
  chosen: [Size],
  entries: [Entry],
  balances: [Balance],
  left_out: [Magnitude],
  from_last_resorts: Bool,
) -> Bool {
  every position, entry in entries {
    is_chosen(position, chosen)
      or not is_candidate(entry, from_last_resorts)
      or not helps(entry, chosen, entries, balances, left_out)
  }
}

spec fn are_excesses_after(
  excesses: Excesses,
  chosen: [Size],
  entries: [Entry],
  balances: [Balance],
  left_out: [Magnitude],
) -> Bool {
  excesses.amounts.size == balances.size
    and left_out.size == balances.size
    and every total, balance in balances {
      counted = effect_after(chosen, entries, total, balance.tolerance) - left_out[total].units
      excesses.amounts[total].units == max(counted - balance.tolerance.units, 0)
    }
}
