// One pass of the selection, which adds records to the list until the totals fit.
//
// Finding the very fewest records that bring overlapping totals within tolerance is NP-hard, so
// this is greedy: it takes the record that matters most to the totals that are still outside.

part proofs/passes

import ./balances { Balance }
import ./candidates { Candidate }
import ./choices {
  are_in_step, choosing_deducts, effect_after, effects_after, is_choice, is_chosen,
}
import ./entries { Entry }
import ./excesses { Excesses, could_help }
import ./queues { Queue, is_score_of, is_sound }
import ./rankings { candidates_among }
import ./records { Magnitude }

// Which of the entries that break no rule a pass chooses from.
pub type Pass = others | last_resorts

// Adds the pass's entries for as long as one would help a total that's outside. Each total is
// judged by its effect less its waiver.
pub fn run_pass(
  edit chosen: List<Size>,
  entries: [Entry],
  balances: [Balance],
  waivers: [Magnitude],
  pass: Pass,
) {
  proved require are_in_step(entries, balances), is_choice(chosen, entries)
  proved require waivers.size == balances.size
  proved require every position in chosen { not is_in_pass(entries[position], pass) }
  claim has_added_helpers(chosen, old chosen, entries, balances, waivers, pass)
  claim has_no_helper_left(chosen, entries, balances, waivers, pass)

  var effects = effects_after(chosen, entries, balances)
  for total, waiver in waivers { effects[total] -= waiver }

  var excesses = Excesses(effects, balances)
  var queue = queue_for(entries, balances, excesses, pass)
  while queue.pop_best(entries, balances, excesses) is some(first) {
    decreases queue.most_pops()

    // Deducting the chosen entries gives the same as adding up all the others.
    invariant are_excesses_after(excesses, chosen, entries, balances, waivers)
    invariant has_added_helpers(chosen, old chosen, entries, balances, waivers, pass)
    invariant queue.is_sound(entries, balances, excesses)

    // Each entry that could still help is queued just once. So when the queue is empty, none of
    // them has an effect left on a total that's outside its tolerance.
    invariant every position, entry in entries {
      queue.times(position)
        <= if chosen.has(position) or not is_in_pass(entry, pass) { 0 } else { 1 }
    }

    invariant every position, entry in entries {
      chosen.has(position)
        or not is_in_pass(entry, pass)
        or queue.times(position) > 0
        or not could_help(entry, balances, excesses)
    }

    var best = take first
    spec before = excesses
    prove best.times(best.position) > 0
    prove helps(entries[best.position], chosen, entries, balances, waivers)
    excesses.deduct(best.score)
    proof deducting_keeps_count(excesses, before, best, chosen, entries, balances, waivers)
    proof deducting_keeps_scores(queue, best, entries, balances, excesses, before)
    chosen.push(best.position)
    if excesses.all_fit() { break }
    if best.pass_to_twin() { queue.push(best) }
  }

  // Either the queue is empty or every total fits.
  proof none_is_left_to_help(excesses, chosen, entries, balances, waivers, pass)
}

// Queues the pass's entries that would help a total that's outside.
fn queue_for(entries: [Entry], balances: [Balance], excesses: Excesses, pass: Pass) -> Queue {
  proved require are_in_step(entries, balances), excesses.amounts.size == balances.size
  claim result.is_sound(entries, balances, excesses)
  claim every position, entry in entries {
    result.times(position) == Int(is_in_pass(entry, pass) and could_help(entry, balances, excesses))
  }

  candidates = candidates_among(
    entries,
    balances,
    is_eligible: (_, entry) => not entry.breaks_a_rule()
      and entry.is_last_resort() == (pass is :last_resorts),
    counts: total => excesses.is_outside(total),
  )

  Queue(candidates)
}

// The claims above are written in these terms.

spec fn is_in_pass(entry: Entry, pass: Pass) -> Bool {
  not entry.breaks_a_rule() and entry.is_last_resort() == (pass is :last_resorts)
}

// The entry has an effect on a total that's outside, even with its waiver.
spec fn helps(
  entry: Entry,
  earlier: [Size],
  entries: [Entry],
  balances: [Balance],
  waivers: [Magnitude],
) -> Bool {
  waivers.size == balances.size and any total, balance in balances {
    entry.effect_on(total, balance.tolerance) > 0
      and effect_after(earlier, entries, total, balance.tolerance) - waivers[total].units
        > balance.tolerance.units
  }
}

pub spec fn has_added_helpers(
  chosen: [Size],
  before: [Size],
  entries: [Entry],
  balances: [Balance],
  waivers: [Magnitude],
  pass: Pass,
) -> Bool {
  is_choice(chosen, entries)
    and before.size <= chosen.size
    and chosen[..before.size] == before
    and every rank in before.size..chosen.size {
      is_in_pass(entries[chosen[rank]], pass)
        and helps(entries[chosen[rank]], chosen[..rank], entries, balances, waivers)
    }
}

pub spec fn has_no_helper_left(
  chosen: [Size],
  entries: [Entry],
  balances: [Balance],
  waivers: [Magnitude],
  pass: Pass,
) -> Bool {
  every position, entry in entries {
    is_chosen(position, chosen)
      or not is_in_pass(entry, pass)
      or not helps(entry, chosen, entries, balances, waivers)
  }
}

spec fn are_excesses_after(
  excesses: Excesses,
  chosen: [Size],
  entries: [Entry],
  balances: [Balance],
  waivers: [Magnitude],
) -> Bool {
  excesses.amounts.size == balances.size
    and waivers.size == balances.size
    and every total, balance in balances {
      counted = effect_after(chosen, entries, total, balance.tolerance) - waivers[total].units
      excesses.amounts[total].units == max(counted - balance.tolerance.units, 0)
    }
}
