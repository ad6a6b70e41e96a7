// A choice of entries to review, by their positions, and the effect that it leaves on each total.

import ./balances { Balance }
import ./entries { Entry }
import ./records { Amount, Magnitude }

// Returns the effect that would be left on each total once the chosen entries had been reviewed.
pub fn effects_after(chosen: [Size], entries: [Entry], balances: [Balance]) -> List<Amount> {
  proved require are_in_step(entries, balances), is_choice(chosen, entries)
  claim result.size == balances.size
  claim every total, effect in result {
    effect.units == effect_after(chosen, entries, total, balances[total].tolerance)
  }

  var effects: List<Amount> = balances.map(balance => balance.effect)
  for rank, position in chosen {
    invariant every total, effect in effects {
      effect.units == effect_after(chosen[..rank], entries, total, balances[total].tolerance)
    }

    proof choosing_deducts(chosen[..rank], entries, position)
    deduct(edit effects, entries[position], balances)
  }

  effects
}

fn deduct(edit effects: List<Amount>, entry: Entry, balances: [Balance]) {
  proved require effects.size == balances.size
  proved require every total, _ in entry.contributions {
    total < effects.size
      and effects[total].units - entry.effect_on(total, balances[total].tolerance).units
        >= Int.min_value()
  }

  claim effects.size == old effects.size
  claim every total, effect in effects {
    effect == (old effects)[total] - entry.effect_on(total, balances[total].tolerance)
  }

  for total, contribution in entry.contributions {
    invariant every at, before in old effects {
      effects[at]
        == if _rest.has(at) { before } else { before - entry.effect_on(at, balances[at].tolerance) }
    }

    if entry.is_trusted(total, contribution.gap, balances[total].tolerance) { continue }
    effects[total] -= contribution.gap
  }
}

// The claims above, and those of the selection, are written in these terms.

// Each position is that of an entry, and none comes twice.
pub spec fn is_choice(chosen: [Size], entries: [Entry]) -> Bool {
  (every position in chosen { position < entries.size })
    and chosen.all_distinct(position => position)
}

// This stands in for `has`, which can't take a position in a proof's list, since that has no limit.
pub spec fn is_chosen(position: Int, chosen: [Size]) -> Bool {
  any other in chosen { other == position }
}

pub spec fn are_in_step(entries: [Entry], balances: [Balance]) -> Bool {
  (every entry in entries {
    every total, _ in entry.contributions { total < balances.size }
  })
    and (every entry in entries { entry.contributions.keys().is_sorted() })
    and every total, balance in balances {
      balance.effect.units == entries.sum(entry => entry.effect_on(total, balance.tolerance).units)
    }
}

// The summed effects, on one total, of the entries that aren't chosen.
pub spec fn effect_after(
  chosen: [Size],
  entries: [Entry],
  total: Size,
  tolerance: Magnitude,
) -> Int {
  claim result >= 0
  claim if chosen.size == 0 {
    result == entries.sum(entry => entry.effect_on(total, tolerance).units)
  }

  claim every position, entry in entries {
    is_chosen(position, chosen) or entry.effect_on(total, tolerance).units <= result
  }

  claim result == 0 or any position, entry in entries {
    not is_chosen(position, chosen) and entry.effect_on(total, tolerance) > 0
  }

  last = entries.last() else return 0
  earlier = entries[..entries.size - 1]
  effect_after(chosen, earlier, total, tolerance)
    + if is_chosen(earlier.size, chosen) { 0 } else { last.effect_on(total, tolerance).units }
}

pub proof fn choosing_deducts(chosen: [Size], entries: [Entry], position: Size) {
  require entries.size <= Size.max_items(), not chosen.has(position)
  claim every total: Size {
    every tolerance: Magnitude {
      effect_after(chosen + [position], entries, total, tolerance)
        == effect_after(chosen, entries, total, tolerance)
          - if position < entries.size {
            entries[position].effect_on(total, tolerance).units
          } else {
            0
          }
    }
  }

  if entries.size > 0 {
    choosing_deducts(chosen, entries[..entries.size - 1], position)
  }
}
