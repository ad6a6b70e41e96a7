// Splits each total's gaps into those that it trusts and those that are effects.
//
// A plan does this afresh, since one added or reviewed record can move a tolerance past the gaps of
// any number of others.

import ./entries { Entry }
import ./records { Amount, Magnitude }
import ./tallies { Tally }

// The effect and what's trusted are each a sum over all the records.
pub data Balance { tolerance: Magnitude, effect: Magnitude, trusted: Magnitude }

// Returns one for each tally.
pub fn balances_of(entries: [Entry], tallies: [Tally]) -> List<Balance> {
  proved require every entry in entries {
    every total in entry.ordinary { total < tallies.size }
  }

  proved require every total, tally in tallies {
    tally.sum.gap.units == entries.sum(entry => entry.gap_on(total).units)
  }

  claim are_balances_of(result, entries, tallies)

  var trusted = List.filled(tallies.size, Amount(0))
  for done, entry in entries {
    invariant every total, sum in trusted {
      sum.units == summed_trusted(entries[..done], total, tallies[total].tolerance)
    }

    prove every total, sum in trusted {
      0 <= sum.units and sum.units + entry.gap_on(total).units <= tallies[total].sum.gap.units
    } by {
      gaps_are_split(entries[..done], total, tallies[total].tolerance)
    }

    add_trusted(edit trusted, entry, tallies)
  }

  prove every total, tally in tallies {
    0 <= trusted[total].units <= tally.sum.gap.units
      and trusted[total].units + summed_effects(entries, total, tally.tolerance)
        == tally.sum.gap.units
  } by {
    gaps_are_split(entries, total, tally.tolerance)
  }

  List.filled_by(tallies.size, total => Balance {
    tolerance: tallies[total].tolerance,
    effect: tallies[total].sum.gap - trusted[total],
    trusted: trusted[total],
  })
}

fn add_trusted(edit trusted: List<Amount>, entry: Entry, tallies: [Tally]) {
  proved require trusted.size == tallies.size,
    every total in entry.ordinary { total < tallies.size }
  proved require every total, sum in trusted {
    sum.units + entry.gap_on(total).units <= Int.max_value()
  }

  claim trusted.size == old trusted.size
  claim every total, before in old trusted {
    trusted[total] == before + entry.trusted_on(total, tallies[total].tolerance)
  }

  for total in entry.ordinary {
    invariant every at, before in old trusted {
      trusted[at]
        == if _rest.has(at) { before } else { before + entry.trusted_on(at, tallies[at].tolerance) }
    }

    trusted[total] += entry.trusted_on(total, tallies[total].tolerance)
  }
}

// The claims above, and those of the selection, are written in these terms.

pub spec fn are_balances_of(balances: [Balance], entries: [Entry], tallies: [Tally]) -> Bool {
  balances.size == tallies.size and every total, balance in balances {
    tolerance = balance.tolerance
    tolerance == tallies[total].tolerance
      and balance.effect.units == summed_effects(entries, total, tolerance)
      and balance.trusted.units == summed_trusted(entries, total, tolerance)
      and balance.effect + balance.trusted == tallies[total].sum.gap
  }
}

pub spec fn has_effect(entry: Entry, total: Size, balances: [Balance]) -> Bool {
  total < balances.size and entry.effect_on(total, balances[total].tolerance) > 0
}

spec fn summed_effects(entries: [Entry], total: Size, tolerance: Magnitude) -> Int {
  entries.sum(entry => entry.effect_on(total, tolerance).units)
}

spec fn summed_trusted(entries: [Entry], total: Size, tolerance: Magnitude) -> Int {
  entries.sum(entry => entry.trusted_on(total, tolerance).units)
}

proof fn gaps_are_split(entries: [Entry], total: Size, tolerance: Magnitude) {
  spec effects = summed_effects(entries, total, tolerance)
  spec trusted = summed_trusted(entries, total, tolerance)

  claim effects >= 0 and trusted >= 0
  claim effects + trusted == entries.sum(entry => entry.gap_on(total).units)
}
