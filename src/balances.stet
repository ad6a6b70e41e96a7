// Splits each total's gaps into those that it trusts and those that are effects.
//
// A plan does this afresh, since one added or reviewed record can move a tolerance past the gaps of
// any number of others.

import ./entries { Entry }
import ./records { Amount, Magnitude }
import ./tallies { Tally }

// The effect and what's trusted are each a sum over all the records.
pub data Balance { tolerance: Magnitude, effect: Magnitude, trusted: Magnitude }

// Returns one for each tally.
pub fn balances_of(entries: [Entry], tallies: [Tally]) -> List<Balance> {
  proved require every entry in entries {
    every total in entry.ordinary { total < tallies.size }
  }

  proved require every total, tally in tallies {
    tally.sum.gap.units == entries.sum(entry => entry.gap_on(total).units)
  }

  claim are_balances_of(result, entries, tallies)

  var trusted = List.filled(tallies.size, Amount(0))
  for entry in entries { add_trusted(edit trusted, entry, tallies) }

  List.filled_by(tallies.size, total => Balance {
    tolerance: tallies[total].tolerance,
    effect: tallies[total].sum.gap - trusted[total],
    trusted: trusted[total],
  })
}

fn add_trusted(edit trusted: List<Amount>, entry: Entry, tallies: [Tally]) {
  for total in entry.ordinary {
    trusted[total] += entry.trusted_on(total, tallies[total].tolerance)
  }
}

// The claims above are written in these terms.

pub spec fn are_balances_of(balances: [Balance], entries: [Entry], tallies: [Tally]) -> Bool {
  balances.size == tallies.size and every total, balance in balances {
    tolerance = balance.tolerance
    tolerance == tallies[total].tolerance
      and balance.effect.units == entries.sum(entry => entry.effect_on(total, tolerance).units)
      and balance.trusted.units == entries.sum(entry => entry.trusted_on(total, tolerance).units)
      and balance.effect + balance.trusted == tallies[total].sum.gap
  }
}
