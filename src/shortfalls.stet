// Which put-off records a shortfall names, and in what order.

import ./balances { Balance }
import ./choices { are_in_step, is_choice, is_chosen }
import ./entries { Entry }
import ./excesses { Excesses, could_help }
import ./rankings { candidates_among, ranked }

// Returns the last resorts that aren't listed and have an effect on a total that's still outside,
// ranked by their effects on those totals.
pub fn last_resorts_to_name(
  listed: [Size],
  entries: [Entry],
  balances: [Balance],
  excesses: Excesses,
) -> List<Size> {
  proved require are_in_step(entries, balances), excesses.amounts.size == balances.size
  claim are_last_resorts_to_name(result, listed, entries, balances, excesses)

  // A list that's enough needn't pay for scoring them.
  if excesses.all_fit() { return [] }
  on_list = Set.of(listed)
  candidates = candidates_among(
    entries,
    balances,
    is_eligible: (position, entry) => entry.is_last_resort() and not on_list.has(position),
    counts: total => excesses.is_outside(total),
  )

  ranked(candidates)
}

// The claims above are written in these terms.

pub spec fn are_last_resorts_to_name(
  named: [Size],
  listed: [Size],
  entries: [Entry],
  balances: [Balance],
  excesses: Excesses,
) -> Bool {
  is_choice(named, entries) and every position in 0..entries.size {
    is_chosen(position, named)
      == is_last_resort_to_name(position, listed, entries, balances, excesses)
  }
}

spec fn is_last_resort_to_name(
  position: Int,
  listed: [Size],
  entries: [Entry],
  balances: [Balance],
  excesses: Excesses,
) -> Bool {
  entry = entries.get(position) else return false
  entry.is_last_resort()
    and not is_chosen(position, listed)
    and could_help(entry, balances, excesses)
}
