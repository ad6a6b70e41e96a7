// Why each candidate keeps a true score, as it's narrowed or merged with its twins.

part of queues

proof fn lapsed_are_those_that_fit(
  stale: Candidate,
  entries: [Entry],
  balances: [Balance],
  excesses: Excesses,
) {
  require is_sound(stale, entries, balances, excesses)
  claim excesses.amounts.size == balances.size and every term in stale.score.terms() {
    term.total < balances.size
      and excesses.has_excess(term.total) != excesses.fitted[stale.fitted_seen..].has(term.total)
  }

  prove stale.times(stale.position) > 0
}

proof fn narrowing_catches_up(
  fresh: Candidate,
  stale: Candidate,
  entries: [Entry],
  balances: [Balance],
  excesses: Excesses,
) {
  require is_sound(stale, entries, balances, excesses)
  require fresh.position == stale.position,
    identical(fresh.twins, stale.twins),
    fresh.fitted_seen == excesses.fitted.size
  require fresh.score.is_rest_of(stale.score, excesses.fitted[stale.fitted_seen..])
  claim is_sound(fresh, entries, balances, excesses)
  claim if fresh.score.is_zero() {
    every position, entry in entries {
      fresh.times(position) == 0 or not could_help(entry, balances, excesses)
    }
  } else {
    is_current(fresh, excesses)
  }

  lapsed_are_those_that_fit(stale, entries, balances, excesses)
}

proof fn merging_keeps_scores(
  merged: [Candidate],
  unmerged: [Candidate],
  entries: [Entry],
  balances: [Balance],
  excesses: Excesses,
) {
  require every candidate in unmerged { is_sound(candidate, entries, balances, excesses) }
  require every candidate in merged { candidate.is_merged_from(unmerged) }
  claim every candidate in merged { is_sound(candidate, entries, balances, excesses) }
}
