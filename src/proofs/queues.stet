// Why each candidate keeps a true score, as it's narrowed or merged with its twins.

part of queues

proof fn lapsed_are_those_that_fit(
  stale: Candidate,
  fitted: [Size],
  entries: [Entry],
  balances: [Balance],
  remaining: [Amount],
) {
  require is_sound(stale, fitted, entries, balances, remaining)
  require every total in fitted { fits(total, balances, remaining) }
  claim remaining.size == balances.size and every term in stale.score.terms() {
    (term.total < balances.size
      and fits(term.total, balances, remaining) == fitted[stale.fitted_seen..].has(term.total))
  }

  prove stale.times(stale.position) > 0
}

proof fn narrowing_catches_up(
  fresh: Candidate,
  stale: Candidate,
  fitted: [Size],
  entries: [Entry],
  balances: [Balance],
  remaining: [Amount],
) {
  require is_sound(stale, fitted, entries, balances, remaining)
  require every total in fitted { fits(total, balances, remaining) }
  require fresh.position == stale.position,
    identical(fresh.twins, stale.twins),
    fresh.fitted_seen == fitted.size
  require fresh.score.is_rest_of(stale.score, fitted[stale.fitted_seen..])
  claim is_sound(fresh, fitted, entries, balances, remaining)
  claim if fresh.score.is_zero() {
    every position, entry in entries {
      fresh.times(position) == 0 or not could_help(entry, balances, remaining)
    }
  } else {
    is_current(fresh, fitted, balances, remaining)
  }

  lapsed_are_those_that_fit(stale, fitted, entries, balances, remaining)
}

proof fn merging_keeps_scores(
  merged: [Candidate],
  unmerged: [Candidate],
  fitted: [Size],
  entries: [Entry],
  balances: [Balance],
  remaining: [Amount],
) {
  require every candidate in unmerged { is_sound(candidate, fitted, entries, balances, remaining) }
  require every candidate in merged { candidate.is_merged_from(unmerged) }
  claim every candidate in merged { is_sound(candidate, fitted, entries, balances, remaining) }
}
