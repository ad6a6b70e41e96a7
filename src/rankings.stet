// Scores entries by their effects on the totals that count, and puts them in order.

import ./balances { Balance, has_effect }
import ./candidates { Candidate, ranks_above, times_queued }
import ./choices { are_in_step }
import ./entries { Entry }
import ./fractions { Term }
import ./scores { Score, are_in_order }

// Scores each eligible entry that there's a reason to review: it has an effect on a total that
// counts, or it breaks a rule.
pub fn candidates_among(
  entries: [Entry],
  balances: [Balance],
  is_eligible: pure fn(Size, Entry) -> Bool,
  counts: pure fn(Size) -> Bool,
) -> List<Candidate> {
  proved require are_in_step(entries, balances)
  claim every found in result { is_fresh(found, entries, balances, counts) }
  claim result.all_distinct(found => found.position)
  claim every position, entry in entries {
    times_queued(result, position)
      == Int(is_eligible(position, entry) and has_a_reason(entry, balances, counts))
  }

  var candidates = List<Candidate>()
  for position, entry in entries {
    invariant every found in candidates {
      found.position < position and is_fresh(found, entries, balances, counts)
    }

    invariant candidates.all_distinct(found => found.position)
    invariant every at, other in entries {
      times_queued(candidates, at)
        == Int(at < position and is_eligible(at, other) and has_a_reason(other, balances, counts))
    }

    if not is_eligible(position, entry) { continue }
    score = score_of(entry, balances, counts)
    if not score.is_zero() or entry.breaks_a_rule() {
      candidates.push(Candidate { position, score })
    }
  }

  candidates
}

// Returns the candidates' positions, most urgent first.
pub fn ranked(take candidates: List<Candidate>) -> List<Size> {
  proved require every found in candidates { found.twins.size == 0 }
  proved require candidates.all_distinct(found => found.position)
  claim result.all_distinct(position => position)
  claim every position: Size {
    result.has(position) == (times_queued(old candidates, position) > 0)
  }

  candidates.sort_with(ranks_above)
  candidates.map(found => found.position)
}

fn score_of(entry: Entry, balances: [Balance], counts: pure fn(Size) -> Bool) -> Score {
  proved require every total, _ in entry.contributions { total < balances.size }
  proved require entry.contributions.keys().is_sorted()
  claim has_counted_effects(result, entry, balances, counts)

  var terms = List<Term>()
  terms.reserve(entry.contributions.size)
  for total, contribution in entry.contributions {
    invariant are_in_order(terms)
    invariant every term in terms {
      every later, _ in entry.contributions { not _rest.has(later) or term.total < later }
    }

    invariant every term in terms { is_effect_of(term, entry, balances) and counts(term.total) }
    invariant every done, _ in entry.contributions {
      if not _rest.has(done) and has_effect(entry, done, balances) and counts(done) {
        any term in terms { term.total == done }
      }
    }

    if contribution.gap == 0 or not counts(total) { continue }
    if entry.is_trusted(total, contribution.gap, balances[total].tolerance) { continue }

    // A tolerance of 0 is taken as the smallest Amount, so that larger effects still rank higher.
    tolerance = max(balances[total].tolerance.units, 1)
    terms.push(Term { total, effect: contribution.gap.units, tolerance })
  }

  Score(terms)
}

// The claims above are written in these terms.

spec fn has_a_reason(entry: Entry, balances: [Balance], counts: fn(Size) -> Bool) -> Bool {
  entry.breaks_a_rule()
    or any total, _ in entry.contributions { has_effect(entry, total, balances) and counts(total) }
}

// It stands for just one entry, and its score has never been narrowed.
spec fn is_fresh(
  candidate: Candidate,
  entries: [Entry],
  balances: [Balance],
  counts: fn(Size) -> Bool,
) -> Bool {
  candidate.position < entries.size
    and candidate.twins.size == 0
    and candidate.fitted_seen == 0
    and has_counted_effects(candidate.score, entries[candidate.position], balances, counts)
}

// The score has a term for each of the entry's effects on a total that counts, and no other.
spec fn has_counted_effects(
  score: Score,
  entry: Entry,
  balances: [Balance],
  counts: fn(Size) -> Bool,
) -> Bool {
  (every term in score.terms() { is_effect_of(term, entry, balances) and counts(term.total) })
    and every total, _ in entry.contributions {
      if has_effect(entry, total, balances) and counts(total) {
        any term in score.terms() { term.total == total }
      }
    }
}

pub spec fn is_effect_of(term: Term, entry: Entry, balances: [Balance]) -> Bool {
  term.total < balances.size
    and term.effect == entry.effect_on(term.total, balances[term.total].tolerance).units
}
