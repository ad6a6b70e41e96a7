// The candidates that wait to be chosen. A score is only brought up to date when it reaches the
// front.

part proofs/queues

import ./balances { Balance, has_effect }
import ./candidates { Candidate, merge_twins, most_pops, ranks_above, times_queued }
import ./entries { Entry }
import ./excesses { Excesses, could_help }
import ./rankings { is_effect_of }
import ./scores { Score }

// How often the average score in the queue has to fall before it's worth looking for twins.
const falls_per_merge = 8

pub type Queue {
  heap: Heap<Candidate>,
  // How many scores have fallen since twins were last merged.
  falls: Int = 0,
}

pub fn Queue.new(take candidates: List<Candidate>) -> Queue {
  Queue { heap: Heap.of(candidates, ranks_above) }
}

// Takes out the candidate that matters most to the totals that are still outside, if any would
// help. Only the proof reads the entries and the balances.
pub fn Queue.pop_best(
  edit self,
  _entries: [Entry],
  _balances: [Balance],
  excesses: Excesses,
) -> Candidate? {
  proved require @is_sound(_entries, _balances, excesses)
  claim @is_sound(_entries, _balances, excesses)
  claim if result is some(best) {
    is_sound(best, _entries, _balances, excesses)
      and is_current(best, excesses)
      and @most_pops() + best.most_pops() <= (old self).most_pops()
  }

  claim every position, entry in _entries {
    left = if result is some(best) { @times(position) + best.times(position) } else { 0 }
    is_kept_if_helpful(entry, left, (old self).times(position), _balances, excesses)
  }

  while @pop() is some(first) {
    decreases @most_pops()
    invariant @is_sound(_entries, _balances, excesses)
    invariant @most_pops() <= (old self).most_pops()
    invariant every position, entry in _entries {
      is_kept_if_helpful(entry, @times(position), (old self).times(position), _balances, excesses)
    }

    // A score only changes by losing terms, as totals come to fit. So if the best one in the queue
    // has lost none, it really is the best, and the others needn't be worked out again.
    var best = take first
    spec stale = best
    lapsed = excesses.fitted[best.fitted_seen..]
    proof lapsed_are_those_that_fit(stale, _entries, _balances, excesses)
    has_fallen = best.score.narrow(lapsed, total => excesses.is_outside(total))
    best.fitted_seen = excesses.fitted.size
    proof narrowing_catches_up(best, stale, _entries, _balances, excesses)
    if best.score.is_zero() { continue }
    if not has_fallen { return best }
    @push(best)
    @falls += 1
    if @falls > @heap.size * falls_per_merge {
      @falls = 0
      spec unmerged = @heap.items()
      @merge()
      proof merging_keeps_scores(@heap.items(), unmerged, _entries, _balances, excesses)
    }
  }

  none
}

pub fn Queue.push(edit self, take candidate: Candidate) {
  claim has_one_more(@heap.items(), (old @heap).items(), old candidate)

  @heap.push(candidate, ranks_above)
}

fn Queue.pop(edit self) -> Candidate? {
  claim if result is some(best) {
    has_one_more((old @heap).items(), @heap.items(), best)
  } else {
    @heap.size == 0 and old @heap.size == 0
  }

  @heap.pop(ranks_above)
}

fn Queue.merge(edit self) {
  claim every candidate in @heap.items() { candidate.is_merged_from((old @heap).items()) }
  claim every position: Int {
    times_queued(@heap.items(), position) == times_queued((old @heap).items(), position)
  }

  claim most_pops(@heap.items()) <= most_pops((old @heap).items())

  @heap = Heap.of(merge_twins(replace(edit @heap, Heap()).into_list()), ranks_above)
}

// The claims above, and those of the selection, are written in these terms.

pub spec fn Queue.times(self, position: Int) -> Int { times_queued(@heap.items(), position) }

pub spec fn Queue.most_pops(self) -> Int { most_pops(@heap.items()) }

pub spec fn Queue.is_sound(
  self,
  entries: [Entry],
  balances: [Balance],
  excesses: Excesses,
) -> Bool {
  0 <= @falls <= Size.max_items() * falls_per_merge
    and every candidate in @heap.items() { is_sound(candidate, entries, balances, excesses) }
}

pub spec fn is_sound(
  candidate: Candidate,
  entries: [Entry],
  balances: [Balance],
  excesses: Excesses,
) -> Bool {
  is_scored_for(candidate, entries, balances, excesses) and can_catch_up(candidate, excesses)
}

spec fn is_scored_for(
  candidate: Candidate,
  entries: [Entry],
  balances: [Balance],
  excesses: Excesses,
) -> Bool {
  every position: Int {
    candidate.times(position) == 0
      or (0 <= position < entries.size
        and is_score_of(candidate.score, entries[position], balances, excesses))
  }
}

// Each total in the score is still outside, or has come to fit since it was last narrowed.
spec fn can_catch_up(candidate: Candidate, excesses: Excesses) -> Bool {
  fitted = excesses.fitted
  candidate.fitted_seen <= fitted.size and every term in candidate.score.terms() {
    excesses.has_excess(term.total)
      or any at in candidate.fitted_seen..fitted.size { fitted[at] == term.total }
  }
}

// It has a term, and each is for a total that's outside.
spec fn is_current(candidate: Candidate, excesses: Excesses) -> Bool {
  terms = candidate.score.terms()
  candidate.fitted_seen == excesses.fitted.size
    and not terms.is_empty()
    and every term in terms { excesses.has_excess(term.total) }
}

// The entry is queued as often as before, or less often if it can't help.
spec fn is_kept_if_helpful(
  entry: Entry,
  times: Int,
  before: Int,
  balances: [Balance],
  excesses: Excesses,
) -> Bool {
  times == before or (times < before and not could_help(entry, balances, excesses))
}

// The score has only the entry's effects, and all of those on totals that are still outside.
pub spec fn is_score_of(
  score: Score,
  entry: Entry,
  balances: [Balance],
  excesses: Excesses,
) -> Bool {
  excesses.amounts.size == balances.size
    and (every term in score.terms() { is_effect_of(term, entry, balances) })
    and every total, _ in entry.contributions {
      if has_effect(entry, total, balances) and excesses.has_excess(total) {
        any term in score.terms() { term.total == total }
      }
    }
}

spec fn has_one_more(queue: [Candidate], others: [Candidate], extra: Candidate) -> Bool {
  (every candidate in queue {
    identical(candidate, extra) or any other in others { identical(other, candidate) }
  })
    and (every other in others {
      any candidate in queue { identical(other, candidate) }
    })
    and (any candidate in queue { identical(extra, candidate) })
    and most_pops(queue) == most_pops(others) + extra.most_pops()
    and every position: Int {
      times_queued(queue, position) == times_queued(others, position) + extra.times(position)
    }
}
