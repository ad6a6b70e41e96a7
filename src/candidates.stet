// The records that compete for a place on the list, and their order.

import ./scores { Score }

pub data Candidate {
  position: Size,
  score: Score,
  // How many totals had come to fit when the score was last narrowed.
  fitted_seen: Size = 0,
  // The positions of later entries whose scores have the very same terms, and so will always tie
  // with it.
  twins: Heap<Size> = Heap(),
}

pub fn ranks_above(a: Candidate, b: Candidate) -> Bool {
  order = a.score.compare(b.score)
  order > 0 or (order == 0 and a.position < b.position)
}

// Has the first twin take the candidate's place. Returns false if there's none.
pub fn Candidate.pass_to_twin(edit self) -> Bool {
  claim identical(@score, old @score) and @fitted_seen == old @fitted_seen
  claim result == (old @twins.size > 0) and @twins.size == max(old @twins.size - 1, 0)
  claim every position: Int {
    (old self).times(position)
      == Int(position == old @position) + if result { @times(position) } else { 0 }
  }

  @position = @twins.pop(is_earlier) else return false
  true
}

// Makes one candidate of all those whose scores have the same terms.
pub fn merge_twins(take candidates: List<Candidate>) -> List<Candidate> {
  claim every position: Int {
    times_queued(result, position) == times_queued(old candidates, position)
  }

  claim every candidate in result { candidate.is_merged_from(old candidates) }
  claim most_pops(result) <= most_pops(old candidates)

  // Twins have the same rough sum, so a score whose sum is its own needn't be read.
  var sharing = Map<i128?, Int>()
  for candidate in candidates { sharing.increment(candidate.score.rough) }

  var merged = List<Candidate>(), places = Map<u64, Size>()
  for done, candidate in take candidates {
    invariant most_pops(merged) <= most_pops((old candidates)[..done])

    if sharing.get(candidate.score.rough) == 1 {
      merged.push(candidate)
      continue
    }

    place = places.get_or_insert(candidate.score.fingerprint(), merged.size)
    if place < merged.size and merged[place].score.has_same_terms(candidate.score) {
      merged[place].absorb(candidate)
    } else {
      merged.push(candidate)
    }
  }

  merged
}

fn Candidate.absorb(edit self, twin: Candidate) {
  claim identical(@score, old @score) and @fitted_seen == old @fitted_seen
  claim @twins.size == old @twins.size + twin.twins.size + 1
  claim every position: Int {
    @times(position) == (old self).times(position) + twin.times(position)
  }

  others = twin.twins.unordered()
  for done, other in others {
    invariant every position: Int {
      times_in(@twins.items(), position)
        == times_in((old @twins).items(), position) + times_in(others[..done], position)
    }

    @twins.push(other, is_earlier)
  }

  @twins.push(max(@position, twin.position), is_earlier)
  @position = min(@position, twin.position)
}

fn is_earlier(a: Size, b: Size) -> Bool { a < b }

// The claims above, and those of the selection, are written in these terms.

// How often the candidate stands for the entry at this position.
pub spec fn Candidate.times(self, position: Int) -> Int {
  Int(@position == position) + times_in(@twins.items(), position)
}

spec fn times_in(positions: [Size], position: Int) -> Int {
  positions.count(other => other == position)
}

pub spec fn times_queued(queue: [Candidate], position: Int) -> Int {
  claim result >= 0

  queue.sum(candidate => candidate.times(position))
}

// A candidate only goes back in the queue with fewer terms or fewer twins.
pub spec fn Candidate.most_pops(self) -> Int { 1 + @score.size() + @twins.size }

pub spec fn most_pops(queue: [Candidate]) -> Int {
  claim result >= 0

  queue.sum(candidate => candidate.most_pops())
}

// It has the score of one of them, and each entry that it stands for had the same terms.
pub spec fn Candidate.is_merged_from(self, others: [Candidate]) -> Bool {
  (any other in others {
    @score.terms() == other.score.terms() and @fitted_seen == other.fitted_seen
  })
    and every position: Int {
      @times(position) == 0 or any other in others {
        other.times(position) > 0 and @score.terms() == other.score.terms()
      }
    }
}
