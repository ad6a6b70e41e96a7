// The records that compete for a place on the list, and their order.

import ./scores { Score }

pub data Candidate {
  position: Size,
  score: Score,
  // How many totals had come to fit when the score was last narrowed.
  fitted_seen: Size = 0,
  // The positions of later entries whose scores have the very same terms, and so will always tie
  // with it.
  twins: Heap<Size> = Heap(),
}

pub fn ranks_above(a: Candidate, b: Candidate) -> Bool {
  order = a.score.compare(b.score)
  order > 0 or (order == 0 and a.position < b.position)
}

// Has the first twin take the candidate's place. Returns false if there's none.
pub fn Candidate.pass_to_twin(edit self) -> Bool {
  @position = @twins.pop(is_earlier) else return false
  true
}

// Makes one candidate of all those whose scores have the same terms.
pub fn merge_twins(take candidates: List<Candidate>) -> List<Candidate> {
  // Twins have the same rough sum, so a score whose sum is its own needn't be read.
  var sharing = Map<i128?, Int>()
  for candidate in candidates { sharing.increment(candidate.score.rough) }

  var merged = List<Candidate>(), places = Map<u64, Size>()
  for candidate in take candidates {
    if sharing.get(candidate.score.rough) == 1 {
      merged.push(candidate)
      continue
    }

    place = places.get_or_insert(candidate.score.fingerprint(), merged.size)
    if place < merged.size and merged[place].score.has_same_terms(candidate.score) {
      merged[place].absorb(candidate)
    } else {
      merged.push(candidate)
    }
  }

  merged
}

fn Candidate.absorb(edit self, twin: Candidate) {
  for position in twin.twins.unordered() { @twins.push(position, is_earlier) }
  @twins.push(max(@position, twin.position), is_earlier)
  @position = min(@position, twin.position)
}

fn is_earlier(a: Size, b: Size) -> Bool { a < b }
