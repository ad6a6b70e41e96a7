// How much a record matters: the sum of its effects, each measured in its total's tolerance. That
// lets totals of different sizes and units be compared.

import ./fractions { Term, compare_exactly, order, rough_lead_is_real, rough_sum, rough_value }

// Terms are dropped singly while that's no more than one in this many. Past that, it's quicker to
// go through them all.
const terms_per_drop = 16

pub type Score {
  // One that's been dropped may be left in place with an effect of 0, to save moving the rest.
  pub readonly terms: List<Term>,
  dropped: Size = 0,
  // The sum of the terms, with each rounded down. So it's short by less than a unit for each term.
  // It's none if it doesn't fit.
  pub readonly rough: i128?,
}
  claim are_in_order(@terms)
  claim @dropped == @terms.count(term => term.effect == 0)
  claim if @rough is some(sum) { 0 <= sum and sum == @terms.sum(rough_value) }

pub fn Score.new(take terms: List<Term>) -> Score {
  proved require are_in_order(terms), every term in terms { term.effect > 0 }

  Score { rough: rough_sum(terms), terms }
}

// How many terms haven't been dropped.
pub fn Score.size(self) -> Size { @terms.size - @dropped }

pub fn Score.is_zero(self) -> Bool {
  claim result == every term in @terms { term.effect == 0 }

  @size() == 0
}

// Drops the terms of the totals that no longer count, and returns true if there were any. Those
// totals are all among the lapsed ones.
pub fn Score.narrow(edit self, lapsed: [Size], counts: pure fn(Size) -> Bool) -> Bool {
  claim result == (@size() < (old self).size())
  claim @size() <= (old self).size()
  claim every term in @terms {
    term.effect == 0
      or ((old @terms).has(term) and (not lapsed.has(term.total) or counts(term.total)))
  }

  claim every term in old @terms {
    term.effect == 0 or @terms.has(term) or lapsed.has(term.total) or not counts(term.total)
  }

  before = @size()
  if lapsed.size + @dropped <= @terms.size / terms_per_drop {
    for done, total in lapsed {
      invariant @terms.size == old @terms.size
      invariant every at, term in old @terms {
        @terms[at] == if lapsed[..done].has(term.total) { Term { ..term, effect: 0 } } else { term }
      }

      @drop(total)
    }
  } else {
    @terms.retain(term => term.effect > 0 and counts(term.total))
    @dropped = 0
    if @terms.size < before { @rough = rough_sum(@terms) }
  }

  @size() < before
}

fn Score.drop(edit self, total: Size) {
  claim @terms.size == old @terms.size
  claim every at, term in old @terms {
    @terms[at] == if term.total == total { Term { ..term, effect: 0 } } else { term }
  }

  at = @terms.partition_point(term => term.total < total)
  term = @terms.get(at) else return
  if term.total != total or term.effect == 0 { return }
  @rough = @rough.map(sum => sum - term.rough())
  @terms[at].effect = 0
  @dropped += 1
}

pub fn Score.has_same_terms(self, other: Score) -> Bool {
  claim if result { @is_twin_of(other) }

  @terms.filter(term => term.effect > 0) == other.terms.filter(term => term.effect > 0)
}

// It's equal for scores that have the same terms, and seldom for others.
pub fn Score.fingerprint(self) -> u64 {
  var sum: u64 = 0
  for term in @terms {
    scattered = u64(term.total + 1) *% 0x9e37_79b9_7f4a_7c15
    sum = sum +% u64(term.effect) *% (scattered ^ (scattered >> 32))
  }

  sum
}

// Returns -1, 0 or 1, as this score is less than, equal to or greater than the other.
pub inline fn Score.compare(self, other: Score) -> Int {
  claim result == order(@terms, other.terms)

  // In either direction, a lead that's more than rounding could explain is a real one.
  proof rough_lead_is_real(@terms, other.terms)
  proof rough_lead_is_real(other.terms, @terms)
  if @rough is some(ours) and other.rough is some(theirs) {
    if ours - theirs > other.terms.size { return 1 }
    if theirs - ours > @terms.size { return -1 }
  }

  compare_exactly(@terms, other.terms)
}

// The claims above are written in these terms.

pub spec fn Score.is_rest_of(self, before: Score, lapsed: [Size]) -> Bool {
  (every term in @terms {
    term.effect == 0 or (before.terms.has(term) and not lapsed.has(term.total))
  })
    and every term in before.terms {
      term.effect == 0 or lapsed.has(term.total) or @terms.has(term)
    }
}

pub spec fn Score.is_twin_of(self, other: Score) -> Bool {
  (every term in @terms { term.effect == 0 or other.terms.has(term) })
    and every term in other.terms { term.effect == 0 or @terms.has(term) }
}

pub spec fn are_in_order(terms: [Term]) -> Bool {
  every later, term in terms {
    every earlier in 0..later { terms[earlier].total < term.total }
  }
}
