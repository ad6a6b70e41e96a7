// How much a record matters: the sum of its effects, each measured in its total's tolerance. That
// lets totals of different sizes and units be compared.
//
// Scores are compared exactly. In floating point, 1.1 + 2.2 would beat 3.3 and not tie with it.

import big { Integer }

// The units in a rough score of 1. It only affects how often the exact sum is needed.
const rough_scale = 1 << 32

pub type Positive = Int where it >= 1

// A record's effect on the total at this position, divided by that total's tolerance.
pub data Term { total: Size, effect: Positive, tolerance: Positive }

pub type Score {
  pub readonly terms: List<Term>,
  // The sum of the terms, with each rounded down. So it's short by less than a unit for each term.
  rough: i128,
}

pub fn Score.new(take terms: List<Term>) -> Score { Score { rough: rough_sum(terms), terms } }

// Drops the terms of the totals that no longer count, and returns true if there were any.
pub fn Score.narrow(edit self, counts: pure fn(Size) -> Bool) -> Bool {
  claim result == (@terms.size < old @terms.size)
  claim every term in @terms { counts(term.total) and (old @terms).has(term) }
  claim every term in old @terms {
    if counts(term.total) { @terms.has(term) }
  }

  before = @terms.size
  @terms.retain(term => counts(term.total))
  if @terms.size == before { return false }
  @rough = rough_sum(@terms)
  true
}

// Returns -1, 0 or 1, as this score is less than, equal to or greater than the other.
pub inline fn Score.compare(self, other: Score) -> Int {
  if @rough > other.rough + other.terms.size { return 1 }
  if other.rough > @rough + @terms.size { return -1 }
  compare_exactly(@terms, other.terms)
}

fn rough_sum(terms: [Term]) -> i128 {
  terms.sum(term => i128(term.effect) * rough_scale / term.tolerance)
}

fn compare_exactly(left: [Term], right: [Term]) -> Int {
  // Most ties have the same terms, or just one tolerance. Those need no big numbers.
  if left == right { return 0 }
  tolerance = left.first()?.tolerance else 1
  if all_have(left, tolerance) and all_have(right, tolerance) {
    return Int((summed_effects(left) - summed_effects(right)).sign())
  }

  a = exact_sum(left)
  b = exact_sum(right)
  a.numerator.mul(b.denominator).compare(b.numerator.mul(a.denominator))
}

fn all_have(terms: [Term], tolerance: Int) -> Bool {
  terms.all(term => term.tolerance == tolerance)
}

fn summed_effects(terms: [Term]) -> i128 { terms.sum(term => i128(term.effect)) }

data Fraction { numerator: Integer, denominator: Integer }

fn exact_sum(terms: [Term]) -> Fraction {
  var sum = Fraction { numerator: Integer.from_int(0), denominator: Integer.from_int(1) }
  for term in terms {
    sum = Fraction {
      numerator: sum.numerator.mul_int(term.tolerance).add(sum.denominator.mul_int(term.effect)),
      denominator: sum.denominator.mul_int(term.tolerance),
    }
  }

  sum
}
