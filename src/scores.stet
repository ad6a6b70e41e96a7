// How much a record matters: the sum of its effects, each measured in its total's tolerance. That
// lets totals of different sizes and units be compared.
//
// Scores are compared exactly. In floating point, 1.1 + 2.2 would beat 3.3 and not tie with it.

import big { Integer }

// The units in a rough score of 1. It only affects how often the exact sum is needed.
const rough_scale = 1 << 52

pub type Positive = Int where it >= 1

// A record's effect on the total at this position, divided by that total's tolerance.
pub data Term { total: Size, effect: Positive, tolerance: Positive }

pub type Score {
  pub readonly terms: List<Term>,
  // The sum of the terms, with each rounded down. So it's short by less than a unit for each term.
  // It's none if it doesn't fit, which takes thousands of huge terms.
  rough: i128?,
}
  claim if @rough is some(sum) { sum == @terms.sum(rough_value) }

pub fn Score.new(take terms: List<Term>) -> Score { Score { rough: rough_sum(terms), terms } }

// Drops the terms of the totals that no longer count, and returns true if there were any.
pub fn Score.narrow(edit self, counts: pure fn(Size) -> Bool) -> Bool {
  claim result == (@terms.size < old @terms.size)
  claim every term in @terms { counts(term.total) and (old @terms).has(term) }
  claim every term in old @terms {
    if counts(term.total) { @terms.has(term) }
  }

  before = @terms.size
  @terms.retain(term => counts(term.total))
  if @terms.size == before { return false }
  @rough = rough_sum(@terms)
  true
}

// Returns -1, 0 or 1, as this score is less than, equal to or greater than the other.
pub inline fn Score.compare(self, other: Score) -> Int {
  claim result == order(@terms, other.terms)

  // In either direction, a lead that's more than rounding could explain is a real one.
  proof rough_lead_is_real(@terms, other.terms)
  proof rough_lead_is_real(other.terms, @terms)
  if @rough is some(ours) and other.rough is some(theirs) {
    if ours - theirs > other.terms.size { return 1 }
    if theirs - ours > @terms.size { return -1 }
  }

  compare_exactly(@terms, other.terms)
}

fn rough_sum(terms: [Term]) -> i128? {
  claim if result is some(rough) { rough == terms.sum(rough_value) }

  var sum: i128 = 0
  for term in terms {
    sum = try sum.checked_add(i128(term.effect) * rough_scale / term.tolerance)
  }

  sum
}

fn compare_exactly(left: [Term], right: [Term]) -> Int {
  claim result == order(left, right)

  // Most ties have the same terms, or just one tolerance. Those need no big numbers.
  if left == right { return 0 }
  tolerance = left.first()?.tolerance else 1
  if all_have(left, tolerance) and all_have(right, tolerance) {
    proof one_tolerance_cancels(left, right, tolerance)
    return Int((summed_effects(left) - summed_effects(right)).sign())
  }

  a = exact_sum(left)
  b = exact_sum(right)
  a.numerator.mul(b.denominator).compare(b.numerator.mul(a.denominator))
}

fn all_have(terms: [Term], tolerance: Int) -> Bool {
  terms.all(term => term.tolerance == tolerance)
}

fn summed_effects(terms: [Term]) -> i128 { terms.sum(term => i128(term.effect)) }

data Fraction { numerator: Integer, denominator: Integer }

fn exact_sum(terms: [Term]) -> Fraction {
  claim result.numerator.value() == numerator(terms)
  claim result.denominator.value() == denominator(terms)

  var sum = Fraction { numerator: Integer.from_int(0), denominator: Integer.from_int(1) }
  for at, term in terms {
    invariant sum.denominator.value() == denominator(terms[..at])

    sum = Fraction {
      numerator: sum.numerator.mul_int(term.tolerance).add(sum.denominator.mul_int(term.effect)),
      denominator: sum.denominator.mul_int(term.tolerance),
    }
  }

  sum
}

// The claims above are written in these terms.

// The sign of one sum of fractions minus the other.
spec fn order(left: [Term], right: [Term]) -> Int {
  difference = numerator(left) * denominator(right) - numerator(right) * denominator(left)
  if difference > 0 { 1 } else if difference < 0 { -1 } else { 0 }
}

spec fn numerator(terms: [Term]) -> Int {
  last = terms.last() else return 0
  earlier = terms[..terms.size - 1]
  numerator(earlier) * last.tolerance + denominator(earlier) * last.effect
}

spec fn denominator(terms: [Term]) -> Int {
  claim result >= 1

  last = terms.last() else return 1
  denominator(terms[..terms.size - 1]) * last.tolerance
}

spec fn rough_value(term: Term) -> Int { term.effect * rough_scale / term.tolerance }

proof fn rough_sum_is_close(terms: [Term]) {
  claim terms.sum(rough_value) * denominator(terms) <= numerator(terms) * rough_scale
  claim numerator(terms) * rough_scale <= (terms.sum(rough_value) + terms.size) * denominator(terms)

  if terms.last() is some(last) {
    earlier = terms[..terms.size - 1]
    rough_sum_is_close(earlier)

    // Rounding the last term down loses less than one more unit.
    bounds_add(
      earlier.sum(rough_value),
      earlier.size,
      numerator(earlier),
      denominator(earlier),
      last,
    )
  }
}

proof fn bounds_add(low: Int, slack: Int, top: Int, bottom: Int, term: Term) {
  require bottom >= 1, low * bottom <= top * rough_scale <= (low + slack) * bottom

  spec scaled = (top * term.tolerance + bottom * term.effect) * rough_scale
  claim (low + rough_value(term)) * (bottom * term.tolerance) <= scaled
  claim scaled <= (low + rough_value(term) + slack + 1) * (bottom * term.tolerance)
}

proof fn rough_lead_is_real(left: [Term], right: [Term]) {
  claim if left.sum(rough_value) > right.sum(rough_value) + right.size { order(left, right) == 1 }

  rough_sum_is_close(left)
  rough_sum_is_close(right)
}

proof fn one_tolerance_cancels(left: [Term], right: [Term], tolerance: Positive) {
  require every term in left { term.tolerance == tolerance }
  require every term in right { term.tolerance == tolerance }

  spec lead = left.sum(term => term.effect) - right.sum(term => term.effect)
  claim order(left, right) == if lead > 0 { 1 } else if lead < 0 { -1 } else { 0 }

  effects_add_up(left, tolerance)
  effects_add_up(right, tolerance)
}

proof fn effects_add_up(terms: [Term], tolerance: Positive) {
  require every term in terms { term.tolerance == tolerance }
  claim numerator(terms) * tolerance == terms.sum(term => term.effect) * denominator(terms)

  if terms.size > 0 { effects_add_up(terms[..terms.size - 1], tolerance) }
}
