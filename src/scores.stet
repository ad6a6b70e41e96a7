// How much a record matters: the sum of its effects, each measured in its total's tolerance. That
// lets totals of different sizes and units be compared.
//
// Scores are compared exactly. In floating point, 1.1 + 2.2 would beat 3.3 and not tie with it.

import big { Integer }

// The units in a rough score of 1. It only affects how often the exact sum is needed.
const rough_scale = 1 << 52

// Terms are dropped singly while that's no more than one in this many. Past that, it's quicker to
// go through them all.
const terms_per_drop = 16

pub type Positive = Int where it >= 1

// A record's effect on the total at this position, divided by that total's tolerance.
pub data Term { total: Size, effect: Int where it >= 0, tolerance: Positive }

pub type Score {
  // One that's been dropped may be left in place with an effect of 0, to save moving the rest.
  pub readonly terms: List<Term>,
  dropped: Size = 0,
  // The sum of the terms, with each rounded down. So it's short by less than a unit for each term.
  // It's none if it doesn't fit, which takes thousands of huge terms.
  pub readonly rough: i128?,
}
  claim are_in_order(@terms)
  claim @dropped == @terms.count(term => term.effect == 0)
  claim if @rough is some(sum) { 0 <= sum and sum == @terms.sum(rough_value) }

pub fn Score.new(take terms: List<Term>) -> Score {
  proved require are_in_order(terms), every term in terms { term.effect > 0 }

  Score { rough: rough_sum(terms), terms }
}

// How many terms haven't been dropped.
pub fn Score.size(self) -> Size { @terms.size - @dropped }

pub fn Score.is_zero(self) -> Bool {
  claim result == every term in @terms { term.effect == 0 }

  @size() == 0
}

// Drops the terms of the totals that no longer count, and returns true if there were any. Those
// totals are all among the lapsed ones.
pub fn Score.narrow(edit self, lapsed: [Size], counts: pure fn(Size) -> Bool) -> Bool {
  claim result == (@size() < (old self).size())
  claim @size() <= (old self).size()
  claim every term in @terms {
    term.effect == 0
      or ((old @terms).has(term) and (not lapsed.has(term.total) or counts(term.total)))
  }

  claim every term in old @terms {
    term.effect == 0 or @terms.has(term) or lapsed.has(term.total) or not counts(term.total)
  }

  before = @size()
  if lapsed.size + @dropped <= @terms.size / terms_per_drop {
    for done, total in lapsed {
      invariant @terms.size == old @terms.size
      invariant every at, term in old @terms {
        @terms[at] == if lapsed[..done].has(term.total) { Term { ..term, effect: 0 } } else { term }
      }

      @drop(total)
    }
  } else {
    @terms.retain(term => term.effect > 0 and counts(term.total))
    @dropped = 0
    if @terms.size < before { @rough = rough_sum(@terms) }
  }

  @size() < before
}

fn Score.drop(edit self, total: Size) {
  claim @terms.size == old @terms.size
  claim every at, term in old @terms {
    @terms[at] == if term.total == total { Term { ..term, effect: 0 } } else { term }
  }

  at = @terms.partition_point(term => term.total < total)
  term = @terms.get(at) else return
  if term.total != total or term.effect == 0 { return }
  @rough = @rough.map(sum => sum - i128(term.effect) * rough_scale / term.tolerance)
  @terms[at].effect = 0
  @dropped += 1
}

pub fn Score.has_same_terms(self, other: Score) -> Bool {
  claim if result { @is_twin_of(other) }

  @terms.filter(term => term.effect > 0) == other.terms.filter(term => term.effect > 0)
}

// It's equal for scores that have the same terms, and seldom for others.
pub fn Score.fingerprint(self) -> u64 {
  var sum: u64 = 0
  for term in @terms {
    scattered = u64(term.total + 1) *% 0x9e37_79b9_7f4a_7c15
    sum = sum +% u64(term.effect) *% (scattered ^ (scattered >> 32))
  }

  sum
}

// Returns -1, 0 or 1, as this score is less than, equal to or greater than the other.
pub inline fn Score.compare(self, other: Score) -> Int {
  claim result == order(@terms, other.terms)

  // In either direction, a lead that's more than rounding could explain is a real one.
  proof rough_lead_is_real(@terms, other.terms)
  proof rough_lead_is_real(other.terms, @terms)
  if @rough is some(ours) and other.rough is some(theirs) {
    if ours - theirs > other.terms.size { return 1 }
    if theirs - ours > @terms.size { return -1 }
  }

  compare_exactly(@terms, other.terms)
}

fn rough_sum(terms: [Term]) -> i128? {
  claim if result is some(rough) { rough == terms.sum(rough_value) }

  var sum: i128 = 0
  for term in terms {
    sum = try sum.checked_add(i128(term.effect) * rough_scale / term.tolerance)
  }

  sum
}

// For each tolerance, one score's effects minus the other's.
type Leads = Map<Positive, i128>

// Where answers are counts, or yes and no, most scores tie with many others. So what two scores
// have in common is canceled first, and big numbers are only needed for what's left.
fn compare_exactly(left: [Term], right: [Term]) -> Int {
  claim result == order(left, right)

  // The proof counts every fraction in parts of this denominator.
  spec common = denominator(left) * denominator(right)
  proof order_is_of_parts(left, right, common)
  if are_same_fractions(left, right, proof_only(Common { value: common })) { return 0 }

  var leads = Leads()
  for at, term in left {
    invariant every tolerance, lead in leads {
      common % tolerance == 0 and 0 <= lead <= at * Int.max_value()
    }

    invariant parts_of_leads(leads.entry_list(), common) == parts(left[..at], common)

    add_to_lead(edit leads, term.tolerance, term.effect, proof_only(Common { value: common }))
  }

  for at, term in right {
    invariant every tolerance, lead in leads {
      common % tolerance == 0 and -at * Int.max_value() <= lead <= left.size * Int.max_value()
    }

    invariant parts_of_leads(leads.entry_list(), common)
      == parts(left, common) - parts(right[..at], common)

    add_to_lead(edit leads, term.tolerance, -term.effect, proof_only(Common { value: common }))
  }

  sign_of_sum(leads, proof_only(Common { value: common }))
}

// Records with the same answers often have these, even if they're in different subgroups.
fn are_same_fractions(left: [Term], right: [Term], common: ProofOnly<Common>) -> Bool {
  claim if result { parts(left, common.value) == parts(right, common.value) }

  var ours = 0, theirs = 0
  while ours < left.size and theirs < right.size {
    decreases left.size + right.size - ours - theirs
    invariant parts(left[..ours], common.value) == parts(right[..theirs], common.value)

    if left[ours].effect == right[theirs].effect
        and left[ours].tolerance == right[theirs].tolerance {
      ours += 1
      theirs += 1
    } else if left[ours].effect == 0 {
      ours += 1
    } else if right[theirs].effect == 0 {
      theirs += 1
    } else {
      return false
    }
  }

  left[ours..].all(term => term.effect == 0) and right[theirs..].all(term => term.effect == 0)
}

fn add_to_lead(edit leads: Leads, tolerance: Positive, effect: Int, common: ProofOnly<Common>) {
  proved require i128.min_value() <= (leads.get(tolerance) else 0) + effect <= i128.max_value()
  claim never panics
  claim parts_of_leads(leads.entry_list(), common.value)
    == parts_of_leads((old leads).entry_list(), common.value)
      + in_parts(effect, tolerance, common.value)

  before = leads.get(tolerance) else 0

  // Without these steps, the proof takes a long search, which each importer would repeat.
  proof map_sum_with(
    leads.entry_list(),
    tolerance,
    before + effect,
    lead => in_parts(lead.value, lead.key, common.value),
  )

  // Fractions over one tolerance add up by their effects.
  prove in_parts(before + effect, tolerance, common.value)
    == in_parts(before, tolerance, common.value) + in_parts(effect, tolerance, common.value)

  leads[tolerance] = before + effect
}

fn sign_of_sum(leads: Leads, common: ProofOnly<Common>) -> Int {
  proved require common.value >= 1, every tolerance, _ in leads { common.value % tolerance == 0 }
  claim result == sign(parts_of_leads(leads.entry_list(), common.value))

  entries = leads.entry_list()
  var top = Integer.from_int(0), bottom = Integer.from_int(1)
  for at, lead in entries {
    invariant bottom.value() >= 1
    invariant top.value() * common.value
      == parts_of_leads(entries[..at], common.value) * bottom.value()

    if lead.value == 0 { continue }
    spec earlier = parts_of_leads(entries[..at], common.value)
    proof fractions_add(top.value(), bottom.value(), earlier, lead.value, lead.key, common.value)
    top = top.mul_int(lead.key).add(bottom.mul(Integer.from_i128(lead.value)))
    bottom = bottom.mul_int(lead.key)
  }

  top.sign()
}

// The claims above are written in these terms.

pub spec fn Score.is_rest_of(self, before: Score, lapsed: [Size]) -> Bool {
  (every term in @terms {
    term.effect == 0 or (before.terms.has(term) and not lapsed.has(term.total))
  })
    and every term in before.terms {
      term.effect == 0 or lapsed.has(term.total) or @terms.has(term)
    }
}

pub spec fn Score.is_twin_of(self, other: Score) -> Bool {
  (every term in @terms { term.effect == 0 or other.terms.has(term) })
    and every term in other.terms { term.effect == 0 or @terms.has(term) }
}

pub spec fn are_in_order(terms: [Term]) -> Bool {
  every later, term in terms {
    every earlier in 0..later { terms[earlier].total < term.total }
  }
}

// The sign of one sum of fractions minus the other.
spec fn order(left: [Term], right: [Term]) -> Int {
  sign(numerator(left) * denominator(right) - numerator(right) * denominator(left))
}

spec fn numerator(terms: [Term]) -> Int {
  last = terms.last() else return 0
  earlier = terms[..terms.size - 1]
  numerator(earlier) * last.tolerance + denominator(earlier) * last.effect
}

spec fn denominator(terms: [Term]) -> Int {
  claim result >= 1

  last = terms.last() else return 1
  denominator(terms[..terms.size - 1]) * last.tolerance
}

spec fn rough_value(term: Term) -> Int { term.effect * rough_scale / term.tolerance }

proof fn rough_sum_is_close(terms: [Term]) {
  claim terms.sum(rough_value) * denominator(terms) <= numerator(terms) * rough_scale
  claim numerator(terms) * rough_scale <= (terms.sum(rough_value) + terms.size) * denominator(terms)

  if terms.last() is some(last) {
    earlier = terms[..terms.size - 1]
    rough_sum_is_close(earlier)

    // Rounding the last term down loses less than one more unit.
    bounds_add(
      earlier.sum(rough_value),
      earlier.size,
      numerator(earlier),
      denominator(earlier),
      last,
    )
  }
}

proof fn bounds_add(low: Int, slack: Int, top: Int, bottom: Int, term: Term) {
  require bottom >= 1, low * bottom <= top * rough_scale <= (low + slack) * bottom

  spec scaled = (top * term.tolerance + bottom * term.effect) * rough_scale
  claim (low + rough_value(term)) * (bottom * term.tolerance) <= scaled
  claim scaled <= (low + rough_value(term) + slack + 1) * (bottom * term.tolerance)
}

proof fn rough_lead_is_real(left: [Term], right: [Term]) {
  claim if left.sum(rough_value) > right.sum(rough_value) + right.size { order(left, right) == 1 }

  rough_sum_is_close(left)
  rough_sum_is_close(right)
}

// A common denominator, which may be too large for an Int.
spec data Common { value: Int }

// A fraction, as a number of parts of a common denominator.
spec fn in_parts(effect: Int, tolerance: Positive, common: Int) -> Int {
  effect * (common / tolerance)
}

spec fn parts(terms: [Term], common: Int) -> Int {
  terms.sum(term => in_parts(term.effect, term.tolerance, common))
}

spec fn parts_of_leads(leads: [MapEntry<Positive, i128>], common: Int) -> Int {
  leads.sum(lead => in_parts(lead.value, lead.key, common))
}

spec fn sign(n: Int) -> Int {
  if n > 0 { 1 } else if n < 0 { -1 } else { 0 }
}

proof fn has_every_tolerance(terms: [Term], factor: Int) {
  require factor >= 1
  claim every term in terms { (denominator(terms) * factor) % term.tolerance == 0 }

  if terms.last() is some(last) {
    earlier = terms[..terms.size - 1]
    has_every_tolerance(earlier, factor * last.tolerance)
  }
}

proof fn fractions_add(
  top: Int,
  bottom: Int,
  sum: Int,
  effect: Int,
  tolerance: Positive,
  common: Int,
) {
  require common % tolerance == 0, top * common == sum * bottom
  claim (top * tolerance + bottom * effect) * common
    == (sum + in_parts(effect, tolerance, common)) * (bottom * tolerance)
}

proof fn parts_add_up(terms: [Term], common: Int) {
  require every term in terms { common % term.tolerance == 0 }
  claim numerator(terms) * common == parts(terms, common) * denominator(terms)

  if terms.last() is some(last) {
    earlier = terms[..terms.size - 1]
    parts_add_up(earlier, common)
    fractions_add(
      numerator(earlier),
      denominator(earlier),
      parts(earlier, common),
      last.effect,
      last.tolerance,
      common,
    )
  }
}

proof fn order_is_of_parts(left: [Term], right: [Term], common: Int) {
  require common == denominator(left) * denominator(right)
  claim every term in left { common % term.tolerance == 0 }
  claim every term in right { common % term.tolerance == 0 }
  claim order(left, right) == sign(parts(left, common) - parts(right, common))

  has_every_tolerance(left, denominator(right))
  has_every_tolerance(right, denominator(left))
  parts_add_up(left, common)
  parts_add_up(right, common)

  // Each side's parts are just what `order` cross-multiplies.
  prove parts(left, common) == numerator(left) * denominator(right)
    and parts(right, common) == numerator(right) * denominator(left)
}
