// Adds up and compares the fractions that a score is made of.
//
// Sums are compared exactly. In floating point, 1.1 + 2.2 would beat 3.3 and not tie with it.

part proofs/fractions

import big { Integer }

// The units in a rough sum of 1. It only affects how often the exact sum is needed.
const rough_scale = 1 << 52

pub type Positive = Int where it >= 1

// A record's effect on the total at this position, divided by that total's tolerance.
pub data Term { total: Size, effect: Int where it >= 0, tolerance: Positive }

// The term's value in the units of a rough sum, rounded down.
pub fn Term.rough(self) -> i128 { i128(@effect) * rough_scale / @tolerance }

// Returns none if the sum doesn't fit, which takes thousands of huge terms.
pub fn rough_sum(terms: [Term]) -> i128? {
  claim if result is some(rough) { rough == terms.sum(rough_value) }

  var sum: i128 = 0
  for term in terms { sum = try sum.checked_add(term.rough()) }
  sum
}

// For each tolerance, one score's effects minus the other's.
type Leads = Map<Positive, i128>

// Where answers are counts, or yes and no, most scores tie with many others. So what two scores
// have in common is canceled first, and big numbers are only needed for what's left.
pub fn compare_exactly(left: [Term], right: [Term]) -> Int {
  claim result == order(left, right)

  // The proof counts every fraction in parts of this denominator.
  spec common = denominator(left) * denominator(right)
  proof order_is_of_parts(left, right, common)
  if are_same_fractions(left, right, proof_only(Common { value: common })) { return 0 }

  var leads = Leads()
  for at, term in left {
    invariant every tolerance, lead in leads {
      common % tolerance == 0 and 0 <= lead <= at * Int.max_value()
    }

    invariant parts_of_leads(leads.entry_list(), common) == parts(left[..at], common)

    add_to_lead(edit leads, term.tolerance, term.effect, proof_only(Common { value: common }))
  }

  for at, term in right {
    invariant every tolerance, lead in leads {
      common % tolerance == 0 and -at * Int.max_value() <= lead <= left.size * Int.max_value()
    }

    invariant parts_of_leads(leads.entry_list(), common)
      == parts(left, common) - parts(right[..at], common)

    add_to_lead(edit leads, term.tolerance, -term.effect, proof_only(Common { value: common }))
  }

  sign_of_sum(leads, proof_only(Common { value: common }))
}

// Records with the same answers often have these, even if they're in different subgroups. A
// fraction of 0 adds nothing, so it needs no match.
fn are_same_fractions(left: [Term], right: [Term], common: ProofOnly<Common>) -> Bool {
  claim if result { parts(left, common.value) == parts(right, common.value) }

  var ours = 0, theirs = 0
  while ours < left.size and theirs < right.size {
    decreases left.size + right.size - ours - theirs
    invariant parts(left[..ours], common.value) == parts(right[..theirs], common.value)

    if left[ours].effect == right[theirs].effect
        and left[ours].tolerance == right[theirs].tolerance {
      ours += 1
      theirs += 1
    } else if left[ours].effect == 0 {
      ours += 1
    } else if right[theirs].effect == 0 {
      theirs += 1
    } else {
      return false
    }
  }

  left[ours..].all(term => term.effect == 0) and right[theirs..].all(term => term.effect == 0)
}

fn add_to_lead(edit leads: Leads, tolerance: Positive, effect: Int, common: ProofOnly<Common>) {
  proved require i128.min_value() <= (leads.get(tolerance) else 0) + effect <= i128.max_value()
  claim never panics
  claim parts_of_leads(leads.entry_list(), common.value)
    == parts_of_leads((old leads).entry_list(), common.value)
      + in_parts(effect, tolerance, common.value)

  before = leads.get(tolerance) else 0

  // Without these steps, the proof takes a long search, which each importer would repeat.
  proof map_sum_with(
    leads.entry_list(),
    tolerance,
    before + effect,
    lead => in_parts(lead.value, lead.key, common.value),
  )

  // Fractions over one tolerance add up by their effects.
  prove in_parts(before + effect, tolerance, common.value)
    == in_parts(before, tolerance, common.value) + in_parts(effect, tolerance, common.value)

  leads[tolerance] = before + effect
}

fn sign_of_sum(leads: Leads, common: ProofOnly<Common>) -> Int {
  proved require common.value >= 1, every tolerance, _ in leads { common.value % tolerance == 0 }
  claim result == sign(parts_of_leads(leads.entry_list(), common.value))

  entries = leads.entry_list()
  var top = Integer.from_int(0), bottom = Integer.from_int(1)
  for at, lead in entries {
    invariant bottom.value() >= 1
    invariant top.value() * common.value
      == parts_of_leads(entries[..at], common.value) * bottom.value()

    if lead.value == 0 { continue }
    spec earlier = parts_of_leads(entries[..at], common.value)
    proof fractions_add(top.value(), bottom.value(), earlier, lead.value, lead.key, common.value)
    top = top.mul_int(lead.key).add(bottom.mul(Integer.from_i128(lead.value)))
    bottom = bottom.mul_int(lead.key)
  }

  top.sign()
}

// The claims above are written in these terms.

// The sign of one sum of fractions minus the other.
pub spec fn order(left: [Term], right: [Term]) -> Int {
  sign(numerator(left) * denominator(right) - numerator(right) * denominator(left))
}

spec fn numerator(terms: [Term]) -> Int {
  last = terms.last() else return 0
  earlier = terms[..terms.size - 1]
  numerator(earlier) * last.tolerance + denominator(earlier) * last.effect
}

spec fn denominator(terms: [Term]) -> Int {
  claim result >= 1

  last = terms.last() else return 1
  denominator(terms[..terms.size - 1]) * last.tolerance
}

pub spec fn rough_value(term: Term) -> Int { term.effect * rough_scale / term.tolerance }
