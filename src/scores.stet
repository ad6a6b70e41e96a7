// How much a record matters: the sum of its effects, each measured in its total's tolerance. That
// lets totals of different sizes and units be compared.

import ./fractions { Term, compare_exactly, order, rough_lead_is_real, rough_sum, rough_value }

// No more than one slot in this many is a hole. Past that, it's quicker to go through all the slots
// than to search for each term that's dropped.
const slots_per_hole = 16

// This is 2^64 divided by the golden ratio. Multiplying by it sends neighboring numbers far apart.
const golden_multiplier: u64 = 0x9e37_79b9_7f4a_7c15

pub type Score {
  // The terms, in the order of their totals. To save moving the rest, one that's dropped may leave
  // a hole: a slot with an effect of 0, which adds nothing to any sum. Callers never see a hole.
  slots: List<Term>,
  holes: Size = 0,
  // The sum of the terms, with each rounded down. So it's short by less than a unit for each term.
  // It's none if it doesn't fit.
  pub readonly rough: i128?,
}
  claim are_in_order(@slots)
  claim @holes == @slots.count(is_hole)
  claim if @rough is some(sum) { 0 <= sum and sum == @slots.sum(rough_value) }

fn is_hole(slot: Term) -> Bool { slot.effect == 0 }

pub fn Score.new(take terms: List<Term>) -> Score {
  proved require are_in_order(terms), every term in terms { term.effect > 0 }
  claim result.terms() == old terms

  Score { rough: rough_sum(terms), slots: terms }
}

// How many terms it has.
pub fn Score.size(self) -> Size { @slots.size - @holes }

pub fn Score.is_zero(self) -> Bool {
  claim result == @terms().is_empty()

  @size() == 0
}

pub inline fn Score.for_each_term(self, visit: fn(Term)) {
  for slot in @slots {
    if not is_hole(slot) { visit(slot) }
  }
}

// Drops the terms of the totals that no longer count, and returns true if there were any. Those
// totals are all among the lapsed ones. It goes by that list if it's short, and else by `counts`.
pub fn Score.narrow(edit self, lapsed: [Size], counts: pure fn(Size) -> Bool) -> Bool {
  claim result == (@size() < (old self).size())
  claim @size() <= (old self).size()
  claim every term in @terms() {
    (old self).terms().has(term) and (not lapsed.has(term.total) or counts(term.total))
  }

  claim every term in (old self).terms() {
    @terms().has(term) or lapsed.has(term.total) or not counts(term.total)
  }

  before = @size()
  if lapsed.size + @holes <= @slots.size / slots_per_hole {
    for done, total in lapsed {
      invariant @slots.size == old @slots.size
      invariant every at, slot in old @slots {
        @slots[at] == if lapsed[..done].has(slot.total) { Term { ..slot, effect: 0 } } else { slot }
      }

      @make_hole(total)
    }
  } else {
    @slots.retain(slot => not is_hole(slot) and counts(slot.total))
    @holes = 0
    if @slots.size < before { @rough = rough_sum(@slots) }
  }

  @size() < before
}

fn Score.make_hole(edit self, total: Size) {
  claim @slots.size == old @slots.size
  claim every at, slot in old @slots {
    @slots[at] == if slot.total == total { Term { ..slot, effect: 0 } } else { slot }
  }

  at = @slots.partition_point(slot => slot.total < total)
  slot = @slots.get(at) else return
  if slot.total != total or is_hole(slot) { return }
  @rough = @rough.map(sum => sum - slot.rough())
  @slots[at].effect = 0
  @holes += 1
}

pub fn Score.has_same_terms(self, other: Score) -> Bool {
  claim result == (@terms() == other.terms())

  @slots.filter(slot => not is_hole(slot)) == other.slots.filter(slot => not is_hole(slot))
}

// It's equal for scores that have the same terms, and seldom for others. It adds up each effect
// times a hash of its total, so a hole adds nothing and needn't be skipped.
pub fn Score.fingerprint(self) -> u64 {
  var sum: u64 = 0
  for slot in @slots {
    // Without the 1, the first total's hash would be 0. Without the shift, the hashes would be in
    // proportion, and effects on the first two totals would pass for one on the third.
    scattered = u64(slot.total + 1) *% golden_multiplier
    sum = sum +% u64(slot.effect) *% (scattered ^ (scattered >> 32))
  }

  sum
}

// Returns -1, 0 or 1, as this score is less than, equal to or greater than the other.
pub inline fn Score.compare(self, other: Score) -> Int {
  claim result == order(@slots, other.slots)

  // In either direction, a lead that's more than rounding could explain is a real one.
  proof rough_lead_is_real(@slots, other.slots)
  proof rough_lead_is_real(other.slots, @slots)
  if @rough is some(ours) and other.rough is some(theirs) {
    if ours - theirs > other.slots.size { return 1 }
    if theirs - ours > @slots.size { return -1 }
  }

  compare_exactly(@slots, other.slots)
}

// The claims above, and those of a score's users, are written in these terms.

pub spec fn Score.terms(self) -> [Term] { @slots.filter(slot => slot.effect > 0) }

pub spec fn Score.is_rest_of(self, before: Score, lapsed: [Size]) -> Bool {
  (every term in @terms() { before.terms().has(term) and not lapsed.has(term.total) })
    and every term in before.terms() { lapsed.has(term.total) or @terms().has(term) }
}

pub spec fn are_in_order(terms: [Term]) -> Bool {
  every later, term in terms {
    every earlier in 0..later { terms[earlier].total < term.total }
  }
}
