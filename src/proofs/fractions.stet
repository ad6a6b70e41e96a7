// Why a rough sum is close to the exact one, and why canceling keeps two sums in order.

part of fractions

proof fn rough_sum_is_close(terms: [Term]) {
  claim terms.sum(rough_value) * denominator(terms) <= numerator(terms) * rough_scale
  claim numerator(terms) * rough_scale <= (terms.sum(rough_value) + terms.size) * denominator(terms)

  if terms.last() is some(last) {
    earlier = terms[..terms.size - 1]
    rough_sum_is_close(earlier)

    // Rounding the last term down loses less than one more unit.
    bounds_add(
      earlier.sum(rough_value),
      earlier.size,
      numerator(earlier),
      denominator(earlier),
      last,
    )
  }
}

proof fn bounds_add(low: Int, slack: Int, top: Int, bottom: Int, term: Term) {
  require bottom >= 1, low * bottom <= top * rough_scale <= (low + slack) * bottom

  spec scaled = (top * term.tolerance + bottom * term.effect) * rough_scale
  claim (low + rough_value(term)) * (bottom * term.tolerance) <= scaled
  claim scaled <= (low + rough_value(term) + slack + 1) * (bottom * term.tolerance)
}

pub proof fn rough_lead_is_real(left: [Term], right: [Term]) {
  claim if left.sum(rough_value) > right.sum(rough_value) + right.size { order(left, right) == 1 }

  rough_sum_is_close(left)
  rough_sum_is_close(right)
}

// A common denominator, which may be too large for an Int.
spec data Common { value: Int }

// A fraction, as a number of parts of a common denominator.
spec fn in_parts(effect: Int, tolerance: Positive, common: Int) -> Int {
  effect * (common / tolerance)
}

spec fn parts(terms: [Term], common: Int) -> Int {
  terms.sum(term => in_parts(term.effect, term.tolerance, common))
}

spec fn parts_of_leads(leads: [MapEntry<Positive, i128>], common: Int) -> Int {
  leads.sum(lead => in_parts(lead.value, lead.key, common))
}

spec fn sign(n: Int) -> Int {
  if n > 0 { 1 } else if n < 0 { -1 } else { 0 }
}

proof fn has_every_tolerance(terms: [Term], factor: Int) {
  require factor >= 1
  claim every term in terms { (denominator(terms) * factor) % term.tolerance == 0 }

  if terms.last() is some(last) {
    earlier = terms[..terms.size - 1]
    has_every_tolerance(earlier, factor * last.tolerance)
  }
}

proof fn fractions_add(
  top: Int,
  bottom: Int,
  sum: Int,
  effect: Int,
  tolerance: Positive,
  common: Int,
) {
  require common % tolerance == 0, top * common == sum * bottom
  claim (top * tolerance + bottom * effect) * common
    == (sum + in_parts(effect, tolerance, common)) * (bottom * tolerance)
}

proof fn parts_add_up(terms: [Term], common: Int) {
  require every term in terms { common % term.tolerance == 0 }
  claim numerator(terms) * common == parts(terms, common) * denominator(terms)

  if terms.last() is some(last) {
    earlier = terms[..terms.size - 1]
    parts_add_up(earlier, common)
    fractions_add(
      numerator(earlier),
      denominator(earlier),
      parts(earlier, common),
      last.effect,
      last.tolerance,
      common,
    )
  }
}

proof fn order_is_of_parts(left: [Term], right: [Term], common: Int) {
  require common == denominator(left) * denominator(right)
  claim every term in left { common % term.tolerance == 0 }
  claim every term in right { common % term.tolerance == 0 }
  claim order(left, right) == sign(parts(left, common) - parts(right, common))

  has_every_tolerance(left, denominator(right))
  has_every_tolerance(right, denominator(left))
  parts_add_up(left, common)
  parts_add_up(right, common)

  // Each side's parts are just what `order` cross-multiplies.
  prove parts(left, common) == numerator(left) * denominator(right)
    and parts(right, common) == numerator(right) * denominator(left)
}
