import random
import ./fractions { Positive }

fn sum_of(fractions: [(Positive, Positive)]) -> Score {
  Score(List.filled_by(fractions.size, total => {
    Term { total, effect: fractions[total].0, tolerance: fractions[total].1 }
  }))
}

test "equal sums tie, whatever their terms" {
  expect sum_of([(33, 10)]).compare(sum_of([(11, 10), (22, 10)])) == 0
  expect sum_of([(1, 3), (1, 6)]).compare(sum_of([(1, 2)])) == 0
  expect sum_of([]).compare(sum_of([])) == 0
}

test "a difference counts, however small it is" {
  most = Int.max_value()
  (smaller, larger) = each(
    (sum_of([]), sum_of([(1, most)])),
    (sum_of([(1, most)]), sum_of([(2, most)])),
    (sum_of([(most, most - 1)]), sum_of([(most - 1, most - 2)])),
    (sum_of([(most, 1)]), sum_of([(most, 1), (1, most)])),
  )

  expect smaller.compare(larger) == -1 and larger.compare(smaller) == 1
}

test "a score falls when a total stops counting" {
  var score = sum_of([(9, 1), (1, 2)])
  expect not score.narrow([], _ => true)
  expect score.narrow([0], total => total == 1)
  expect score.compare(sum_of([(1, 2)])) == 0
}

test "a long score is the sum of what's left, however many terms it loses at once" (seed: u32) {
  var rng = random.new(seed)
  var terms = List.filled_by(100, at => Term {
    total: 2 * at,
    effect: 1 + rng.below(9),
    tolerance: 1 + rng.below(9),
  })

  var score = Score(terms), counted = List.filled_by(200, total => Size(total))
  rng.shuffle(edit counted)
  while not counted.is_empty() {
    lapsed = counted.split_off(max(counted.size - rng.below(6), 0))
    before = Score(terms)
    terms.retain(term => not lapsed.has(term.total))
    has_fallen = score.narrow(lapsed, total => counted.has(total))
    expect has_fallen == (terms.size < before.size()) and score.is_zero() == terms.is_empty()
    expect score.compare(Score(terms)) == 0 and Score(terms).compare(score) == 0
    expect before.compare(score) == Int(has_fallen)

    // Nothing shows whether the dropped terms left holes.
    var visited = List<Term>()
    score.for_each_term(term => visited.push(term))
    expect visited == terms and score.has_same_terms(Score(terms))
    expect score.fingerprint() == Score(terms).fingerprint()
  }
}

test "a score that's too large for a rough sum is still compared" {
  huge: (Positive, Positive) = (Int.max_value(), 1)
  score = sum_of(List.filled(5000, huge))
  expect score.rough is none
  expect score.compare(sum_of(List.filled(each(1, 4999), huge))) == 1
}
