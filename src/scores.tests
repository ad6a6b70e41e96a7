fn sum_of(fractions: [(Positive, Positive)]) -> Score {
  Score(List.filled_by(fractions.size, total => {
    Term { total, effect: fractions[total].0, tolerance: fractions[total].1 }
  }))
}

test "equal sums tie, whatever their terms" {
  expect sum_of([(33, 10)]).compare(sum_of([(11, 10), (22, 10)])) == 0
  expect sum_of([(1, 3), (1, 6)]).compare(sum_of([(1, 2)])) == 0
  expect sum_of([]).compare(sum_of([])) == 0
}

test "a difference counts, however small it is" {
  most = Int.max_value()
  (smaller, larger) = each(
    (sum_of([]), sum_of([(1, most)])),
    (sum_of([(1, most)]), sum_of([(2, most)])),
    (sum_of([(most, most - 1)]), sum_of([(most - 1, most - 2)])),
    (sum_of([(most, 1)]), sum_of([(most, 1), (1, most)])),
  )

  expect smaller.compare(larger) == -1 and larger.compare(smaller) == 1
}

test "a score falls when a total stops counting" {
  var score = sum_of([(9, 1), (1, 2)])
  expect not score.narrow(_ => true)
  expect score.narrow(total => total == 1)
  expect score.compare(sum_of([(1, 2)])) == 0
}

test "a score that's too large for a rough sum is still compared" {
  huge: (Positive, Positive) = (Int.max_value(), 1)
  score = sum_of(List.filled(5000, huge))
  expect score.rough is none
  expect score.compare(sum_of(List.filled(each(1, 4999), huge))) == 1
}
