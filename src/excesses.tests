fn effects_on(effects: [(Size, Magnitude)]) -> Score {
  Score(effects.map(((total, effect)) => Term { total, effect: effect.units, tolerance: 1 }))
}

test "totals are noted in the order that they come to fit, and one that just fits counts" {
  effects: List<Amount> = [30, 10, 15]
  balances = effects.map(effect => Balance { tolerance: 10, effect, trusted: 0 })
  var excesses = Excesses(effects, balances)
  expect excesses.amounts == [20, 0, 5] and not excesses.is_outside(1)

  excesses.deduct(effects_on([(0, 8), (2, 8)]))
  expect excesses.amounts == [12, 0, 0] and excesses.fitted == [2] and not excesses.all_fit()

  excesses.deduct(effects_on([(0, 12)]))
  expect excesses.fitted == [2, 0] and excesses.all_fit()
}
