import ./shops { shop, shop_survey }

// "d" and "e" break the rule, and it takes "a" and "b" as well to make every total fit.
fn five_shops() -> Ledger {
  var ledger = Ledger(shop_survey(20, north: 10, south: 10))
  ledger.add(shop("a", "north", 160))
  ledger.add(shop("b", "south", 70))
  ledger.add(shop("c", "south", 104))
  ledger.add(shop("d", "north", -1, 1))
  ledger.add(shop("e", "north", -1, -1))
  ledger
}

test "with budget to spare, only the records that are needed are listed, each with its reasons" {
  result = plan(five_shops(), each(4, 50))
  expect result.outcome == :enough
  expect result.picks.map(pick => pick.id) == ["d", "e", "a", "b"]
  expect result.picks[1] == Pick { id: "e", broken_rules: ["not negative"], effects: [] }
  expect result.picks[3].effects
    == [Effect { total: "all", size: 30 }, Effect { total: "south", size: 30 }]
  expect result.standings[2]
    == Standing { total: "south", estimate: 174, tolerance: 10, effect_now: 34, effect_after: 4 }
}

test "when the budget runs out, the totals that are still outside are named" {
  expect plan(five_shops(), 3).outcome
    == :out_of_budget(Shortfall { totals: ["all", "south"], rule_breakers: [], more_reviews: 1 })
}

test "so are the records that break a rule and didn't fit" {
  result = plan(five_shops(), 0)
  expect result.picks == []
  expect result.outcome == :out_of_budget(Shortfall {
    totals: ["all", "north", "south"],
    rule_breakers: ["d", "e"],
    more_reviews: 4,
  })
}

test "a record that breaks a rule is a shortfall even if every total fits" {
  var ledger = Ledger(shop_survey(1000))
  ledger.add(shop("a", "north", -1))
  expect plan(ledger, 0).outcome
    == :out_of_budget(Shortfall { totals: [], rule_breakers: ["a"], more_reviews: 1 })
}

test "with no records there's nothing to review" {
  result = plan(Ledger(shop_survey(0)), 0)
  expect result.picks == [] and result.outcome == :enough
}
