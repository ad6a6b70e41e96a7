// What a user can conclude from a plan, and how two plans compare.

import ./src/entries { Entry }
import ./src/figures { exact_expected, exact_reported, has_room }
import ./src/ledgers { Ledger }
import ./src/plans { Pick, plan }
import ./src/promises { is_listed }
import ./src/records { Magnitude, Record }
import ./src/totals { Total }

// Suppose that some records which nobody checks are wrong, and their expected values are the true
// ones. Whichever they are, a total that the plan didn't name is off by no more than its tolerance
// plus what it trusts.
pub proof fn no_error_hides(ledger: Ledger, budget: Size, at: Size, wrong_ids: [Text]) {
  require at < ledger.survey.totals.size

  spec total = ledger.survey.totals[at]
  spec tolerance = figures.tolerance_of(total, ledger.entries)

  claim if plan(ledger, budget) returns made {
    limit = (tolerance + made.standings[at].trusted.units) * figures.exact_per_unit
    (made.outcome is :out_of_budget(shortfall) and shortfall.totals.has(total.name))
      or -limit <= exact_error(total, made.picks, ledger.entries, wrong_ids) <= limit
  }
}

// A total with a floor is never held to less than that floor, or than the plain percent would allow
// it, and is always held to one of the two.
pub proof fn tolerance_is_floor_or_percent(ledger: Ledger, budget: Size, at: Size) {
  require at < ledger.survey.totals.size

  spec total = ledger.survey.totals[at]
  spec expected = figures.exact_expected_sum(total, ledger.entries)

  claim if plan(ledger, budget) returns made
      and total.tolerance is :percent_with_floor(percent, floor) {
    shown = made.standings[at].tolerance.units
    plain = figures.allowance(:percent(percent), expected)
    shown >= floor.units and shown >= plain and (shown == floor.units or shown == plain)
  }
}

// A total has room for the same records with a floor as without, so no floor changes what's refused
// as too large.
pub proof fn floor_leaves_the_same_room(
  total: Total,
  percent: Magnitude,
  floor: Magnitude,
  record: Record,
  is_reviewed: Bool,
  others: [Entry],
) {
  spec plain = Total { ..total, tolerance: :percent(percent) }
  spec floored = Total { ..total, tolerance: :percent_with_floor(percent, floor) }

  claim has_room(floored, record, is_reviewed, others)
    == has_room(plain, record, is_reviewed, others)
}

// Raising the budget by a shortfall's `more_reviews` is enough, and raising it by less isn't.
pub proof fn more_reviews_is_exact(ledger: Ledger, smaller: Size, larger: Size) {
  claim if plan(ledger, smaller) returns short and plan(ledger, larger) returns long {
    if short.outcome is :out_of_budget(shortfall) {
      (long.outcome is :enough) == (larger >= smaller + shortfall.more_reviews)
    }
  }
}

// Raising the budget only adds to the end of the list.
pub proof fn larger_budget_keeps_the_list(ledger: Ledger, smaller: Size, larger: Size) {
  require smaller <= larger
  claim if plan(ledger, smaller) returns short and plan(ledger, larger) returns long {
    short.picks.size <= long.picks.size
      and every rank, pick in short.picks { long.picks[rank].id == pick.id }
  }
}

spec fn exact_error(total: Total, picks: [Pick], entries: [Entry], wrong_ids: [Text]) -> Int {
  spec limit = unlisted_gaps(total, picks, entries) * figures.exact_per_unit
  claim -limit <= result <= limit

  entries.sum(entry => {
    if entry.is_reviewed or is_listed(entry, picks) or not wrong_ids.has(entry.record.id) {
      0
    } else {
      exact_reported(total, entry.record) - exact_expected(total, entry.record, is_reviewed: false)
    }
  })
}

spec fn unlisted_gaps(total: Total, picks: [Pick], entries: [Entry]) -> Int {
  entries.sum(entry => {
    if is_listed(entry, picks) { 0 } else { figures.gap(total, entry.record, entry.is_reviewed) }
  })
}
