// What a plan promises, for the claims to use. Like the figures, each promise is judged by the
// survey, the ranges and the records as they stand, and not by a tally or by what the plan shows.
// Only the broken rules are read from an entry, since a caller's own rule may never return. A
// Ledger claims that those are current.

import ./entries { Entry }
import ./figures { effect }
import ./plans { Effect, Pick, Plan }
import ./ranges { Range }
import ./surveys { Survey }
import ./totals { Total }

pub spec fn is_listed(entry: Entry, picks: [Pick]) -> Bool {
  any pick in picks { pick.id == entry.record.id }
}

pub spec fn unlisted_effect(total: Total, picks: [Pick], ranges: [Range], entries: [Entry]) -> Int {
  entries.sum(entry => if is_listed(entry, picks) {
    0
  } else {
    effect(total, entry, ranges, entries)
  })
}

pub spec fn is_outside(total: Total, picks: [Pick], ranges: [Range], entries: [Entry]) -> Bool {
  unlisted_effect(total, picks, ranges, entries) > figures.tolerance_of(total, entries)
}

// The budget is never overspent. It's only said to have run out when all of it is used, and there's
// something to name.
pub spec fn keeps_to_budget(plan: Plan, reviews_left: Int) -> Bool {
  match plan.outcome {
    :enough => plan.picks.size <= reviews_left
    :out_of_budget(shortfall) =>
      plan.picks.size == reviews_left and shortfall.totals.size + shortfall.rule_breakers.size > 0
  }
}

pub spec fn asks_for_nothing_twice(picks: [Pick], entries: [Entry]) -> Bool {
  picks.all_distinct(pick => pick.id)
    and every entry in entries { not (entry.is_reviewed and is_listed(entry, picks)) }
}

// Each pick is a record, with the rules that it breaks, its effects and whether it's put off.
pub spec fn gives_true_reasons(
  picks: [Pick],
  survey: Survey,
  ranges: [Range],
  entries: [Entry],
) -> Bool {
  every pick in picks {
    any entry in entries { is_pick_of(pick, entry, survey, ranges, entries) }
  }
}

pub spec fn is_pick_of(
  pick: Pick,
  entry: Entry,
  survey: Survey,
  ranges: [Range],
  entries: [Entry],
) -> Bool {
  pick.id == entry.record.id
    and pick.broken_rules == entry.broken_rules
    and pick.is_put_off == entry.is_put_off
    and are_effects_of(pick.effects, entry, survey.totals, ranges, entries)
}

pub spec fn are_effects_of(
  effects: [Effect],
  entry: Entry,
  totals: [Total],
  ranges: [Range],
  entries: [Entry],
) -> Bool {
  (every shown in effects {
    shown.size > 0 and any total in totals { is_effect_on(shown, total, entry, ranges, entries) }
  })
    and every total in totals {
      effect(total, entry, ranges, entries) == 0
        or any shown in effects { is_effect_on(shown, total, entry, ranges, entries) }
    }
}

pub spec fn is_effect_on(
  shown: Effect,
  total: Total,
  entry: Entry,
  ranges: [Range],
  entries: [Entry],
) -> Bool {
  shown.total == total.name and shown.size.units == effect(total, entry, ranges, entries)
}

// Every record that breaks a rule is ahead of any pick that doesn't.
pub spec fn puts_breakers_first(picks: [Pick], entries: [Entry]) -> Bool {
  every rank, pick in picks {
    pick.broken_rules.size > 0 or every entry in entries {
      if entry.breaks_a_rule() { is_listed(entry, picks[..rank]) }
    }
  }
}

// Only put-off records come after one that's put off and breaks no rule.
pub spec fn puts_last_resorts_last(picks: [Pick]) -> Bool {
  every rank, pick in picks {
    pick.is_put_off
      or every earlier in picks[..rank] { not earlier.is_put_off or earlier.broken_rules.size > 0 }
  }
}

// A record that breaks no rule is listed only for a total that the picks before it leave outside,
// and that it's the right kind of record for.
pub spec fn stops_when_totals_fit(
  picks: [Pick],
  survey: Survey,
  ranges: [Range],
  entries: [Entry],
) -> Bool {
  every rank, pick in picks {
    every entry in entries {
      if entry.record.id == pick.id {
        is_worth_a_review(entry, picks[..rank], survey, ranges, entries)
      }
    }
  }
}

pub spec fn is_worth_a_review(
  entry: Entry,
  earlier: [Pick],
  survey: Survey,
  ranges: [Range],
  entries: [Entry],
) -> Bool {
  entry.breaks_a_rule() or any total in survey.totals {
    effect(total, entry, ranges, entries) > 0
      and is_outside(total, earlier, ranges, entries)
      and is_right_kind_for(total, entry, earlier, ranges, entries)
  }
}

// A put-off record is only for a total that the others couldn't make fit. Those others aren't
// listed in a vain attempt to, but only while their own effects are too much for it.
pub spec fn is_right_kind_for(
  total: Total,
  entry: Entry,
  earlier: [Pick],
  ranges: [Range],
  entries: [Entry],
) -> Bool {
  tolerance = figures.tolerance_of(total, entries)
  put_off = figures.last_resorts_effect(total, ranges, entries)
  if entry.is_put_off { return put_off > tolerance }
  put_off <= tolerance or unlisted_effect(total, earlier, ranges, entries) - put_off > tolerance
}

pub spec fn shows_current_figures(
  plan: Plan,
  totals: [Total],
  ranges: [Range],
  entries: [Entry],
) -> Bool {
  plan.standings.size == totals.size and every at, total in totals {
    standing = plan.standings[at]
    standing.total == total.name
      and figures.is_estimate_of(standing.estimate, figures.exact_reported_sum(total, entries))
      and standing.tolerance.units == figures.tolerance_of(total, entries)
      and standing.effect_now.units == figures.summed_effects(total, ranges, entries)
      and standing.trusted.units == figures.summed_trusted(total, ranges, entries)
      and standing.effect_after.units == unlisted_effect(total, plan.picks, ranges, entries)
  }
}

// Every total that the picks leave outside its tolerance is named, and no other is.
pub spec fn names_totals_outside(
  plan: Plan,
  totals: [Total],
  ranges: [Range],
  entries: [Entry],
) -> Bool {
  named: [Text] = if plan.outcome is :out_of_budget(shortfall) { shortfall.totals } else { [] }
  (every total in totals {
    named.has(total.name) or not is_outside(total, plan.picks, ranges, entries)
  })
    and every name in named {
      any total in totals {
        total.name == name and is_outside(total, plan.picks, ranges, entries)
      }
    }
}

// Every unlisted record that breaks a rule is named once, and no other is named.
pub spec fn names_breakers_left(plan: Plan, entries: [Entry]) -> Bool {
  named: [Text] = if plan.outcome is :out_of_budget(shortfall) {
    shortfall.rule_breakers
  } else {
    []
  }

  named.all_distinct(id => id)
    and (every id in named {
      any entry in entries { entry.record.id == id }
    })
    and every entry in entries {
      named.has(entry.record.id) == (entry.breaks_a_rule() and not is_listed(entry, plan.picks))
    }
}

// Every unlisted record that's put off, breaks no rule and has an effect on a total that the picks
// leave outside is named once, and no other is named.
pub spec fn names_put_off_left(
  plan: Plan,
  totals: [Total],
  ranges: [Range],
  entries: [Entry],
) -> Bool {
  named: [Text] = if plan.outcome is :out_of_budget(shortfall) { shortfall.put_off } else { [] }
  named.all_distinct(id => id)
    and (every id in named {
      any entry in entries { entry.record.id == id }
    })
    and every entry in entries {
      named.has(entry.record.id)
        == (entry.is_put_off
          and not entry.breaks_a_rule()
          and not is_listed(entry, plan.picks)
          and any total in totals {
            effect(total, entry, ranges, entries) > 0
              and is_outside(total, plan.picks, ranges, entries)
          })
    }
}
