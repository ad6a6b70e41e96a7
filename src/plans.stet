// The review list that a budget allows, and where it leaves each total.

import ./entries { Entry }
import ./ledgers { Ledger }
import ./records { Amount, Magnitude }
import ./selection { effect_left, is_choice, remaining_after, select }
import ./totals { Total }

pub data Plan {
  // The records to check, most urgent first.
  picks: List<Pick>,
  // One for each total, in the survey's order.
  standings: List<Standing>,
  outcome: Outcome,
}

pub data Pick { id: Text, broken_rules: List<Text>, effects: List<Effect> }

// How far a record's likely error could move the total with this name.
pub data Effect { total: Text, size: Magnitude }

pub data Standing {
  total: Text,
  // The weighted sum of the values as they're reported now.
  estimate: Amount,
  tolerance: Magnitude,
  // The summed effects of the records that haven't been reviewed.
  effect_now: Magnitude,
  // What will be left of that once the picks have been reviewed too.
  effect_after: Magnitude,
}

pub type Outcome =
  // The picks include every record that breaks a rule, and leave every total within its tolerance.
  | enough
  | out_of_budget(Shortfall)

pub data Shortfall {
  // The name of every total that the picks leave outside its tolerance.
  totals: List<Text>,
  // The id of every record that breaks a rule and didn't fit on the list, most urgent first.
  rule_breakers: List<Text>,
  // How much larger the budget would have to be.
  more_reviews: Size,
}

pub fn plan(ledger: Ledger, reviews_left: Size) -> Plan {
  spec entries = ledger.entries

  // The budget is never overspent, and is only said to have run out when all of it is used.
  claim result.picks.size <= reviews_left
  claim result.outcome is :enough or result.picks.size == reviews_left

  // Nobody is asked to check a record twice.
  claim result.picks.all_distinct(pick => pick.id)
  claim every entry in entries {
    if entry.is_reviewed { not is_listed(entry, result.picks) }
  }

  // A record that breaks a rule is ahead of every pick that doesn't, and is never dropped in
  // silence.
  claim every pick in result.picks {
    any entry in entries {
      entry.record.id == pick.id and entry.broken_rules == pick.broken_rules
    }
  }

  claim every rank, pick in result.picks {
    if pick.broken_rules.is_empty() {
      every entry in entries {
        if entry.breaks_a_rule() { is_listed(entry, result.picks[..rank]) }
      }
    }
  }

  claim every entry in entries {
    if entry.breaks_a_rule() and not is_listed(entry, result.picks) {
      result.outcome is :out_of_budget(shortfall) and shortfall.rule_breakers.has(entry.record.id)
    }
  }

  // Every total that the picks leave outside its tolerance is named, and no other is.
  claim result.standings.size == ledger.survey.totals.size
  claim every total, standing in result.standings {
    standing.total == ledger.survey.totals[total].name
      and standing.tolerance == ledger.tallies[total].tolerance
      and standing.effect_after.units == unlisted_effect(result.picks, entries, total)
  }

  claim every standing in result.standings {
    if standing.effect_after > standing.tolerance {
      result.outcome is :out_of_budget(shortfall) and shortfall.totals.has(standing.total)
    }
  }

  claim if result.outcome is :out_of_budget(shortfall) {
    every name in shortfall.totals {
      any standing in result.standings {
        standing.total == name and standing.effect_after > standing.tolerance
      }
    }
  }

  // Whatever the other records say, none that's off the list can move a total by more than is
  // stated.
  claim every entry in entries {
    is_listed(entry, result.picks) or every total, standing in result.standings {
      entry.effect_on(total) <= standing.effect_after
    }
  }

  needed = select(ledger.entries, ledger.tallies)
  prove every position in needed { not entries[position].is_reviewed }
  listed = needed.first_items(reviews_left)
  standings = standings_after(listed, ledger)
  picks = listed.map(position => pick_of(ledger.entries[position], ledger.survey.totals))
  proof ids_stand_for_positions(picks, listed, entries)
  Plan { picks, outcome: outcome(needed[listed.size..], ledger.entries, standings), standings }
}

// Lists the totals that the entry could move, in the survey's order.
pub fn effects(entry: Entry, totals: [Total]) -> List<Effect> {
  entry.contributions
    .map((total, contribution) => Effect { total: totals[total].name, size: contribution.effect })
    .filter(effect => effect.size > 0)
}

fn pick_of(entry: Entry, totals: [Total]) -> Pick {
  Pick { id: entry.record.id, broken_rules: entry.broken_rules, effects: effects(entry, totals) }
}

fn standings_after(listed: [Size], ledger: Ledger) -> List<Standing> {
  proved require is_choice(listed, ledger.entries)

  remaining = remaining_after(listed, ledger.entries, ledger.tallies)
  List.filled_by(ledger.tallies.size, total => Standing {
    total: ledger.survey.totals[total].name,
    estimate: ledger.tallies[total].estimate,
    tolerance: ledger.tallies[total].tolerance,
    effect_now: ledger.tallies[total].sum.effect,
    effect_after: remaining[total],
  })
}

fn outcome(left_over: [Size], entries: [Entry], standings: [Standing]) -> Outcome {
  if left_over.is_empty() { return :enough }
  outside = standings.filter(standing => standing.effect_after > standing.tolerance)
  breakers = left_over.filter(position => entries[position].breaks_a_rule())
  :out_of_budget(Shortfall {
    totals: outside.map(standing => standing.total),
    rule_breakers: breakers.map(position => entries[position].record.id),
    more_reviews: left_over.size,
  })
}

// The claims above are written in these terms.

spec fn is_listed(entry: Entry, picks: [Pick]) -> Bool {
  any pick in picks { pick.id == entry.record.id }
}

spec fn unlisted_effect(picks: [Pick], entries: [Entry], total: Size) -> Int {
  entries.sum(entry => if is_listed(entry, picks) { 0 } else { entry.effect_on(total).units })
}

proof fn ids_stand_for_positions(picks: [Pick], listed: [Size], entries: [Entry]) {
  require every at, entry in entries {
    is_listed(entry, picks) == any position in listed { position == at }
  }

  claim every total: Size {
    unlisted_effect(picks, entries, total) == effect_left(listed, entries, total)
  }

  if entries.size > 0 {
    ids_stand_for_positions(picks, listed, entries[..entries.size - 1])
  }
}
