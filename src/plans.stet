// The review list that a budget allows, and where it leaves each total.

import ./entries { Entry }
import ./ledgers { Ledger }
import ./records { Amount, Magnitude }
import ./selection { is_choice, remaining_after, select }
import ./totals { Total }

pub data Plan {
  // The records to check, most urgent first.
  picks: List<Pick>,
  // One for each total, in the survey's order.
  standings: List<Standing>,
  outcome: Outcome,
}

pub data Pick { id: Text, broken_rules: List<Text>, effects: List<Effect> }

// How far a record's likely error could move the total with this name.
pub data Effect { total: Text, size: Magnitude }

pub data Standing {
  total: Text,
  // The weighted sum of the values as they're reported now.
  estimate: Amount,
  tolerance: Magnitude,
  // The summed effects of the records that haven't been reviewed.
  effect_now: Magnitude,
  // What will be left of that once the picks have been reviewed too.
  effect_after: Magnitude,
}

pub type Outcome =
  // The picks include every record that breaks a rule, and leave every total within its tolerance.
  | enough
  | out_of_budget(Shortfall)

pub data Shortfall {
  // The name of every total that the picks leave outside its tolerance.
  totals: List<Text>,
  // The id of every record that breaks a rule and didn't fit on the list, most urgent first.
  rule_breakers: List<Text>,
  // How much larger the budget would have to be.
  more_reviews: Size,
}

pub fn plan(ledger: Ledger, reviews_left: Size) -> Plan {
  needed = select(ledger.entries, ledger.tallies)
  listed = needed.first_items(reviews_left)
  standings = standings_after(listed, ledger)
  Plan {
    picks: listed.map(position => pick(ledger.entries[position], ledger.survey.totals)),
    outcome: outcome(needed[listed.size..], ledger.entries, standings),
    standings,
  }
}

// Lists the totals that the entry could move, in the survey's order.
pub fn effects(entry: Entry, totals: [Total]) -> List<Effect> {
  entry.contributions
    .map((total, contribution) => Effect { total: totals[total].name, size: contribution.effect })
    .filter(effect => effect.size > 0)
}

fn pick(entry: Entry, totals: [Total]) -> Pick {
  Pick { id: entry.record.id, broken_rules: entry.broken_rules, effects: effects(entry, totals) }
}

fn standings_after(listed: [Size], ledger: Ledger) -> List<Standing> {
  proved require is_choice(listed, ledger.entries)

  remaining = remaining_after(listed, ledger.entries, ledger.tallies)
  List.filled_by(ledger.tallies.size, total => Standing {
    total: ledger.survey.totals[total].name,
    estimate: ledger.tallies[total].estimate,
    tolerance: ledger.tallies[total].tolerance,
    effect_now: ledger.tallies[total].sum.effect,
    effect_after: remaining[total],
  })
}

fn outcome(left_over: [Size], entries: [Entry], standings: [Standing]) -> Outcome {
  if left_over.is_empty() { return :enough }
  outside = standings.filter(standing => standing.effect_after > standing.tolerance)
  breakers = left_over.filter(position => entries[position].breaks_a_rule())
  :out_of_budget(Shortfall {
    totals: outside.map(standing => standing.total),
    rule_breakers: breakers.map(position => entries[position].record.id),
    more_reviews: left_over.size,
  })
}
