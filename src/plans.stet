// The review list that a budget allows, and where it leaves each total.

part proofs/plans

import ./balances { Balance, are_balances_of, balances_of }
import ./choices { effect_after, effects_after, is_choice }
import ./entries { Entry }
import ./excesses { Excesses }
import ./figures { effect }
import ./ledgers { Ledger }
import ./promises { is_listed, is_worth_a_review, unlisted_effect }
import ./records { Amount, Magnitude }
import ./selection {
  has_breakers_first, has_last_resorts_last, is_called_for, last_resorts_effect, select,
}
import ./shortfalls { are_last_resorts_to_name, last_resorts_to_name }

pub data Plan {
  // The records to check, most urgent first.
  picks: List<Pick>,
  // One for each total, in the survey's order.
  standings: List<Standing>,
  outcome: Outcome,
}

pub data Pick {
  id: Text,
  broken_rules: List<Text>,
  effects: List<Effect>,
  is_put_off: Bool = false,
}

// How far a record's likely error could move the total with this name.
pub data Effect { total: Text, size: Magnitude }

pub data Standing {
  total: Text,
  // The weighted sum of the values as they're reported now.
  estimate: Amount,
  tolerance: Magnitude,
  // The summed effects of the records that haven't been reviewed.
  effect_now: Magnitude,
  // What will be left of that once the picks have been reviewed too.
  effect_after: Magnitude,
  // The summed gaps that are taken for ordinary change, and so aren't effects. It includes those of
  // the picks.
  trusted: Magnitude = 0,
}

pub type Outcome =
  // The picks include every record that breaks a rule, and leave every total within its tolerance.
  | enough
  | out_of_budget(Shortfall)

pub data Shortfall {
  // The name of every total that the picks leave outside its tolerance.
  totals: List<Text>,
  // The id of every record that breaks a rule and didn't fit on the list, most urgent first.
  rule_breakers: List<Text>,
  // The id of every other unlisted record that's put off and has an effect on one of those totals,
  // with the one that matters most to them first.
  put_off: List<Text> = [],
  // How much larger the budget would have to be.
  more_reviews: Size,
}

pub fn plan(ledger: Ledger, budget: Size) -> Plan {
  spec entries = ledger.entries
  spec survey = ledger.survey()
  spec ranges = ledger.ranges.list
  spec unspent = budget - entries.count(entry => entry.is_reviewed)
  spec reviews_left = max(unspent, 0)

  claim promises.keeps_to_budget(result, reviews_left)
  claim promises.asks_for_nothing_twice(result.picks, entries)
  claim promises.gives_true_reasons(result.picks, survey, ranges, entries)
  claim promises.puts_breakers_first(result.picks, entries)
  claim promises.puts_last_resorts_last(result.picks)
  claim promises.stops_when_totals_fit(result.picks, survey, ranges, entries)
  claim promises.shows_current_figures(result, survey.totals, ranges, entries)
  claim promises.names_totals_outside(result, survey.totals, ranges, entries)
  claim promises.names_breakers_left(result, entries)
  claim promises.names_put_off_left(result, survey.totals, ranges, entries)

  // The budget only says where the selection is cut.
  spec selection = select(entries, balances_of(entries, ledger.tallies))
  claim result.picks.size == min(selection.size, reviews_left)
  claim every rank, pick in result.picks { pick.id == entries[selection[rank]].record.id }
  claim if result.outcome is :out_of_budget(shortfall) {
    shortfall.more_reviews > 0 and unspent + shortfall.more_reviews == selection.size
  } else {
    selection.size <= reviews_left
  }

  // Whatever the other records say, none that's off the list has more effect on a total than is
  // stated.
  claim every entry in entries {
    is_listed(entry, result.picks) or every total, standing in result.standings {
      entry.effect_on(total, standing.tolerance) <= standing.effect_after
    }
  }

  balances = balances_of(ledger.entries, ledger.tallies)
  needed = select(ledger.entries, balances)
  done = ledger.reviews_done()
  listed = needed.first_items(max(budget - done, 0))
  after_picks = effects_after(listed, ledger.entries, balances)
  standings = standings_of(ledger, balances, after_picks)
  excesses = Excesses(after_picks, balances)
  put_off = last_resorts_to_name(listed, ledger.entries, balances, excesses)
  picks = listed.map(position => pick_of(position, ledger))
  proof ids_stand_for_positions(picks, listed, ledger)
  proof balances_are_true(ledger, balances)
  proof effects_after_agree(picks, listed, ledger)
  proof picks_are_needed(picks, listed, ledger, balances)
  proof breakers_stay_first(picks, needed, ledger, balances)
  proof last_resorts_stay_last(picks, needed, ledger)
  made = Plan {
    picks,
    outcome: outcome(
      needed[listed.size..],
      put_off,
      ledger.entries,
      standings,
      overspent: max(done - budget, 0),
    ),
    standings,
  }

  // The shortfall names all that the picks leave in doubt.
  proof totals_are_named(made, needed, ledger, balances)

  // That includes each record that breaks a rule and was cut off the list.
  proof breakers_are_named(made, needed, ledger, balances)
  proof shortfall_names_something(made, needed, ledger, balances)
  proof put_off_are_named(made, listed, put_off, ledger, balances, excesses)
  made
}

// Lists the totals that the entry at this position has an effect on, in the survey's order.
pub fn effects(position: Size, ledger: Ledger) -> List<Effect> {
  spec entries = ledger.entries

  proved require position < entries.size
  claim promises.are_effects_of(
    result,
    entries[position],
    ledger.survey().totals,
    ledger.ranges.list,
    entries,
  )

  entry = ledger.entries[position]
  prove every at, total in ledger.survey().totals {
    effect(total, entry, ledger.ranges.list, entries)
      == entry.effect_on(at, ledger.tallies[at].tolerance).units
  }

  entry.contributions
    .map((total, _) => Effect {
      total: ledger.survey().totals[total].name,
      size: entry.effect_on(total, ledger.tallies[total].tolerance),
    })
    .filter(shown => shown.size > 0)
}

fn pick_of(position: Size, ledger: Ledger) -> Pick {
  spec entries = ledger.entries

  proved require position < entries.size
  claim promises.is_pick_of(result, entries[position], ledger.survey(), ledger.ranges.list, entries)

  entry = ledger.entries[position]
  Pick {
    id: entry.record.id,
    broken_rules: entry.broken_rules,
    effects: effects(position, ledger),
    is_put_off: entry.is_put_off,
  }
}

fn standings_of(ledger: Ledger, balances: [Balance], after_picks: [Amount]) -> List<Standing> {
  proved require balances.size == ledger.tallies.size, after_picks.size == balances.size
  proved require every effect in after_picks { effect >= 0 }

  List.filled_by(ledger.tallies.size, total => Standing {
    total: ledger.survey().totals[total].name,
    estimate: ledger.tallies[total].estimate,
    tolerance: ledger.tallies[total].tolerance,
    effect_now: balances[total].effect,
    effect_after: after_picks[total],
    trusted: balances[total].trusted,
  })
}

fn outcome(
  left_over: [Size],
  put_off: [Size],
  entries: [Entry],
  standings: [Standing],
  overspent: Size,
) -> Outcome {
  proved require overspent <= entries.size, is_choice(put_off, entries)
  proved require is_choice(left_over, entries), entries.all_distinct(entry => entry.record.id)
  claim (result is :enough) == left_over.is_empty()
  claim if result is :out_of_budget(shortfall) {
    are_names_outside(shortfall.totals, standings)
      and are_breakers_among(shortfall.rule_breakers, left_over, entries)
      and are_ids_at(shortfall.put_off, put_off, entries)
      and shortfall.more_reviews == left_over.size + overspent
  }

  if left_over.is_empty() { return :enough }
  outside = standings.filter(standing => standing.effect_after > standing.tolerance)
  breakers = left_over.filter(position => entries[position].breaks_a_rule())
  :out_of_budget(Shortfall {
    totals: outside.map(standing => standing.total),
    rule_breakers: breakers.map(position => entries[position].record.id),
    put_off: put_off.map(position => entries[position].record.id),
    // A larger budget first has to cover any reviews that went beyond this one.
    more_reviews: left_over.size + overspent,
  })
}
