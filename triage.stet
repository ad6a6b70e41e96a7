// Ranks suspicious records by how far their likely errors could move published totals, and picks
// how many a person should check.
//
// Make a Review of a Survey, add its records, and ask for a plan. Pass each result of an inspection
// to `confirm` or `correct`, and ask again.

pub module

// Weights and amounts come from outside, so every sum and index has to be proved safe.
must only panic explicitly

import ./src/ledgers { Ledger }
import ./src/plans
import ./src/problems
import ./src/promises
import ./src/ranges
import ./src/records
import ./src/rules
import ./src/suggestions
import ./src/surveys
import ./src/totals

pub type Amount = records.Amount
pub type Magnitude = records.Magnitude
pub type Weight = records.Weight
pub type Record = records.Record

pub type Survey = surveys.Survey
pub type Total = totals.Total
pub type Tolerance = totals.Tolerance
pub type Rule = rules.Rule
pub type Condition = rules.Condition
pub type Range = ranges.Range

pub type Plan = plans.Plan
pub type Pick = plans.Pick
pub type Effect = plans.Effect
pub type Standing = plans.Standing
pub type Outcome = plans.Outcome
pub type Shortfall = plans.Shortfall

pub type Problem = problems.Problem

// One period's records, and the reviews that have been done so far. A call that fails changes
// nothing.
pub type Review {
  // How many records can be inspected in all, counting those that already have been. It can be
  // changed at any time.
  pub budget: Size,
  ledger: Ledger,
}

pub fn Review.new(take survey: Survey, budget: Size) -> Review fails Problem {
  claim never panics
  claim succeeds == (old survey).is_valid()
  claim if succeeds {
    result.budget == budget
      and identical(result.ledger.survey(), old survey)
      and result.ledger.ranges.list.is_empty()
      and result.ledger.entries.is_empty()
  }

  Review { budget, ledger: Ledger(survey) }
}

// Takes in a record. One that arrives after reviews have begun competes for what's left of the
// budget.
pub fn Review.add(edit self, take record: Record) fails Problem {
  claim succeeds == (old @ledger).can_add(old record)
  claim if fails { identical(self, old self) }
  claim if succeeds {
    @ledger.has_added(old record, old @ledger) and @budget == old @budget
  }

  @ledger.add(record)
}

// Replaces the ranges of ordinary change, and keeps the records, the reviews and the budget. A
// value is judged only by the first range for its variable whose groups its record is all in.
pub fn Review.set_ranges(edit self, take list: List<Range>) fails Problem {
  claim succeeds == ranges.are_valid(old list, @ledger.survey())
  claim if fails { identical(self, old self) }
  claim if succeeds {
    @ledger.has_set_ranges(old list, old @ledger) and @budget == old @budget
  }

  @ledger.set_ranges(list)
}

// Suggests a range from the changes of the records in all of these groups, less `trim` percent of
// them at each end. Returns none if there are no changes. It only counts once it's been set.
pub fn Review.suggest_range(self, variable: Str, groups: [Text] = [], trim: Amount) -> Range?
    fails Problem {
  claim succeeds == suggestions.can_suggest(@ledger, variable, groups, trim)
  claim if succeeds {
    suggestions.is_suggestion(result, variable, groups, trim, @ledger.entries)
  }

  suggestions.suggest(@ledger, variable, groups, trim)
}

// Ranks the records as they stand now, and lists as many as are needed or the budget has left.
pub fn Review.plan(self) -> Plan {
  spec entries = @ledger.entries
  spec survey = @ledger.survey()
  spec reviews_left = max(@budget - entries.count(entry => entry.is_reviewed), 0)

  claim terminates
  claim promises.keeps_to_budget(result, reviews_left)
  claim promises.asks_for_nothing_twice(result.picks, entries)
  claim promises.gives_true_reasons(result.picks, survey, @ledger.ranges.list, entries)
  claim promises.puts_breakers_first(result.picks, entries)
  claim promises.puts_last_resorts_last(result.picks)
  claim promises.stops_when_totals_fit(result.picks, survey, @ledger.ranges.list, entries)
  claim promises.shows_current_figures(result, survey.totals, @ledger.ranges.list, entries)
  claim promises.names_totals_outside(result, survey.totals, @ledger.ranges.list, entries)
  claim promises.names_breakers_left(result, entries)
  claim promises.names_put_off_left(result, survey.totals, @ledger.ranges.list, entries)

  // The laws in proved.stet are about that function, and this carries them over.
  claim if plans.plan(@ledger, @budget) returns made { result == made }

  plans.plan(@ledger, @budget)
}

// Notes that a person checked the record, and found it right as it stands.
pub fn Review.confirm(edit self, id: Str) fails Problem {
  claim succeeds
    == ((old @ledger).find(id) is some(before) and (old @ledger).can_settle(before.record))
  claim if fails { identical(self, old self) }
  claim if succeeds {
    (old @ledger).find(id) is some(before)
      and @ledger.has_settled(before.record, old @ledger)
      and @budget == old @budget
  }

  @correct_record(@record(id))
}

// Notes that a person checked the record, and found it right apart from these reported values. A
// value of none makes its variable blank.
pub fn Review.correct(edit self, id: Str, changes: [(Str, Amount?)]) fails Problem {
  claim succeeds
    == ((old @ledger).find(id) is some(before)
      and (every change in changes { @ledger.survey().variables.has(change.0) })
      and (old @ledger).can_settle(before.record.with_changes(changes)))
  claim if fails { identical(self, old self) }
  claim if succeeds {
    (old @ledger).find(id) is some(before)
      and @ledger.find(id) is some(after)
      and after.record.is_correction_of(before.record, changes)
      and @ledger.has_settled(after.record, old @ledger)
      and @budget == old @budget
  }

  record = @record(id)
  for (variable, _) in changes { @ledger.catalog.names.check_variable(variable) }
  @correct_record(record.with_changes(changes))
}

// Like `correct`, but replaces the whole record with this id, for when a weight or a group was
// wrong.
pub fn Review.correct_record(edit self, take record: Record) fails Problem {
  claim succeeds == (old @ledger).can_settle(old record)
  claim if fails { identical(self, old self) }
  claim if succeeds {
    @ledger.has_settled(old record, old @ledger) and @budget == old @budget
  }

  @ledger.settle(record)
}

// Makes a record a last resort, until it's reviewed or brought back. If it breaks a hard rule, it
// only goes behind the others that do. A record that's already reviewed is left as it is.
pub fn Review.put_off(edit self, id: Str) fails Problem {
  claim succeeds == ((old @ledger).find(id) is not none)
  claim if fails { identical(self, old self) }
  claim if succeeds {
    @ledger.has_set_put_off(id, true, old @ledger) and @budget == old @budget
  }

  @ledger.set_put_off(id, true)
}

// Undoes `put_off`. A record that isn't put off is left as it is.
pub fn Review.bring_back(edit self, id: Str) fails Problem {
  claim succeeds == ((old @ledger).find(id) is not none)
  claim if fails { identical(self, old self) }
  claim if succeeds {
    @ledger.has_set_put_off(id, false, old @ledger) and @budget == old @budget
  }

  @ledger.set_put_off(id, false)
}

// Returns a copy of a record, with any corrections.
pub fn Review.record(self, id: Str) -> Record fails Problem {
  claim if @ledger.find(id) is some(entry) {
    succeeds and identical(result, entry.record)
  } else {
    fails
  }

  @ledger.entries[@ledger.position_of(id)].record
}

// Returns a record's effect on every total that it could move, whether or not it's on the list. A
// gap that a total trusts is no effect.
pub fn Review.effects(self, id: Str) -> List<Effect> fails Problem {
  claim if @ledger.find(id) is some(entry) {
    succeeds
      and promises.are_effects_of(
        result,
        entry,
        @ledger.survey().totals,
        @ledger.ranges.list,
        @ledger.entries,
      )
  } else {
    fails
  }

  plans.effects(@ledger.position_of(id), @ledger)
}

// A record counts once, however often it's corrected. Corrections are still taken when this is 0,
// since refusing one would leave a known error in the totals.
pub fn Review.reviews_left(self) -> Size {
  claim result == max(@budget - @ledger.entries.count(entry => entry.is_reviewed), 0)

  max(@budget - @ledger.reviews_done(), 0)
}
