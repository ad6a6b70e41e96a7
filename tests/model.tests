// Compares the package with a slow model, which works every figure out afresh from the records.

import big { Integer }
import random
import triage {
  Amount, Condition, Effect, Magnitude, Pick, Plan, Problem, Range, Record, Review, Shortfall,
  Standing, Survey, Total,
}
import ./calls { Call, refusal_of }
import ./generators {
  Grain, groups, misspelled, random_call, random_groups, random_ranges, random_record,
  random_survey, random_trim, random_variable, variables,
}

// A weight times an amount has ten places, which is six more than an Amount.
const million = 1_000_000

// `ordinary` has the variables whose values are ordinary, once the row has been judged.
data Row { record: Record, is_done: Bool, is_put_off: Bool = false, ordinary: List<Text> = [] }

fn Row.weighted(self, total: Total, values: Map<Text, Amount>) -> Int {
  if total.groups.any(group => not @record.groups.has(group)) { return 0 }
  (values.get(total.variable) else 0).units * @record.weight.units
}

fn Row.gap(self, total: Total) -> Amount {
  if @is_done { return 0 }
  shift = @weighted(total, @record.reported) - @weighted(total, @record.expected)
  Amount.units(shift.abs().ceil_div(million))
}

fn Row.is_trusted(self, total: Total, rows: [Row]) -> Bool {
  @ordinary.has(total.variable) and not (@gap(total) > tolerance(rows, total))
}

fn Row.effect(self, total: Total, rows: [Row]) -> Amount {
  if @is_trusted(total, rows) { 0 } else { @gap(total) }
}

fn Row.value(self, variable: Str) -> Amount { @record.reported.get(variable) else 0 }

fn Row.breaks(self, condition: Condition) -> Bool {
  match condition {
    :required(variable) => @record.reported.get(variable) is none
    :at_least(variable, minimum) => @value(variable) < minimum
    :at_most(variable, maximum) => @value(variable) > maximum
    :no_more_than(part, whole) => @value(part) > @value(whole)
    :add_up_to(parts, whole) => parts.sum(part => @value(part)) != @value(whole)
    :custom(holds) => not holds(@record)
  }
}

fn Row.broken_rules(self, survey: Survey) -> List<Text> {
  survey.rules.filter(rule => @breaks(rule.condition)).map(rule => rule.name)
}

fn Row.is_broken(self, survey: Survey) -> Bool { not @broken_rules(survey).is_empty() }

// A change in percent, as a fraction with a positive bottom.
data Change { top: Int, bottom: Int }

fn Change.of_percent(percent: Amount) -> Change { Change { top: percent.units, bottom: 10_000 } }

fn Change.is_below(self, other: Change) -> Bool { @top * other.bottom < other.top * @bottom }

fn Row.change(self, variable: Str) -> Change? {
  reported = try @record.reported.get(variable)
  expected = try @record.expected.get(variable)
  if expected == 0 { return none }
  Change { top: 100 * (reported - expected).units, bottom: expected.units.abs() }
}

fn Row.is_ordinary(self, variable: Str, ranges: [Range]) -> Bool {
  own = ranges.filter(range => range.variable == variable)
  range =
    own.first_where(range => range.groups.all(group => @record.groups.has(group))) else return false
  reported = @record.reported.get(variable) else return false
  change = @change(variable) else return reported >= 0 and reported <= range.limit
  not change.is_below(Change.of_percent(range.lowest))
    and not Change.of_percent(range.highest).is_below(change)
}

fn judged(rows: [Row], survey: Survey, ranges: [Range]) -> List<Row> {
  rows.map(row => {
    ordinary = variables.filter(name => not row.is_broken(survey) and row.is_ordinary(name, ranges))
    Row { ..row, ordinary }
  })
}

fn estimate(rows: [Row], total: Total) -> Amount {
  sum = rows.sum(row => row.weighted(total, row.record.reported))
  below = sum.floor_div(million)
  rest = sum.floor_mod(million)
  goes_up = rest > million / 2 or (rest == million / 2 and below % 2 != 0)
  Amount.units(if goes_up { below + 1 } else { below })
}

fn share(size: Int, percent: Amount) -> Amount {
  Amount.units(Int(i128(size.abs()) * percent.units / (million * million)))
}

fn tolerance(rows: [Row], total: Total) -> Amount {
  size = rows.sum(row => {
    row.weighted(total, if row.is_done { row.record.reported } else { row.record.expected })
  })

  match total.tolerance {
    :absolute(amount) => amount
    :percent(percent) => share(size, percent)
    :percent_with_floor(percent, floor) => if share(size, percent) < floor {
      floor
    } else {
      share(size, percent)
    }
  }
}

fn remaining(rows: [Row], listed: [Row], total: Total) -> Amount {
  rows.sum(row => if row.is_done or listed.has(row) { Amount(0) } else { row.effect(total, rows) })
}

fn outside(rows: [Row], listed: [Row], totals: [Total]) -> List<Total> {
  totals.filter(total => remaining(rows, listed, total) > tolerance(rows, total))
}

// The sum of effect ÷ tolerance, times the product of all the tolerances, so that it's exact.
fn score(row: Row, rows: [Row], totals: [Total]) -> Integer {
  tolerances = totals.map(total => max(tolerance(rows, total).units, 1))
  var sum = Integer.from_int(0)
  for at, total in totals {
    var term = Integer.from_int(row.effect(total, rows).units)
    for other in tolerances[..at] + tolerances[at + 1..] { term = term.mul_int(other) }
    sum = sum.add(term)
  }

  sum
}

// The sort is stable, so a tie goes to the row that was added first.
fn ranked(candidates: [Row], rows: [Row], totals: [Total]) -> List<Row> {
  var scored = candidates.map(row => (row, score(row, rows, totals)))
  scored.sort_with((a, b) => a.1.compare(b.1) > 0)
  scored.map(((row, _)) => row)
}

fn is_open_to_others(rows: [Row], listed: [Row], put_off: [Row], total: Total) -> Bool {
  allowed = tolerance(rows, total)
  if put_off.sum(row => row.effect(total, rows)) > allowed {
    remaining(rows, listed + put_off, total) > allowed
  } else {
    remaining(rows, listed, total) > allowed
  }
}

fn needed_rows(rows: [Row], survey: Survey) -> List<Row> {
  totals = survey.totals
  breakers = rows.filter(row => row.is_broken(survey))
  var needed = ranked(breakers.filter(row => not row.is_put_off), rows, totals)
  needed += ranked(breakers.filter(row => row.is_put_off), rows, totals)

  put_off = rows.filter(row => row.is_put_off and not needed.has(row))
  loop {
    open = totals.filter(total => is_open_to_others(rows, needed, put_off, total))
    if open.is_empty() { break }
    waiting = rows.filter(row => not row.is_done and not row.is_put_off and not needed.has(row))
    needed.push(ranked(waiting, rows, open)[0])
  }

  loop {
    open = outside(rows, needed, totals)
    if open.is_empty() { return needed }
    needed.push(ranked(put_off.filter(row => not needed.has(row)), rows, open)[0])
  }
}

fn Row.pick(self, survey: Survey, rows: [Row]) -> Pick {
  moved = survey.totals.filter(total => not @is_done and @effect(total, rows) > 0)
  Pick {
    id: @record.id,
    broken_rules: @broken_rules(survey),
    effects: moved.map(total => Effect { total: total.name, size: @effect(total, rows) }),
    is_put_off: @is_put_off,
  }
}

fn model_plan(rows: [Row], survey: Survey, budget: Int) -> Plan {
  totals = survey.totals
  var listed = needed_rows(rows, survey), left_over = List<Row>()
  while listed.size + rows.count(row => row.is_done) > budget and listed.pop() is some(last) {
    left_over.insert(0, last)
  }

  named = outside(rows, listed, totals)
  waiting = rows.filter(row => row.is_put_off and not row.is_broken(survey) and not listed.has(row))
  put_off = waiting.filter(row => named.any(total => row.effect(total, rows) > 0))
  shortfall = Shortfall {
    totals: named.map(total => total.name),
    rule_breakers: left_over.filter(row => row.is_broken(survey)).map(row => row.record.id),
    put_off: ranked(put_off, rows, named).map(row => row.record.id),
    more_reviews: max(rows.count(row => row.is_done) + listed.size + left_over.size - budget, 0),
  }

  is_enough = shortfall.totals.is_empty() and shortfall.rule_breakers.is_empty()
  Plan {
    picks: listed.map(row => row.pick(survey, rows)),
    standings: totals.map(total => Standing {
      total: total.name,
      estimate: estimate(rows, total),
      tolerance: tolerance(rows, total),
      effect_now: remaining(rows, [], total),
      effect_after: remaining(rows, listed, total),
      trusted: rows.filter(row => row.is_trusted(total, rows)).sum(row => row.gap(total)),
    }),
    outcome: if is_enough { :enough } else { :out_of_budget(shortfall) },
  }
}

fn model_suggestion(
  rows: [Row],
  survey: Survey,
  variable: Text,
  within: [Text],
  trim: Amount,
) -> Range? {
  members = rows.filter(row => within.all(group => row.record.groups.has(group)))
  var changes =
    members.filter(row => not row.is_broken(survey)).filter_map(row => row.change(variable))
  changes.sort_with((a, b) => a.is_below(b))
  for _ in 0..changes.size * trim.units / million {
    _ = changes.remove(0)
    _ = changes.pop()
  }

  first = try changes.first()
  last = try changes.last()
  Range {
    variable,
    groups: within,
    lowest: Amount.units((first.top * 10_000).floor_div(first.bottom)),
    highest: Amount.units((last.top * 10_000).ceil_div(last.bottom)),
  }
}

data Model { survey: Survey, budget: Size, ranges: List<Range> = [], rows: List<Row> = [] }

// Returns why the call is refused, if it is.
fn Model.apply(edit self, call: Call) -> Problem? {
  match call {
    :add(record) => {
      if @position(record.id) is not none { return :duplicate_record(record.id) }
      if misspelling_in(record) is some(problem) { return problem }
      @rows.push(Row { record, is_done: false })
    }
    :confirm(id) => return @correct(id, [])
    :correct(id, changes) => return @correct(id, changes)
    :correct_record(record) => return @settle(record)
    :set_budget(budget) => @budget = budget
    :set_ranges(ranges) => {
      for at, range in ranges {
        if range.variable == misspelled { return :unknown_variable(misspelled) }
        if range.groups.has(misspelled) { return :unknown_group(misspelled) }
        if range.lowest > range.highest { return :reversed_range(at) }
      }

      @ranges = ranges
    }
    :put_off(id) => {
      at = @position(id) else return :unknown_record(id)
      if not @rows[at].is_done { @rows[at].is_put_off = true }
    }
    :bring_back(id) => {
      at = @position(id) else return :unknown_record(id)
      @rows[at].is_put_off = false
    }
  }

  none
}

fn Model.position(self, id: Str) -> Size? { @rows.find_where(row => row.record.id == id) }

fn Model.correct(edit self, id: Str, changes: [(Text, Amount?)]) -> Problem? {
  at = @position(id) else return :unknown_record(id)
  if changes.any(change => change.0 == misspelled) { return :unknown_variable(misspelled) }
  before = @rows[at].record
  var reported = Map<Text, Amount>()
  for variable in variables {
    last = changes.last_where(change => change.0 == variable)
    latest = if last is some(change) { change.1 } else { before.reported.get(variable) }
    if latest is some(value) { reported[variable] = value }
  }

  @settle(Record { ..before, reported })
}

fn Model.settle(edit self, record: Record) -> Problem? {
  at = @position(record.id) else return :unknown_record(record.id)
  if misspelling_in(record) is some(problem) { return problem }
  row = Row { record, is_done: true }
  if row.is_broken(@survey) { return :breaks_rules(row.broken_rules(@survey)) }
  @rows[at] = row
  none
}

fn misspelling_in(record: Record) -> Problem? {
  if record.reported.has(misspelled) or record.expected.has(misspelled) {
    return :unknown_variable(misspelled)
  }

  if record.groups.has(misspelled) { :unknown_group(misspelled) } else { none }
}

test "a review matches the model after every call" (seed: u32, grain: Grain) {
  var rng = random.new(seed)
  survey = random_survey(edit rng, grain, rng.below(7))
  var model = Model { survey, budget: rng.below(24) }
  var review = Review(survey, model.budget)
  for _ in 0..60 {
    call = random_call(edit rng, grain, model.rows.size)
    expect refusal_of(edit review, call) == model.apply(call)
    rows = judged(model.rows, survey, model.ranges)
    expect review.plan() == model_plan(rows, survey, model.budget)
    expect review.reviews_left() == max(model.budget - model.rows.count(row => row.is_done), 0)
    for row in rows {
      expect review.record(row.record.id) == row.record
      expect review.effects(row.record.id) == row.pick(survey, rows).effects
    }

    variable = random_variable(edit rng)
    within = random_groups(edit rng, 2)
    trim = random_trim(edit rng)
    expect review.suggest_range(variable, within, trim)
      == model_suggestion(rows, survey, variable, within, trim)
  }
}

// Such records have long scores that fall again and again, and that tie at once or only later.
test "records that are alike match the model, with many totals" (seed: u32, grain: Grain) {
  set_time_limit(120s)
  var rng = random.new(seed)
  totals = List.filled_by(60, number => Total {
    name: "total {number}",
    variable: random_variable(edit rng),
    groups: if rng.chance(0.2) { random_groups(edit rng, 1) } else { [] },
    tolerance: :percent(Magnitude(Amount(rng.below(100)))),
  })

  survey = Survey { variables, groups, totals }
  var model = Model { survey, budget: 6 + rng.below(12) }
  var review = Review(survey, model.budget)
  expected = Map.of(variables, variable => (variable, grain.amount * (1 + rng.below(9))))
  for number in 0..14 {
    var record = Record { id: "{number}", reported: Map(), expected }
    if rng.chance(0.3) { record.groups = random_groups(edit rng, 1) }
    if rng.chance(0.3) { record.reported[random_variable(edit rng)] = 0.0001 }
    var calls: List<Call> = [:add(record)]
    if rng.chance(0.2) { calls.push(:put_off(record.id)) }
    for call in calls { expect refusal_of(edit review, call) == model.apply(call) }
  }

  expect review.plan() == model_plan(model.rows, survey, model.budget)
}

test "with one total, no shorter list would do" (seed: u32, grain: Grain) {
  var rng = random.new(seed)
  survey = random_survey(edit rng, grain, 1)
  drawn = List.filled_by(8, number => {
    Row { record: random_record(edit rng, grain, "{number}"), is_done: false }
  })

  var model = Model { survey, budget: drawn.size }
  var review = Review(survey, model.budget)
  if each(false, true) {
    call = Call.set_ranges(random_ranges(edit rng, grain))
    expect refusal_of(edit review, call) == model.apply(call)
  }

  rows = judged(drawn, survey, model.ranges)
  for row in rows { review.add(row.record) }
  length = review.plan().picks.size

  var lists: List<List<Row>> = [rows.filter(row => row.is_broken(survey))]
  for row in rows {
    if not row.is_broken(survey) { lists += lists.map(list => list + [row]) }
  }

  expect lists.all(list => list.size >= length or not outside(rows, list, survey.totals).is_empty())
}
