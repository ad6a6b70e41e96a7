// Compares the package with a slow model, which works every figure out afresh from the records.

import big { Integer }
import random { Rng }
import triage {
  Amount, Effect, Pick, Plan, Record, Review, Rule, Shortfall, Standing, Survey, Tolerance, Total,
  Weight,
}

// A weight times an amount has ten places, which is six more than an Amount.
const million = 1_000_000

data Row { record: Record, is_done: Bool }

fn Row.weighted(self, total: Total, values: Map<Text, Amount>) -> Int {
  if total.groups.any(group => not @record.groups.has(group)) { return 0 }
  (values.get(total.variable) else 0).units * @record.weight.units
}

fn Row.effect(self, total: Total) -> Amount {
  gap = @weighted(total, @record.reported) - @weighted(total, @record.expected)
  Amount.units(gap.abs().ceil_div(million))
}

fn Row.is_broken(self) -> Bool { (@record.reported.get("sales") else 0) < 0 }

fn estimate(rows: [Row], total: Total) -> Amount {
  sum = rows.sum(row => row.weighted(total, row.record.reported))
  below = sum.floor_div(million)
  rest = sum.floor_mod(million)
  goes_up = rest > million / 2 or (rest == million / 2 and below % 2 != 0)
  Amount.units(if goes_up { below + 1 } else { below })
}

fn tolerance(rows: [Row], total: Total) -> Amount {
  size = rows.sum(row => {
    row.weighted(total, if row.is_done { row.record.reported } else { row.record.expected })
  })

  match total.tolerance {
    :absolute(amount) => amount
    :percent(percent) => Amount.units(Int(i128(size.abs()) * percent.units / (million * million)))
  }
}

fn remaining(rows: [Row], listed: [Row], total: Total) -> Amount {
  rows.sum(row => if row.is_done or listed.has(row) { Amount(0) } else { row.effect(total) })
}

fn outside(rows: [Row], listed: [Row], totals: [Total]) -> List<Total> {
  totals.filter(total => remaining(rows, listed, total) > tolerance(rows, total))
}

// The sum of effect ÷ tolerance, times the product of all the tolerances, so that it's exact.
fn score(row: Row, rows: [Row], totals: [Total]) -> Integer {
  tolerances = totals.map(total => max(tolerance(rows, total).units, 1))
  var sum = Integer.from_int(0)
  for at, total in totals {
    var term = Integer.from_int(row.effect(total).units)
    for other in tolerances[..at] + tolerances[at + 1..] { term = term.mul_int(other) }
    sum = sum.add(term)
  }

  sum
}

// The sort is stable, so a tie goes to the row that was added first.
fn ranked(candidates: [Row], rows: [Row], totals: [Total]) -> List<Row> {
  var scored = candidates.map(row => (row, score(row, rows, totals)))
  scored.sort_with((a, b) => a.1.compare(b.1) > 0)
  scored.map(((row, _)) => row)
}

fn needed_rows(rows: [Row], totals: [Total]) -> List<Row> {
  var needed = ranked(rows.filter(row => row.is_broken()), rows, totals)
  loop {
    open = outside(rows, needed, totals)
    if open.is_empty() { return needed }
    waiting = rows.filter(row => not row.is_done and not needed.has(row))
    needed.push(ranked(waiting, rows, open)[0])
  }
}

fn Row.pick(self, totals: [Total]) -> Pick {
  moved = totals.filter(total => @effect(total) > 0)
  Pick {
    id: @record.id,
    broken_rules: if @is_broken() { ["not negative"] } else { [] },
    effects: moved.map(total => Effect { total: total.name, size: @effect(total) }),
  }
}

fn model_plan(rows: [Row], totals: [Total], budget: Int) -> Plan {
  var listed = needed_rows(rows, totals), left_over = List<Row>()
  while listed.size + rows.count(row => row.is_done) > budget and listed.pop() is some(last) {
    left_over.insert(0, last)
  }

  shortfall = Shortfall {
    totals: outside(rows, listed, totals).map(total => total.name),
    rule_breakers: left_over.filter(row => row.is_broken()).map(row => row.record.id),
    more_reviews: left_over.size,
  }

  is_enough = shortfall.totals.is_empty() and shortfall.rule_breakers.is_empty()
  Plan {
    picks: listed.map(row => row.pick(totals)),
    standings: totals.map(total => Standing {
      total: total.name,
      estimate: estimate(rows, total),
      tolerance: tolerance(rows, total),
      effect_now: remaining(rows, [], total),
      effect_after: remaining(rows, listed, total),
    }),
    outcome: if is_enough { :enough } else { :out_of_budget(shortfall) },
  }
}

const variables: List<Text> = ["sales", "profit"]
const groups: List<Text> = ["north", "food", "large"]

// A group may come up twice.
fn random_groups(edit rng: Rng, most: Int) -> List<Text> {
  List.filled_by(rng.below(most + 1), _ => groups[rng.below(groups.size)])
}

// A run draws a few multiples of these steps, so that there are ties and sums that just fit. The
// finer steps give products that have to be rounded, and `halves` often lands midway.
table Grain | amount: Amount | weight: Weight {
  whole     | 1              | 1
  tenths    | 1.1            | 1
  halves    | 0.0001         | 0.5
  tiny      | 0.0001         | 0.333333
  uneven    | 12.3457        | 0.987653
}

fn random_amount(edit rng: Rng, grain: Grain) -> Amount { grain.amount * (rng.below(14) - 2) }

fn random_values(edit rng: Rng, grain: Grain) -> Map<Text, Amount> {
  var values = Map<Text, Amount>()
  for variable in variables {
    if rng.chance(0.9) { values[variable] = random_amount(edit rng, grain) }
  }

  values
}

fn random_row(edit rng: Rng, grain: Grain, number: Int, is_done: Bool) -> Row {
  record = Record {
    id: "{number}",
    weight: grain.weight * (rng.below(5) - 1),
    groups: random_groups(edit rng, 4),
    reported: random_values(edit rng, grain),
    expected: random_values(edit rng, grain),
  }

  Row { record, is_done }
}

fn random_survey(edit rng: Rng, grain: Grain, total_count: Size) -> Survey {
  tolerances: List<Tolerance> = [
    :absolute(0),
    :absolute(grain.amount * 10),
    :absolute(grain.amount * 30),
    :percent(0.5),
    :percent(40),
    :percent(130),
  ]
  totals = List.filled_by(total_count, number => Total {
    name: "total {number}",
    variable: variables[rng.below(variables.size)],
    groups: random_groups(edit rng, 2),
    tolerance: tolerances[rng.below(tolerances.size)],
  })

  rule = Rule { name: "not negative", condition: :at_least("sales", 0) }
  Survey { variables, groups, totals, rules: [rule] }
}

test "the plan matches the model after every record and every correction" (
  seed: u32,
  grain: Grain,
) {
  var rng = random.new(seed)
  survey = random_survey(edit rng, grain, rng.below(7))
  var review = Review(survey, budget: rng.below(16)), rows = List<Row>()
  for _ in 0..24 {
    if rows.is_empty() or rng.chance(0.7) {
      row = random_row(edit rng, grain, rows.size, is_done: false)
      review.add(row.record)
      rows.push(row)
    } else {
      at = rng.below(rows.size)
      row = random_row(edit rng, grain, at, is_done: true)
      if row.is_broken() {
        expect review.correct_record(row.record) fails :breaks_rules(_)
      } else {
        review.correct_record(row.record)
        rows[at] = row
      }
    }

    expect review.plan() == model_plan(rows, survey.totals, review.budget)
  }
}

test "with one total, no shorter list would do" (seed: u32, grain: Grain) {
  var rng = random.new(seed)
  survey = random_survey(edit rng, grain, 1)
  rows = List.filled_by(8, number => random_row(edit rng, grain, number, is_done: false))
  var review = Review(survey, budget: rows.size)
  for row in rows { review.add(row.record) }
  length = review.plan().picks.size

  var lists: List<List<Row>> = [rows.filter(row => row.is_broken())]
  for row in rows {
    if not row.is_broken() { lists += lists.map(list => list + [row]) }
  }

  expect lists.all(list => list.size >= length or not outside(rows, list, survey.totals).is_empty())
}
