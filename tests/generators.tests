// Draws the surveys, records, ranges and calls of random rounds.

import random { Rng }
import triage { Amount, Condition, Range, Record, Rule, Survey, Tolerance, Total, Weight }
import ./calls { Call }

pub const misspelled = "slaes"
pub const variables: List<Text> = ["sales", "profit", "costs"]
pub const groups: List<Text> = ["north", "food", "large"]

// A group may come up twice.
pub fn random_groups(edit rng: Rng, most: Int) -> List<Text> {
  List.filled_by(rng.below(most + 1), _ => groups[rng.below(groups.size)])
}

// A run draws a few multiples of these steps, so that there are ties and sums that just fit. The
// finer steps give products that have to be rounded, and `halves` often lands midway.
pub table Grain | amount: Amount | weight: Weight {
  whole         | 1              | 1
  tenths        | 1.1            | 1
  halves        | 0.0001         | 0.5
  tiny          | 0.0001         | 0.333333
  uneven        | 12.3457        | 0.987653
}

fn random_amount(edit rng: Rng, grain: Grain) -> Amount { grain.amount * (rng.below(14) - 2) }

fn random_values(edit rng: Rng, grain: Grain, share_filled: F64) -> Map<Text, Amount> {
  var values = Map<Text, Amount>()
  for variable in variables {
    if rng.chance(share_filled) { values[variable] = random_amount(edit rng, grain) }
  }

  values
}

pub fn random_variable(edit rng: Rng) -> Text { variables[rng.below(variables.size)] }

pub fn random_record(edit rng: Rng, grain: Grain, id: Str) -> Record {
  share_filled = if rng.chance(0.25) { 0.25 } else { 0.9 }
  Record {
    id,
    weight: grain.weight * (rng.below(5) - 1),
    groups: random_groups(edit rng, 4),
    reported: random_values(edit rng, grain, share_filled),
    expected: random_values(edit rng, grain, share_filled),
  }
}

fn is_weighted(record: Record) -> Bool { record.weight != 0 }

fn random_condition(edit rng: Rng, grain: Grain) -> Condition {
  variable = random_variable(edit rng)
  match rng.below(6) {
    0 => :required(variable)
    1 => :at_least(variable, 0)
    2 => :at_most(variable, grain.amount * 9)
    3 => :no_more_than(random_variable(edit rng), variable)
    4 => :add_up_to(List.filled_by(rng.below(3), _ => random_variable(edit rng)), variable)
    else => :custom(is_weighted)
  }
}

pub fn random_survey(edit rng: Rng, grain: Grain, total_count: Size) -> Survey {
  tolerances: List<Tolerance> = [
    :absolute(0),
    :absolute(grain.amount * 10),
    :absolute(grain.amount * 30),
    :percent(0.5),
    :percent(40),
    :percent(130),
    :percent_with_floor(40, floor: 0),
    :percent_with_floor(40, floor: grain.amount * 10),
    :percent_with_floor(130, floor: grain.amount * 30),
  ]
  totals = List.filled_by(total_count, number => Total {
    name: "total {number}",
    variable: random_variable(edit rng),
    groups: random_groups(edit rng, 2),
    tolerance: tolerances[rng.below(tolerances.size)],
  })

  rules = List.filled_by(rng.below(3), number => {
    Rule { name: "rule {number}", condition: random_condition(edit rng, grain) }
  })

  Survey { variables, groups, totals, rules }
}

fn random_change(edit rng: Rng, grain: Grain) -> (Text, Amount?) {
  variable: Text = if rng.chance(0.05) { misspelled } else { random_variable(edit rng) }
  (variable, if rng.chance(0.25) { none } else { random_amount(edit rng, grain) })
}

// Many of the drawn values land on these ends, or just miss one.
const percents: List<Amount> = [
  -300, -100, -50, -33.3334, -33.3333, 0, 25, 66.6666, 66.6667, 100, 900,
]

const trims: List<Amount> = [0, 10, 19.9999, 20, 25, 33.3333, 33.3334, 49.9999]

pub fn random_trim(edit rng: Rng) -> Amount { trims[rng.below(trims.size)] }

fn random_range(edit rng: Rng, grain: Grain) -> Range {
  ends = List.filled_by(2, _ => percents[rng.below(percents.size)]).sorted()
  var range = Range {
    variable: random_variable(edit rng),
    groups: random_groups(edit rng, 2),
    lowest: ends[0],
    highest: ends[1],
    limit: grain.amount * rng.below(12),
  }

  match rng.below(60) {
    0 => range.variable = misspelled
    1 => range.groups.push(misspelled)
    2 => range.lowest = range.highest + 0.0001
    else => {}
  }

  range
}

pub fn random_ranges(edit rng: Rng, grain: Grain) -> List<Range> {
  List.filled_by(rng.below(10), _ => random_range(edit rng, grain))
}

// Some calls have to be refused, for their id or for a name that the survey doesn't have.
pub fn random_call(edit rng: Rng, grain: Grain, record_count: Size) -> Call {
  id = "{rng.below(record_count + 1)}"
  var record = random_record(edit rng, grain, id)
  match rng.below(40) {
    0 => record.reported[misspelled] = 1
    1 => record.expected[misspelled] = 1
    2 => record.groups.push(misspelled)
    else => {}
  }

  match rng.below(24) {
    0 => :add(record)
    1 => :confirm(id)
    2..=3 => :correct(id, List.filled_by(rng.below(4), _ => random_change(edit rng, grain)))
    4..=5 => :correct_record(record)
    6 => :set_budget(rng.below(24))
    7..=8 => :set_ranges(random_ranges(edit rng, grain))
    9..=13 => :put_off(id)
    14 => :bring_back(id)
    else => :add(Record { ..record, id: "{record_count}" })
  }
}
