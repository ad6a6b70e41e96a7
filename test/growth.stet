// Ten thousand returns that have grown by 3%, with a scatter of 10%, and a few real errors. With a
// suggested range, a short list has to leave every total truly within its tolerance.

import random { Rng }
import triage { Amount, Record, Review, Survey }
import ./support/tables { by_group, overall, totals_of }

const return_count = 10_000
const budget = 50
const regions: List<Text> = List.filled_by(12, number => "region {number}")

fn regional_survey() -> Survey {
  totals = totals_of(["sales"], overall, :percent(1))
    + totals_of(["sales"], by_group(regions), :percent(2))
  Survey { variables: ["sales"], groups: regions, totals }
}

fn true_return(edit rng: Rng, number: Int) -> Record {
  expected = 500 + rng.below(1000)

  // Three even draws add up to a bell, whose standard deviation is 10%.
  percent = 103 + List.filled_by(3, _ => rng.below(21) - 10).sum()
  Record {
    id: "{number}",
    groups: [regions[rng.below(regions.size)]],
    reported: Map.of_pairs([("sales", Amount(expected * percent / 100))]),
    expected: Map.of_pairs([("sales", Amount(expected))]),
  }
}

fn main() {
  var rng = random.new(1)
  var review = Review(regional_survey(), budget), faultless = Review(regional_survey(), budget)
  var unit_errors = Set<Text>()
  for number in 0..return_count {
    var record = true_return(edit rng, number)
    faultless.add(record)
    if number % 500 == 0 {
      record.reported["sales"] = record.reported_value("sales") * 1000
      unit_errors.add(record.id)
    }

    review.add(record)
  }

  before = review.plan()
  :out_of_budget(shortfall) = before.outcome else panic("without a range, the budget was enough")
  range = review.suggest_range("sales", trim: 0.5) else panic("there was no suggestion")
  review.set_ranges([range])
  for at, standing in review.plan().standings {
    if standing.effect_now + standing.trusted != before.standings[at].effect_now {
      panic("a gap went missing from {standing.total}")
    }
  }

  var reviewed = Set<Text>()
  while review.plan().picks.first() is some(pick) {
    review.correct_record(faultless.record(pick.id))
    reviewed.add(pick.id)
  }

  Console.print("With no range, the plan wanted {budget + shortfall.more_reviews} reviews.")
  Console.print("With {range.lowest}% to {range.highest}%, it took {reviewed.size}.")

  plan = review.plan()
  if plan.outcome != :enough { panic("with a range, the budget still ran out") }
  if not reviewed.has_all(unit_errors) { panic("a thousandfold error went unlisted") }
  for at, truth in faultless.plan().standings {
    if (plan.standings[at].estimate - truth.estimate).abs() > plan.standings[at].tolerance {
      panic("{truth.total} is off by more than its tolerance")
    }
  }
}
