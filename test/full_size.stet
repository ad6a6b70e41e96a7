// A whole round at the size that SPEC.md speaks of: ten thousand returns and fifty reviews, with a
// total of five variables for every region, every industry and every pair of the two.

import random { Rng }
import triage { Amount, Record, Review, Rule, Survey, Weight }
import ./support/tables { by_group, by_pair, overall, totals_of }

const return_count = 10_000
const budget = 50
const variables: List<Text> = ["sales", "wages", "staff", "stock", "exports"]
const regions: List<Text> = List.filled_by(12, number => "region {number}")
const industries: List<Text> = List.filled_by(20, number => "industry {number}")

fn business_survey() -> Survey {
  cells = overall + by_group(regions + industries) + by_pair(regions, industries)
  totals = totals_of(variables, cells, :percent(2))
  rule = Rule { name: "has sales", condition: :required("sales") }
  Survey { variables, groups: regions + industries, totals, rules: [rule] }
}

fn true_return(edit rng: Rng, number: Int) -> Record {
  var record = Record {
    id: "{number}",
    weight: Weight.units(1_000_000 + rng.below(4_000_000)),
    groups: [regions[rng.below(regions.size)], industries[rng.below(industries.size)]],
    reported: Map(),
    expected: Map(),
  }

  for variable in variables {
    expected = Amount(500 + rng.below(1000))
    record.expected[variable] = expected
    record.reported[variable] = expected + Amount(rng.below(101) - 50)
  }

  record
}

fn main() {
  var rng = random.new(1)
  var review = Review(business_survey(), budget)
  var truth = Map<Text, Record>(), blanks = Set<Text>(), unit_errors = Set<Text>()
  started = Clock.monotonic()
  for number in 0..return_count {
    var record = true_return(edit rng, number)
    truth[record.id] = record
    if number % (return_count / 10) == 1 {
      _ = record.reported.swap_remove("sales")
      blanks.add(record.id)
    } else if number % (return_count / 25) == 2 {
      record.reported["wages"] = record.reported_value("wages") * 1000
      unit_errors.add(record.id)
    }

    review.add(record)
  }

  loaded = Clock.monotonic()
  var reviewed = List<Text>()
  while review.plan().picks.first() is some(pick) {
    review.correct_record(truth.get(pick.id) else panic("{pick.id} was never added"))
    reviewed.push(pick.id)
  }

  Console.print(
    "Loading took {loaded - started}, and a rerank {(Clock.monotonic() - loaded) / budget}."
  )
  if reviewed.size != budget { panic("{reviewed.size} records were reviewed") }
  if Set.of(reviewed[..10]) != blanks { panic("the returns with no sales weren't first") }
  if Set.of(reviewed[10..35]) != unit_errors { panic("the thousandfold errors weren't next") }

  plan = review.plan()
  :out_of_budget(shortfall) = plan.outcome else panic("the budget should have run out")
  outside = plan.standings.filter(standing => standing.effect_after > standing.tolerance)
  if shortfall.totals != outside.map(standing => standing.total) {
    panic("the wrong totals were named")
  }

  review.budget += shortfall.more_reviews
  if review.plan().outcome != :enough { panic("the extra reviews weren't enough") }
}
