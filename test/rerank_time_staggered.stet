// A rerank shouldn't take much longer when the totals come to fit one at a time than when they all
// do at once, however alike the records are.

import random { Rng }
import triage { Amount, Magnitude, Record, Review, Survey, Total }
import ./support/tables { by_group, totals_of }
import ./support/timing { best_rerank_time }

const return_count = 1200
const questions: List<Text> = List.filled_by(1500, number => "question {number}")
const regions: List<Text> = List.filled_by(10, number => "region {number}")

// What sets the returns apart. They're otherwise blank, and expect the same values.
type Difference =
  | nothing
  | each_value
  | stratum
  // They tie with those of other regions, through different totals.
  | region
  // They only tie once that question's total fits.
  | one_answer

fn blank_return(number: Size, difference: Difference, edit rng: Rng) -> Record {
  var record = Record { id: "{number}", reported: Map(), expected: Map() }
  for at, question in questions { record.expected[question] = Amount(100 + at) }
  match difference {
    :nothing => {}
    :each_value => for _, edit value in record.expected { value += Amount.units(rng.below(3000)) }
    :stratum => record.expected[questions[1]] += Amount.units(number % 30)
    :region => record.groups.push(regions[number % regions.size])
    :one_answer => record.reported[questions[0]] = Amount.units(number)
  }

  record
}

// The percents are in no order, but the first question's is the largest.
fn survey_with(is_varied: Bool) -> Survey {
  var totals = List.filled_by(questions.size, at => {
    percent = Magnitude(90 - Amount(0.05) * if is_varied { at * 617 % questions.size } else { 800 })
    Total { name: questions[at], variable: questions[at], tolerance: :percent(percent) }
  })

  totals += totals_of(questions[..1], by_group(regions), :percent(10))
  Survey { variables: questions, groups: regions, totals }
}

fn rerank_time(difference: Difference, is_varied: Bool) -> Duration {
  var rng = random.new(1)
  var review = Review(survey_with(is_varied), budget: 50)
  for number in 0..return_count { review.add(blank_return(number, difference, edit rng)) }
  best_rerank_time(review, tries: 3, plan => {
    if plan.picks.size != review.budget { panic("the budget should have run out") }
  })
}

fn main() {
  var is_slow = false
  for difference in Difference.all {
    varied = rerank_time(difference, is_varied: true)
    same = rerank_time(difference, is_varied: false)
    Console.print("{difference}: {varied} with varied tolerances, and {same} with one")
    if varied > same * 50 { is_slow = true }
  }

  if is_slow { panic("varied tolerances made a rerank much slower") }
}
