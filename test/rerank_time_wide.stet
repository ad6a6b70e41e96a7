// Ten thousand returns of a thousand questions, of which three thousand came back blank. Each total
// allows a different percent, so they come to fit one at a time, and every score keeps falling.

import triage { Amount, Magnitude, Plan, Record, Review, Survey, Total }
import ./support/timing { best_rerank_time }

const time_limit = 3s

const return_count = 10_000
const blank_count = 3000
const questions: List<Text> = List.filled_by(1000, number => "question {number}")

fn wide_survey() -> Survey {
  totals = List.filled_by(questions.size, at => {
    percent = Magnitude(5 + Amount(0.02) * at)
    Total { name: questions[at], variable: questions[at], tolerance: :percent(percent) }
  })

  Survey { variables: questions, totals }
}

fn usual_values(extra: Amount) -> Map<Text, Amount> {
  Map.of_pairs(List.filled_by(questions.size, at => (questions[at], Amount(100 + at) + extra)))
}

// Each blank return expects `step` more than the one before.
fn rerank_time(step: Amount, expected_list: [Text]) -> Duration {
  var review = Review(wide_survey(), budget: 50)
  for number in 0..blank_count {
    review.add(Record { id: "{number}", reported: Map(), expected: usual_values(step * number) })
  }

  usual = usual_values(0)
  for number in blank_count..return_count {
    review.add(Record { id: "{number}", reported: usual, expected: usual })
  }

  best_rerank_time(review, tries: 3, plan => check_plan(plan, expected_list))
}

fn check_plan(plan: Plan, expected_list: [Text]) {
  if plan.picks.map(pick => pick.id) != expected_list { panic("the ranking is wrong") }
  :out_of_budget(shortfall) = plan.outcome else panic("the budget should have run out")
  if shortfall.totals != questions { panic("every total should be named") }
  if shortfall.more_reviews != 2450 { panic("it asks for {shortfall.more_reviews} more reviews") }
}

fn main() {
  tied = rerank_time(step: 0, expected_list: List.filled_by(50, rank => "{rank}"))
  untied = rerank_time(step: 0.0001, expected_list: List.filled_by(50, rank => "{2999 - rank}"))
  Console.print("A rerank took {tied} with the blank returns tied, and {untied} without.")
  if max(tied, untied) > time_limit { panic("a wide survey reranks slowly") }
}
