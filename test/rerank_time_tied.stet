// A rerank should take about as long when scores tie as when they don't.

import random { Rng }
import triage { Amount, Record, Review, Survey, Tolerance, Total }
import ./support/tables { by_group, totals_of }
import ./support/timing { best_rerank_time }

const return_count = 2000
const questions: List<Text> = List.filled_by(100, number => "question {number}")
const regions: List<Text> = List.filled_by(12, number => "region {number}")

// Records tie with the same effects in other regions, with the same effects on other questions, or
// with other effects that have the same sum. Nothing is expected, so all of an answer is in doubt.
table Answers | lowest: Int | highest: Int {
  always_yes  | 1           | 1
  yes_or_no   | 0           | 1
  counts      | 0           | 3
}

// A blurred answer is moved off the whole number, so that hardly any scores tie.
fn Answers.draw(self, edit rng: Rng, is_blurred: Bool) -> Amount {
  unit = Amount(1) + Amount.units(if is_blurred { rng.below(5000) } else { 0 })
  unit * (@lowest + rng.below(@highest - @lowest + 1))
}

// The questions' overall totals have this many different tolerances.
fn regional_survey(tolerance_count: Size) -> Survey {
  require tolerance_count >= 1

  var totals = List.filled_by(questions.size, at => {
    tolerance = Tolerance.absolute(Amount(50 + at % tolerance_count))
    Total { name: questions[at], variable: questions[at], tolerance }
  })

  for cell in by_group(regions) { totals += totals_of(questions, [cell], :absolute(10)) }
  Survey { variables: questions, groups: regions, totals }
}

fn rerank_time(survey: Survey, answers: Answers, is_blurred: Bool) -> Duration {
  var rng = random.new(1)
  var review = Review(survey, budget: 50)
  for number in 0..return_count {
    reported = Map.of(questions, question => (question, answers.draw(edit rng, is_blurred)))
    groups: List<Text> = [regions[rng.below(regions.size)]]
    review.add(Record { id: "{number}", groups, reported, expected: Map() })
  }

  best_rerank_time(review, tries: 5, plan => {
    if plan.picks.size != review.budget { panic("the budget should have run out") }
  })
}

fn main() {
  var is_slow = false
  for tolerance_count in [1, 3, questions.size] {
    survey = regional_survey(tolerance_count)
    for answers in Answers.all {
      tied = rerank_time(survey, answers, is_blurred: false)
      untied = rerank_time(survey, answers, is_blurred: true)
      Console.print("{answers}, {tolerance_count} tolerances: {tied} tied, and {untied} untied")
      if tied > untied * 10 { is_slow = true }
    }
  }

  if is_slow { panic("ties made a rerank much slower") }
}
