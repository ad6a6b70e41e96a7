// A rerank should take about as long when scores tie as when they don't.

import random
import triage { Amount, Record, Review, Survey, Total }

const return_count = 2000
const questions: List<Text> = List.filled_by(100, number => "question {number}")
const regions: List<Text> = List.filled_by(12, number => "region {number}")

// Each answer is 0 or 1, and is in doubt if it's 1. With `is_blurred`, it's moved off the whole
// number, so that hardly any scores tie.
fn first_round(is_blurred: Bool) -> Review {
  var totals = questions.map(name => Total { name, variable: name, tolerance: :absolute(50) })
  for region in regions {
    totals += questions.map(variable => {
      Total { name: "{variable} {region}", variable, groups: [region], tolerance: :absolute(10) }
    })
  }

  var rng = random.new(1)
  var review = Review(Survey { variables: questions, groups: regions, totals }, budget: 50)
  for number in 0..return_count {
    reported = Map.of(questions, question => {
      unit = Amount(1) + Amount.units(if is_blurred { rng.below(5000) } else { 0 })
      (question, unit * rng.below(2))
    })

    groups: List<Text> = [regions[rng.below(regions.size)]]
    review.add(Record { id: "{number}", groups, reported, expected: Map() })
  }

  review
}

// It's the best of a few tries, since the machine may be busy.
fn rerank_time(review: Review) -> Duration {
  times = List.filled_by(5, _ => {
    started = Clock.monotonic()
    if review.plan().picks.size != review.budget { panic("the budget should have run out") }
    Clock.monotonic() - started
  })

  times.min() else panic("there were five tries")
}

fn main() {
  untied = rerank_time(first_round(is_blurred: true))
  tied = rerank_time(first_round(is_blurred: false))
  Console.print("A rerank took {tied} with ties, and {untied} without.")
  if tied > untied * 5 { panic("ties made a rerank much slower") }
}
