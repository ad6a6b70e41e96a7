// The calls that change a round, as data that the tests can draw and repeat.

import triage { Amount, Problem, Range, Record, Review, Survey }

pub type Call =
  | add(Record)
  | confirm(Text)
  | correct(Text, List<(Text, Amount?)>)
  | correct_record(Record)
  | set_budget(Size)
  | set_ranges(List<Range>)
  | put_off(Text)
  | bring_back(Text)

pub fn make_call(edit review: Review, call: Call) {
  match call {
    :add(record) => review.add(record)
    :confirm(id) => review.confirm(id)
    :correct(id, changes) => review.correct(id, changes.map(change => (change.0[..], change.1)))
    :correct_record(record) => review.correct_record(record)
    :set_budget(budget) => review.budget = budget
    :set_ranges(ranges) => review.set_ranges(ranges)
    :put_off(id) => review.put_off(id)
    :bring_back(id) => review.bring_back(id)
  }
}

pub fn refusal_of(edit review: Review, call: Call) -> Problem? {
  make_call(edit review, call) catch problem { return problem }
  none
}

// Follows README.md's steps for resuming a round.
pub fn resumed(survey: Survey, budget: Size, accepted: [Call]) -> Review {
  var review = Review(survey, budget)
  for call in accepted { make_call(edit review, call) }
  review
}
