// Times a piece of work by the best of a few tries, since the machine may be busy.

import triage { Plan, Review }

// Each try returns its own time, so that it can leave out its preparations and checks.
pub fn best_time<E>(tries: Size, one_try: fn() -> Duration fails E) -> Duration fails E {
  List.filled_by(tries, _ => one_try()).min() else panic("there has to be a try")
}

// Each plan is passed to `check`, since a quick wrong answer shouldn't count.
pub fn best_rerank_time(review: Review, tries: Size, check: fn(Plan)) -> Duration {
  best_time(tries, () => {
    started = Clock.monotonic()
    plan = review.plan()
    time = Clock.monotonic() - started
    check(plan)
    time
  })
}
