// Ten thousand businesses each have five products out of two thousand. The rest are blank, and
// should cost neither time nor memory.

import triage { Amount, Magnitude, Range, Record, Review, Standing, Survey }
import unix
import ./support/tables { by_group, overall, totals_of }

const time_limit = 2s
const memory_limit = 300_000_000

const business_count = 10_000
const products: List<Text> = List.filled_by(2000, number => "product {number}")
const regions: List<Text> = List.filled_by(10, number => "region {number}")
const industries: List<Text> = List.filled_by(10, number => "industry {number}")

fn product_survey() -> Survey {
  totals = totals_of(products, overall + by_group(regions + industries), :percent(10))
  Survey { variables: products, groups: regions + industries, totals }
}

fn business(number: Size) -> Record {
  own = List.filled_by(5, at => products[(number + at) % products.size])
  sales: Amount = if number == 0 { 100_000 } else { 104 }
  Record {
    id: "{number}",
    groups: [regions[number / 1000], industries[number % 10]],
    reported: Map.of(own, product => (product, sales)),
    expected: Map.of(own, product => (product, Amount(100))),
  }
}

// Of the first total's gaps, the ranges should trust this much.
fn load_and_plan(take ranges: List<Range>, trusted: Magnitude) -> Duration {
  started = Clock.monotonic()
  var review = Review(product_survey(), budget: 50)
  review.set_ranges(ranges)
  for number in 0..business_count { review.add(business(number)) }
  plan = review.plan()
  time = Clock.monotonic() - started

  if plan.picks.map(pick => pick.id) != ["0"] or plan.outcome != :enough {
    panic("the first business alone should be enough")
  }

  expected = Standing {
    total: "product 0 []",
    estimate: 102_496,
    tolerance: 250,
    effect_now: 99_996 - trusted,
    effect_after: 96 - trusted,
    trusted,
  }

  if plan.standings[0] != expected { panic("the first total's figures are wrong") }
  time
}

fn main() {
  ranges = products.map(variable => Range { variable, lowest: 0, highest: 5 })
  plain = load_and_plan([], trusted: 0)
  ranged = load_and_plan(ranges, trusted: 96)
  :ok(_, _, peak) = Process.resource_usage() else panic("the memory in use can't be read")
  Console.print("It took {plain}, or {ranged} with ranges, and {peak / 1_000_000} MB.")
  if max(plain, ranged) > time_limit { panic("blank questions cost time") }
  if peak > memory_limit { panic("blank questions cost memory") }
}
