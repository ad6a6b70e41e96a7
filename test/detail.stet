// Taking in a record should cost about the same, however many totals there are that don't cover it.

import triage { Record, Review, Survey, Total }

const return_count = 2000
const industries: List<Text> = List.filled_by(20, number => "industry {number}")

fn detailed_survey(county_count: Size) -> Survey {
  counties = List.filled_by(county_count, number => "county {number}")
  var domains: List<List<Text>> = [[]]
  for group in counties + industries { domains.push([group]) }
  for county in counties { domains += industries.map(industry => [county, industry]) }
  totals = domains.map(groups => {
    Total { name: "{groups}", variable: "sales", groups, tolerance: :percent(2) }
  })

  Survey { variables: ["sales"], groups: counties + industries, totals }
}

fn shop(number: Size) -> Record {
  Record {
    id: "{number}",
    groups: ["county 0", industries[number % industries.size]],
    reported: Map.of_pairs([("sales", 110)]),
    expected: Map.of_pairs([("sales", 100)]),
  }
}

// It's the best of a few tries, since the machine may be busy.
fn loading_time(survey: Survey) -> Duration {
  times = List.filled_by(5, _ => {
    var review = Review(survey, budget: 50)
    started = Clock.monotonic()
    for number in 0..return_count { review.add(shop(number)) }
    Clock.monotonic() - started
  })

  times.min() else panic("there were five tries")
}

fn main() {
  few = loading_time(detailed_survey(county_count: 1))
  many = loading_time(detailed_survey(county_count: 3000))
  Console.print("Loading took {many} with 3,000 counties, and {few} with one.")
  if many > few * 10 {
    panic("totals that cover no record made loading much slower")
  }
}
