// Adding or correcting a record should cost about the same, however much of the survey has nothing
// to do with it.

import triage { Range, Record, Review, Survey, Total }

const return_count = 5000
const industries: List<Text> = List.filled_by(20, number => "industry {number}")

// The ways in which a survey can grow, and how many names are added to make a large one.
table Growth           | extra_count: Size {
  counties_by_industry | 3000
  industries_by_county | 3000
  unused_groups        | 50_000
  unused_variables     | 50_000
}

fn grown_survey(growth: Growth, extra_count: Size) -> Survey {
  extras = List.filled_by(extra_count, number => "extra {number}")
  var variables: List<Text> = ["sales"], counties: List<Text> = ["home"], unused = List<Text>()
  match growth {
    :counties_by_industry | :industries_by_county => counties = extras + counties
    :unused_groups => unused = extras
    :unused_variables => variables = extras + variables
  }

  var domains: List<List<Text>> = [[]]
  for group in counties + industries { domains.push([group]) }
  for county in counties {
    for industry in industries {
      domains.push(
        if growth is :industries_by_county { [industry, county] } else { [county, industry] }
      )
    }
  }

  totals = domains.map(groups => {
    Total { name: "{groups}", variable: "sales", groups, tolerance: :percent(2) }
  })

  Survey { variables, groups: unused + counties + industries, totals }
}

fn shop(number: Size) -> Record {
  Record {
    id: "{number}",
    groups: ["home", industries[number % industries.size]],
    reported: Map.of_pairs([("sales", 110)]),
    expected: Map.of_pairs([("sales", 100)]),
  }
}

fn range_for(total: Total) -> Range {
  Range { variable: total.variable, groups: total.groups, lowest: -20, highest: 20 }
}

// It's the best of a few tries, since the machine may be busy.
fn time_for_calls(survey: Survey, has_ranges: Bool) -> Duration {
  times = List.filled_by(5, _ => {
    var review = Review(survey, budget: 50)
    if has_ranges { review.set_ranges(survey.totals.map(range_for).reversed()) }
    started = Clock.monotonic()
    for number in 0..return_count {
      review.add(shop(number))
      review.correct("{number}", [("sales", 101)])
    }

    Clock.monotonic() - started
  })

  times.min() else panic("there were five tries")
}

fn main() {
  var is_slow = false
  for growth in Growth.all {
    for has_ranges in [false, true] {
      small = time_for_calls(grown_survey(growth, 0), has_ranges)
      large = time_for_calls(grown_survey(growth, growth.extra_count), has_ranges)
      title = if has_ranges { "{growth}, with a range for each total" } else { "{growth}" }
      Console.print("{title}: {large} for the large survey, and {small} for the small one")
      if large > small * 10 { is_slow = true }
    }
  }

  if is_slow { panic("a larger survey made each call much slower") }
}
