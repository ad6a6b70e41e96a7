// Adding or correcting a record should cost about the same, however much of the survey has nothing
// to do with it. That includes the questions that it leaves blank.

import triage { Range, Record, Review, Rule, Survey }
import ./support/tables { by_group, by_pair, overall, totals_of }
import ./support/timing { best_time }

const return_count = 5000
const industries: List<Text> = List.filled_by(20, number => "industry {number}")

// What a large survey has more of than a small one, and how many extra names that takes.
table Padding          | extra_count: Size {
  counties_by_industry | 3000
  industries_by_county | 3000
  unused_groups        | 50_000
  unused_variables     | 50_000
  blanks_with_totals   | 500
  blanks_with_ranges   | 5000
  blanks_with_rules    | 5000
}

fn padded_survey(padding: Padding, extra_count: Size) -> Survey {
  extras = List.filled_by(extra_count, number => "extra {number}")
  var variables: List<Text> = ["sales"], counties: List<Text> = ["home"], unused = List<Text>()
  match padding {
    :counties_by_industry | :industries_by_county => counties = extras + counties
    :unused_groups => unused = extras
    else => variables = extras + variables
  }

  pairs = if padding is :industries_by_county {
    by_pair(industries, counties)
  } else {
    by_pair(counties, industries)
  }

  published: List<Text> = if padding is :blanks_with_totals { variables } else { ["sales"] }
  totals = totals_of(published, overall + by_group(counties + industries) + pairs, :percent(2))

  checked: List<Text> = if padding is :blanks_with_rules { variables } else { [] }
  rules = checked.map(name => Rule { name, condition: :at_least(name, 0) })
  Survey { variables, groups: unused + counties + industries, totals, rules }
}

fn shop(number: Size) -> Record {
  Record {
    id: "{number}",
    groups: ["home", industries[number % industries.size]],
    reported: Map.of_pairs([("sales", 110)]),
    expected: Map.of_pairs([("sales", 100)]),
  }
}

fn ranges_for(survey: Survey, padding: Padding) -> List<Range> {
  usual = Range { variable: "sales", lowest: -20, highest: 20 }
  if padding is :blanks_with_ranges {
    survey.variables.map(variable => Range { ..usual, variable })
  } else {
    survey.totals.map(total => Range { ..usual, variable: total.variable, groups: total.groups })
  }
}

fn time_for_calls(padding: Padding, extra_count: Size, has_ranges: Bool) -> Duration {
  survey = padded_survey(padding, extra_count)
  best_time(tries: 5, () => {
    var review = Review(survey, budget: 50)
    if has_ranges { review.set_ranges(ranges_for(survey, padding).reversed()) }
    started = Clock.monotonic()
    for number in 0..return_count {
      review.add(shop(number))
      review.correct("{number}", [("sales", 101)])
    }

    Clock.monotonic() - started
  })
}

fn main() {
  var is_slow = false
  for padding in Padding.all {
    for has_ranges in [false, true] {
      small = time_for_calls(padding, 0, has_ranges)
      large = time_for_calls(padding, padding.extra_count, has_ranges)
      title = if has_ranges { "{padding}, with ranges" } else { "{padding}" }
      Console.print("{title}: {large} for the large survey, and {small} for the small one")
      if large > small * 10 { is_slow = true }
    }
  }

  if is_slow { panic("a larger survey made each call much slower") }
}
