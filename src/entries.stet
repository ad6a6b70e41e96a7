// A record, with all that the ranking needs to know about it.

import ./problems { Problem }
import ./records { Magnitude, Record }
import ./rules { broken_rules }
import ./surveys { Survey, check_record }
import ./tallies { Contribution, contribution }

// Keyed by a total's position in the survey. It has only the totals that cover the record, which in
// a detailed table are few of them.
pub type Contributions = Map<Size, Contribution>

pub data Entry {
  record: Record,
  is_reviewed: Bool,
  broken_rules: List<Text>,
  contributions: Contributions,
}

pub fn assess(survey: Survey, take record: Record, is_reviewed: Bool) -> Entry {
  check_record(survey, record)
  var contributions = Contributions()
  for at, total in survey.totals {
    if not total.covers(record) { continue }
    contributions[at] =
      contribution(total, record, is_reviewed) else fail Problem.too_large(total.name)
  }

  broken = broken_rules(survey.rules, record)
  Entry { record, is_reviewed, broken_rules: broken, contributions }
}

pub fn Entry.breaks_a_rule(self) -> Bool { not @broken_rules.is_empty() }

pub fn Entry.effect_on(self, total: Size) -> Magnitude { @contributions.get(total)?.effect else 0 }
