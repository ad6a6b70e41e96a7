// A record, with all that the ranking needs to know about it.

import ./figures
import ./indexes { Index }
import ./problems { Problem }
import ./records { Magnitude, Record }
import ./rules { broken_rules }
import ./surveys { Names, Survey }
import ./tallies { Contribution, contribution }

// Keyed by a total's position in the survey. It has only the totals that cover the record, which in
// a detailed table are few of them.
pub type Contributions = Map<Size, Contribution>

pub fn contribution_to(contributions: Contributions, total: Size) -> Contribution {
  contributions.get(total) else Contribution {}
}

pub data Entry {
  record: Record,
  is_reviewed: Bool,
  broken_rules: List<Text>,
  contributions: Contributions,
}

pub fn assess(
  survey: Survey,
  names: Names,
  index: Index,
  take record: Record,
  is_reviewed: Bool,
) -> Entry {
  proved require names.are_of(survey), index.is_of(survey.totals)
  claim succeeds
    == (survey.has_names_in(old record) and every total in survey.totals {
      figures.gap(total, old record, is_reviewed) <= Int.max_value()
    })

  claim if succeeds { result.is_assessed_for(survey) }
  claim if succeeds {
    identical(result.record, old record) and result.is_reviewed == is_reviewed
  }

  names.check_record(record)
  var contributions = Contributions()
  covering = index.covering(survey.totals, record)
  for done, at in covering {
    invariant every other: Size { contributions.has(other) == covering[..done].has(other) }
    invariant every other, made in contributions {
      other < survey.totals.size and made.is_of(survey.totals[other], record, is_reviewed)
    }

    total = survey.totals[at]
    contributions[at] =
      contribution(total, record, is_reviewed) else fail Problem.too_large(total.name)
  }

  broken = broken_rules(survey.rules, record)
  Entry { record, is_reviewed, broken_rules: broken, contributions }
}

pub fn Entry.breaks_a_rule(self) -> Bool {
  // The promises call this too, so they couldn't catch a slip in it.
  claim result == (@broken_rules.size > 0)

  not @broken_rules.is_empty()
}

pub fn Entry.gap_on(self, total: Size) -> Magnitude { @contributions.get(total)?.gap else 0 }

// The entry's broken rules and its contributions are those of its record as it stands now.
pub spec fn Entry.is_assessed_for(self, survey: Survey) -> Bool {
  @broken_rules == broken_rules(survey.rules, @record)
    and (every total, _ in @contributions { total < survey.totals.size })
    and every at, total in survey.totals {
      contribution_to(@contributions, at).is_of(total, @record, @is_reviewed)
    }
}
