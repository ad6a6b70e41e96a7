// A record, with all that the ranking needs to know about it.

import ./catalogs { Catalog }
import ./figures
import ./problems { Problem }
import ./ranges { Range, Ranges }
import ./records { Magnitude, Record }
import ./rules { names_broken }
import ./surveys { Survey }
import ./tallies { Contribution, contribution }
import ./totals { Total }

// Keyed by a total's position, in order. It has only the totals that cover the record and
// whose variable it has a value for, which in a large survey may be few of them.
pub type Contributions = Map<Size, Contribution>

pub fn contribution_to(contributions: Contributions, total: Size) -> Contribution {
  contributions.get(total) else Contribution {}
}

pub data Entry {
  record: Record,
  is_reviewed: Bool,
  is_put_off: Bool = false,
  broken_rules: List<Text>,
  contributions: Contributions,
  // The positions of the totals on which it has a gap from an ordinary value. Whether they trust it
  // isn't stored, since any other record can change their tolerances.
  ordinary: Set<Size> = Set(),
}

pub fn assess(catalog: Catalog, ranges: Ranges, take record: Record, is_reviewed: Bool) -> Entry {
  claim succeeds
    == (catalog.survey.has_names_in(old record) and every total in catalog.survey.totals {
      figures.gap(total, old record, is_reviewed) <= Int.max_value()
    })

  claim if succeeds {
    result.is_assessed_for(catalog.survey)
      and result.is_judged_by(ranges.list, catalog.survey.totals)
  }

  claim if succeeds { result.keeps_no_blank(catalog.survey.totals) }
  claim if succeeds {
    identical(result.record, old record)
      and result.is_reviewed == is_reviewed
      and not result.is_put_off
  }

  catalog.names.check_record(record)
  survey = catalog.survey
  applying = catalog.total_index.applying_to(survey.totals, record)
  var contributions = Contributions()
  contributions.reserve(applying.size)
  for done, at in applying {
    invariant every other: Size { contributions.has(other) == applying[..done].has(other) }
    invariant contributions.keys().is_sorted()
    invariant every other, made in contributions {
      other < survey.totals.size and made.is_of(survey.totals[other], record, is_reviewed)
    }

    total = survey.totals[at]
    contributions[at] =
      contribution(total, record, is_reviewed) else fail Problem.too_large(total.name)
  }

  broken = catalog.rule_index.broken_by(survey.rules, record)
  var entry = Entry { record, is_reviewed, broken_rules: broken, contributions }
  entry.ordinary = entry.ordinary_under(ranges, survey.totals)
  entry
}

// Returns what `ordinary` should be, with these ranges.
pub fn Entry.ordinary_under(self, ranges: Ranges, totals: [Total]) -> Set<Size> {
  proved require every at, _ in @contributions { at < totals.size }
  claim every at in result { at < totals.size }
  claim every at, total in totals { result.has(at) == @has_ordinary_gap(at, total, ranges.list) }

  var ordinary = Set<Size>()
  if ranges.list.is_empty() or @breaks_a_rule() { return ordinary }
  is_ordinary = ranges.verdicts(@record)
  for at, contribution in @contributions {
    invariant every other in ordinary { other < totals.size }
    invariant every other, total in totals {
      ordinary.has(other) == (not _rest.has(other) and @has_ordinary_gap(other, total, ranges.list))
    }

    if contribution.gap > 0 and (is_ordinary.get(totals[at].variable) else false) {
      ordinary.add(at)
    }
  }

  ordinary
}

pub fn Entry.breaks_a_rule(self) -> Bool {
  // The promises call this too, so they couldn't catch a slip in it.
  claim result == (@broken_rules.size > 0)

  not @broken_rules.is_empty()
}

// A record that breaks a rule comes ahead of the rest even if it's put off.
pub fn Entry.is_last_resort(self) -> Bool { @is_put_off and not @breaks_a_rule() }

pub fn Entry.gap_on(self, total: Size) -> Magnitude { @contributions.get(total)?.gap else 0 }

// Takes the entry's gap on that total, which a loop over the contributions needn't look up again.
pub fn Entry.is_trusted(self, total: Size, gap: Magnitude, tolerance: Magnitude) -> Bool {
  // Even an empty Set is slow enough to look in that a round with no ranges would notice.
  not @ordinary.is_empty() and gap <= tolerance and @ordinary.has(total)
}

pub fn Entry.trusted_on(self, total: Size, tolerance: Magnitude) -> Magnitude {
  gap = @gap_on(total)
  if @is_trusted(total, gap, tolerance) { gap } else { 0 }
}

pub fn Entry.effect_on(self, total: Size, tolerance: Magnitude) -> Magnitude {
  gap = @gap_on(total)
  if @is_trusted(total, gap, tolerance) { 0 } else { gap }
}

// The entry's broken rules and its contributions are those of its record as it stands now.
pub spec fn Entry.is_assessed_for(self, survey: Survey) -> Bool {
  @broken_rules == names_broken(survey.rules, @record)
    and @contributions.keys().is_sorted()
    and (every total, _ in @contributions { total < survey.totals.size })
    and every at, total in survey.totals {
      contribution_to(@contributions, at).is_of(total, @record, @is_reviewed)
    }
}

// A question that's blank in both periods takes up no room in the entry.
pub spec fn Entry.keeps_no_blank(self, totals: [Total]) -> Bool {
  every at, _ in @contributions {
    at < totals.size and @record.has_value_for(totals[at].variable)
  }
}

pub spec fn Entry.is_judged_by(self, ranges: [Range], totals: [Total]) -> Bool {
  (every at in @ordinary { at < totals.size })
    and every at, total in totals { @ordinary.has(at) == @has_ordinary_gap(at, total, ranges) }
}

spec fn Entry.has_ordinary_gap(self, at: Size, total: Total, ranges: [Range]) -> Bool {
  @gap_on(at) > 0 and figures.is_ordinary(total, self, ranges)
}
