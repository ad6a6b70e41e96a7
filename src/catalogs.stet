// A survey that's been checked, with what's worked out from it once so that each record can be
// taken in quickly.

import ./indexes { Index }
import ./rule_indexes { RuleIndex }
import ./surveys { Names, Survey, check_survey }

pub type Catalog {
  pub readonly survey: Survey,
  pub readonly names: Names,
  pub readonly total_index: Index,
  pub readonly rule_index: RuleIndex,
}
  claim @names.are_of(@survey)
  claim @survey.totals.all_distinct(total => total.name)
  claim @total_index.is_of(@survey.totals)
  claim @rule_index.is_of(@survey.rules)

pub fn Catalog.new(take survey: Survey) -> Catalog {
  names = check_survey(survey)
  Catalog { names, total_index: Index(survey.totals), rule_index: RuleIndex(survey.rules), survey }
}
