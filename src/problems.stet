// Why a survey, a record, a correction, a list of ranges or a suggestion was refused.

import ./records { Amount }

pub type Problem =
  | unknown_variable(Text)
  | unknown_group(Text)
  | unknown_record(Text)
  | duplicate_variable(Text)
  | duplicate_group(Text)
  | duplicate_total(Text)
  | duplicate_record(Text)
  // A reviewed record would break the hard rules with these names.
  | breaks_rules(List<Text>)
  // A figure of the total with this name wouldn't fit in an Amount.
  | too_large(Text)
  // The range at this position in the list has its lowest change above its highest.
  | reversed_range(Size)
  // The percent to trim from each end is negative, or 50 or more.
  | invalid_trim(Amount)
  // An end of the range to suggest for the variable with this name wouldn't fit in an Amount.
  | change_too_large(Text)

Problem is Shown {
  fn text(self) -> Text {
    match self {
      :unknown_variable(name) => "the survey has no variable named \"{name}\""
      :unknown_group(name) => "the survey has no group named \"{name}\""
      :unknown_record(id) => "no record has the id \"{id}\""
      :duplicate_variable(name) => "two variables are named \"{name}\""
      :duplicate_group(name) => "two groups are named \"{name}\""
      :duplicate_total(name) => "two totals are named \"{name}\""
      :duplicate_record(id) => "there's already a record with the id \"{id}\""
      :breaks_rules(names) => "a reviewed record can't break a hard rule: {names.join(", ")}"
      :too_large(name) => "the total \"{name}\" is too large for an Amount, so use a larger unit"
      :reversed_range(at) => "the range at position {at} has its lowest change above its highest"
      :invalid_trim(trim) => "the percent to trim has to be from 0 to below 50, and not {trim}"
      :change_too_large(name) => "a change in \"{name}\" is too large for an Amount, so trim more"
    }
  }
}
