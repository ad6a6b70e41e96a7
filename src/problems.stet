// Why a survey, a record or a correction was refused.

pub type Problem = unknown_variable(Text) | unknown_group(Text) | duplicate_total(Text)

Problem is Shown {
  fn text(self) -> Text {
    match self {
      :unknown_variable(name) => "the survey has no variable named \"{name}\""
      :unknown_group(name) => "the survey has no group named \"{name}\""
      :duplicate_total(name) => "two totals are named \"{name}\""
    }
  }
}
