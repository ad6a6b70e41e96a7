// Ranks suspicious records by how far their likely errors could move published totals, and picks
// how many a person should check.

pub module

import ./src/problems
import ./src/records
import ./src/rules
import ./src/surveys
import ./src/totals

pub type Amount = records.Amount
pub type Magnitude = records.Magnitude
pub type Weight = records.Weight
pub type Record = records.Record
pub type Percent = totals.Percent
pub type Tolerance = totals.Tolerance
pub type Total = totals.Total
pub type Condition = rules.Condition
pub type Rule = rules.Rule
pub type Survey = surveys.Survey
pub type Problem = problems.Problem
