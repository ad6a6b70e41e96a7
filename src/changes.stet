// How far a reported value is from the expected one, in percent of that one without its sign.

import ./records { Amount, hundred_percent }

// It's a fraction, in the units of a percent, since a division would have to be rounded.
pub type Change { top: i128, bottom: i128 }
  // So comparing or rounding it can't overflow.
  claim 1 <= @bottom <= -Int.min_value()

// Returns none if nothing was expected.
pub fn Change.of(reported: Amount, expected: Amount) -> Change? {
  if expected == 0 { return none }
  Change {
    top: (i128(reported.units) - expected.units) * hundred_percent,
    bottom: i128(expected.units).abs(),
  }
}

pub fn Change.is_within(self, lowest: Amount, highest: Amount) -> Bool {
  @bottom * lowest.units <= @top <= @bottom * highest.units
}

// Returns it in the units of a percent. It may be too large for an Amount.
pub fn Change.rounded(self, rounding: Round) -> i128 {
  @top.div_round(@bottom, rounding) else never
}
