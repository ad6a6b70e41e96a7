// How far each total is outside its tolerance, while records are chosen one after another.

import ./balances { Balance, has_effect }
import ./entries { Entry }
import ./fractions { Term }
import ./records { Amount, Magnitude }
import ./scores { Score }

pub type Excesses {
  // One for each total, which is 0 once it fits.
  pub readonly amounts: List<Magnitude>,
  // The totals that have come to fit through a deduction, in that order.
  pub readonly fitted: List<Size> = [],
  outside_at_first: Size,
}
  claim every total in @fitted { total < @amounts.size and @amounts[total] == 0 }
  claim @amounts.count(amount => amount > 0) == @outside_at_first - @fitted.size

// Takes the effect that's on each total.
pub fn Excesses.new(effects: [Amount], balances: [Balance]) -> Excesses {
  proved require effects.size == balances.size
  claim result.amounts.size == balances.size and result.fitted.is_empty()
  claim every total, balance in balances {
    result.amounts[total].units == max(effects[total].units - balance.tolerance.units, 0)
  }

  amounts = List.filled_by(balances.size, total => over(effects[total], balances[total].tolerance))
  Excesses { outside_at_first: amounts.count(amount => amount > 0), amounts }
}

fn over(amount: Amount, limit: Magnitude) -> Magnitude {
  if amount > limit { amount - limit } else { 0 }
}

pub fn Excesses.is_outside(self, total: Size) -> Bool {
  amount = @amounts.get(total) else panic("a score has only the survey's totals")
  amount > 0
}

pub fn Excesses.all_fit(self) -> Bool {
  claim result == every amount in @amounts { amount == 0 }

  @fitted.size == @outside_at_first
}

// Deducts a chosen entry's effects. An up-to-date score has just those on the totals that are still
// outside, so reading it is quicker than going through the whole entry, as `effects_after` has to.
pub fn Excesses.deduct(edit self, score: Score) {
  proved require every term in score.terms() { @has_excess(term.total) }
  claim @has_deducted(score.terms(), old self) and @follows(old self)

  score.for_each_term(term => lower(edit @amounts, edit @fitted, term))
}

fn lower(edit amounts: List<Magnitude>, edit fitted: List<Size>, term: Term) {
  proved require term.total < amounts.size

  amounts[term.total] = over(amounts[term.total], Amount.units(term.effect))
  if amounts[term.total] == 0 { fitted.push(term.total) }
}

// The claims above, and those of the selection, are written in these terms.

// This is `is_outside`, for any position.
pub spec fn Excesses.has_excess(self, total: Size) -> Bool {
  total < @amounts.size and @amounts[total] > 0
}

// The entry has an effect on a total that's outside.
pub spec fn could_help(entry: Entry, balances: [Balance], excesses: Excesses) -> Bool {
  any total, _ in entry.contributions {
    has_effect(entry, total, balances) and excesses.has_excess(total)
  }
}

pub spec fn Excesses.has_deducted(self, terms: [Term], before: Excesses) -> Bool {
  @amounts.size == before.amounts.size
    and (every term in terms {
      term.total < @amounts.size
        and @amounts[term.total].units == max(before.amounts[term.total].units - term.effect, 0)
    })
    and every total, amount in before.amounts {
      @amounts[total] == amount or any term in terms { term.total == total }
    }
}

// Each total that fitted still does, and those that have come to fit were added to `fitted`.
pub spec fn Excesses.follows(self, before: Excesses) -> Bool {
  @amounts.size == before.amounts.size
    and before.fitted.size <= @fitted.size
    and (every at, total in before.fitted { @fitted[at] == total })
    and every total: Size {
      if before.has_excess(total) {
        @has_excess(total) or any at in before.fitted.size..@fitted.size { @fitted[at] == total }
      } else {
        not @has_excess(total)
      }
    }
}
