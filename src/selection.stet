// Chooses the records to review, and their order.
//
// Finding the very fewest records that bring overlapping totals within tolerance is NP-hard, so
// this is greedy: it takes the record that matters most to the totals that are still outside.

import ./entries { Entry }
import ./records { Amount }
import ./tallies { Tally }

type Candidate { position: Size, score: F64 }

// Returns the positions of all the entries that need a review, most urgent first. A budget only
// cuts this list short, so a larger one never drops a record that a smaller one had.
pub fn select(entries: [Entry], tallies: [Tally]) -> List<Size> {
  var chosen = rule_breakers(entries, tallies)
  var remaining = remaining_after(chosen, entries, tallies)
  var queue = Heap<Candidate>()
  for position, entry in entries {
    if entry.breaks_a_rule() { continue }
    queue.push(Candidate { position, score: urgency(entry, tallies, remaining) }, ranks_above)
  }

  while queue.pop(ranks_above) is some(best) {
    entry = entries[best.position]
    if not helps(entry, tallies, remaining) { continue }

    // A score can only fall, as totals come to fit. So if the best one in the queue hasn't fallen,
    // it really is the best, and the others needn't be worked out again.
    current = Candidate { ..best, score: urgency(entry, tallies, remaining) }
    if current.score < best.score {
      queue.push(current, ranks_above)
    } else {
      chosen.push(best.position)
      deduct(edit remaining, entry)
    }
  }

  chosen
}

// Returns the effect that would be left on each total once the chosen entries had been reviewed.
pub fn remaining_after(chosen: [Size], entries: [Entry], tallies: [Tally]) -> List<Amount> {
  var remaining: List<Amount> = tallies.map(tally => tally.sum.effect)
  for position in chosen { deduct(edit remaining, entries[position]) }
  remaining
}

fn deduct(edit remaining: List<Amount>, entry: Entry) {
  for total, contribution in entry.contributions { remaining[total] -= contribution.effect }
}

// These need a review even if every total fits, so they're ranked by their effects on all totals.
fn rule_breakers(entries: [Entry], tallies: [Tally]) -> List<Size> {
  var breakers = List<Candidate>()
  for position, entry in entries {
    if not entry.breaks_a_rule() { continue }
    breakers.push(Candidate { position, score: score(entry, tallies, _ => true) })
  }

  breakers.sort_with(ranks_above)
  breakers.map(breaker => breaker.position)
}

// Whether reviewing the entry would do anything for a total that's still outside its tolerance.
fn helps(entry: Entry, tallies: [Tally], remaining: [Amount]) -> Bool {
  entry.contributions.any((total, contribution) => {
    contribution.effect > 0 and remaining[total] > tallies[total].tolerance
  })
}

fn urgency(entry: Entry, tallies: [Tally], remaining: [Amount]) -> F64 {
  score(entry, tallies, total => remaining[total] > tallies[total].tolerance)
}

// Adds up the entry's effects on the totals that count. Each is measured in its total's tolerance,
// which lets totals of different sizes and units be compared.
fn score(entry: Entry, tallies: [Tally], counts: fn(Size) -> Bool) -> F64 {
  var sum = 0.0
  for total, contribution in entry.contributions {
    if not counts(total) { continue }

    // A tolerance of 0 is taken as the smallest Amount, so that larger effects still rank higher.
    sum += F64(contribution.effect.units) / F64(max(tallies[total].tolerance.units, 1))
  }

  sum
}

fn ranks_above(a: Candidate, b: Candidate) -> Bool {
  a.score > b.score or (a.score == b.score and a.position < b.position)
}
