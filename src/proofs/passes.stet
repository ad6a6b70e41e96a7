// Why a pass's excesses and queue stay true as entries are chosen, and why it doesn't stop early.

part of passes

proof fn deducting_keeps_count(
  excesses: Excesses,
  before: Excesses,
  best: Candidate,
  chosen: [Size],
  entries: [Entry],
  balances: [Balance],
  waivers: [Magnitude],
) {
  require entries.size <= Size.max_items(),
    best.position < entries.size,
    not chosen.has(best.position)
  require balances.size <= Size.max_items()
  require are_excesses_after(before, chosen, entries, balances, waivers)
  require is_score_of(best.score, entries[best.position], balances, before)
  require excesses.has_deducted(best.score.terms(), before)
  claim are_excesses_after(excesses, chosen + [best.position], entries, balances, waivers)

  choosing_deducts(chosen, entries, best.position)
}

proof fn deducting_keeps_scores(
  queue: Queue,
  best: Candidate,
  entries: [Entry],
  balances: [Balance],
  excesses: Excesses,
  before: Excesses,
) {
  require queue.is_sound(entries, balances, before), is_sound(best, entries, balances, before)
  require excesses.follows(before)
  claim queue.is_sound(entries, balances, excesses)
  claim is_sound(best, entries, balances, excesses)
  claim every entry in entries {
    could_help(entry, balances, before) or not could_help(entry, balances, excesses)
  }
}

proof fn none_is_left_to_help(
  excesses: Excesses,
  chosen: [Size],
  entries: [Entry],
  balances: [Balance],
  waivers: [Magnitude],
  pass: Pass,
) {
  require are_excesses_after(excesses, chosen, entries, balances, waivers),
    balances.size <= Size.max_items()
  require every position, entry in entries {
    is_chosen(position, chosen)
      or not is_in_pass(entry, pass)
      or not could_help(entry, balances, excesses)
  }

  claim has_no_helper_left(chosen, entries, balances, waivers, pass)
}
