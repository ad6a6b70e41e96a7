import ./fractions { Term }

fn half_of(total: Size, position: Size) -> Candidate {
  Candidate { position, score: Score([Term { total, effect: 1, tolerance: 2 }]) }
}

fn positions(take candidate: Candidate) -> List<Size> {
  var found: List<Size> = [candidate.position]
  while candidate.pass_to_twin() { found.push(candidate.position) }
  found
}

test "twins take their turns in the order that they were added, however they were merged" {
  odd = merge_twins([half_of(0, position: 5), half_of(0, position: 1), half_of(0, position: 3)])
  even = merge_twins([half_of(0, position: 2), half_of(0, position: 0)])
  expect merge_twins(odd + even).map(merged => positions(merged)) == [[0, 1, 2, 3, 5]]
}

test "scores that tie through different totals aren't twins, since one may fall first" {
  tied: List<Candidate> = [
    half_of(0, position: 0),
    half_of(1, position: 1),
    half_of(0, position: 2),
  ]
  expect merge_twins(tied).map(merged => positions(merged)) == [[0, 2], [1]]
}
