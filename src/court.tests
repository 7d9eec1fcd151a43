import ./helpers { quarrel_of }

test "a case waits for the player until there's a precedent, which then decides the next" {
  var court = Court()
  court.file(quarrel_of([:older], [:first]))
  expect not court.apply_law(0, Date {}) and court.next_case() == 0

  court.rule(0, :claimant, :older, Date {})
  expect court.next_case() is none and court.origin(0).0 == 0

  court.file(quarrel_of([:eggs], [:older]))
  expect court.apply_law(1, Date {})
  case = court.cases[1]
  verdict = case.verdicts[0]
  expect case.winner(verdict) == 1 and case.loser(verdict) == 0
  expect verdict.decision.grounds == [0] and verdict.new_ruling is none
}
