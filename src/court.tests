import ./helpers { quarrel_of }

test "a case waits for the player until there's a precedent, which then decides the next" {
  var court = Court()
  court.file(quarrel_of([:older], [:first]))
  expect not court.apply_law(0, Date {}) and court.next_case() == 0

  court.rule(0, :claimant, :older, Date {})
  expect court.next_case() is none and court.origin(0).0 == 0

  court.file(quarrel_of([:eggs], [:older]))
  expect court.apply_law(1, Date {})
  case = court.cases[1]
  verdict = case.verdicts[0]
  expect case.winner(verdict) == 1 and case.loser(verdict) == 0
  expect verdict.decision.grounds == [0] and verdict.new_ruling is none
}

test "overturning reopens every case that was ever lost by the ruling, and no other" {
  var court = Court()
  court.file(quarrel_of([:older], [:please]))
  court.rule(0, :claimant, :older, Date {})
  court.file(quarrel_of([:first], [:please]))
  court.rule(1, :claimant, :first, Date {})
  court.file(quarrel_of([:older], [:first, :please]))
  court.rule(2, :claimant, :older, Date {})

  court.overturn(2)
  expect court.cases.map(case => case.is_waiting) == [false, false, true]
  expect not court.apply_law(2, Date {})
  court.rule(2, :respondent, :first, Date {})

  // The third case no longer rests on the first ruling, but it was once lost by it.
  court.overturn(0)
  expect court.cases.map(case => case.is_waiting) == [true, false, true]
  expect not court.apply_law(0, Date {})
  court.rule(0, :respondent, :please, Date {})
  expect court.apply_law(2, Date {})
}
