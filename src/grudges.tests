import random
import ./calendar { Date }
import ./helpers { quarrel_of }

// Everyone believes in `creed`. Maud (0) is married to Hector (3).
fn flock_believing(creed: Reason) -> Flock {
  var rng = random.new(1)
  var flock = Flock(edit rng)
  for edit goose in flock.geese { goose.creed = creed }
  flock
}

const pickle_was_first = Outcome { winner: :respondent, reason: :first }

// Pickle (1) takes the sunny rock from Maud, because he was there first.
fn weights_after_rock(flock: Flock) -> List<(GooseId, Int)> {
  quarrel = quarrel_of([:older], [:first, :please])
  provoked(flock, quarrel, pickle_was_first).map(grudge => (grudge.holder, grudge.weight))
}

test "the loser resents the winner by what was at stake, and so, a little, does her mate" {
  expect weights_after_rock(flock_believing(:please)) == [(0, 2), (3, 1)]
}

test "nobody resents the reason that they believe in" {
  expect weights_after_rock(flock_believing(:first)).is_empty()
}

test "everyone but the winner minds when the reason that they believe in loses" {
  expect weights_after_rock(flock_believing(:older))
    == [(0, 3), (2, 1), (3, 2), (4, 1), (5, 1), (6, 1)]
}

test "grudges add up, go one way, and lapse on retirement" {
  var flock = flock_believing(:please), court = Court()
  for id in 0..2 {
    court.file(quarrel_of([:older], [:first]))
    if not court.apply_law(id, Date {}) { court.rule(id, :respondent, :first, Date {}) }
    for grudge in provoked(flock, court.cases[id].quarrel, pickle_was_first) {
      court.enter_grudge(id, grudge)
    }
  }

  ledger = Ledger(court, flock)
  expect ledger.total(0, 1) == 4 and ledger.total(3, 1) == 2
  expect not ledger.will_follow(3, 1) and ledger.will_follow(1, 3)

  flock.geese[1].is_retired = true
  expect Ledger(court, flock).entries.is_empty()
}

test "nobody resents a winner who has retired" {
  var flock = flock_believing(:older)
  flock.geese[1].is_retired = true
  expect weights_after_rock(flock).is_empty()
}
