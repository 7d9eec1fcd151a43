// Opening and adopting a moot, in which the court holds only rehearings.
part of game

// Nothing has been drawn from chance, and no case has been filed or given a first hearing.
spec fn holds_only_rehearings(was: Game, now: Game) -> Bool {
  identical(now.rng, was.rng)
    and now.agenda == was.agenda
    and now.court.cases.size == was.court.cases.size
    and every id, case in was.court.cases {
      if case.verdicts.is_empty() { now.court.cases[id].verdicts.is_empty() }
    }
}

// The laws are the same, and so is every verdict with its grudges. Only a first hearing has changed
// a marriage.
pub spec fn holds_only_first_hearings(was: Game, now: Game) -> Bool {
  now.court.book == was.court.book
    and now.court.cases.size >= was.court.cases.size
    and (every id, case in was.court.cases {
      case.verdicts.is_empty() or now.court.cases[id].verdicts == case.verdicts
    })
    and was.register.changes.is_prefix_of(now.register.changes)
    and every at in was.register.changes.size..now.register.changes.size {
      now.register.changes[at].cause is :verdict(_, 0)
    }
}

// From now on the court holds only rehearings. To be able to drop the moot, keep a copy of the
// game.
pub fn Game.open_moot(edit self) {
  require not @is_over

  claim identical(self, Game { ..old self, is_moot: true })

  @is_moot = true
}

// Makes the moot real, and carries on with the season.
pub fn Game.adopt(edit self) {
  require @is_moot and not @has_rehearing_waiting()

  claim not @is_moot and holds_only_first_hearings(old self, self)

  @is_moot = false
  @run_court()
}
