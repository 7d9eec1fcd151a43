import ./helpers

test "the V is drawn with each bird behind the one that it follows" {
  var page = Page {}
  draw_v(edit page, Game(1).flock, [0, 1, 2, 3])
  expect page.lines == [
    "",
    "                              Maud",
    "                       Pickle      Agnes",
    "                    Hector",
    "",
  ]
}

test "a season's report counts each case that the geese settled in it" (seed: u8) {
  var game = Game(seed)
  for _ in 0..2 {
    helpers.rule_through_season(edit game)
    game.next_season()
  }

  settled = game.court.cases.count(case => {
    case.quarrel.date == game.date and case.verdicts.any(verdict => verdict.new_ruling is none)
  })

  expect tallies(game).values().sum(tally => tally.cases) == settled
}

test "a bird's stance names whichever are fewer" {
  game = Game(1)
  grudge = court.Grudge { holder: 0, role: :loser, is_principled: false, weight: 2 }
  stances = [0, 2, 5, 6].map(enemies => {
    entries = List.filled_by(enemies, at => grudges.Entry { grudge, against: at + 1, case: 0 })
    stance(game, Ledger { entries }, 0) else ""
  })

  expect stances == [
    "",
    "won't follow Pickle and Agnes",
    "will follow only Winifred",
    "will follow nobody, and could only lead",
  ]
}
