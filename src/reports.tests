import random
import ./helpers { page_of, said }

test "the V is drawn with each bird behind the one that it follows" {
  expect page_of((edit page) => draw_v(edit page, Game(1).flock, [0, 1, 2, 3])).lines == [
    "",
    "                              Maud",
    "                       Pickle      Agnes",
    "                    Hector",
    "",
  ]
}

test "a season's report counts each case that the geese settled in it" (seed: u8) {
  var game = Game(seed)
  for _ in 0..2 {
    helpers.rule_through_season(edit game)
    game.next_season()
  }

  settled = game.court.cases.count(case => {
    case.quarrel.date == game.date and case.verdicts.any(verdict => verdict.new_ruling is none)
  })

  expect tallies(game).values().sum(tally => tally.cases.size) == settled
}

test "after any rehearings, a ruling is credited once with each case that the news gave it" (
  seed: u16,
) {
  var game = Game(seed), whim = random.new(seed)
  while not game.is_over and game.date.year <= 2 {
    helpers.judge_by_whim(edit game, edit whim)
    game.overturn(whim.sample(game.court.book.standing(), 2))
    helpers.judge_by_whim(edit game, edit whim)

    var settled = Set<(RulingId, CaseId)>()
    for news in game.take_news() {
      :verdict(id, hearing) = news else continue
      verdict = game.court.cases[id].verdicts[hearing]
      if verdict.new_ruling is none { settled.add((verdict.decision.grounds[0], id)) }
    }

    report = said((edit page) => show_season(edit page, game))
    for id, ruling in game.court.book.rulings {
      line = report.cut_text("Ruling {id + 1} ('{ruling.reason.name}') settled ").1 else "0"
      expect line.cut(' ').0.to_int() == settled.count(((by, _)) => by == id)
    }

    game.next_season()
  }
}

test "a bird's stance names whichever are fewer" {
  game = Game(1)
  grudge = court.Grudge { holder: 0, role: :loser, is_principled: false, weight: 2 }
  stances = [0, 2, 5, 6].map(enemies => {
    entries = List.filled_by(enemies, at => grudges.Entry { grudge, against: at + 1, case: 0 })
    stance(game, Ledger { entries }, 0) else ""
  })

  expect stances == [
    "",
    "won't follow Pickle and Agnes",
    "will follow only Winifred",
    "will follow nobody, and could only lead",
  ]
}
