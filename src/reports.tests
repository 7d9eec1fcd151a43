import random
import ./helpers { page_of, said }
import ./players { Player }

test "the V is drawn with each bird behind the one that it follows" {
  expect page_of((edit page) => draw_v(edit page, Game(1).flock, [0, 1, 2, 3])).lines == [
    "",
    "                              Maud",
    "                       Pickle      Agnes",
    "                    Hector",
    "",
  ]
}

test "a season's report counts each case that the geese settled in it" (seed: u8) {
  var game = Game(seed)
  for _ in 0..2 {
    helpers.rule_through_season(edit game)
    game.next_season()
  }

  settled = game.court.cases.count(case => {
    case.quarrel.date == game.date and case.verdicts.any(verdict => verdict.new_ruling is none)
  })

  expect tallies(game).values().sum(tally => tally.cases.size) == settled
}

test "the report counts a reheard case once under each ruling that settled it" {
  var in_winter = Player(392)
  winter = in_winter.reply(
    "older, louder, next, heavier, next, heavier, next, louder, overturn 2, yes, overturn 4, yes, heavier, overturn 6, yes, heavier"
  )

  // Case 16 is under both ruling 2 and ruling 5.
  for line in [
    "Ruling 1 ('older') settled 2 cases:",
    "Ruling 2 ('louder') settled 1 case:",
    "Ruling 3 ('heavier') settled 3 cases:",
    "Ruling 5 ('louder') settled 5 cases:",
    "Beryl lost 10 times",
  ] {
    expect winter.contains(line)
  }

  var in_spring = Player(456)
  spring = in_spring.reply("eggs, louder, bitten, louder, overturn 1 4, yes, older, heavier")
  for line in [
    "Ruling 1 ('eggs') settled 2 cases:",
    "Ruling 2 ('louder') settled 2 cases:",
    "Ruling 5 ('older') settled 1 case:",
  ] {
    expect spring.contains(line)
  }
}

test "after any rehearings, a ruling is credited once with each case that the news gave it" (
  seed: u16,
) {
  var game = Game(seed), whim = random.new(seed)
  while not game.is_over and game.date.year <= 2 {
    helpers.judge_by_whim(edit game, edit whim)
    game.overturn(whim.sample(game.court.book.standing(), 2))
    helpers.judge_by_whim(edit game, edit whim)

    var settled = Set<(RulingId, CaseId)>()
    for news in game.take_news() {
      :verdict(id, hearing) = news else continue
      verdict = game.court.cases[id].verdicts[hearing]
      if verdict.new_ruling is none { settled.add((verdict.decision.grounds[0], id)) }
    }

    report = said((edit page) => show_season(edit page, game))
    for id, ruling in game.court.book.rulings {
      line = report.cut_text("Ruling {id + 1} ('{ruling.reason.name}') settled ").1 else "0"
      expect line.cut(' ').0.to_int() == settled.count(((by, _)) => by == id)
    }

    game.next_season()
  }
}

test "a bird's stance names whichever are fewer" {
  game = Game(1)
  grudge = court.Grudge { holder: 0, role: :loser, is_principled: false, weight: 2 }
  stances = [0, 2, 5, 6].map(enemies => {
    entries = List.filled_by(enemies, at => grudges.Entry { grudge, against: at + 1, case: 0 })
    stance(game, Ledger { entries }, 0) else ""
  })

  expect stances == [
    "",
    "won't follow Pickle and Agnes",
    "will follow only Winifred",
    "will follow nobody, and could only lead",
  ]
}
