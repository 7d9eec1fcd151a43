import ./game { Choice }
import ./helpers { prose }

const first_ruling = "Ruling 1: the older bird prevails. You made it in the spring of year 1, finding for Maud in case 1 (Maud v. Pickle, over the sunny rock)."

test "a case, its grudge and its ruling each lead back to the player's words" {
  var game = Game(1)
  game.rule(Choice { winner: :claimant, reason: :older })
  var case = Page {}, pair = Page {}, ruling = Page {}
  explain_case(edit case, game, 0)
  explain_pair(edit pair, game, 0, 1)
  explain_ruling(edit ruling, game, 0)
  expect prose(case).contains("you found for Maud under ruling 1: she is older, by 3 years.")
  expect prose(pair).contains("Case 1, under ruling 1: he lost the sunny rock")
  expect prose(ruling).contains("Pickle (case")
  expect [case, pair, ruling].all(page => prose(page).contains(first_ruling))

  game.overturn([0])
  var reheard = Page {}
  explain_case(edit reheard, game, 0)
  expect prose(reheard).contains("{first_ruling} You have since overturned it.")
}

fn names_origins(page: Page, rulings: [RulingId]) -> Bool {
  text = prose(page)
  not rulings.is_empty() and rulings.all(id => text.contains("Ruling {id + 1}: the"))
}

test "every verdict and grudge of a game is traced to each ruling behind it" (seed: u8) {
  set_time_limit(120s)
  var game = Game(seed)
  for season in 0..7 {
    if not game.is_over and season > 0 { game.next_season() }
    helpers.rule_through_season(edit game)
    if season == 2 {
      game.overturn(game.court.book.standing().last_items(1))
      helpers.rule_through_season(edit game)
    }
  }

  for id, case in game.court.cases {
    var page = Page {}
    explain_case(edit page, game, id)
    expect case.verdicts.all(verdict => names_origins(page, verdict.decision.grounds))
  }

  ledger = game.ledger()
  for holder in game.flock.residents() {
    var page = Page {}
    explain_goose(edit page, game, holder)
    for entry in ledger.entries.filter(entry => entry.grudge.holder == holder) {
      grounds = verdict_behind(game, entry).decision.grounds
      expect prose(page).contains("Case {entry.case + 1}, under") and names_origins(page, grounds)
    }
  }
}

test "each refusal by or of a bird who was left behind is traced" (seed: u8) {
  var game = Game(seed)
  while not game.is_over {
    helpers.rule_through_season(edit game)
    game.next_season()
  }

  var page = Page {}
  explain_v(edit page, game)
  ledger = game.ledger()
  for id in game.flight().left_behind {
    for entry in ledger.entries.filter(entry => entry.grudge.holder == id or entry.against == id) {
      expect ledger.will_follow(entry.grudge.holder, entry.against)
        or names_origins(page, verdict_behind(game, entry).decision.grounds)
    }
  }
}
