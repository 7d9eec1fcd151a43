import random
import ./court { CaseId }
import ./helpers { page_of, said }
import ./players { Player, play, player_under_way }

const forecast_limit = "These figures hold only until you make a new ruling."

test "the player is told if a reason would outlive the ruling" {
  var game = Game(1)
  while game.court.book.standing_for(:older).size < 2 {
    if game.case_at_bench() is some(id) {
      game.rule(game.choices(id)[0])
    } else {
      game.next_season()
    }
  }

  both = game.court.book.standing_for(:older)
  one = said((edit page) => show_queue(edit page, game, both[..1]))
  all = said((edit page) => show_queue(edit page, game, both))
  expect one.contains("'older' would still be law, by ruling {both[1] + 1}.")
  expect not all.contains("still be law")
}

test "the queue names each goose who ever lost by the rulings, retired or not" (seed: u16) {
  game = helpers.eventful_game(seed)
  for rulings in game.court.book.standing().chunks(2) {
    queue = said((edit page) => show_queue(edit page, game, rulings))
    var cases = Set<CaseId>()
    for bird, goose in game.flock.geese {
      var lost = List<CaseId>()
      for id, case in game.court.cases {
        for verdict in case.verdicts.filter(verdict => case.loser(verdict) == bird) {
          if rulings.any(ruling => verdict.decision.grounds.has(ruling)) { lost.push(id) }
        }
      }

      cases.extend(lost)
      if lost.is_empty() {
        expect not queue.contains("{goose.name} (")
      } else {
        expect queue.contains("{goose.name} ({helpers.spelled("case", lost)})")
      }
    }

    expect queue.contains("for {cases.size} rehearing")
  }
}

test "each law is listed with the cases and the grudges that rest on it" {
  var game = Game(1403)
  helpers.rule_through_season(edit game)
  expect page_of((edit page) => show_laws(edit page, game)).lines[1..] == [
    "   2  the bird who lost last time prevails (2 cases, grudges 7)",
    "   3  the bird who lost last time prevails, even against 'older' (1 case,",
    "      grudges 5)",
  ]
}

test "after any rehearings, a law's ill will is that of the verdicts that now cite it" (seed: u16) {
  game = helpers.eventful_game(seed)
  laws = said((edit page) => show_laws(edit page, game))
  shown = laws.split_text(", grudges ")[1..].map(rest => rest.cut(')').0.to_int())

  standing = game.court.book.standing()
  expect shown.size == standing.size
  for at, ruling in standing {
    var total = 0
    for case in game.court.cases {
      verdict = case.verdicts[case.verdicts.size - 1]
      if not verdict.decision.grounds.has(ruling) { continue }
      for grudge in verdict.grudges {
        birds = [grudge.holder, case.winner(verdict)]
        if birds.all(id => not game.flock.geese[id].is_retired) { total += grudge.weight }
      }
    }

    expect shown[at] == total
  }
}

test "laws doesn't blame a ruling for the grudges of a rehearing that went against it" {
  var player = play(80, "older, louder, older, next")
  for line in ["overturn 3", "yes"] { _ = player.enter(line) }
  expect player.reply("witness")
    .contains("RULING 4: the bird with a witness prevails, even against 'older'.")

  // Case 6 was first lost by rulings 1 and 3. Its two grudges are now ruling 4's alone.
  laws = player.reply("laws")
  expect laws.contains("1 the older bird prevails (6 cases, grudges 19)")
  expect laws.contains("even against 'older' (1 case, grudges 2)")
}

test "the forecast is what the rehearings come to, if none returns to the player" (seed: u8) {
  var game = Game(seed)
  for _ in 0..2 {
    helpers.rule_through_season(edit game)
    game.next_season()
  }

  helpers.rule_through_season(edit game)
  for ruling in game.court.book.standing() {
    promised = forecast(game, [ruling])
    var after = copy game
    after.overturn([ruling])
    expect (promised.returned == 0) == (after.case_at_bench() is none)
    if promised.returned > 0 { continue }

    reheard = after.court.cases.filter(case => case.verdicts.size == 2)
    reversed = reheard.count(case => case.winner(case.verdicts[0]) != case.winner(case.verdicts[1]))
    expect promised == Forecast { reversed, upheld: reheard.size - reversed }
  }
}

test "the forecast says how long it holds, and more cases may come back than it gave" {
  var player = Player(526)
  queue = player.reply("eggs, louder, overturn 1")
  expect queue.contains("would reverse 2, uphold 1 and send 1 back to you. {forecast_limit}")
  expect queue.contains("To see the whole outcome, type: moot 1 >")

  for at, line in ["yes", "older", "witness"] {
    expect player.reply(line).contains("REHEARING of case {at + 1}:")
  }

  expect not player.reply("older").contains("REHEARING")
}

test "every forecast gives its limit, holds until I rule, and points to a moot of the same rulings" (
  seed: u16,
) {
  set_time_limit(120s)
  var whim = random.new(seed), player = player_under_way(seed, edit whim)
  rulings = whim.sample(player.game().court.book.standing(), 1 + whim.below(3))
  queue = player.reply("overturn {rulings.map(id => "{id + 1}").join(" ")}")
  (forecast, some(rest)) = (queue.cut_text("Your other laws").1 else "").cut_text(
    forecast_limit
  ) else {
    panic("the forecast doesn't give its limit")
  }

  [reversed, upheld, returned] = forecast.words()
      .filter_map(word => word.trim_chars(",").to_int()) else {
    panic("a forecast has three figures")
  }

  before = copy player.game()
  var tried = copy player
  _ = tried.enter((rest.cut_text("To see the whole outcome, type:").1 else "").cut('>').0)
  _ = player.enter("yes")
  expect tried.game().is_moot and tried.game().court.book == player.game().court.book

  // The court has now got as far as it can without a new ruling.
  queued = before.court.cases_lost_by(rulings)
  reheard = queued.filter(id => not player.game().court.cases[id].is_waiting)
  changed = reheard.count(id => {
    player.game().court.cases[id].verdicts.last()?.decision.winner
      != before.court.cases[id].verdicts.last()?.decision.winner
  })

  expect reversed + upheld + returned == queued.size
  expect changed <= reversed and reheard.size - changed <= upheld
  if player.game().case_at_bench() is some(id) and queued.has(id) { expect returned > 0 }
}
