import ./helpers
import ./quarrels { Quarrel }

// Takes the first choice at every case, until the season ends.
fn Game.rule_through_season(edit self) {
  while @case_at_bench() is some(id) { @rule(@choices(id)[0]) }
}

test "the first case comes to the player, and the geese soon decide some themselves" (seed: u16) {
  var game = Game(seed)
  expect game.case_at_bench() == 0 and game.take_news() == [:season_began(Date {})]

  for _ in 0..6 {
    game.rule_through_season()
    game.next_season()
  }

  expect game.date == Date { year: 2, season: :autumn }
  expect game.court.cases.any(case => case.verdicts.any(verdict => verdict.new_ruling is none))
}

// Puts a staged quarrel in place of the first season's.
fn game_with(quarrel: Quarrel) -> Game {
  var game = Game(1)
  game.court = Court()
  game.quarrels_left = 0
  game.court.file(quarrel)
  game
}

test "a husband goes to the winner, and food goes to the waist" {
  plain = helpers.quarrel_of([:please], [:sitting])
  var game = game_with(Quarrel { ..plain, claimant: 4, respondent: 0, subject: :spouse(3) })
  game.rule(Choice { winner: :claimant, reason: :please })
  expect game.flock.geese[4].mate == 3 and game.flock.geese[0].mate is none
  expect game.flock.geese[0].lost_last_time

  grams = game.flock.geese[0].grams
  game.court.file(Quarrel { ..plain, subject: :thing(:sandwich) })
  game.run_court()
  expect game.flock.geese[0].grams == grams + 150 and not game.flock.geese[0].lost_last_time
}

test "the game ends on the first autumn that leaves a bird behind" (seed: u8) {
  var game = Game(seed)
  while not game.is_over {
    game.rule_through_season()
    is_autumn = game.date.season is :autumn
    is_whole = game.flight().left_behind.is_empty()
    years = game.years_south
    game.next_season()
    expect game.is_over == (is_autumn and not is_whole)
    expect game.years_south == if is_autumn and is_whole { years + 1 } else { years }
  }
}
