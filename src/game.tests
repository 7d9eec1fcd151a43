import ./grudges { Outcome }
import ./helpers
import ./quarrels { Quarrel }

// Puts a staged quarrel in place of the first season's.
pub fn game_with(quarrel: Quarrel) -> Game {
  // The birds have to be among the seven founders, or the result would break Game's claims.
  require quarrel.claimant < 7 and quarrel.respondent < 7
  require quarrel.subject is not :spouse(prize) or prize < 7

  var game = Game(1)
  game.court = Court()
  game.agenda = []
  game.court.file(quarrel)
  game
}

// Begins the next season, before any case is heard. There's no flight, so that a game can last for
// generations.
pub fn turn_season(edit game: Game) -> News {
  if game.date.season is :autumn { game.years_south += 1 }
  game.date = game.date.next()
  game.begin_season()
  game.take_news().last() else panic("a season makes news")
}

// Lets the geese hear the season's cases, until one needs the player.
pub fn hear_cases(edit game: Game) { game.run_court() }

test "the first case comes to the player, and the geese soon decide some themselves" (seed: u16) {
  var game = Game(seed)
  expect game.case_at_bench() == 0
    and game.take_news() is [:season_began(Date { year: 1, season: :spring }, _)]

  for _ in 0..6 {
    helpers.rule_through_season(edit game)
    if not game.is_over { game.next_season() }
  }

  expect game.date == Date { year: if game.is_over { 1 } else { 2 }, season: :autumn }
  expect game.court.cases.any(case => case.verdicts.any(verdict => verdict.new_ruling is none))
}

test "in the first case she is older and has eggs, and he was there first" (seed: u16) {
  game = Game(seed)
  quarrel = game.court.cases[0].quarrel
  expect game.flock.name(quarrel.claimant) == "Maud"
    and game.flock.name(quarrel.respondent) == "Pickle"
  expect quarrel.facts.favors(:older, :claimant) and quarrel.facts.favors(:eggs, :claimant)
  expect quarrel.facts.favors(:first, :respondent)
}

test "the game ends on the first autumn that leaves a bird behind" (seed: u8) {
  var game = Game(seed)
  while not game.is_over and game.date.year <= 10 {
    helpers.rule_through_season(edit game)
    is_autumn = game.date.season is :autumn
    is_whole = game.flight().left_behind.is_empty()
    years = game.years_south
    game.next_season()
    expect game.is_over == (is_autumn and not is_whole)
    expect game.years_south == if is_autumn and is_whole { years + 1 } else { years }
  }
}

test "a husband goes to the winner, and food goes to the waist" {
  plain = helpers.quarrel_of([:please], [:sitting])
  var game = game_with(Quarrel { ..plain, claimant: 4, respondent: 0, subject: :spouse(3) })
  game.rule(Choice { winner: :claimant, reason: :please })
  expect game.flock.geese[4].mate == 3 and game.flock.geese[0].mate is none
  expect game.flock.geese[0].lost_last_time

  ounces = game.flock.geese[0].ounces
  game.court.file(Quarrel { ..plain, subject: :thing(:sandwich) })
  hear_cases(edit game)
  expect game.flock.geese[0].ounces == ounces + 8 and not game.flock.geese[0].lost_last_time
}

test "a rehearing returns a husband, and replaces the grudges with worse ones" {
  plain = helpers.quarrel_of([:limp], [:guest])
  var game = game_with(Quarrel { ..plain, claimant: 4, respondent: 0, subject: :spouse(3) })
  game.rule(Choice { winner: :claimant, reason: :limp })
  expect game.ledger().total(0, 4) == 2

  game.overturn([0])
  expect game.case_at_bench() == 0
  game.rule(Choice { winner: :respondent, reason: :guest })
  expect game.flock.geese[0].mate == 3 and game.flock.geese[4].mate is none
  expect game.ledger().total(0, 4) == 0 and game.ledger().total(4, 0) == 3
}

test "a rehearing gives no food back, and no second helping" {
  plain = helpers.quarrel_of([:limp], [:guest])
  var game = game_with(Quarrel { ..plain, subject: :thing(:sandwich) })
  game.rule(Choice { winner: :claimant, reason: :limp })
  weights = game.flock.geese.map(goose => goose.ounces)
  game.overturn([0])
  game.rule(game.choices(0)[each(0, 1)])
  expect game.flock.geese.map(goose => goose.ounces) == weights
}

test "a rehearing marries nobody if it upholds the verdict, or a newlywed would be retired" {
  plain = helpers.quarrel_of([:limp], [:guest])
  var game = game_with(Quarrel { ..plain, claimant: 4, respondent: 0, subject: :spouse(3) })
  game.rule(Choice { winner: :claimant, reason: :limp })
  game.flock.marry(3, 6)  // The husband has since moved on.
  mates = game.flock.geese.map(goose => goose.mate)
  game.overturn([0])

  var upheld = copy game
  upheld.rule(Choice { winner: :claimant, reason: :limp })
  expect upheld.flock.geese.map(goose => goose.mate) == mates

  game.flock.geese[each(0, 3)].is_retired = true
  game.rule(Choice { winner: :respondent, reason: :guest })
  expect game.flock.geese.map(goose => goose.mate) == mates
}

test "several rulings fall together, and their cases are reheard in order before a newer one" {
  var game = game_with(helpers.quarrel_of([:older], [:limp]))
  game.rule(Choice { winner: :claimant, reason: :older })
  for reason in [Reason.first, :please] {
    game.court.file(helpers.quarrel_of([reason], [:limp]))
    game.rule(Choice { winner: :claimant, reason })
  }

  game.court.file(helpers.quarrel_of([:older, :first, :please], [:limp]))
  game.court.file(helpers.quarrel_of([:eggs], [:guest]))
  hear_cases(edit game)
  expect game.case_at_bench() == 4

  game.overturn([1, 0])
  expect game.court.book.standing() == [2] and game.case_at_bench() == 0
  expect game.court.cases.map(case => case.is_waiting) == [true, true, false, true, true]

  _ = game.take_news()
  game.rule(Choice { winner: :respondent, reason: :limp })
  expect game.take_news() == [:verdict(0, 1), :verdict(1, 1)] and game.case_at_bench() == 3

  game.rule(Choice { winner: :claimant, reason: :please })
  expect game.court.cases[3].verdicts.map(verdict => verdict.decision.grounds) == [[0], [2, 4]]
  expect game.case_at_bench() == 4
}

test "when rulings go round in a circle any reason may be given, and the new ruling prevails" {
  var game = Game(1)
  game.court = helpers.court_in_a_circle()
  expect game.case_at_bench() == 8 and game.choices(8).size == 4
  expect game.court.book.ranking(:first, :older) == 5

  game.agenda = []
  game.rule(Choice { winner: :claimant, reason: :older })
  expect game.court.book.ranking(:older, :first) == 8
  expect game.court.book.ranking(:first, :older) is none

  game.overturn([8])
  expect game.court.book.ranking(:first, :older) == 5
}

// Returns the years that each of the first 30 ponds lasts, fewest first.
fn scores(pick: fn(Game, CaseId) -> Choice) -> List<Int> {
  List
    .filled_by(30, seed => {
      var game = Game(seed)
      while not game.is_over and game.date.year <= 20 {
        if game.case_at_bench() is some(id) {
          game.rule(pick(game, id))
        } else {
          game.next_season()
        }
      }

      game.years_south
    })
    .sorted()
}

fn kindest_choice(game: Game, id: CaseId) -> Choice {
  game.choices(id).min_by(choice => {
    outcome = Outcome { winner: choice.winner, reason: choice.reason }
    grudges.provoked(game.flock, game.court.cases[id].quarrel, outcome).sum(grudge => grudge.weight)
  }) else panic("there's always a choice")
}

test "a careless judge lasts a few years, and one who minds the grudges lasts longer" {
  set_time_limit(120s)
  careless = scores((game, id) => game.choices(id)[0])
  careful = scores(kindest_choice)
  expect careless[0] >= 1 and 2 <= careless[15] <= 5
  expect careful[15] > careless[15] and careful[15] <= 10
}

test "a careless judge on an unlucky pond can lose in the first autumn" {
  var game = Game(13165)
  for _ in 0..3 {
    helpers.rule_through_season(edit game)
    game.next_season()
  }

  expect game.is_over and game.years_south == 0
}
